# Notes

## Rules that always hold
### Who may see and do what
- Nobody sees or changes anything without signing in, and only a leader's invitation gives an account.
- Nobody gets in by the invitation of someone who had stopped being a leader before it was accepted. The one exception is an old invitation, as "Invitations" says below.
- Every **herder** sees all the fences, patrols, claims and breaks, and everyone's name and family. They log patrols, claim stretches and breaks, report breaks and mark any break repaired.
- A **leader** does all that too. Only a leader adds or changes a fence, says when the herd is expected and how recent an inspection must be, manages accounts and sees email addresses.
- Nobody patrols, claims, reports or repairs under someone else's account.
- No change gives someone a name that another account has, even an invited or disabled one.
- Nobody but its herder changes a claim's promised day, not even a leader.
- Only its herder or a leader removes a patrol, or releases a claim or a notice. Only its reporter or a leader corrects a break, and only its repairer or a leader takes back a repair.

### Saving
- The page never reports an entry as saved unless it was, and one entry is never saved twice.
- A reload never loses a patrol or a report of a break that its herder has tried to send.

### The fence
- Every stretch takes the date of the latest patrol that covers it, in whatever order the trips were entered or removed.
- A stretch is listed to claim exactly when it has no recent enough inspection and no claim holds it. It's listed once, with the longest unseen first, and what's never been seen before that.
- No claim keeps a stretch off the list, or anyone from claiming, after its promised day.
- Every open claim that's promised for later than would now be allowed has a warning.
- Two herders never hold the same piece of fence, or the same break, at once.
- A claim says "Already seen recently enough" only if all of it has been seen since the day it was claimed, that day included.
- A patrol is never edited. A patrol or someone else's claim is only taken away on purpose and one at a time, apart from the other ways under "What ends a claim" below.
- Removing a patrol never gives a herder a place that they hadn't claimed, or a day that they hadn't promised for it, and changes no break or its claim.
- A break is never deleted, keeps its fence and its reporter, and stays open until someone marks it repaired. No patrol clears it, and no claim on it closes or hides it.
- No patrol, break or repair is dated in the future, and no repair is dated before its break was found.
- Every patrol, claim and break lies on its fence, so a fence can't be shortened or removed from under one, unless it's a claim that has run out.

## Other rules
### Days and marks
- A form for a patrol, a break or a repair suggests the day that it's opened on. That's the group's day by the device's clock, or the last one that the server gave if that's later. Every form keeps the day that it suggested, however late it's saved.
- A date before 2000, or a herd date after 2099, is refused as a slip in the year.
- Marks run from km 0 to km 999.9, to the nearest hundred meters. A stretch's two marks may be given in either order.
- Every field for a mark reads "1,5" and "1.5" alike, in any browser language. A mark with more than one decimal is refused, and never rounded. Marks are shown with a point.

### Fences and inspections
- Two fences can't have the same name, and a fence has at most 30 landmarks.
- Each fence has its own herd date and limit. A new one has no date and a limit of 14 days, and a limit can be 1 to 365 days.
- An inspection **counts** if it's within the limit on the herd's date. With the herd due on 20 March and a limit of 14 days, that's one from 6 March or later. Once that date has passed, or if there's none, its age is counted to today.
- An inspection that doesn't count has one of three colors: within the limit today but not on the herd's date, past the limit, or both past it and over 90 days old.
- A stretch that needs a look is drawn at least a few pixels wide, however short it is, so it may cover a little of its neighbors.
- Stretches that were last seen on the same day are listed in the order that the herd reaches their fences.

### Breaks
- Reporting or repairing a break doesn't count as inspecting the fence.
- A break that was reported by mistake is corrected, or marked repaired with a note. A repaired break can't be corrected until it's reopened.

### Claiming
- Any stretch may be claimed, even one that was seen lately. Two claims that only meet at a mark don't overlap.
- Anyone can claim an open break that no other herder holds, and a refusal names the one who does. Claims on the stretch around it don't matter. Each list of open breaks says who has one and by when, or offers to claim it.
- Every new claim is dated today and has its own promised day, even if its herder already had that place.
- "It's yours" is only said of a claim that the herder still holds when the answer comes.
- If every part of a claim has an inspection that counts, it says "Already seen recently enough" when they're all from the claim's day or later. Otherwise it says "Last seen before it was claimed", in plain text, with the oldest last inspection along it. While any part has none that counts, it says neither.

### Promised days
- Every claim has a day by which its herder will have been. The earliest allowed is today, or for a stretch, the first day when a patrol would count if that's later. The latest is the day before the herd comes, if it's expected after today, and otherwise 30 days from today.
- The form suggests three days after the earliest, but never past the latest. A day outside that range, or a blank one, is refused at its field with the range.
- While a claim holds, its herder can move its promised day, within the limits as they then stand. It keeps the day that it was claimed on.
- A new herd date or limit moves no promise, but a claim that no longer suits it has a warning:
  - "Too late for the herd", if it's promised for the herd's day or later, while that's after today.
  - "Too early for the herd", if it's on a stretch and promised before patrols count.
  - "Promised too far ahead", if it's promised for more than 30 days from today, while no herd is expected after today.
- A claim from before there were promised days is promised for 14 days after it was claimed.

### What ends a claim
A claim on a stretch or a break **holds** through its promised day. From the next day it has **run out**, even if the server was off, and isn't drawn, counted as claimed or moved. For seven days it's then a **notice** under "Ran out", on the overview and its fence's screen. One's own come first, and then the oldest promise, and none has a warning.

Nothing else ends a claim or a notice but these. What's left of one that ends in part keeps both its days.
- Its herder's patrol **finishes** the part of a stretch that it covers, if it counts and isn't dated before the claim.
- Anyone's repair ends its break's claim or notice.
- Its herder or a leader releases it. That's refused if its stretch or promised day has changed since it was shown, so releasing a notice never ends a new claim on the same place.
- Its herder is disabled.
- A new claim replaces, for good, the part that it overlaps of its own herder's claims and of anyone's notices. A part that's given back replaces a notice too, as the next section says.
- A fence is shortened or removed. A notice that doesn't wholly fit then goes, all of it and for good.

### Giving a claim back
- A herder who removes their own patrol gets back what it finished of their claims and notices, even if another claim has come and gone there, or they've been disabled and enabled since. They're told which stretches they hold again, if any, and not of a notice.
- Each part has the two days that it had when it was finished, and joins any claim of theirs that it touches, if both days agree. If its promised day has passed, it's a notice for what's left of its seven days.
- A part stays finished if another of their patrols covers it, counts now, and isn't dated before the claim. Removing that one too gives it back. Of several such patrols, it goes with the latest.
- Nothing comes back, then or later, where a claim now holds, whether it's someone else's or their own. The rest of the part does. A part that still holds takes the place of anyone's notice, and one that has run out leaves a notice alone.
- If two of their claims were finished at one place, the one that was finished last comes back first.
- A leader who removes someone else's patrol gives nothing back. Nor does removing a patrol that was entered before claims were given back, even if it has kept a part finished.

### Entries
- A form that adds a patrol, a break, a repair, a claim, an invitation or a fence is one **entry** for as long as it's open, however much later it's sent again. If it's altered after a try that arrived, it's refused, and says that the earlier try was saved.
- A form that's opened afresh, or a new press of a button, is saved or refused as things then stand, even with the same details. The page may stop its first press to warn of an earlier try, and then reports nothing as saved.
- A patrol or a new report of a break is kept on the device from its first change or try, until it's saved or Cancel is pressed. Closing its form in any other way keeps it, as with Escape, Back or a tap outside. So does signing out.
- What's kept is listed at the top of every screen, oldest first, for its own account alone. "Open" brings back its form, as the same entry and with every field as it was, and nothing is sent until its button is pressed. If its fence has been removed, none is chosen.
- It's listed as unsent even if a try had arrived. Sending it then says so, and saves nothing more. Canceling it doesn't take back what had arrived.

### Invitations
- An invitation belongs to the leader who sent its latest link. A link that the invitee asks for by "Forgot your password?" is still that leader's.
- When a leader is disabled or made a herder, their unaccepted invitations end at once, as if withdrawn, and enabling or promoting them brings none back. Whoever made the change sees those names and addresses at the top of People, until they hide them or reload.
- An old invitation, from before senders were recorded, works even if its sender had been removed by then. It ends when it's withdrawn, its week runs out, or any leader is next disabled or made a herder, even one who is only invited or already disabled.

### Disabling
- A leader can demote or disable anyone else, even another leader.
- Disabling someone signs them out, and ends all of their claims and notices, which enabling them doesn't bring back. Their patrols, reports and repairs stay.
- "Disable" asks first, and "Enable" doesn't. The question names the person, counts the claims that they hold on stretches and breaks, without notices, and says that these won't come back. For a leader it adds that their unaccepted invitations end. If any of that changes while it's open, it's asked again.

### Names and families
- People's names are compared ignoring case and spaces at the ends, with a run of spaces as one. Accents count. A taken name is refused at its field, and an invitation under one sends no mail.
- People who already shared a name keep it, and may change its case or spacing, or their family. One who gives it up can't take it back while another has it.
- A leader who is added by ADMIN_EMAIL is called "Leader", or else the first of "Leader 2", "Leader 3" and so on that nobody has.
- Families are grouped by the name that each herder gives, ignoring case. Their shares cover the last 365 days, and count a stretch each time that it's patrolled.

### Messages
- On screens from 360 pixels wide, messages that show together can each be read, and none covers the bar of links. They stack at the foot of the window, or at its top while a dialog is open.
