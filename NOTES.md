# Notes

## Rules that always hold
### Who may see and do what
- Nobody sees or changes anything without signing in, and only a leader's invitation gives an account.
- Nobody gets in by the invitation of someone who had stopped being a leader before it was accepted. The one exception is an invitation whose sender was removed before senders were recorded. That works until any leader is next removed, it's withdrawn, or its week runs out.
- Every **herder** sees all the fences, patrols, claims and breaks, and everyone's name and family. They log patrols, claim stretches and breaks, report breaks and mark any break repaired.
- A **leader** does all that too. Only a leader adds or changes a fence, says when the herd is expected and how recent an inspection must be, manages accounts and sees email addresses.
- Nobody patrols, claims, reports or repairs under someone else's account.
- No change gives someone a name that another account has, even an invited or disabled one.
- Nobody but its herder changes a claim's promised day, not even a leader.
- Only its herder or a leader removes a patrol, or releases a claim or a notice. Only its reporter or a leader corrects a break, and only its repairer or a leader takes back a repair.

### Saving
- The page never reports an entry as saved unless it was, and one entry is never saved twice.
- A reload never loses a patrol or a report of a break that its herder has tried to send.

### The fence
- Every stretch takes the date of the latest patrol that covers it, in whatever order the trips were entered.
- A stretch is listed to claim exactly when it has no recent enough inspection and no claim holds it. It's listed once, with the longest unseen first, and what's never been seen before that.
- No claim keeps a stretch off the list, or anyone from claiming, after its promised day.
- Every open claim that's promised for later than would now be allowed has a warning.
- Two herders never hold the same piece of fence, or the same break, at once.
- A claim says "Already seen recently enough" only if all of it has been seen since the day it was claimed, that day included.
- A patrol is never edited. A patrol or someone else's claim is only taken away on purpose and one at a time, except that disabling a herder releases all of their claims, and a repair ends its break's. What has run out also gives way to a new claim, to one that's given back, or to a shorter or removed fence.
- Removing a patrol never gives a herder a place that they hadn't claimed, or a day that they hadn't promised for it. Every stretch then takes the date of the latest patrol that's left, and no break or its claim changes.
- A patrol never clears a break. A break is never deleted, keeps its fence and its reporter, and stays open until someone marks it repaired.
- Claiming a break, or letting that run out, never closes or hides it.
- No patrol, break or repair is dated in the future, and no repair is dated before its break was found.
- Every patrol, claim and break lies on its fence, so a fence can't be shortened or removed from under one, unless it's a claim that has run out.

## Other rules
### Promised days
- Every claim has a day by which its herder will have been. The earliest allowed is today, or for a stretch, the first day when a patrol would count if that's later. The latest is the day before the herd comes, if it's expected after today, and otherwise 30 days from today.
- The form suggests three days after the earliest, but never past the latest, and keeps that however late it's saved. Any other day, or a blank one, is refused at its field with the allowed range.
- While a claim holds, its herder can move its promised day, within the limits as they then stand. It keeps the day that it was claimed on. What's left of a partly finished or replaced claim keeps both days.
- A new herd date or limit moves no promise and ends no claim. While the herd is expected after today, a claim that's promised for its day or later warns "Too late for the herd". A claim on a stretch that's promised before patrols count warns "Too early for the herd".
- While no herd is expected after today, a claim that's promised for more than 30 days from today warns "Promised too far ahead". It still holds.
- A claim from before there were promised days is promised for 14 days after it was claimed.

### Running out
- A claim holds through its promised day, unless its herder patrols it or gives it up, or a leader releases it or disables them. From the next day it holds nothing, even if the server was off: it isn't drawn, counted as claimed or moved.
- For the next seven days it's a notice under "Ran out", on the overview and its fence's screen. One's own come first, and then the oldest promise. A notice has no warning.
- A new claim, by anyone, removes the part of a notice that it overlaps for good. A notice is finished by a patrol, released or cleared by disabling just as a claim is.
- When a fence is shortened, a notice that doesn't wholly fit goes, all of it and for good.
- A release is refused if the claim's stretch or promised day has changed since it was shown. So releasing a notice never ends a new claim on the same place.

### Giving a claim back
- A herder who removes their own patrol gets back what it finished of their claims and notices. They're told which stretches they hold again, if any, and not of a notice.
- Each part has the two days that it had when it was finished, and is then a claim like any other. If its promised day has passed, it's a notice for what's left of its seven days.
- It joins any claim of theirs that it touches, if both days agree.
- A part stays finished if another of their patrols covers it, counts for the herd now, and isn't dated before the claim. Removing that one too gives it back. Of several such patrols, it goes with the latest.
- Nothing comes back, then or later, where a claim now holds, whether it's someone else's or their own. The rest of the part does.
- A part that still holds takes the place of anyone's notice, as a new claim would, since a notice holds nothing. One that has run out leaves a notice alone.
- If two of their claims were finished at one place, the one that was finished last comes back first.
- A claim that has come and gone there since doesn't stop a part from coming back.
- Disabling a herder doesn't forget what their patrols finished. Once they're enabled again, removing one gives its claim back, with its old promised day.
- A leader who removes someone else's patrol gives nothing back. Nor does removing a patrol that was entered before claims were given back, even if it has kept a part finished.

### Claims on breaks
- Anyone can claim an open break that no other herder holds, and a refusal names the one who does. Claims on the stretch around it don't matter. Claiming one's own again makes a new claim.
- Each list of open breaks says who has one and by when, or offers to claim it. A claimed break keeps its place, and counts as open.
- Such a claim is moved, released, freed by disabling and runs out like any other. Correcting the report keeps it, and no patrol finishes it.
- Anyone can mark a claimed break repaired, which ends its claim or notice. Reopening it brings back neither.

### Entries
- A form that adds a patrol, a break, a repair, a claim, an invitation or a fence is one entry for as long as it's open. If it's altered after a try that arrived, it's refused, and says that the earlier try was saved.
- Any other form that's opened afresh, and each press of a button, is also judged as things then stand.
- "It's yours" is only said of a claim that the herder still holds when the answer comes.
- A patrol or a new report of a break is kept on the device from its first change or try, until it's saved or Cancel is pressed. Closing its form in any other way keeps it, as with Escape, Back or a tap outside. So does signing out.
- What's kept is listed at the top of every screen, oldest first, for its own account alone. "Open" brings back its form, as the same entry and with every field as it was, and nothing is sent until its button is pressed. If its fence has been removed, none is chosen.
- It's listed as unsent even if a try had arrived. Sending it then says so, and saves nothing more. Canceling it doesn't take back what had arrived.

### The rest
- A server holds one group.
- On screens from 360 pixels wide, messages that show together can each be read, and none covers the bar of links. They stack at the foot of the window, or at its top while a dialog is open.
- "Today" is Norway's and Sweden's day, in Finland too, where it turns at one in the morning.
- Each fence has its own herd date.
- An inspection's age is counted to the herd's arrival. With the herd due on 20 March and a limit of 14 days, a patrol counts if it's from 6 March or later. Once that date has passed, or if there's none, the age is counted to today.
- Marks run from km 0 to km 999.9, to the nearest hundred meters. A stretch's two marks may be given in either order.
- Every field for a mark reads "1,5" and "1.5" alike, in any browser language. A mark with more than one decimal is refused, and never rounded. Marks are shown with a point.
- Two claims that only meet at a mark don't overlap.
- Any stretch may be claimed, even one that was seen lately. A herder's new claim replaces the parts of their own that it overlaps, even if it lies inside one. It's dated today, and has its own promised day.
- A patrol finishes the part of its own herder's claim that it covers, if it counts for the herd and isn't dated before the claim. Someone else's patrol leaves the claim open.
- If every part of a claim has an inspection that counts, it says "Already seen recently enough" when they're all from the claim's day or later. Otherwise it says "Last seen before it was claimed", in plain text, with the oldest last inspection along it. While any part has none that counts, it says neither.
- "Disable" asks first. The question names the person, counts the claims that they hold on stretches and breaks, without notices, and says that these won't come back. For a leader it adds that their unaccepted invitations end. If any of that changes while it's open, it's asked again. "Enable" doesn't ask.
- A disabled herder's patrols, reports and repairs stay. Enabling them again brings back no claim.
- When a leader is disabled or made a herder, their unaccepted invitations end at once, as if withdrawn, and enabling or promoting them brings none back. Whoever made the change sees those names and addresses at the top of People, until they hide them or reload.
- An invitation belongs to the leader who sent its latest link. A link that the invitee asks for by "Forgot your password?" is still that leader's.
- An invitation from before senders were recorded ends when any leader is disabled or made a herder, even one who is only invited or already disabled.
- People's names are compared ignoring case and spaces at the ends, with a run of spaces as one. Accents count. A taken name is refused at its field, and an invitation under one sends no mail.
- People who already shared a name keep it, and may change its case or spacing, or their family. One who gives it up can't take it back while another has it.
- A leader who is added by ADMIN_EMAIL is called "Leader", or else the first of "Leader 2", "Leader 3" and so on that nobody has.
- An inspection that doesn't count has one of three colors: within the limit today but not on the herd's date, past the limit, or both past it and over 90 days old.
- A stretch that needs a look is drawn at least a few pixels wide, however short it is, so it may cover a little of its neighbors.
- Stretches that were last seen on the same day are listed in the order that the herd reaches their fences.
- Reporting or repairing a break doesn't count as inspecting the fence.
- A break that was reported by mistake is corrected, or marked repaired with a note. A repaired break can't be corrected until it's reopened.
- A new fence has no herd date and a limit of 14 days. The limit can be 1 to 365 days.
- Two fences can't have the same name, and a fence has at most 30 landmarks.
- A form for a patrol, a break or a repair suggests the day that it's opened on, and keeps that however late it's saved. That's the group's day by the device's clock, or the last one that the server gave if that's later.
- A date before 2000, or a herd date after 2099, is refused as a slip in the year.
- Families are grouped by the name that each herder gives, ignoring case. Their shares cover the last 365 days, and count a stretch each time that it's patrolled.
