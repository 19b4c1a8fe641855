# Notes

## Open questions
Each has the answer that the app gives today.

- **What of an old invitation whose sender was removed before senders were recorded?** Nothing says that it's theirs, so it works until any leader is next removed, or its week runs out. That's the one gap in the rule on invitations below. A leader can close it by withdrawing the invitations under People that they don't know.
- **Should claiming a stretch again renew its day?** It doesn't if the herder's own claim already has all of it. So after a storm, that claim may go on saying "Already seen recently enough" until they release it and claim it afresh.

## Rules that always hold
### Who may see and do what
- Nobody sees or changes anything without signing in, and only a leader's invitation gives an account.
- Nobody gets in by the invitation of someone who had stopped being a leader before it was accepted.
- Every **herder** sees all the fences, patrols, claims and breaks, and everyone's name and family. They log patrols, claim stretches, report breaks and mark any break repaired.
- A **leader** does all that too. Only a leader adds or changes a fence, says when the herd is expected and how recent an inspection must be, manages accounts and sees email addresses.
- Nobody patrols, claims, reports or repairs under someone else's account.
- No change gives someone a name that another account has, even an invited or disabled one.
- Only its herder or a leader removes a patrol or releases a claim. Only its reporter or a leader corrects a break, and only its repairer or a leader takes back a repair.

### The fence
- Every stretch takes the date of the latest patrol that covers it, in whatever order the trips were entered.
- A stretch is listed to claim exactly when it has no recent enough inspection and nobody has claimed it. It's listed once, with the longest unseen first, and what's never been seen before that.
- Two herders never hold claims on the same piece of fence.
- A claim says "Already seen recently enough" only if all of it has been seen since the day it was claimed, that day included.
- A patrol is never edited. A patrol or someone else's claim is only taken away on purpose and one at a time, except that disabling a herder releases all of their claims.
- A patrol never clears a break. A break is never deleted, keeps its fence and its reporter, and stays open until someone marks it repaired.
- No patrol, break or repair is dated in the future, and no repair is dated before its break was found.
- Every patrol, claim and break lies on its fence, so a fence can't be shortened or removed from under one.

## Other rules
- A server holds one group.
- "Today" is Norway's and Sweden's day, in Finland too, where it turns at one in the morning.
- Each fence has its own herd date.
- An inspection's age is counted to the herd's arrival. With the herd due on 20 March and a limit of 14 days, a patrol counts if it's from 6 March or later. Once that date has passed, or if there's none, the age is counted to today.
- A claim stays open until its herder patrols it or gives it up, or a leader releases it or disables them. It doesn't run out.
- Marks run from km 0 to km 999.9, to the nearest hundred meters. A stretch's two marks may be given in either order.
- Every field for a mark reads "1,5" and "1.5" alike, in any browser language. A mark with more than one decimal is refused, and never rounded. Marks are shown with a point.
- Two claims that only meet at a mark don't overlap.
- Any stretch may be claimed, even one that was seen lately. A herder's new claim replaces the parts of their own that it overlaps, and changes nothing if one of theirs already has all of it.
- A patrol finishes the part of its own herder's claim that it covers, if it counts for the herd and isn't dated before the claim. Someone else's patrol leaves the claim open.
- If every part of a claim has an inspection that counts, it says "Already seen recently enough" when they're all from the claim's day or later. Otherwise it says "Last seen before it was claimed", in plain text, with the oldest last inspection along it. While any part has none that counts, it says neither.
- Removing a patrol brings back the earlier dates, but not a claim that it finished.
- A disabled herder's patrols, reports and repairs stay. Enabling them again brings back no claim.
- When a leader is disabled or made a herder, their unaccepted invitations end at once, as if withdrawn, and enabling or promoting them brings none back. Whoever made the change sees those names and addresses at the top of People, until they hide them or reload.
- An invitation belongs to the leader who sent its latest link. A link that the invitee asks for by "Forgot your password?" is still that leader's.
- An invitation from before senders were recorded ends when any leader is disabled or made a herder, even one who is only invited or already disabled.
- People's names are compared ignoring case and spaces at the ends, with a run of spaces as one. Accents count. A taken name is refused at its field, and an invitation under one sends no mail.
- People who already shared a name keep it, and may change its case or spacing, or their family. One who gives it up can't take it back while another has it.
- A leader who is added by ADMIN_EMAIL is called "Leader", or else the first of "Leader 2", "Leader 3" and so on that nobody has.
- An inspection that doesn't count has one of three colors: within the limit today but not on the herd's date, past the limit, or both past it and over 90 days old.
- A stretch that needs a look is drawn at least a few pixels wide, however short it is, so it may cover a little of its neighbors.
- Stretches that were last seen on the same day are listed in the order that the herd reaches their fences.
- Reporting or repairing a break doesn't count as inspecting the fence.
- A break that was reported by mistake is corrected, or marked repaired with a note. A repaired break can't be corrected until it's reopened.
- A new fence has no herd date and a limit of 14 days. The limit can be 1 to 365 days.
- Two fences can't have the same name, and a fence has at most 30 landmarks.
- A form for a patrol, a break or a repair suggests the day that it's opened on, and keeps that however late it's saved. That's the group's day by the device's clock, or the last one that the server gave if that's later.
- A date before 2000, or a herd date after 2099, is refused as a slip in the year.
- Families are grouped by the name that each herder gives, ignoring case. Their shares cover the last 365 days, and count a stretch each time that it's patrolled.
