# The Fence Last Seen

This is a web app for a group of reindeer herding families who share the upkeep of long fences. It shows them which stretches nobody has looked at for longest, so that they can divide those up before the herd arrives.

Herders log the stretches that they've patrolled, report breaks and mark them repaired. A leader says when the herd is expected, and how recent an inspection must be. The app combines everyone's trips, colors each fence by its last inspections, and lists what's left. A herder then *claims* a stretch or a break, which is a promise to go there by a certain day.

## Trying it
You need Stet, and Node 22.15 or later. Start the app from this folder:

    ADMIN_EMAIL=you@example.com ADMIN_PASSWORD=a-long-password stet run --watch

Open http://127.0.0.1:8081 and sign in with that address and password. You're the group's first leader, and are called "Leader". The screen says "There are no fences yet." In these steps, "today" is the date in Norway and Sweden.

1. **Add a fence.** Press "Add a fence", enter North as its name and 20 as its last mark, and press "Add fence". Its screen opens, and all 20 km are gray, since nobody has seen them.
2. **Set the herd's date.** Press "Herd date", choose the day a week from today, leave the limit at 14 days, and press "Save". The screen says "Herd expected in 7 days". A patrol now *counts* if it's from at most 14 days before that date.
3. **Log today's patrol.** Press "Log a patrol", enter km 0 to km 8, and press "Save patrol". You're told "Patrol logged."
4. **Log an older patrol that overlaps it.** Do the same for km 5 to km 14, but change the day to 20 days ago. You're told "Patrol logged. It's from too early a day to count for the herd." The drawing has km 0–8 in green, marked "today", because the older trip doesn't replace the newer one. It has km 8–14 in orange, marked "20 d", and km 14–20 in gray, marked "never".
5. **Read what's left.** The top of the screen shows 8 km seen in time, and 12 km left to claim. "Stretches to claim" lists "North, km 14–20", which has never been seen, and then "North, km 8–14", which was seen 20 days ago.
6. **Claim some of it.** Press "Claim" beside km 14–20, and change "To km" to 17. Leave the promised day, which is three days from today, and press "Claim it". You're told "It's yours. Log the patrol when you've been." Your stretch is now under "Open claims", and the list has km 17–20 and km 8–14, which makes 9 km left to claim.

Logging that patrol *finishes* the claim. Otherwise it *holds* through its promised day, and then *runs out*, which puts its stretch back on the list.

To bring in a group, put your own name in under your account, and invite the herders from People. `stet run` prints each invitation in place of mailing it, and saves everything in the folder data/. Each form is one *entry*, with an id of its own, so it's saved once however often it's sent. NOTES.md has the rules in full.

## What's proved, and what's only tested
A rule that's proved holds for every input, and one that's tested holds for those that were tried. The tests also need Chromium and Python 3.

    stet prove --thorough             # checks the proofs
    stet test --thorough --scripts    # runs every test, and then the built server

The three rules in SPEC.md are proved of the server:
1. **Every stretch takes the date of the latest patrol that covers it.** In what the server sends, each hundred meters of each fence has the date of the latest saved patrol over it, or none, in whatever order those were entered.
2. **Open claims by different herders never overlap.** A claim on a stretch is accepted exactly when it's a new entry, lies on the fence, has an allowed day, and no other herder's claim holds any of it. A break has one herder at a time, too.
3. **A patrol never clears a break.** No change both logs a patrol and alters a break, and none deletes one. The server sends every break that hasn't been repaired.

These are proved too:
- **What's left to claim.** A place is listed, once, exactly when it has no patrol that counts and no claim that holds. Each piece's color, a fence's distances, a claim's warning, whether it has already been seen, and which claims ran out in the last week all follow from the saved rows. The page's sorting drops nothing, and puts first the stretches that are longest unseen, the gaps among the breaks, and one's own among the claims that ran out.
- **What's saved.** A patrol or a report is accepted exactly when it's a new entry, lies on the fence, and is dated from 2000 to today. It's saved as it was sent, and so is a repair. None of those, and no claim, is saved twice under one entry's id. Moving or releasing a claim changes no other, and disabling a herder frees just theirs.
- **What a patrol finishes.** One that counts finishes just what it covers of its own herder's claims from that day or earlier. If they remove it, that comes back with the same days, except where another of their patrols keeps it finished or something has taken its place. No claim that holds loses any ground.
- **What no change can do,** even one that's added later. A herder can't change a fence, or someone else's patrol, report or repair, or take away someone else's claim that holds, except by repairing its break. Nobody can act under another's account, take a name that's in use, move someone else's promised day, edit a patrol, date a patrol, a break or a repair in the future, or leave a record off its fence. src/state.stet lists all of these rules.
- **What the page does first.** It never disables someone, releases a claim, or removes a patrol or a fence, until a question has been answered with yes. It never sends a patrol or a report before it has asked the device to keep one.

These are only tested:
- The rest of the page is only tested. That includes the drawing, the words, the buttons, the forms, and that each form sends its own id and comes back whole if it's unsent. Where messages lie is tested in Chromium alone.
- So are accounts and invitations, which spellings count as one name, that strangers see nothing, and that herders can't learn email addresses.
- So are which day today is, the names beside each record, the order of the fences, the log, the list of repairs and the families' shares.
- So are that an invitation or a new fence is saved once, that the right people can correct and reopen a break, and that a leader's edits of a fence are accepted when they should be.
- When a claim comes back, it's only tested that its parts are joined, which of two comes back, which other patrol keeps it finished, and that it spares the herder's own newer claim.
- Restarts, data from earlier releases, and calls that arrive together are tested in simulations. Generated calls and weeks are also compared with a plain model of a fence.

### Where the proofs stop
- The proofs take Stet's store and sign-in on trust, and cover only calls that don't panic. A query would panic on a record whose herder has no name saved, and it's only tested that a herder keeps theirs.
- Three rules are checked on every save, and not proved of every change. Someone else's claims go one at a time unless that herder is disabled, no repair is dated before its break, and each unaccepted invitation's recorded sender is still a leader.
- A removal that gives a claim back checks each time that the saved parts are the herder's own and lie along the patrol. It's proved that no change saves any other, but the removal's own proof doesn't use that.
- The proofs about changes say nothing of rows that an earlier release saved. Those may have two people with one name, an invitation with no sender, a claim that gets its promised day as it's read, or a patrol with nothing to give back.

## Known limits
- A server holds one group. Its day turns at midnight in Norway and Sweden, which is one in the morning in Finland.
- The app needs a connection to open, and to save anything. An unsent patrol or report waits in the browser's storage, so it's lost if that's cleared, and isn't kept if that's full.
- Names can look the same without being so. Two fences' names can differ by spacing alone, and two people's by an invisible character, or by a Latin and a Cyrillic A. A herder can also be called "You".
- The question before removing a patrol leaves out its day, so two trips by one herder over one stretch get the same question.
- An invitation that has expired or wasn't delivered still shows as "Invited", and its mail names neither the app nor the leader.
- A herder who removes a patrol isn't told what didn't come back. If they logged a stretch several times, a leader's removal of one of those patrols can lose their claim. A trip that they made earlier on the claim's own day keeps it finished.
- Reopening a repair doesn't give the break's claim back, even as one that has run out.
- An invitation from before senders were recorded can outlast its sender, as NOTES.md says.
- A call with no entry's id, as from a script, is saved as a new entry each time.
- In a browser with no CSS anchors, one message may cover the list of what's unsent for a few seconds, and another the foot of a dialog until it's dismissed.

## Finding your way
- src/state.stet has the saved data and lists its rules, whose conditions are in src/rules.stet. src/access.stet says who may do what. No table is `Private`, since everyone in the group may read every row.
- src/coverage.stet, src/plan.stet and src/claim_book.stet are the pure core, and share/promise.stet has the days that may be promised. src/status.stet puts them together for the screens, and src/status_spec.stet says what a right answer is.
- src/holders.stet says who has a claim, src/notices.stet lists what has run out, and src/giving_back.stet works out what a removed patrol gives back. src/entries.stet sees that each form is saved once.
- site/src/ is the page, which starts in app.stet. errands.stet there opens its dialogs, and unsent.stet keeps patrols and reports on the device.
- src/helpers.tests has the steps that the tests share, and src/model.tests the plain model. src/readme.tests follows the example above, and src/season.tests has a realistic log for screenshots.

The page uses Stet's look, icons, avatars, dialogs, menus, toasts and tooltips, and its data table for the log. It leaves out four parts that might fit. The range slider is too coarse for a mark to the nearest hundred meters. A zoomable picture would take over dragging on a phone, and the lists already give each stretch's exact marks. The relative time widget counts from a moment on the device's clock, where this app counts whole days on the group's calendar. And `drafts.Autosave` would hold back a draft from an earlier day behind a form with today's date, so unsent entries are in a storage slot.

## Putting it online
Stet's pages are experimental, and `stet doc KNOWN.pages` lists their known bugs.

Back up the data before each deploy, since an earlier release may not open what a later one has saved.

For a hosting service, run `stet release --verify --target x86_64-linux-gnu` and then `stet deploy docker`, which adds a Dockerfile and out/backup. Ship everything in out/, and give it these settings. `stet doc DEPLOY BACKUPS` has the rest.
- HOST=0.0.0.0 serves other machines, and PORT is 8080 by default. HOSTS lists the names that people call it by, separated by commas, such as notes.example.com or a router's nas.lan or nas.fritz.box. The server refuses any other, apart from an address or a local name such as localhost.
- STET_BEHIND_PROXY=https says that a proxy in front of it handles TLS. With no proxy, as on a local network, set it to `none`. Passwords and cookies then travel unencrypted.
- DATA is the folder that it saves in, which has to be on a disk that lasts. After the first start, set DATA_THERE=1, so that it won't start empty if that disk is missing. Back it up with `out/backup --from FOLDER --to NEW_FOLDER`, and never with cp.
- ADMIN_EMAIL and ADMIN_PASSWORD add the first leader. Use an address that's yours, since its mail can reset the password. If no leader can sign in, a new address adds another.
- SMTP is the mail relay's HOST:PORT, and SMTP_LOGIN is user:password@HOST if it needs a login. MAIL_FROM is the sender's address, and SITE_URL is where a mail's links lead.
