# The Fence Last Seen

A fence patrol log for one group of reindeer herding families. Herders log the stretches that they've patrolled, report breaks and mark repairs. The app combines their overlapping trips, draws each fence in the colors of its last inspections, and lists what's left to claim before the herd arrives, longest unseen first. A claim on a stretch or a break has a promised day, and runs out after it. A herder who logs a patrol by mistake can remove it, and gets back the claims that it finished.

## Starting it

    ADMIN_EMAIL=you@example.com ADMIN_PASSWORD=a-long-password stet run --watch

Open http://127.0.0.1:8081 and sign in with those. You're the group's first leader. Put your name in under your account, add a fence, set its herd date, and invite the herders from People. `stet run` prints each invitation in place of mailing it. Nobody can join uninvited, and leaders can demote or disable each other, which ends that leader's unaccepted invitations.

Nobody can take a name that another account has, whatever its case or spacing. Letters that merely look alike aren't caught, such as a Latin and a Cyrillic A, and nor are invisible characters.

It needs Node 22.15 or later. The tests also need Chromium and Python 3.

    stet prove --thorough             # proves the claims
    stet test --thorough --scripts    # runs every test, and then the built server
    stet accept                       # records the saved types, after they change

The app needs a connection to open, and to save anything. A trip that was made out of coverage is entered afterward, under its own date. A form that's left open keeps its day until it's saved. An unsaved patrol or report of a break stays on the device until it's saved or canceled, even through a reload or a closed tab, and every screen leads its herder back to it.

Saving again in the same form is one entry, which is saved once, however much later that is. A form that's opened afresh is a new entry, even with the same details, and is saved or refused as things then stand. The page may stop its first press to warn of an earlier try. The form then stays open, and nothing is reported as saved.

Two things about promised days are meant to be as they are. With the herd months away, a stretch can't be promised for tomorrow, since that trip wouldn't count. And "Too late for the herd" ends on the herd's own day, though the claim still holds. From then on it warns only while its day is more than 30 days off.

## What's proved, and what's only tested
NOTES.md has the rules in full. Here a claim *holds* through its promised day. It has then *run out*, and is shown as a *notice* for seven days. Its *two days* are the day that it was claimed and the promised one. A patrol *counts* if it's recent enough for the herd, and it then *finishes* what it covers of its own herder's claims.

### What the server answers
These are proved of the two queries that the page draws its fences from, in terms of the saved rows.

| Proved | Only tested |
|-|-|
| The overview has every fence once. Each fence's pieces cover it in order, with no gap or overlap, and every hundred meters has the date of the latest saved patrol over it, or none | The order of the fences, naming who patrolled, and the drawing |
| A patrol counts exactly when it's within the leader's limit both today and on the herd's date. Each piece has the color that the legend gives for its age, and a later patrol never gets a worse one | Which day today is |
| A place is listed to claim, once, exactly when it has no patrol that counts and no claim that holds. A claim holds through its promised day, and no longer | That the day turns at Norway's midnight, with the server off or the page left open |
| A fence's distances seen and left to claim are exact, and the rest of its length is what's claimed and still to see | Adding those up on the page |
| Every claim on a stretch is sent once while it holds, with both its days. It's too late exactly when it's promised for a coming herd's day or later, and too early exactly when a patrol on its promised day wouldn't count. It's too far ahead exactly when no herd is expected after today and its day is more than 30 days off | Whose name it has, its words and their color, and which buttons |
| A claim is marked as already seen exactly when all of it has a patrol that counts, from the day that it was claimed or later. If all of it counts but some was last seen before that day, it comes with the oldest of those dates | The words and their color |
| Every claim that ran out in the last seven days is sent once as a notice, with its place and its promised day. That leaves out what has since been ended, as by a patrol, a repair, a release or a new claim | Whose name it has, whether it's one's own, and which buttons |
| Every unrepaired break is sent once, as it was saved, claimed or not, and no repaired one. It comes with its claim exactly while that holds, which may be too late or too far ahead, but never too early | Its reporter's and its holder's names, the list of repairs, the log and the families' shares |
| Every claim that holds, on a stretch or a break, has a warning if it's promised for later than a new one could be | That the page shows it |

The page's sorting of three lists is proved too, and it drops and repeats nothing. Stretches go longest unseen first. Breaks go gaps first, and then the oldest. Notices go one's own first, and then the oldest promise. That the page draws those lists is only tested.

It's also proved that the page never disables someone, releases a claim, or removes a patrol or a fence, until a question has been answered with yes. What the question says is only tested. Nor does it send a patrol or a report before it has asked the device to keep one. That the right one is kept, comes back whole and is shown to nobody else is only tested, as is all the rest of the page.

### What each mutation does
A mutation is a call that saves something. The first row is an exception to what the others say is accepted.

| Proved | Only tested |
|-|-|
| A patrol, a report, a repair or a claim is refused if its herder has already saved an entry with the same id, and saving one uses up its id | The same for invitations and new fences, that each form sends an id of its own and keeps it, and what the page then says |
| A patrol or a report of a break is accepted exactly when it's on the fence and its day is from 2000 to today, and is saved as it was sent | That the form sends the right day and marks, with a comma or a point, and that it outlasts a restart |
| A claim on a stretch is accepted exactly when it's on the fence, its promised day is allowed, and no other herder's claim holds any of it. It's then dated today, and takes just that stretch, so two herders never hold one place. What's left of other claims keeps both days | That calls at the same time take effect one by one, the day that the form suggests, and the words of a refusal |
| A claim on a break is accepted exactly when the break is open, the day is allowed, and no other herder's claim holds it. Whatever the herd's date and limit, some day is allowed, for a stretch and for a break | The same as for a stretch |
| A promised day is moved exactly when its own herder asks, the claim still holds and is as they saw it, and the new day is allowed now. Nothing else about any claim changes | |
| A patrol that counts finishes just what it covers of its own herder's claims and notices, unless it's dated before they were claimed. What's left keeps both days. One that doesn't count finishes nothing. Just what a patrol finishes is saved with it, with both days | The reminder of the open breaks that it passed |
| Its herder or a leader can always remove a patrol or release a claim or a notice as they saw it, and just that one goes | |
| A herder who removes their own patrol gets back what's saved with it, with both days, and nothing else. All of that comes back, except where it stays finished or a claim now holds. A part that has run out also gives way to a notice | That parts are joined, and which comes back if two claims were finished at one place |
| Nothing comes back on top of someone else's claim that holds, and a part that has run out leaves their notice alone. No claim that holds loses any ground or changes its days | That nothing comes back on top of the herder's own newer claim or notice |
| A place stays finished if another of their patrols covers it, counts now and isn't dated before the claim. It's then saved with a patrol of theirs that covers it, unless an old patrol covers it too (see below) | Which patrol it's saved with, if several cover it |
| Removing an old patrol, or someone else's, changes no claim | That old patrols are told from new ones |
| After a removal, the server names just the places that are held now and weren't before | Their order, and the message on the page |
| Disabling a herder frees all of their claims and notices, on stretches and breaks, and nobody else's | That they're then signed out, and all else about accounts |
| Anyone can mark an open break repaired, as they saw it, on a day from its finding to today. That ends its claim or notice, and no other. A repair, a correction or a reopening changes no other break | That the right people can correct and reopen |
| Setting the herd's date and limit changes nothing else about a fence, and editing a fence keeps them. Editing or removing a fence takes away just those of its claims that have run out and no longer fit | That a leader can do those, whatever has run out, and the limits on names, landmarks and years |

The compiler checks that patrols, claims and breaks change only by way of those mutations, apart from a removed fence's book of claims, which is proved to be empty.

### What no mutation can do
These are proved for every mutation, including any that's added later, and are also checked on every save. None can:
- let a herder change a fence, its herd date or someone else's name, take away someone else's patrol, or change their report or repair
- let a herder take away someone else's claim, except by repairing its break. Once it has run out, they can also claim there, or get a claim back there
- let anyone change the days of someone else's claim
- let anyone patrol, claim, report or repair under another's account
- give someone a name that another account has. Which spellings count as one name is only tested, as is that a free name is accepted. People who already shared a name may still do so
- name someone else without being saved as their inviter
- edit a patrol, or remove one while changing any other patrol, or a fence, a break or a break's claim
- change a claim while removing someone else's patrol
- let a herder who removes their own patrol gain a place or a day that wasn't saved with it, or cost anyone a claim that holds
- save a place or a day as finished that the patrol's herder hadn't claimed
- take away two other herders' claims at once, or anyone else's claim while changing a fence, a patrol or a break. The exceptions are a repaired break's claim, and a claim that has run out and has lost its place to another claim, or to a shorter or removed fence
- change a break's claim along with a fence, a patrol or a break, except that a repair ends it, or leave a claim on a repaired break
- delete a break, give it another fence or reporter, change one along with a patrol, or do anything to a repaired one but reopen it
- date a patrol, a break or a repair after today, or leave a record off its fence
- forget that an entry was saved, or use up someone else's id

### Where the proofs stop
- **Checked on every save:** that someone else's claims go one at a time unless that herder is disabled, and that no change dates a repair before its break. For a repair, the second is proved too.
- **Also checked on every save:** that each unaccepted invitation's recorded sender is a leader who isn't disabled. It's only tested that just the right invitations end, that their links then fail, and that the leader is told. Invitations from before senders were recorded are only tested too, and NOTES.md has the gap that they leave.
- **Checked on every removal that has something to give back:** that the saved parts are the patrol's herder's and lie along it, on its fence. It's proved that no change saves any other, but the removal's own proof doesn't use that.
- **Old data.** An old patrol is one that was entered before claims were given back. Nothing is saved with it, so removing it gives nothing back. A claim from before there were promised days gets one as the data is read, which is only tested. An earlier release can't open the data once this one has used it, so back it up before deploying.
- **A call with no entry's id,** as from a script, is a new entry each time. The page always sends one, which is only tested.
- **What's unsent is in the browser's storage,** so it's lost if that's cleared, and isn't kept if that's full.
- **Where messages lie is only tested,** in Chromium at five widths. In a browser with no CSS anchors, toasts go to the top of the window. One may then cover the list of what's unsent for a few seconds, and a notice may cover the foot of a dialog until it's dismissed.
- **Tested on every route:** that strangers see nothing, and that herders can't learn email addresses, even from someone's records or a refusal.
- **Races are simulated.** Each of ten races is run in about 200 orders, and generated calls by three people at once are compared with a plain model. So are generated weeks, in which claims run out, patrols are removed and the herd's date changes.
- The proofs take Stet's store and sign-in on trust, and cover only calls that don't panic. A query would panic on a record whose herder has no name saved, and it's only tested that a herder keeps theirs.

## Finding your way
- src/state.stet has the saved data and lists its rules, whose conditions are in src/rules.stet. src/access.stet says who may do what. No table is `Private`, since everyone in the group may read every row.
- src/coverage.stet, src/plan.stet and src/claim_book.stet are the pure, proved core, and share/promise.stet has the days that may be promised. src/status.stet puts them together for the screens, with src/notices.stet for what has run out, and src/status_spec.stet says what a right answer is.
- src/giving_back.stet works out what a removed patrol gives back, and src/giving_back_spec.stet says what's right there.
- src/entries.stet sees that each form is saved once.
- site/src/ is the page, which starts in app.stet. priorities.stet there orders its lists, and unsent.stet keeps patrols and reports on the device.
- src/model.tests has the plain model of a fence, and src/invitations.tests that of invitations. src/old_data.tests starts the server on data that earlier builds saved. proofs/ has the proofs that took a long search, which Stet writes.
- src/forms.tests has what every form about a fence must do, src/entries.tests every change whose replies are lost, and src/marks.tests every field for a mark. REVIEWS.md says what a reviewer tried.
- src/season.tests has a realistic log, and shows how to take screenshots of it.

The page uses Stet's look, icons, avatars, dialogs, menus, toasts and tooltips, and its data table for the log. It leaves out four parts that might fit. The range slider is too coarse for a mark to the nearest hundred meters. A zoomable picture would take over dragging on a phone, and the lists already give each stretch's exact marks. The relative time widget counts from a moment on the device's clock, where this app counts whole days on the group's calendar. And `drafts.Autosave` would hold back a draft from an earlier day behind a form with today's date, so unsent entries are in a storage slot.

## Putting it online
Stet's pages are experimental, and `stet doc KNOWN.pages` lists their known bugs.

For a hosting service, run `stet release --verify --target x86_64-linux-gnu` and then `stet deploy docker`, which adds a Dockerfile and out/backup. Ship everything in out/, and give it these settings. `stet doc DEPLOY BACKUPS` has the rest.
- HOST=0.0.0.0 serves other machines, and PORT is 8080 by default. HOSTS lists the names that people call it by, separated by commas, such as notes.example.com or a router's nas.lan or nas.fritz.box. The server refuses any other, apart from an address or a local name such as localhost.
- STET_BEHIND_PROXY=https says that a proxy in front of it handles TLS. With no proxy, as on a local network, set it to `none`. Passwords and cookies then travel unencrypted.
- DATA is the folder that it saves in, which has to be on a disk that lasts. After the first start, set DATA_THERE=1, so that it won't start empty if that disk is missing. Back it up with `out/backup --from FOLDER --to NEW_FOLDER`, and never with cp.
- ADMIN_EMAIL and ADMIN_PASSWORD add the first leader. Use an address that's yours, since its mail can reset the password. If no leader can sign in, a new address adds another.
- SMTP is the mail relay's HOST:PORT, and SMTP_LOGIN is user:password@HOST if it needs a login. MAIL_FROM is the sender's address, and SITE_URL is where a mail's links lead.
