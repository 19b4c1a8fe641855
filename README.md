# The Fence Last Seen

A fence patrol log for one group of reindeer herding families. Herders log the stretches that they've patrolled, report breaks and mark repairs. The app combines their overlapping trips, draws each fence in the colors of its last inspections, and lists what's left to claim before the herd arrives, longest unseen first.

## Starting it

    ADMIN_EMAIL=you@example.com ADMIN_PASSWORD=a-long-password stet run --watch

Open http://127.0.0.1:8081 and sign in with those. You're the group's first leader. Put your name in under your account, add a fence, set its herd date, and invite the herders from People. `stet run` prints each invitation in place of mailing it. Nobody can join uninvited, and leaders can demote or disable each other.

It needs Node 22.15 or later. The tests also need Chromium and Python 3.

    stet prove --thorough             # proves the claims
    stet test --thorough --scripts    # runs every test, and then the built server
    stet accept                       # records the saved types, after they change

The app needs a connection to save anything. A trip that was made out of coverage is entered afterward, under its own date.

## What's proved, and what's only tested
NOTES.md has the rules in full.

| Proved | Only tested |
|-|-|
| Given a fence's patrols, in any order, every hundred meters gets the date of the latest one that covers it, or none if there isn't one | Fetching those patrols, naming who made them, and the drawing |
| Given its patrols, its claims and the day that patrols count from, a place is listed to claim exactly when it has no patrol since then and no claim | The list's order, and the totals |
| The day that patrols count from is the earliest that's within the leader's limit both today and on the herd's date | Which day today is |
| A fence's book of claims takes a new one exactly when it overlaps no other herder's, and never has two herders in one place | That the claim is then saved, also when several people claim at once |
| A patrol takes out of that book just what it covers of its own herder's claims from that day or earlier | That only a patrol which counts does so, and that a release frees the right claim |
| No mutation deletes a break, and none that changes a patrol changes a break | That every unrepaired break is shown |
| No mutation lets a herder change a fence or its herd date, remove someone else's patrol or claim, or change their report or repair. None lets anyone act in another's name | That the right people can do these things, and all that concerns accounts |
| No mutation dates a patrol, a break or a repair after today, or leaves a record off its fence | |

That a repair isn't dated before its break is checked on every save. That strangers see nothing, and that herders can't learn email addresses, is tested on every route. Nothing about the page is proved, and the proofs take Stet's store on trust.

## Finding your way
- src/state.stet has the saved data and lists its rules, whose conditions are in src/rules.stet. src/access.stet says who may do what. No table is `Private`, since everyone in the group may read every row.
- src/coverage.stet, src/plan.stet and src/claim_book.stet are the pure, proved core. src/status.stet puts them together for the screens.
- site/src/ is the page, which starts in app.stet.
- src/season.tests has a realistic log, and shows how to take screenshots of it.

The page uses Stet's look, icons, avatars, dialogs, menus, toasts and tooltips, and its data table for the log. It leaves out three parts that might fit. The range slider is too coarse for a mark to the nearest hundred meters. A zoomable picture would take over dragging on a phone, and the lists already give each stretch's exact marks. The relative time widget counts from a moment on the device's clock, where this app counts whole days on the group's calendar.

## Putting it online
Stet's pages are experimental, and `stet doc KNOWN.pages` lists their known bugs.

For a hosting service, run `stet release --verify --target x86_64-linux-gnu` and then `stet deploy docker`, which adds a Dockerfile and out/backup. Ship everything in out/, and give it these settings. `stet doc DEPLOY BACKUPS` has the rest.
- HOST=0.0.0.0 serves other machines, and PORT is 8080 by default. HOSTS lists the names that people call it by, separated by commas, such as notes.example.com or a router's nas.lan or nas.fritz.box. The server refuses any other, apart from an address or a local name such as localhost.
- STET_BEHIND_PROXY=https says that a proxy in front of it handles TLS. With no proxy, as on a local network, set it to `none`. Passwords and cookies then travel unencrypted.
- DATA is the folder that it saves in, which has to be on a disk that lasts. After the first start, set DATA_THERE=1, so that it won't start empty if that disk is missing. Back it up with `out/backup --from FOLDER --to NEW_FOLDER`, and never with cp.
- ADMIN_EMAIL and ADMIN_PASSWORD add the first leader. Use an address that's yours, since its mail can reset the password. If no leader can sign in, a new address adds another.
- SMTP is the mail relay's HOST:PORT, and SMTP_LOGIN is user:password@HOST if it needs a login. MAIL_FROM is the sender's address, and SITE_URL is where a mail's links lead.
