# Reviews

## 8 January 2027: an independent review
I read the spec, the code and the claims, and tried the program as it was committed.

- **The built server:** strangers, odd dates, marks and names, 2,000 claims on one fence, two leaders demoting each other at once, withdrawing and inviting again in each state of an account, a kill and a restart, and a new ADMIN_EMAIL.
- **The page:** forms left open over midnight, an outage, a lost reply, an ended session and someone else's change. Also decimal marks in 13 languages, sorting and searching the log, the longest names on a phone, and the order of both lists with 1,000 patrols and 200 breaks.

I found no wrong answer from the server, and three bugs in the page. All three have since been fixed.

### Bugs, worst first
1. **A patrol is saved under the wrong day after a spell out of coverage.** On 1 March, fill in "Log a patrol", leave the day at 1 March, and press Save with no connection. Press it again on 4 March, in coverage. The patrol should be from 1 March, as the form said. It was saved as 4 March, so the stretch stayed green three days too long. A repair moves in the same way. The other way round, a form that's first opened on 3 March, on a page that lost its connection on 1 March, suggests 1 March, and a break was saved as found then.
2. **A short stretch that nobody has seen is drawn green.** On a fence of 48 km, patrol km 0–23 and km 23.1–48, and look at it on a phone. The spec has each fence drawn in the colors of its inspections, so the hole should be gray. The fence was green from end to end, with the same thin seam as between two good patrols. The list of stretches to claim did have it.
3. **A long word is cut off in a dialog.** Report a break with a link to a map in its note, and press "Mark repaired" on a phone. The note should wrap, as it does in the list. It ran off the dialog's side, and so did a long fence name.

### For the owner to decide
I tried each of these. The program does what its notes say, or the spec is silent, but someone could be hurt by it. The owner has since had the middle four fixed, and left the first and the last as they are.

- **A forgotten claim hides its stretch.** With the whole fence claimed and unseen on the day that the herd comes, nothing is listed to claim, and only the claim's age hints at it. A claim could run out, or be flagged as the herd nears.
- **A claim for a second look is marked "Already seen recently enough" at once.** After a storm, that may keep its herder at home. The mark could count only patrols from the claim's day on.
- **A herder can take another's name.** Every record is tied to its account, but the page shows only the name, so two people called Ann can't be told apart. Names could have to differ, though real namesakes would then need a nickname.
- **A disabled leader's invitations still work.** One who had invited a second address as a leader got back in by it. It shows under People as invited, and can be withdrawn there. Disabling could withdraw them.
- **"1,5" is refused when the browser's language is Sami or plain English,** with a message that asks for "1.5". It's understood in Norwegian, Swedish and Finnish. A phone whose number pad has only a comma couldn't enter a decimal. The marks could get a full keyboard.
- **In Finland, the new day's date is refused until one in the morning.** The time zone could be a setting.

## 9 January 2027: a second independent review
I read the spec, the code and the claims, and tried the program as it was committed. I found no bug.

- **Giving claims back:** 60 generated histories, of about 75 steps each, against a model of my own. They had claims, patrols, 1,150 removals, releases, new herd dates and restarts on later days. Every claim, notice and stretch that was held again agreed.
- **The built server:** strangers, odd dates, and 100 races of a removal against a leader's removal and a rival claim. Also a removal that's repeated after a kill, a second server on the same data, and a data file cut short. With 6,000 patrols and 2,200 breaks on six fences, each list came in under 20 ms.
- **The page, in scenes:** lost replies, outages of up to three days, a reload with a form open, and someone else's change under a form or a question. Also odd marks, blank and far dates, removing a landmark among others, and pictures at a phone's size.
- **The page, in Chromium:** half-typed and impossible dates, and removing a patrol as its row moves. The proved orders held for 364 stretches and 200 breaks there, and for five notices in a scene.

### For the owner to decide
I tried each of these. The program does what its notes say, or they're silent, but someone could be hurt by it.

- **A slip in the herd's year can hide a fence for a year.** Inga enters 10 March 2028 for 2027, and Bo claims all of North with the suggested day, 28 February 2028. She corrects the year. His claim warns until 9 March, and then holds with no warning, while nothing is listed to claim. Someone has to notice and release it. A promise that's further off than is now allowed could keep a warning.
- **A claim for a second look isn't given back if its herder was out earlier on the day of the claim.** Bo logs North on 1 March, and after a storm that day claims km 5–10. On 2 March he logs that by mistake, and removes it. The trip from before the storm keeps the claim finished, as the ticket's rule says. He's told nothing, and the stretch is green and unlisted.
- **A herder isn't told what didn't come back.** If Ann has claimed the stretch meanwhile, Bo's removal shows no message. It's the same where a patrol from before claims were given back covers it, and then removing that one too gives nothing back.
- **It matters which patrol a leader removes.** Bo claims km 5–10, logs it three times on one day, and removes the first. If Inga removes the second and he the third, he gets his claim back. If she removes the third and he the second, he doesn't. Nothing shows which patrol has it.
- **A repair that's marked by mistake costs someone their claim.** Ann marks Bo's claimed break repaired, and reopens it at once. Nobody has it now, and Bo isn't told. Reopening could give it back, as removing a patrol does.
- **Names can still look the same.** Beside "ann", a herder can be "аnn" with a Cyrillic letter, or have an invisible character in it. One can also be called "You". And a leader can add "West fence" again with two spaces in it, which the page shows as one, so patrols could go to the wrong fence.
- **NOTES.md's two open questions** are as it says. A claim that comes back wipes out someone else's notice, and a herder who was disabled and enabled gets theirs back.

## 9 January 2027: a third independent review
I read the spec, the code and the two reviews above, and tried what they hadn't, on the program as it was committed. I found no wrong answer from the server, and two bugs in the page. Both need a reply to be lost. Both have since been fixed, as have the first two of this review's points for the owner, and the first of the second review's.

- **Bad coverage:** undoing a change whose reply was lost and then making it again, Cancel and Back during a save, and a reload with a form unsent. I used scenes, and Chromium at a phone's size behind a proxy that cut the connection. I used no real phone.
- **Accounts and mail:** a second person signing in on the same phone, a session that ends under a form, odd addresses and names, and an expired invitation. Also a restart with a disabled leader's or a herder's address as ADMIN_EMAIL, and a mail relay that's down or refuses an address.
- **The screens:** two leaders editing one fence or herd date, a fence that's removed under a form, devices in far time zones, and a page left open as summer time begins. Also the log's filter, the dark look and printing.
- **Size:** with 10,000 patrols and 1,500 breaks, the four screens that list or count them each loaded in about two seconds or less, with Chromium slowed four times.

### Bugs, worst first
1. **After a lost reply, doing the same thing again on purpose is reported as done, and isn't saved.** Inga invites Cy. Her connection drops just after the server gets that, and stays down for a minute, so the page says "This may or may not have been saved". She presses Cancel, withdraws Cy's invitation, and invites Cy again with the same details. Cy should be invited, since it's a new form and the first invitation has gone. The form closed with "The invitation is on its way" and "it's been saved only once", but Cy wasn't under People and no mail was sent. A third try worked.

   Claims, patrols and breaks do the same, but it takes a rarer fault: a minute in which the save's replies are lost while other calls get through. An ordinary outage didn't cause it. In a scene, use `tab.set_network(:lost_reply(100))`, then `:ok`, then Cancel, and stay on that screen.
   - Bo claims km 0–20 in that way, and releases it. An hour later he claims it again, just after Ann has. He should be told that Ann has it. He was told "It's yours", and Ann held it. With no rival he was told the same, and nobody held it.
   - Bo reports a gap at km 3 in that way, and marks it repaired. Three hours later it has broken again, and he reports it, again with no note. It should be open. The page said "Break reported", and there was no open break.
   - Bo logs km 1–2 in that way. It's removed from another device, and he logs it again. The page said "Patrol logged", and the log was empty.
2. **On a phone, the message about an outage hides what a herder holds again.** Bo claims km 5–10, logs it, and removes the patrol on a screen 390 pixels wide. His connection drops just after the server gets that, and comes back a minute later. He should be told "You hold North, km 5–10 again", as NOTES.md says. That lay wholly behind "The change that this page was checking on was saved after all" for its ten seconds, and then went. So he holds a stretch and hasn't been told. "Patrol logged" was hidden in the same way. The outage's message also stays over the bar of links until it's dismissed. On a wide screen both messages show.

### For the owner to decide
I tried each of these. The program does what its notes say, or they're silent, but someone could be hurt by it.

- **An unsent report is lost if the page is reloaded,** as a phone may do to a tab in a pocket. Bo reports a gap at km 7.3 out of coverage, and is told to try again. After a reload the form has gone. Its note is quoted for a day, without its mark or its day, and with no note there's no sign of it. A patrol goes in the same way. The forms could keep their drafts.
- **"Disable" doesn't ask first.** It's right under "Make leader", and one tap frees all of that herder's claims. Enabling them brings none back, and the leader isn't shown which went. Releasing a single claim does ask.
- **A leader can't tell that an invitation has failed.** One whose mail the relay refused, and one that has expired, both still show as "Invited". The refusal is only in the server's log.
- **An invitation doesn't say what it's for.** Its subject is "You're invited", and its text names neither the app nor the leader. It ends by saying to ignore it if it wasn't expected.
- **The question before removing a patrol leaves out its day.** Every trip by one herder over one stretch gets the same question, which can cover the row on a phone. A leader can't put back the wrong one, since nobody logs under another's name.
