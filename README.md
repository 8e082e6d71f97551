# Mural Damage Reports

Residents mark damaged squares on a mural's grid. The town's painter sees their reports stacked on the drawing, groups squares into repairs, chooses which to repaint and which only to clean, and gets a sheet for each day with the paint mixes, the supplies, the quantities, and whether to bring a ladder or a lift. Residents are then emailed, and see what came of each square. NOTES.md has the rules.

## Starting it

    ADMIN_EMAIL=painter@example.com ADMIN_PASSWORD=… stet run --watch

Open http://127.0.0.1:8081, sign in as that admin, and press "Load the town's murals". An admin can do all that a painter can, and invites painters under their account, at People. Admins can demote or disable each other. Anyone can join as a resident, with a code that's mailed to them, which `stet run` prints. Running and testing need Node 22.15 or later, and the test scripts need Python 3 and Chromium.

## Reasons and names

A decline's reason, and a repair's new or changed name, need at least one letter or digit, in any script. Those are Unicode's categories L and Nd, apart from the characters that it calls default ignorable, such as U+3164. Anything else is refused. A reason or a name that was saved before this rule stays as it is, and such a plan can still be moved, recorded or canceled.

A very large decline may have to be made in parts. The store refuses one change of over 64 MiB, counting its emails, as when thousands of whole-wall reports are given a long reason at once. Nothing is saved then, so tick fewer reports or select fewer squares.

## Floods of reports

Nothing limits how many people join or report. Above 500 open reports on a wall, the review lists and declines them in parts of 500.

The largest flood that's been tried is 180,000 reports of all 96 of the heron's squares, from 6,000 accounts. The first screen, the review, the history and a sheet each took the server under 2 seconds, and squares could be planned and reports declined. Every test run tries 18,000 with the longest notes, and records a repair too.

These were refused, with nothing saved. Decline the flood first, and they work again:
- Recording a repair that answers too many reports at once. One square of 18,000 was recorded, but not all 96, nor one square of 36,000.
- Opening a sheet, or the list of visits, with dozens of repairs planned on flooded squares. With 18,000 of the longest reports, a day of 20 repairs opened, but not a day of 96 or a list of 60 days. The review links to each day's sheet.

## What's proved, and what's tested

    stet prove --thorough && stet test --thorough --scripts

Every proof is about calls that return, and takes Stet's store and sign-in on trust. Each stops at the server's reply or at a request to queue an email, so nothing about the page is proved. Where a call is "accepted exactly when", it also has to come from someone who may make it, and keep within the limits on a text's length and a change's size.

### Saved data
These are proved of every change, including a mutation that's added later:
- Nobody sends a report in someone else's name. Only a painter or an admin answers a report, or saves a plan, a repair or a moisture check. Only an admin adds a mural.
- What a resident reported, and any answer that they've been given, is never changed or removed. Nor is a recorded repair, a moisture check or a mural.
- A square of a report is only marked repaired if a recorded repair covered it, on that wall, and didn't finish before the report was sent. It's marked as cleaned only if that repair cleaned it, and as repainted only if it repainted it.
- Peeling and fading are never answered by a cleaning.
- No report, repair or check is saved with a time in the future.
- A square that's newly declined has a readable reason, and a plan's new or changed name is readable. Which characters count as readable is only tested, against Unicode's lists.
- The squares of a report, a plan, a repair or a check are on its wall, each once, and those that a plan or a repair only cleans are its own. A new release also checks that of the plans, repairs and checks that are already saved, and won't start if it's false. It doesn't recheck older reports.

These are checked at run time, on every change: a square is in at most one planned repair, and only a painter or an admin sets someone else's name.

### Reports and their answers
- A report is accepted exactly when it has one or more squares of a real wall, none twice, and its sender has fewer than 30 open. It's saved just as it was sent. Counting their open reports is only tested.
- A resident's list has all of their reports, each with its squares, damage, note and answers as they're saved.
- Recording a repair answers every report that was waiting on a repainted square of that wall, and the graffiti and damp that were waiting on a cleaned one, if it was sent by the time that she finished. Each answer says which was done, and no other answer changes. The record has one or more squares of its plan, each repainted or cleaned as she entered it and never both, and a time in the last 60 days.
- With "Just now", a record answers only reports that she was shown. One that she wasn't shown stops the record only if it would be answered. Her page says which she was shown, and that part is only tested.
- A decline gives its reason to the chosen squares that are waiting in each report that she ticked, and changes no other answer. It's accepted exactly when the reason is readable, those squares are on the wall and unplanned, and she ticked one or more of its reports, each waiting on one of them.
- A report is closed exactly when each of its squares is repaired or declined.
- Planning or extending a repair saves just the squares that were chosen, each with its treatment, and never one that's already planned. A new plan of such squares is accepted exactly when it has a readable name, its day hasn't passed, and the squares to clean are among them.
- A change of treatment is accepted exactly when her screen has the plan as it now stands, and she names only that plan's squares. It changes just their treatments. A screen that missed it can't then change the treatments or record the repair, even if it's been undone.
- Renaming or moving a plan changes only its name and its day, and never moves it to a day that has passed. Canceling one answers no report. None of the calls on a plan changes another plan.
- Whatever a saved plan's name is, a screen that's up to date can cancel it, move it to a day that hasn't passed, or record its squares with a time in the last 60 days.

These are only tested: that a resident's list is never refused, that a valid extension or rename is accepted, and that a move saves what she typed.

### Emails
It's proved who is due an email, and what news they're due:
- A record or a decline asks to queue one email for each person whose reports it answers, unless their account is disabled or the site has no mail set up. It asks for none for anyone else, and the compiler checks that no other code makes that request.
- A person's news has the wall's name, and each of their reports that was just answered, once and lowest first. Each report has just its newly answered squares, under their answers, and is given as closed exactly when none is waiting.

The rest is only tested:
- Telling whether mail is set up.
- Putting the email in the queue, saving it together with its answer, and keeping it through a crash.
- Writing the news out as text, with its dates and links.
- Sending it to the right address, trying for three days, and avoiding second copies.

### The review and the visit sheet
These are proved from the saved rows to the reply:
- A square has a stack in the review exactly when someone is waiting on it. What's in each stack, the counts, the patches, the overview and the history are only tested.
- When reports come in parts, each one that's waiting on the chosen squares has a place in one of the parts, and their number is given rightly. A part has no other report, and at most 500. What it says of each, their order, and that a decline sends just the ticked reports of the part on the form, are only tested.
- A square is flagged as peeled exactly when it was reported peeling after a repainting, and no check made at or after that report has found it dry. It's flagged as found damp exactly when a check found that, and no dry check was both saved after that one and made no earlier. Both go by all of that wall's rows and none of another's.
- A check is saved as she entered it, with her time, and saving damp always flags its squares. The order of saving is that of the checks' ids, and that a new id comes last is checked on every call.
- A check is accepted exactly when it's of one or more squares of a real wall, and is for a time in the last 60 days or for "Just now". The exception is "Dry" with "Just now", which is refused if one of its squares has been reported peeling or found damp since she opened the form. Finding out whether one has is only tested.
- A day's sheet has every repair that's planned for that day and no other, each of their squares once, and the flags on those squares, by cause. Every day with a plan has a sheet. Each repair's steps have just the damage that's waiting on its squares, under each square's treatment. The words for each step, the warnings, and the counts and notes beside each repair are only tested.
- Each paint that shows in the squares to repaint gets a pot, with its original recipe, and a "Clean only" square adds nothing to any pot. Its area is measured at 100 by 100 points in each square, so a sliver that falls between them is missed. Measuring the four murals 64 times as finely found just one, of about 0.25 cm², in the heron's B3. The areas add up to those squares' own, with at most 1 cm² a pot for rounding.
- A pot holds enough for its area, its coats and 10% spare, and is the smallest measurable one that does. Each tin has just what the pots take of its color, and the tins add up to the pots.
- Each wall lists each supply for just the squares that need it by NOTES.md's rules, each once, going by the saved reports, checks and plans. Its amount is the smallest multiple of 10 ml that has one coat and 10% spare. The packing list has the sum of the walls' amounts, and no supply that no wall needs.
- The sheet lists the equipment that each wall needs for its squares of either treatment, and no other. Nobody is sent above 2 m with nothing to stand on, above 4.5 m without a lift, or up a ladder on a slope.
- An estimate depends on which squares are in it, and not on how often each was reported. The review's estimate for a selection has its pots and equipment by the same rules, with every square repainted.

### What a resident can learn
src/privacy.stet proves that six calls give a resident the same reply or refusal, whatever other people have reported or been told, and whatever the plans and their treatments, the repairs and cleanings, and the moisture checks and recipes are. The resident's own answers are taken as given. The calls are their name, the list of walls, one wall, their list of reports, one report, and sending a report. A new export needs a proof of its own there, and a test fails if a resident can call one that src/access.tests doesn't list. The compiler checks that a saved report can be opened only as its sender, as a painter, or by the rules.

That the painter's routes refuse a resident is only tested. So is the whole server, by scenes that are played with and without a secret: an email address, someone else's report or its decline, a plan, a treatment, a repair, a cleaning that didn't answer them, a private note, a dry check, a finding of damp and a recipe. Nothing checks what the time that a reply takes could give away.

### Other tests
The scenes cover each screen, stale screens, interrupted forms, people acting at once, lost replies, crashes and trouble with mail. src/long_runs.tests compares generated runs of calls, and their emails, with a plain model. src/pointing.tests sweeps the drawings in Chromium at several depths of scrolling, and src/unsent.tests ends a sign-in in eleven ways with a report unsent. test/large_town.py runs 630 whole-wall reports through the built server and a mail relay, test/flood.py has the painter deal with 18,000, and test/printed_sheets.py reads back PDFs on A4 and US Letter. No browser but Chromium has been tried. No test opens a data folder that an older build wrote, but the compiler checks that the types in saved/ can still be read.

## Reading the code

Start at src/state.stet, which has the saved data and its rules, and src/access.stet, which says who may see what. src/cover.stet and src/estimate.stet work out the paint, src/preparation.stet works out the steps and the supplies, src/news.stet works out what an email says, src/news_mail.stet queues and sends it, and src/murals/ has the four designs with their recipes. Each claim stands beside its code, and the longer lemmas are in src/proofs/. The page starts in site/src/app.stet, and share/ has what both sides use.

The page uses Stet's look, data tables and their pagination, dialogs, tabs, menus, toasts and icons, and extra/zoomable on the visit sheet. It leaves out two parts that might fit:
- extra/zoomable on the grids that people mark, since its drag and double click are the gestures that mark squares.
- extra/panes on the review screen, since the drawing has a fixed shape, and the side panel has to move below it on a phone.

## Putting it online
Stet's pages are experimental.

For a hosting service, run `stet release --verify --target x86_64-linux-gnu` and then `stet deploy docker`, which adds a Dockerfile and out/backup. Ship everything in out/, and give it these settings. `stet doc DEPLOY BACKUPS` has the rest.
- HOST=0.0.0.0 serves other machines, and PORT is 8080 by default. HOSTS lists the names that people call it by, separated by commas, such as notes.example.com or a router's nas.lan or nas.fritz.box. The server refuses any other, apart from an address or a local name such as localhost.
- STET_BEHIND_PROXY=https says that a proxy in front of it handles TLS. With no proxy, as on a local network, set it to `none`. Passwords and cookies then travel unencrypted.
- DATA is the folder that it saves in, which has to be on a disk that lasts. After the first start, set DATA_THERE=1, so that it won't start empty if that disk is missing. Back it up with `out/backup --from FOLDER --to NEW_FOLDER`, and never with cp.
- ADMIN_EMAIL and ADMIN_PASSWORD add an admin. Use an address that's yours, since its mail can reset the password. If no admin can sign in, a new address adds another.
- TZ is the town's time zone, such as Europe/Berlin, which decides when a day has passed, and the dates in emails. Without it, the machine's own is used.
- SMTP is the mail relay's HOST:PORT, and SMTP_LOGIN is user:password@HOST if it needs a login. MAIL_FROM is the sender's address, and SITE_URL is where a mail's links lead. Without SMTP, records and declines are saved and nobody is emailed, so nobody can join, be invited or reset a password. With it, an email that can't be sent, even because of a wrong setting, is tried for three days, and the log then says that it was given up.
