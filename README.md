# Mural Damage Reports

This is a web app for a town's mural painter, and for the residents who pass her walls. A report that only says "near the bird" can send her out with the wrong colors. Here, residents mark the damaged squares on the mural's own grid. She groups those squares into repairs, and gets a sheet for each day's visit that says which paints to mix, how much to bring, and whether she needs a ladder or a lift.

## From a report to a visit

You need Stet, and Node 22.15 or later. Start the server from this folder, where it will keep its data in data/:

    ADMIN_EMAIL=painter@example.com ADMIN_PASSWORD='paint the town red' stet run

1. **Set up the town.** Open http://127.0.0.1:8080, and sign in with that address and password. Press "Load the town's murals".
2. **Join as a resident.** Open the same address in a private window, and press "Create an account". Enter ann@example.com, the name Ann and the password "near the bird", and press "Join". The server prints its mail instead of sending it, so copy the code from under "Your code to join" in the terminal, and press "Join" again.
3. **Report some damage.** As Ann, choose Heron at Dawn. "Peeling" is already chosen, so click the squares E2 and F2. Type "Near the bird" under "Anything else?", and press "Send report". Her report says that both squares are waiting.
4. **Plan a repair.** In the painter's window, choose Heron at Dawn, and press "E2, F2" under "To review". Press "Plan a repair", name it "Head", leave the day as today, and press "Add to the visit sheet".
5. **Read the sheet.** Press "Head" under "Planned". The sheet says to bring a ladder, 40 ml of wash and 140 ml of primer for the two squares, which make 0.72 m². It has 300 ml of paint to mix:

   | Paint | Amount | Recipe |
   |-|-|-|
   | Dawn apricot | 140 ml | 112 ml Titanium white, 21 ml Yellow ochre, 7 ml Pyrrole red |
   | Feather white | 120 ml | 114 ml Titanium white, 6 ml Yellow ochre |
   | Crest ink | 20 ml | 12 ml Mars black, 8 ml Ultramarine blue |
   | Sun gold | 20 ml | 16 ml Bismuth yellow, 2 ml Yellow ochre, 2 ml Pyrrole red |

6. **Record the work.** Press "Record as done", and then "Record the repair". Ann's report now says "Closed", with both squares "Repaired", and the terminal shows her email. The repair is under "History" in the heron's review.

A visit is all the repairs that are planned for one day, on any walls. Residents aren't told of plans, so a square is "waiting" to them until it's answered. The painter can also plan to clean a square without repainting it, decline it with a reason, or record a moisture check. NOTES.md has the rules for those.

Anyone can join as a resident. You signed in as an admin, who can do all that a painter can, and invites painters under their account, at People. Admins can demote or disable each other. There's no mural editor, so a new mural is added in src/murals/, and an admin's review then offers to load it.

## Limits that you can meet

- One person can have at most 30 open reports. Nothing limits how many people join.
- A repair or a moisture check can be recorded up to 60 days late.
- A note or a reason can have 500 characters, and a repair's name 80. A reason or a name needs at least one letter or digit that shows, in any script.
- Above 500 open reports on a wall, the review's list and the decline form come in numbered parts of 500, oldest first, and one decline is of one part. The counts and the drawing still include every report. A repair on a sheet lists its first 500 notes, and says how many there are.
- The store refuses one change of over 64 MiB, counting its emails, as when thousands of whole-wall reports are given a long reason at once. Nothing is saved then, so decline fewer reports or fewer squares.

The largest flood that's been tried is 180,000 reports of the whole heron. The first screen, the review, the history and a sheet each took the server under 2 seconds, and squares could be planned and reports declined. Two things are refused during a flood, with nothing saved, and work again once you've declined it:
- A record can answer too many reports at once. With 18,000 reports, one square was recorded, but not all 96. With 36,000, even one square was refused.
- A sheet, or the list of visits, can have too many repairs on flooded squares. With 18,000 of the longest reports, a day of 20 repairs opened, but not a day of 96 or a list of 60 days. The review links to each day's sheet.

## What's proved, and what's only tested

This runs every proof and test. The test scripts need Python 3 and Chromium.

    stet prove --thorough && stet test --thorough --scripts

The proofs are about the server's calls that return, and take Stet's store and sign-in on trust. They end at the reply, or at the request to queue an email, so nothing about the page is proved. These things are proved:

- **Saved data.** No change alters or removes what was reported, an answer, a recorded repair, a check or a mural. Nobody reports in another's name, and only a painter or an admin answers, plans or records anything. A square is marked repaired only by a recorded repair of it that finished no earlier than its report, and a cleaning never closes peeling or fading. This covers mutations that are added later, but reports that an older build saved aren't rechecked.
- **Answers.** A report is saved as it was sent, and is closed exactly when none of its squares is waiting. A record answers just the damage that was waiting when she finished and that her work mends. A decline answers just the chosen squares of the reports that she names.
- **The review.** A square has a stack exactly when someone is waiting on it, and every waiting report is in one of the server's parts. The moisture flags follow the rule in NOTES.md.
- **The sheet.** It has each of the day's planned squares once, however many people reported it. Its recipes, amounts, supplies and equipment follow the rules in NOTES.md. A paint's area is measured at 100 by 100 points in each square, so a sliver between them is missed. A finer measurement of the four murals found just one, of about 0.25 cm².
- **Email.** A record or a decline asks for one email to each person who is due one, with just their own news, and to nobody else.
- **Privacy.** The six calls that read the store for a resident give the same reply, whatever anyone else has reported, and whatever the plans, repairs, checks and recipes are. The resident's own answers are taken as given.

Three rules are checked as each change is made, and aren't proved: a square is in at most one planned repair, only a painter sets someone else's name, and a new moisture check's id comes last, which the flags rely on.

These things are only tested:

- The tests cover the page, including printing, sweeping with the mouse, unsent reports, narrowing a short list to the selection, and telling the server which reports she saw or ticked. No browser but Chromium has been tried.
- They check that the painter's routes refuse a resident, and they play scenes with and without a secret to see that no reply gives it away.
- They follow an email after it's asked for: whether mail is set up, that it's saved with its answer, its words, its address, and its delivery through crashes and outages.
- They check the history, the overview, the review's counts and patches, what each stack and part says, and the sheet's instructions, warnings and notes.
- They check the count of a person's open reports, which characters can be read, and whether a square has new signs of moisture when she saves "Dry" for "Just now".
- They check that a resident's list, a valid rename and a valid addition to a plan are never refused, and that moving a plan saves the day that she typed.

Nothing checks what the time that a reply takes could give away. No test opens a data folder that an older build wrote, but the compiler checks that the types in saved/ can still be read.

## Reading the code

Start at src/state.stet, which has the saved data and lists its rules, and at src/access.stet, which says who may see what. A report then goes through src/reports.stet, src/review.stet, src/plans.stet, src/visits.stet and src/repairs.stet. The paint is worked out in src/estimate.stet, the supplies in src/preparation.stet, and the flags in src/flagging.stet. Each claim stands beside its code, and the longer lemmas are in src/proofs/. The tests share their set-ups in src/helpers.tests.

The page starts in site/src/app.stet, and share/ has what both sides use. While you work on either, `stet run --watch` serves your changes at http://127.0.0.1:8081.

The page uses Stet's look, data tables and their pagination, dialogs, tabs, menus, toasts and icons, and extra/zoomable on the visit sheet. It leaves out two parts that might fit:
- extra/zoomable on the grids that people mark, since its drag and double click are the gestures that mark squares.
- extra/panes on the review screen, since the drawing has a fixed shape, and the side panel has to move below it on a phone.

## Putting it online
Stet's pages are experimental.

For a hosting service, run `stet release --verify --target x86_64-linux-gnu` and then `stet deploy docker`, which adds a Dockerfile and out/backup. Ship everything in out/, and give it these settings. `stet doc DEPLOY BACKUPS` has the rest.
- HOST=0.0.0.0 serves other machines, and PORT is 8080 by default. HOSTS lists the names that people call it by, separated by commas, such as notes.example.com or a router's nas.lan or nas.fritz.box. The server refuses any other, apart from an address or a local name such as localhost.
- STET_BEHIND_PROXY=https says that a proxy in front of it handles TLS. With no proxy, as on a local network, set it to `none`. Passwords and cookies then travel unencrypted.
- DATA is the folder that it saves in, which has to be on a disk that lasts. After the first start, set DATA_THERE=1, so that it won't start empty if that disk is missing. Back it up with `out/backup --from FOLDER --to NEW_FOLDER`, and never with cp.
- ADMIN_EMAIL and ADMIN_PASSWORD add an admin. Use an address that's yours, since its mail can reset the password. If no admin can sign in, a new address adds another.
- TZ is the town's time zone, such as Europe/Berlin, which decides when a day has passed, and the dates in emails. Without it, the machine's own is used.
- SMTP is the mail relay's HOST:PORT, and SMTP_LOGIN is user:password@HOST if it needs a login. MAIL_FROM is the sender's address, and SITE_URL is where a mail's links lead. Without SMTP, records and declines are saved and nobody is emailed, then or later, and nobody can join, be invited or reset a password. With it, an email that can't be sent, even because of a wrong setting, is tried for three days, and the log then says that it was given up.
