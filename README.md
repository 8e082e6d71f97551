# Mural Damage Reports

Residents mark damaged squares on a mural's grid. The town's painter sees their reports stacked on the drawing, groups squares into repairs, and gets a sheet for each day with the paint mixes, the quantities, and whether to bring a ladder or a lift. Residents then see what came of each square. NOTES.md has the rules and the open questions.

## Starting it

    ADMIN_EMAIL=painter@example.com ADMIN_PASSWORD=… stet run --watch

Open http://127.0.0.1:8081, sign in as that admin, and press "Load the town's murals". An admin can do all that a painter can, and invites painters under their account, at People. Admins can demote or disable each other. Anyone can join as a resident, with a code that's mailed to them, which `stet run` prints. Running and testing need Node 22.15 or later, and one test script needs Python 3.

## What's proved, and what's tested

    stet prove --thorough && stet test --thorough --scripts

These are proved of every change to the saved data, taking Stet's store on trust:
- Nobody sends a report in someone else's name. Only a painter or an admin answers a report, or saves a mural, a plan, a repair or a moisture check.
- What a resident reported, and any answer that they've been given, is never changed or removed. Nor is a recorded repair, a moisture check or a mural.
- A square of a report is only marked repaired if a recorded repair covered it, on that wall, and didn't finish before the report was sent. That a repair answers all the reports that it should is only tested.

These are proved of the functions that decide them. That those get the right rows, and that the screens show their answers, is only tested.
- A report is closed exactly when each of its squares is repaired or declined. A decline's type keeps its reason from being blank.
- An estimate depends on which squares are in it, and not on how often each was reported.
- A pot holds enough for its area, its coats and 10% spare, and is the smallest measurable one that does. Measuring each paint's area is only tested, by hand and against a slow model, and so is adding up the packing list.
- Nobody is sent above 2 m with nothing to stand on, above 4.5 m without a lift, or up a ladder on a slope.
- A square is flagged exactly when it was reported peeling after a repair, and no check since has found it dry.

That residents see only their own reports is mostly tested. The compiler checks that a saved report can be opened only as its sender, as a painter, or by the rules. Tests compare a resident's replies with and without someone else's report, a plan or a private note.

Nothing about the page is proved. Its tests cover stale screens, people acting at once, lost replies and crashes. test/large_town.py runs 600 whole-wall reports through the built server.

## Reading the code

Start at src/state.stet, which has the saved data and its rules, and src/access.stet, which says who may see what. src/cover.stet and src/estimate.stet work out the paint, and src/murals/ has the four designs with their recipes. The page starts in site/src/app.stet, and share/ has what both sides use.

The page uses Stet's look, data tables, dialogs, tabs, menus, toasts and icons, and extra/zoomable on the visit sheet. It leaves out two parts that might fit:
- extra/zoomable on the grids that people mark, since its drag and double click are the gestures that mark squares.
- extra/panes on the review screen, since the drawing has a fixed shape, and the side panel has to move below it on a phone.

## Putting it online
Stet's pages are experimental.

For a hosting service, run `stet release --verify --target x86_64-linux-gnu` and then `stet deploy docker`, which adds a Dockerfile and out/backup. Ship everything in out/, and give it these settings. `stet doc DEPLOY BACKUPS` has the rest.
- HOST=0.0.0.0 serves other machines, and PORT is 8080 by default. HOSTS lists the names that people call it by, separated by commas, such as notes.example.com or a router's nas.lan or nas.fritz.box. The server refuses any other, apart from an address or a local name such as localhost.
- STET_BEHIND_PROXY=https says that a proxy in front of it handles TLS. With no proxy, as on a local network, set it to `none`. Passwords and cookies then travel unencrypted.
- DATA is the folder that it saves in, which has to be on a disk that lasts. After the first start, set DATA_THERE=1, so that it won't start empty if that disk is missing. Back it up with `out/backup --from FOLDER --to NEW_FOLDER`, and never with cp.
- ADMIN_EMAIL and ADMIN_PASSWORD add an admin. Use an address that's yours, since its mail can reset the password. If no admin can sign in, a new address adds another.
- TZ is the town's time zone, such as Europe/Berlin, which decides when a day has passed. Without it, the machine's own is used.
- SMTP is the mail relay's HOST:PORT, and SMTP_LOGIN is user:password@HOST if it needs a login. MAIL_FROM is the sender's address, and SITE_URL is where a mail's links lead.
