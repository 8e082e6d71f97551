# Reviews

## 2027-01-08, of 7076c97

This is a second review of the same code, which looked where the one below didn't. That one's bug and questions are still open.

### Bugs
Two were found, both in the page, and both seen in Chromium on the built server. Both start from these reports on the heron: Ann's of peeling on E2, F2, G2 and F3 ("Near the bird"), Ann's of graffiti on B7 and C7 ("Tags by the reeds"), and Bo's of fading on A5, B5, H5 and I4 (no note).

**1. A printed sheet can split a recipe between pages, so that a paint reads as whole with a color missing.**
- Input: plan those three reports' squares as three repairs for one day, named "Head", "Tags" and "Fading". Bo also reports graffiti on B7 ("Blue spray"). Print the day's sheet on A4, with the default margins.
- Right answer: Dawn apricot's three colors are together under its name. SPEC.md promises a sheet with the original mixes, so that she doesn't arrive with the wrong colors.
- What it did: page 2 ends with Dawn apricot as "304 ml Titanium white" and "57 ml Yellow ochre", and nothing says that it goes on. Its "19 ml Pyrrole red" is at the top of page 3, with no paint's name, just above Sun gold. The only hint on page 2 is that the two amounts don't make the 380 ml beside them.
- It depends on where the page ends. Without Bo's second report, no recipe was split. A plan of the whole fox, with A1 and B1 "Clean only", parts Apple leaf from its red oxide in the same way.

**2. In the review, a sweep of the mouse selects squares in another row if the page is scrolled down.**
- Input: open the heron's review in a window of 1280 by 900, and scroll down 300 px, which shows the reports and keeps row 7 in view. Press on B7, move straight right to C7, and let go.
- Right answer: B7 and C7 are selected, since those are what she swept.
- What it did: the drawing jumped down about 200 px in the middle of the sweep, and C4, B7 and C7 were selected. "Plan a repair" then saved all three. A sweep from A7 to D7 gave B4, C4, D4, A7 and B7, which also leaves out two that she meant. The panel and the form do list the wrong squares, so she can catch it.
- It also happens 150 px down, and 350 px down in a window that's 720 high. It didn't at the top of the page, or on the resident's form.

### For the owner to decide
- **Should a sheet print the whole drawing even when it's zoomed?** After two presses of "Zoom in", the fox printed as a few squares from its middle, with no letters or numbers. That may be wanted for copying a square, but the sheet then has no map of the repair.
- **Should a name be able to garble the words beside it?** A resident joined as "Di" followed by U+202E, which reverses text. The decline form then showed their "fading on A1, C3" as "3C ,1A no gnidaf". Only their own line was affected, and an Arabic name was fine. It takes deliberate abuse.
- **Is it meant that a site without SMTP can't get any residents?** README.md says only that nobody is emailed there. Nobody can join, be invited or reset a password either, as the log warns at the start.

### What was tried
- Accounts: joining with a taken address, a wrong code and a reload before the code, an invitation that's opened while someone else is signed in, a painter inviting or deleting higher ranks and existing members, and ADMIN_EMAIL set to a member's address. Back and a second tab showed nothing private after a sign-out.
- Forms: a session that ends with a record half entered, which was kept and saved as entered, drafts in two tabs and on two walls, a note of 501 characters, and odd addresses. A check's time was saved rightly from browsers set to Berlin, Bangkok and Tehran, and a repair's on the day after the clocks go forward.
- Screens: the history's search and pages, names of 100 characters, a whole wall recorded on a phone, and real PDFs on A4 and US Letter.
- A long history on one wall: 5,300 reports, 1,000 repairs, 500 checks and 60 planned days. The list of visits took 1.3 s, and the review, the history and a sheet each took under 0.1 s.
- Running it: SITE_URL with a path or a final slash, a misspelled TZ, DATA_THERE with no data, and two servers on one folder. With a data file cut short, altered or removed, it refused to start, lost nothing, or logged what it had dropped.
- Not tried: the Docker image and out/backup, since this toolchain lacks the tool that makes them.

## 2027-01-08, of 26bbc3f

### Bugs
One was found, and it's small. None was found in the saved data, the sheet's figures or the emails.

**1. An unsent report is erased when a session ends, though its sender never signed out.**
- Input: Ann signs in. Ten minutes before her session's 30 days are up, she opens the fox, marks peeling on A1 and B2, and types "Near the fox". A quarter of an hour later she reloads the page, and signs in again.
- Right answer: the form still has A1, B2 and her note. NOTES.md says that an unsent report "stays on its device, for each wall, until it's sent or discarded, or its sender signs out", and she did none of those.
- What it did: the form says "No squares are marked yet.", and the note is empty. A notice says "Your last change may not have been saved before you left. Please check.", with nothing of what she'd entered.
- It also happens if she closes the tab on day 29 and comes back on day 31, or if she changes her password on another device and then reloads (seen in Chromium). The report is kept from day 20 to day 22, and if she signs in again without reloading.

### For the owner to decide
- **Should there be a limit on accounts or reports?** NOTES.md says that there's none town-wide, and one person joined 600 times in 20 s, as `ann+1@`, `ann+2@` and so on. With 600 accounts that had each sent 30 whole-wall reports of the heron, both its review and the painter's first screen were refused with a 507, "this needs more than a request's memory limit". She declines from that review, so she can't decline them. With 400 accounts it still answered, in 5 s. It takes deliberate abuse.
- **Should time when the server is off count toward an email's three days?** The relay was down at a record, and the server was then off for four days. If the relay is up when it starts, the email goes. If the relay comes up a minute later, the email is never sent, after about two minutes of tries in all.
- **Should a very large decline say what to do?** README.md warns of this limit. Declining 1,800 whole-wall reports with a reason of 500 Chinese characters was refused with "this needs more than a request's memory limit of 268435456 bytes: nothing was saved, so ask for less at once". With 300 ASCII letters it was saved.

### What was tried
- Mail, on the built server with a real relay: mixed-case and international addresses, reasons with line breaks and lone dots, 40 refused addresses among good ones (which waited at most 6 s), wrong settings that were then mended, and a shutdown while the relay was slow to confirm. In scenes: a full disk while an email waited, and 25 emails through nearly three days of four kinds of outage. Each came once.
- The server: a visitor and a resident at the painter's routes, one decline sent four times at once and again after a kill, 50 reports from one person, eight at a time, and far-off dates. A data folder that 5b1b687 wrote, from before treatments and email, gave the right flags and answers, and the ticket's case 8.
- Paint: every square of the four murals, against a separate measurement of the shapes as the page fills them. The paints were the same, and the areas within 1 cm². The equipment was right for every row.
- The page: reloads in the middle of a form, a double press, lost replies, a plan that's changed behind an open sheet, and pictures of a phone and of print.
- The proofs, in a scratch copy. Three planted slips still proved: counting closed reports toward the 30, leaving some emails out in the last step before the queue, and refusing a resident's list of reports. README.md now says that those parts are only tested.
