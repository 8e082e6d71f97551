# Reviews

## 2027-01-08, of 26bbc3f

### Bugs
One was found, and it's small. None was found in the saved data, the sheet's figures or the emails.

**1. An unsent report is erased when a session ends, though its sender never signed out.**
- Input: Ann signs in. Ten minutes before her session's 30 days are up, she opens the fox, marks peeling on A1 and B2, and types "Near the fox". A quarter of an hour later she reloads the page, and signs in again.
- Right answer: the form still has A1, B2 and her note. NOTES.md says that an unsent report "stays on its device, for each wall, until it's sent or discarded, or its sender signs out", and she did none of those.
- What it did: the form says "No squares are marked yet.", and the note is empty. A notice says "Your last change may not have been saved before you left. Please check.", with nothing of what she'd entered.
- It also happens if she closes the tab on day 29 and comes back on day 31, or if she changes her password on another device and then reloads (seen in Chromium). The report is kept from day 20 to day 22, and if she signs in again without reloading.

### For the owner to decide
- **Should there be a limit on accounts or reports?** NOTES.md says that there's none town-wide, and one person joined 600 times in 20 s, as `ann+1@`, `ann+2@` and so on. With 600 accounts that had each sent 30 whole-wall reports of the heron, both its review and the painter's first screen were refused with a 507, "this needs more than a request's memory limit". She declines from that review, so she can't decline them. With 400 accounts it still answered, in 5 s. It takes deliberate abuse.
- **Should time when the server is off count toward an email's three days?** The relay was down at a record, and the server was then off for four days. If the relay is up when it starts, the email goes. If the relay comes up a minute later, the email is never sent, after about two minutes of tries in all.
- **Should a very large decline say what to do?** README.md warns of this limit. Declining 1,800 whole-wall reports with a reason of 500 Chinese characters was refused with "this needs more than a request's memory limit of 268435456 bytes: nothing was saved, so ask for less at once". With 300 ASCII letters it was saved.

### What was tried
- Mail, on the built server with a real relay: mixed-case and international addresses, reasons with line breaks and lone dots, 40 refused addresses among good ones (which waited at most 6 s), wrong settings that were then mended, and a shutdown while the relay was slow to confirm. In scenes: a full disk while an email waited, and 25 emails through nearly three days of four kinds of outage. Each came once.
- The server: a visitor and a resident at the painter's routes, one decline sent four times at once and again after a kill, 50 reports from one person, eight at a time, and far-off dates. A data folder that 5b1b687 wrote, from before treatments and email, gave the right flags and answers, and the ticket's case 8.
- Paint: every square of the four murals, against a separate measurement of the shapes as the page fills them. The paints were the same, and the areas within 1 cm². The equipment was right for every row.
- The page: reloads in the middle of a form, a double press, lost replies, a plan that's changed behind an open sheet, and pictures of a phone and of print.
- The proofs, in a scratch copy. Three planted slips still proved: counting closed reports toward the 30, leaving some emails out in the last step before the queue, and refusing a resident's list of reports. README.md now says that those parts are only tested.
