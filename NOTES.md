# Notes

## Open questions
None.

## Rules that always hold
Who may see and do what:
- A visitor who hasn't signed in sees nothing but the forms to sign in, join and reset a password.
- A resident sees the walls, sends reports in their own name, and sees their own reports and outcomes. They learn nothing of anyone else's reports, or of the painter's plans, treatments, supplies, notes, recipes, moisture checks and flags, or of a cleaning that didn't answer them.
- A saved report is opened only for its sender, for a painter, or by the rules that test a change.
- Only a painter sees every report, and plans, records, declines or checks anything. An admin is a painter who also loads the murals and gives out roles.

What's saved:
- A report, an answer, a recorded repair, a moisture check, and a mural's design and recipes are never changed or removed.
- The squares of a report, a plan, a repair or a check are on its wall, each once. A square is in at most one planned repair.
- No report, repair or check is dated in the future.

Answers:
- A report closes only when each of its squares is repaired, by repainting or by cleaning, or declined with a reason that can be read.
- A recorded repair answers just what was waiting on its squares when the painter finished: all damage on a repainted square, and only graffiti and damp on a cleaned one. Nothing else marks a square as repaired, and the resident is told which was done.
- A decline answers only reports that its form showed the painter, and that she left ticked.
- A record or a decline sends one email to each person whose reports it answers, unless their account is disabled or the site has no mail when it's saved. Nothing else sends one. An email that's due survives a restart, and trouble with mail never holds up or undoes an answer.

Sheets and flags:
- A sheet has enough of every paint and supply for the squares that need it, and none that no square needs. A square counts once, however many people report it.
- A square is flagged when a check finds it damp, or when it's reported peeling after any repainting, and for nothing else. It stays flagged until a check made no earlier than that finds it dry. To clear a finding of damp, the dry check also has to be saved after it.

On the page:
- A printed sheet has each wall's whole drawing, whatever the zoom on the screen, and keeps each paint's name, colors and amounts on one page.
- The squares that someone selects on a drawing are just those that they clicked or swept. The drawing stays where it is meanwhile, however the page is scrolled.
- An unsent report is shown only to the person who began it.

## Other rules
Reports:
- A report gives one kind of damage for each square. It can't be withdrawn, so the painter declines one that was sent by mistake. Each person's reports are numbered from 1.
- A quick sweep along a row or a column takes the squares that it skips over. On a slant, it takes only those where the browser saw the mouse.
- An unsent report stays on its device, for each wall, until it's sent or discarded, or its sender presses "Sign out" there. It outlasts a sign-in that ends in any other way, and someone else's sign-in.
- The letter or digit that a reason or a repair's name needs is any in Unicode's categories L and Nd, apart from the default ignorable ones, such as U+3164.
- An answer's date stays on one line.
- A painter can invite residents, and disable their accounts. A disabled resident's reports stay open until she answers them.

Plans and records:
- A planned repair is on one wall, and may include squares that nobody reported. Its squares can't be declined, and canceling it puts them back in the review.
- A repair can't be planned for a day that has passed. Squares can still be added to one that's overdue, so that she can record all that she did.
- Each planned square is "Repaint", which is the default, or "Clean only". She chooses when she plans or adds it, and can change it from the sheet. A change of treatment, a record or a cancel is refused from a screen that hasn't seen the last such change, even if that put things back as they were.
- She records each square as repainted, cleaned or not done, whatever was planned, and at least one has to be done. Whatever the record doesn't answer goes back to the review.
- A record or a check has the time when it was done, which she gives or leaves as "Just now". "Just now" is refused, and she then gives the time, in two cases. One is a record that would answer a report that wasn't on her sheet when she opened the form. The other is a dry check of a square with peeling or a finding of damp that hadn't reached her screen by then.

Sheets:
- Repairs on the same wall and day share their pots of paint and their supplies. The packing list adds up the walls' amounts, and a day with no repainting says that no paint is needed.
- A square is repainted whole. Each paint gets its own coats and coverage rate, plus 10% spare, and is rounded up to a whole number of milliliters for each part of its recipe, and at least 2.
- A "Clean only" square takes no paint, but counts toward the equipment and the sheet's squares and area. The review's estimate for a selection is always for repainting it.
- The top edge of the highest square decides the equipment: none up to 2 m, a ladder up to 4.5 m, and a lift above that. On sloping ground, a lift takes the ladder's place.
- A wall's amount of a supply is one coat of the whole squares that now need it, plus 10%, rounded up to a multiple of 10 ml. The supplies come in this order:
  - Wash, at 20 m² a liter, for every square.
  - Mold treatment, at 5, if damp is waiting or it's flagged as found damp.
  - Remover, at 4, if graffiti is waiting or it's "Clean only".
  - Sealer, at 8, if it's "Repaint" with graffiti waiting.
  - Primer, at 6, if it's "Repaint" with peeling waiting.
- The sheet tells the two treatments apart, in words and on the drawing, also in print. Its instructions name their squares, and never say to scrape, sand, prime or seal one that's "Clean only". It warns of each such square that has peeling or fading waiting, but doesn't stop her.

Moisture and history:
- A painter can record a check on any one or more squares of a wall. The warning, in the review and on the sheet, says which squares were found damp and which peeled, and a square can be both. It doesn't stop a repair.
- The history shows a check at the time when it was made, and has one line for a repair's repainted squares and one for its cleaned squares.
- The history's search and order cover all of its pages. It finds a day as "Mar 4, 2027", in the server's time zone.

Email:
- The forms for recording and declining say that residents will be emailed.
- The email is plain text, to the account's address alone, with the subject "News of your report: " and the wall's name. It goes through the answered reports, lowest number first, each with its number, whether it's closed or still open, and a link. The squares that were just answered are "Repaired" or "Repaired by cleaning" on the day when she finished, or "Declined" with the day and her reason.
- An email that can't get through is tried for three days by the clock, even if the relay refuses it or the server is off. It still says how things stood when she saved, and bears that time, so emails may arrive in any order. A second copy is sent only when it's unknown whether the first went.

Older data:
- A plan or a repair with no treatments counts as repainting, and a check with no time of its own counts as made when it was saved. A reason or a name that can't be read stays as it is, and such a plan can still be moved, recorded or canceled.
