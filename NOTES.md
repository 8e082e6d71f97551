# Notes

## Open questions
None.

## Rules that always hold
Who may see and do what:
- A visitor who hasn't signed in sees nothing but the forms to sign in, join and reset a password.
- A resident sees the walls, sends reports in their own name, and sees their own reports and outcomes. They learn nothing of anyone else's reports, or of the painter's plans, treatments, supplies, notes, recipes, moisture checks and flags, or of a cleaning that didn't answer them.
- A saved report is opened only for its sender, for a painter, or by the rules that test a change. So a start doesn't recheck older reports.
- A painter sees every report. Only a painter plans, records or declines a repair, changes a treatment, or records a moisture check.
- An admin is a painter who also loads the murals and gives out roles.

What happens to a report:
- A square counts once toward paint, however many people report it. It's in at most one planned repair.
- A sheet has enough of every paint and supply for the squares that need it, and none that no square needs, however many people report them.
- The squares of a report, a plan, a repair or a moisture check are on its wall, each once.
- No report, repair or moisture check is dated in the future.
- A recorded repair answers every report that was waiting on a repainted square when the painter finished, and the graffiti and damp that were waiting on a cleaned one.
- Cleaning never closes peeling or fading. A resident is told "Repaired by cleaning" exactly when a recorded cleaning answered their square.
- A report closes only when each of its squares is repaired, by repainting or by cleaning, or declined with a reason.
- A decline answers only reports that its form showed the painter, and that she left ticked.
- A resident whose square is declined has a reason that they can read, by README.md's rule. Only a decline from before that rule may lack one.
- Nobody is told that a square was repaired unless a recorded repair covered it, and was finished after they reported it.
- What a resident reported is never changed or removed, and nor is an answer that they've been given.
- Later damage never rewrites an earlier repair. A recorded repair, a moisture check and a mural's design and recipes are never changed or removed.
- A square that was found damp, or that peeled after a repainting, stays flagged until a check made no earlier than that finds it dry.

On the page:
- No printed sheet shows a paint with only part of its recipe. Its name, colors and amounts are on one page, wherever the page ends.
- The squares that someone selects on a drawing are just those that they clicked or swept. The drawing stays where it is meanwhile, however the page is scrolled.
- An unsent report is shown only to the person who began it.

Email about answers:
- An email goes out only for a record or a decline that was saved, and one that's due survives a restart.
- Trouble with mail never holds up or undoes a record or a decline.

## Other rules
- Anyone can join as a resident, and there's no town-wide limit on accounts or reports.
- A person's name is shown as it was typed.
- There's no mural editor. A new mural is added in the code, and an admin's review then offers to load it.
- Residents aren't told of plans. A square is "waiting" until it's repaired or declined.
- A quick sweep along a row or a column takes the squares that it skips over. On a slant, it takes only those where the browser saw the mouse.
- A report gives one kind of damage for each square. It can't be withdrawn, so the painter declines one that was sent by mistake.
- An unsent report stays on its device, for each wall, until it's sent or discarded, or its sender presses "Sign out" there. It outlasts a sign-in that ends in any other way, as by running out or a new password, and stays stored for its sender if someone else signs in.
- One person can have at most 30 open reports. Each person's reports are numbered from 1.
- Each planned square is "Repaint" or "Clean only". She chooses when she plans or adds it, with "Repaint" as the default, and can change it from the sheet. A plan or a repair from before there was a choice counts as repainting.
- A change of treatment, a record or a cancel is refused from a screen that hasn't seen the last change of treatment, even if that put things back as they were.
- A "Clean only" square takes no paint, but counts toward the equipment and the sheet's squares and area. The review's estimate for a selection is always for repainting it.
- A square is repainted whole. Each paint gets its own coats and coverage rate, plus 10% spare, and is rounded up to a whole number of milliliters for each part of its recipe, and at least 2.
- The top edge of the highest square decides the equipment: none up to 2 m, a ladder up to 4.5 m, and a lift above that. On sloping ground, a lift takes the ladder's place.
- A planned repair is on one wall, and may include squares that nobody reported. It can't be planned for a day that has passed, in the server's time zone. Squares can still be added to one that's overdue, so that she can record all that she did. Canceling it puts its reported squares back in the review.
- Above 500 open reports on a wall, the review's list and the decline form come in numbered parts of 500, oldest first, and say how many there are. One decline is of one part. The counts and the stacks include them all. A repair on a sheet has its first 500 notes, and says how many the review has.
- A square that's in a planned repair can't be declined.
- A painter can invite residents, and disable their accounts. A disabled resident's reports stay open until she answers them.
- A visit is all the repairs that are still planned for one day. Repairs on the same wall share their pots of paint and their supplies. A day with no repainting says that no paint is needed.
- A sheet prints each wall's whole drawing, with its letters, numbers and marked squares, whatever the zoom on the screen.
- The sheet tells the two treatments apart, in words and on the drawing, also in print. Its instructions name their squares, and never say to scrape, sand, prime or seal one that's "Clean only". It warns of each such square that has peeling or fading waiting, but doesn't stop her.
- A planned square counts whole and once toward each supply that it needs, by the reports, checks and treatments as they now stand. Each wall lists the ones that it needs, in this order:
  - Wash, at 20 m² a liter, for every square.
  - Mold treatment, at 5, if damp is waiting or it's flagged as found damp.
  - Remover, at 4, if graffiti is waiting or it's "Clean only".
  - Sealer, at 8, if it's "Repaint" with graffiti waiting.
  - Primer, at 6, if it's "Repaint" with peeling waiting.
- A wall's amount of a supply is one coat of its squares plus 10%, rounded up to a multiple of 10 ml. The packing list adds up the walls' amounts, apart from the paint.
- The painter records each square as repainted, cleaned or not done, whatever was planned, and at least one has to be done. She also records when she finished, which is at most 60 days ago. Squares that aren't done go back to the review, and so do peeling and fading on a cleaned one. Reports sent after she finished stay open.
- The history's search and order cover all of its pages. It finds a day as "Mar 4, 2027", in the server's time zone.
- The history has one line for a repair's repainted squares, and one for its cleaned squares.
- "Just now" is refused if it would answer a report that wasn't on her sheet when she opened the form. She then gives the time.
- Peeling after any repainting flags a square, whatever that was for. Cleaning neither sets nor clears a flag.
- A painter can record a moisture check on any one or more squares of a wall. Saving "Damp" always flags them, and only a dry check that's saved after it, and whose time isn't before its time, clears that.
- A check has the time when it was made, which is at most 60 days ago, and the history shows it at that time. A dry one clears only the peeling that was reported at or before that time. One that was saved before checks had a time counts as made when it was saved.
- "Dry" with "Just now" is refused if peeling was reported or damp was recorded on one of its squares after she opened the form, or hadn't yet reached her screen when she did. She then gives the time. "Damp" is never refused for that.
- The warning, in the review and on the sheet, says which squares were found damp and which peeled after a repair. A square can be both.
- A resident's report of damp flags nothing by itself. A flag warns, and doesn't stop a repair. A repair doesn't clear one.
- A record or a decline sends one email to each person whose reports it answers, unless their account is disabled when it's saved. Nothing else sends one, so someone whom a record doesn't answer hears nothing until they're answered. Answers from before there was email send none.
- The email is plain text, to the account's address alone, with the subject "News of your report: " and the wall's name. It goes through the answered reports, lowest number first. Each has its number, the squares that were just answered, whether it's closed or still open, and a link.
- Those squares are "Repaired", "Repaired by cleaning", or "Declined" with her reason, and have the date in the server's time zone. A repair's date is when she finished.
- An email says how things stood when she saved, and bears that time, even if it's delayed. Delayed emails may arrive in any order.
- An email that can't get through is tried for three days, even if the relay refuses it. They go by the clock, even while the server is off. A second copy is sent only when it's unknown whether the first went.
- A site without SMTP has no mail set up. It takes no new residents, and what's saved there is never emailed, even once it has.
- The forms for recording and declining say that residents will be emailed.
- An answer's date stays on one line.
