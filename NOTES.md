# Notes

## Open questions
None.

## Rules that always hold
Who may see and do what:
- A visitor who hasn't signed in sees nothing but the forms to sign in, join and reset a password.
- A resident sees the walls, sends reports in their own name, and sees their own reports and outcomes. They learn nothing of anyone else's reports, or of the painter's plans, notes, recipes, moisture checks and flags.
- A saved report is opened only for its sender, for a painter, or by the rules that test a change. So a start doesn't recheck older reports.
- A painter sees every report. Only a painter plans, records or declines a repair, or records a moisture check.
- An admin is a painter who also loads the murals and gives out roles.

What happens to a report:
- A square counts once toward paint, however many people report it. It's in at most one planned repair.
- The squares of a report, a plan, a repair or a moisture check are on its wall, each once.
- No report, repair or moisture check is dated in the future.
- A recorded repair answers every report that was waiting on a painted square when the painter finished.
- A report closes only when each of its squares is repaired, or declined with a reason.
- A resident whose square is declined has a reason that they can read, by README.md's rule. Only a decline from before that rule may lack one.
- Nobody is told that a square was repaired unless a recorded repair covered it, and was finished after they reported it.
- What a resident reported is never changed or removed, and nor is an answer that they've been given.
- Later damage never rewrites an earlier repair. A recorded repair, a moisture check and a mural's design and recipes are never changed or removed.
- A square that was found damp, or that peeled after a repair, stays flagged until a check made no earlier than that finds it dry.

## Other rules
- Anyone can join as a resident, and there's no town-wide limit on accounts or reports.
- There's no mural editor. A new mural is added in the code, and an admin's review then offers to load it.
- Residents aren't told of plans. A square is "waiting" until it's repaired or declined.
- A report gives one kind of damage for each square. It can't be withdrawn, so the painter declines one that was sent by mistake.
- An unsent report stays on its device, for each wall, until it's sent or discarded, or its sender signs out.
- One person can have at most 30 open reports. Each person's reports are numbered from 1.
- A square is repainted whole. Each paint gets its own coats and coverage rate, plus 10% spare, and is rounded up to a whole number of milliliters for each part of its recipe, and at least 2.
- The top edge of the highest square decides the equipment: none up to 2 m, a ladder up to 4.5 m, and a lift above that. On sloping ground, a lift takes the ladder's place.
- A planned repair is on one wall, and may include squares that nobody reported. It can't be planned for a day that has passed, in the server's time zone. Squares can still be added to one that's overdue, so that she can record all that she painted. Canceling it puts its reported squares back in the review.
- A decline answers only the reports that the painter ticks. A square that's in a planned repair can't be declined.
- A painter can invite residents, and disable their accounts. A disabled resident's reports stay open until she answers them.
- A visit is all the repairs that are still planned for one day. Repairs on the same wall share their pots of paint.
- The painter records which squares she painted and when she finished, which is at most 60 days ago. Squares that she didn't paint go back to the review, and reports sent after she finished stay open.
- "Just now" is refused if it would answer a report that wasn't on her sheet when she opened the form. She then gives the time.
- Peeling after any repair flags a square, whatever that repair was for.
- A painter can record a moisture check on any one or more squares of a wall. Saving "Damp" always flags them, and only a dry check that's saved after it, and whose time isn't before its time, clears that.
- A check has the time when it was made, which is at most 60 days ago, and the history shows it at that time. A dry one clears only the peeling that was reported at or before that time. One that was saved before checks had a time counts as made when it was saved.
- "Dry" with "Just now" is refused if peeling was reported or damp was recorded on one of its squares after she opened the form, or hadn't yet reached her screen when she did. She then gives the time. "Damp" is never refused for that.
- The warning, in the review and on the sheet, says which squares were found damp and which peeled after a repair. A square can be both.
- A resident's report of damp flags nothing by itself. A flag warns, and doesn't stop a repair. A repair doesn't clear one.
