# Notes

## Open questions
The brief leaves these open. Until the owner says otherwise, the app does what follows each.

- **Does a missing reading cost a whole wait?** Yes. It might have been over the closing limit, so it counts as a closure. Each evening therefore begins with a wait, from the first reading below the reopening limit.
- **How old may a reading be?** 30 minutes. After that, the next one is missing.
- **Does a reading exactly at a limit count?** One at the closing limit closes the dome, and one at the reopening limit isn't below it.
- **Does reopening need one more reading when the wait ends?** No, as long as the last one is still good.
- **What does a revised limit do to a closure that's under way?** It applies at once, to the readings already taken too. So its engineer can begin or end a closure by revising it.
- **What if the server's clock is set back?** If it goes back past a reading, the dome is closed, as "Other rules" says. The app can't tell how far it went, though. So if nothing is logged while the clock catches up, or it never passed a reading, the last one is taken to be newer than it is, by the size of the step.
- **Should ticked equipment with no limits hold the dome?** It doesn't. Its box is flagged, but the banner says "Clear to open" if the other equipment's limits are met. The alternative is no verdict until its engineer sets one.
- **May a wait be up to 59 seconds short?** Yes, since readings are timed to the minute. A wait of 20 minutes from 06:00:57 ends at 06:20:00. The alternative adds a minute to every wait.
- **Which of two readings in the same minute is the later?** The one that's typed in last, even if it's typed in late. So a calm one begins a wait in the minute of a gust. The alternative is that the worse one stands.
- **Is an admin trusted with other people's limits?** Yes. One can invite a second account of their own, even under its engineer's name, and hand equipment to it, and the book doesn't list handovers. The alternative is to list them, and to need a second person's consent.

## Rules that must always hold
Closing and reopening:
- A reading at or above a closing limit closes the dome.
- A reopening limit is lower than its closing limit.
- After a closure, the wait begins at the first reading below the reopening limit, and starts over after any reading that isn't.
- A missing reading is never treated as safe, whether it was left blank, is overdue or was never taken.
- The dome never opens while a reading is dated after the server's clock, unless that reading has been struck out.
- The dome may open only when every limit of every piece of equipment in use allows it.
- If readings keep coming below the levels that the banner names, the dome may open at the time that it names, and no sooner.
- Equipment is never both retired and ticked.

Who may do what:
- Nobody sees anything without an invitation. Everyone who has one can read the whole book, and try a limit against past readings.
- Only an equipment's own engineer can change its limits, rename it or retire it. An admin is no exception.
- Only its engineer or an admin can hand equipment over, and nobody can hand it to themselves.
- Only engineers add equipment. Only night operators tick equipment, and log or correct readings. An admin may do both jobs, and an observer neither.
- Only admins invite people, give roles, and see email addresses.

The record:
- No reading, correction, tick or revision of a limit is ever changed or erased, or put in someone else's name.
- No reading is dated in the future.
- Trying a limit changes nothing.

## Other rules
- Times are mainland Chile's, and readings are timed to the minute. A night runs from noon to noon, and has its evening's date.
- There's one dome, so everyone shares the ticks. They stay as they are from one night to the next.
- When no limit applies, the app gives no verdict. It doesn't say that the dome may open.
- Equipment has at most one limit for wind and one for humidity, and each needs a reason.
- A reading can be typed in up to 12 hours late, and counts from when it was taken. In the hour that repeats when the clocks go back, a typed time means the later one that has passed.
- A reading with both levels blank needs a note.
- Equipment that's ticked during the night is judged by the earlier readings too.
- A blank level closes the dome only if some limit that applies is about that measure.
- A reading in the very minute that a wait ends is part of that wait. So for that minute the banner still names the reopening limit, even if the dome is clear to open.
- A night's record runs from its first reading to its last, and goes by the ticks and limits of each minute. The evening's first wait counts as closed time, but not as a closure.
- Any operator can correct any reading, however old, by saying what was wrong. The verdict and the record then go by the correction. A reading's time can't be corrected, so one with the wrong time is logged again and *struck out*, which is correcting it to a blank. A blank one can be struck out too.
- A reading that the server's clock has been set back past closes the dome, and the banner names it. That lasts until it's struck out, or until the clock catches up with nothing logged meanwhile, or after that until a gap in the readings. The nights' record doesn't show such a closure.
- Equipment is retired and never deleted. A name is refused if it differs from another only in case, spacing, ligatures or invisible characters. Similar letters, such as a Latin and a Cyrillic o, count as different.
- Someone who stops being an engineer can't change their equipment. Its limits still apply, and an admin can hand it over.
- A screen that has heard nothing new from the server for 20 seconds withdraws its verdict, until it does. So does what a trial says "right now".
