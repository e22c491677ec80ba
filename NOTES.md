# Notes

## Rules that must always hold
Closing and reopening:
- A reading at or above a closing limit closes the dome. A reopening limit is lower than its closing limit.
- After a closure, the wait begins at the first reading below the reopening limit, and starts over after any reading that isn't.
- A missing reading is never treated as safe, whether it was left blank, is overdue or was never taken.
- A wind-only reading counts for every wind limit exactly as an ordinary one with that wind would. Humidity limits never see it, so it doesn't close them, begin or restart their wait, or keep the last humidity good.
- Neither a stalled link nor a clock that was set back hides a logged gust from the verdict, apart from the 20 seconds and the minute below, and the known limits in README.md. So the dome never opens while any reading, even a wind-only one, is dated after the server's clock and hasn't been struck out.
- The dome may open only when every limit of every piece of equipment in use allows it.
- If readings of each measure that the banner names keep coming below its level, the dome may open at the time that it names, and no sooner.
- The banner never says "Clear to open" without naming each ticked piece of equipment that has no limits.
- Equipment is never both retired and ticked.

Who may do what:
- Nobody joins or sees anything without an invitation. Everyone who has one can read the whole book, and try a limit against past readings.
- Only an equipment's own engineer can change its limits, rename it or retire it. An admin is no exception.
- Only its engineer or an admin can hand equipment over, and nobody can hand it to themselves.
- Only engineers add equipment. Only night operators tick equipment, and log or correct readings. An admin may do both jobs, and an observer neither.
- Only admins invite people, give roles, and see email addresses.

The record:
- No reading, correction, tick, revision or handover is ever changed or erased, or put in someone else's name.
- Equipment never changes its engineer without a record of who did it and when.
- No reading is dated in the future, and one that's typed in late never joins a minute that already has one.
- Trying a limit changes nothing. A limit changes only when its engineer chooses to publish or withdraw it.

Lost time:
- Every closed minute is counted exactly once. For any night or range, the times held alone, "Several limits at once" and "Missing readings" add up to the record's closed time.
- "Time on the sky" never gains or loses a minute that another limit in that trial keeps closed.

## Other rules
The verdict:
- Times are mainland Chile's. A night runs from noon to noon, and has its evening's date.
- A reading is good for 30 minutes. After that, the next one is missing. A missing reading counts as a closure, and costs a whole wait, so each evening begins with one.
- A blank level closes the dome only if some limit that applies is about that measure.
- Waits go by whole minutes, so one of 20 minutes from 06:00:57 ends at 06:20:00. Reopening then needs no further reading, as long as the last one is still good.
- A reading in the very minute that a wait ends is part of that wait. So for that minute the banner still names the reopening limit, even if the dome is clear to open.
- Each limit has its own closure. One for humidity doesn't make the wind wait for its reopening limit.
- A tick or a revision applies at once, to the readings already taken too, even if that begins or ends a closure.
- There's one dome, so everyone shares the ticks. They stay as they are from one night to the next.
- When no limit applies, the app gives no verdict. It doesn't say that the dome may open.
- Ticked equipment with no limits doesn't hold the dome, even if its last limit was withdrawn. The banner names every such piece as not covered, unless it gives no verdict or says that the clock was set back.
- Tonight shows the last wind and the last humidity, each with its own time, and neither once it's overdue. The next reading is due when the older runs out. If only the wind is current, it says so, and gives the wind's due time.
- A screen that has heard nothing new from the server for 20 seconds withdraws its verdict, until it does. So does what a trial says "right now". A page that hasn't finished loading shows neither, nor a current reading.

Logging and correcting:
- A reading with no typed time is filed under the minute in which it reaches the server. If that's more than a minute after the operator sent it, it isn't saved, even if their tab has closed. A page that's still open says so, and keeps what was typed. That minute can be a few seconds short, and what the device's clock shows plays no part. If the server's clock is set by more than a minute on the way, or the device has just woken, the reading is saved only if its page is still open to send it again.
- A reading can be typed in up to 12 hours late, however long it takes to arrive, and counts from when it was taken.
- A reading for a past minute that has one is refused, even if that one is blank or struck out. What was typed stays in the form. The message gives each of the minute's readings as last corrected, and links to its correction.
- A reading with both levels blank needs a note.
- Any operator can correct any reading, however old, by saying what was wrong. The verdict and the record then go by the correction. A reading's time can't be corrected, so one with the wrong time is logged again and *struck out*, which is correcting it to a blank. A blank one can be struck out too.

Wind-only readings:
- A reading is wind only just if it was logged with "Wind only" ticked, and no correction has given it a humidity. A blank humidity never makes it so, and striking one out closes only the wind limits.
- It needs a wind and no humidity, whatever its note. The box starts unticked and clears once a reading is logged. A refusal keeps the box, and what was typed.
- It's one of its night's readings, so it takes its minute, and can be the night's first or last. The log says "Wind only" for its humidity, and so does the list of nights for a night with no other kind. The humidity chart is drawn as if it weren't there.

A wrong clock:
- When the server's clock has been set back past a reading, however far, the dome closes and the banner names that reading. That lasts until it's struck out, or until the clock catches up with nothing logged meanwhile, or else until a gap in the readings. The nights' record doesn't show such a closure.
- A reading that's typed in late doesn't end that gap if it may be older than one that was logged under the slow clock, which could have been taken at any time until the next was entered. The banner names the late reading instead, until it's struck out or there's another gap.
- A tick or a revision counts from its own minute, but from no earlier than the minute in which the reading before it was entered, and no later than the minute in which the next one was. One that a slow clock dates before the last reading entered in a night counts from the minute after that, so the night keeps its closures. If the two readings were entered at times that are out of order, it counts from its own minute. That goes for the record, its list of equipment changes, the time lost and the trials.

The record and the time lost:
- A night's record goes by the ticks and limits of each minute. The evening's first wait isn't counted as a closure.
- A night's own page writes out its strip's stretches, oldest first, each with its start, end and state. If the state changes in the minute of the last reading, the last stretch starts and ends in that minute.
- In a table of lost time, a limit is one equipment's wind or humidity limit, through all its revisions. It *holds* a minute of the record if it applied then and wasn't met, unless the minute's state is "no reading". So a limit whose level is blank holds a minute in which another is too high.
- A closed minute goes under "Missing readings" if its state is "no reading", otherwise under the limit that held it alone, and otherwise under "Several limits at once".
- Each limit that held a minute has a row under its equipment's present name, even if it's withdrawn or the equipment is retired. Rows go by time alone and then time held, longest first, then by name as the book orders them, with wind before humidity. A limit that only a night's last reading broke has no row.
- "Time lost" sums the nights from a first to a last, both included and kept in its address. An address with no last night means tonight, and one with no first means 30 nights. One that isn't a date counts as left out.
- Its download has the table in whole minutes, without the total. A name loses any spaces at its ends, and one that a spreadsheet would run as a formula, or change as a number, has a ' before it.

Limits and trials:
- Equipment has at most one limit for wind and one for humidity, and each needs a reason.
- Only the Publish button publishes a limit, by pointer or keyboard. Enter in a field keeps the screen and what was typed.
- A trial has three views: the whole dome by each past minute's ticks, which is the default; the same with the tried equipment always ticked; and the limit alone, whose gain is "Time this limit allows" and never "Time on the sky".
- Both sides of a whole-dome trial use the limits as published now, and differ only in the tried one. They leave out equipment that's now retired, unless it's the one being tried. A minute when no limit applies is neither clear nor closed.
- The default view says so if the equipment wasn't ticked on any of the trial's nights. That goes by the minutes replayed, from each night's first reading to its last.

Equipment and people:
- Equipment is retired and never deleted.
- Someone who stops being an engineer can't change their equipment. Its limits still apply, and an admin can hand it over.
- An equipment's page lists its handovers among its revisions, newest first, each with from whom, to whom, by whom and when. Those from before the book recorded them aren't there. A handover that's refused records nothing, and nor does one to the engineer who already has the equipment.
- Equipment can't be given another piece's name, nor a person another person's. Names are compared without their case, ligatures, invisible characters or spaces at their ends, and a run of spaces counts as one. So "FORS  2", with two spaces, is refused beside "FORS 2", but "FORS 2" is accepted beside "FORS2". Similar letters, such as a Latin and a Cyrillic o, count as different.
- A disabled person's name stays taken, and so does an invitation's until it's withdrawn, even if its link has run out. People who already share a name keep it, and anyone's invitation can be sent again under their own. An admin who's added by the server's settings is called Admin, and is never refused.
- Disabling someone signs them out. If they're enabled again they stay signed out, and their old password works.
