# Notes

## Open questions
- May a reading that's typed in late end the gap that lifts "Closed: the server's clock was set back"? A gust that was logged under the slow clock could have come at any time until the next reading was entered, and a clock mustn't hide a gust. So a late reading for a time before that entry doesn't lift it. The banner names that reading instead, until it's struck out or there's another gap.

## Rules that must always hold
Closing and reopening:
- A reading at or above a closing limit closes the dome.
- A reopening limit is lower than its closing limit.
- After a closure, the wait begins at the first reading below the reopening limit, and starts over after any reading that isn't.
- A missing reading is never treated as safe, whether it was left blank, is overdue or was never taken.
- For every wind limit, a wind-only reading counts exactly as an ordinary one with that wind would.
- Humidity limits go by the ordinary readings alone. A wind-only one doesn't close them, begin or restart their wait, or keep the last humidity good.
- The dome never opens while a reading is dated after the server's clock, unless that reading has been struck out. That includes a wind-only one, whichever limits apply.
- Neither a stalled link nor a clock that was set back hides a logged gust from the verdict, apart from the 20 seconds and the minute below. README.md says what the book can't detect.
- The dome may open only when every limit of every piece of equipment in use allows it.
- If readings of each measure that the banner names keep coming below its level, the dome may open at the time that it names, and no sooner.
- The banner never says "Clear to open" without naming each ticked piece of equipment that has no limits.
- Equipment is never both retired and ticked.

Who may do what:
- Nobody sees anything without an invitation. Everyone who has one can read the whole book, and try a limit against past readings.
- Only an equipment's own engineer can change its limits, rename it or retire it. An admin is no exception.
- Only its engineer or an admin can hand equipment over, and nobody can hand it to themselves.
- Only engineers add equipment. Only night operators tick equipment, and log or correct readings. An admin may do both jobs, and an observer neither.
- Only admins invite people, give roles, and see email addresses.

The record:
- No reading, correction, tick or revision of a limit is ever changed or erased, or put in someone else's name.
- Equipment never changes its engineer without a record of who did it and when, and no such record is ever changed or erased.
- No reading is dated in the future.
- A reading typed in late never joins a minute that already has one.
- Every night that was logged with a correct clock keeps its figures.
- Trying a limit changes nothing.
- A limit changes only when its engineer chooses to publish or withdraw it.
- A reading from before "Wind only" is an ordinary one, even if its humidity is blank, so its night keeps its figures.

Lost time:
- Every closed minute is counted exactly once. For any night or range, the times held alone, "Several limits at once" and "Missing readings" add up to the record's closed time.
- "Time on the sky" never gains or loses a minute that another limit in that trial keeps closed.

## Other rules
- Times are mainland Chile's, and readings are timed to the minute. A night runs from noon to noon, and has its evening's date.
- A reading is good for 30 minutes. After that, the next one is missing. So the humidity is overdue 30 minutes after the last ordinary reading, whatever wind-only ones have come since.
- A missing reading counts as a closure, and costs a whole wait. Each evening therefore begins with a wait, from the first reading below the reopening limit.
- A reading exactly at a limit counts against the dome. One at the closing limit closes it, and one at the reopening limit isn't below that.
- Waits go by whole minutes, so one of 20 minutes from 06:00:57 ends at 06:20:00.
- When a wait ends, reopening needs no further reading, as long as the last one is still good.
- Each limit has its own closure. One for humidity doesn't make the wind wait for its reopening limit.
- Only the Publish button publishes a limit, by pointer or keyboard. Enter in a field keeps the screen and what was typed.
- A revision applies at once, to the readings already taken too, even if that begins or ends a closure.
- There's one dome, so everyone shares the ticks. They stay as they are from one night to the next.
- When no limit applies, the app gives no verdict. It doesn't say that the dome may open.
- Ticked equipment with no limits doesn't hold the dome. Whenever the banner says clear, waiting, too high or missing, it names every such piece, and says that the verdict doesn't cover it. That includes one whose last limit was withdrawn, and not one with a single limit. The banners for no verdict and for a clock that was set back name none.
- Equipment has at most one limit for wind and one for humidity, and each needs a reason.
- A reading with no typed time is filed under the minute in which it reaches the server. If that's more than a minute after the operator sent it, it isn't saved, even if their tab has closed. A page that's still open says so, and keeps what was typed. The device's own clock plays no part, and a reading with a typed time is saved however long it took.
- That minute can be a few seconds short. If the server's clock is set by more than a minute while such a reading is on its way, or the device has just woken, it's saved only if its page is still open to send it again.
- A reading can be typed in up to 12 hours late, and counts from when it was taken. In the hour that repeats when the clocks go back, a typed time means the later one that has passed.
- A reading for a past minute that has one is refused, even if that one is blank or struck out. What was typed stays in the form. The message gives the minute's reading as last corrected, and links to its correction. If there are several, it gives them all, and links to their night's log.
- A reading with both levels blank needs a note.
- With "Wind only" ticked, a reading needs a wind and no humidity, whatever its note. The box starts unticked and clears once a reading is logged. A refusal keeps it, and what was typed.
- A wind-only reading is one of its night's readings, so it takes its minute, and can be the night's first or last. The log says "Wind only" for its humidity, and so does the list of nights for a night with no other kind. The humidity chart is drawn as if it weren't there.
- A correction that gives a wind-only reading a humidity makes it ordinary. Any other leaves it wind only, so striking one out closes only the wind limits. No correction makes an ordinary reading wind only, even one that began so.
- Tonight shows the last wind and the last humidity, each with its own time, and neither once it's overdue. The next reading is due when the older runs out. If only the wind is current, it says so, and gives the wind's due time.
- Equipment that's ticked during the night is judged by the earlier readings too.
- A blank level closes the dome only if some limit that applies is about that measure.
- A reading in the very minute that a wait ends is part of that wait. So for that minute the banner still names the reopening limit, even if the dome is clear to open.
- A night's record runs from its first reading to its last, and goes by the ticks and limits of each minute. The evening's first wait counts as closed time, but not as a closure.
- A night's own page writes out its strip's stretches, oldest first, each with its start, end and state. If the state changes in the minute of the last reading, the last stretch starts and ends in that minute.
- A tick or a revision counts from its own minute, but from no earlier than the minute in which the reading before it was entered, and no later than the minute in which the next one was. That goes for the record, its list of equipment changes, the time lost and the trials.
- One that a slow clock dates before the last reading entered in a night counts from the minute after that, so the night keeps its closures too. If the readings on either side were entered at times that are out of order, it counts from its own minute.
- In a table of lost time, a limit is one equipment's wind or humidity limit, through all its revisions. It *holds* a minute of the record if it applied then and wasn't met, unless the minute's state is "no reading". So a limit whose level is blank holds a minute in which another is too high.
- A closed minute goes under "Missing readings" if its state is "no reading", otherwise under the limit that held it alone, and otherwise under "Several limits at once".
- Each limit that held a minute has a row under its equipment's present name, even if it's withdrawn or the equipment is retired. Rows go by time alone and then time held, longest first, then by name as the book orders them, with wind before humidity. No time is counted after a night's last reading, so a limit that only that reading broke has no row.
- "Time lost" sums the nights from a first to a last, both included and kept in its address. A range that's backwards or over 366 nights is refused. An address with no last night means tonight, and one with no first means 30 nights. One that isn't a date counts as left out.
- Its download has the table in whole minutes, without the total. A name loses any spaces at its ends, and one that a spreadsheet would run as a formula, or change as a number, has a ' before it.
- A trial has three views: the whole dome by each past minute's ticks, which is the default; the same with the tried equipment always ticked; and the limit alone, whose gain is "Time this limit allows" and never "Time on the sky".
- Both sides of a whole-dome trial use the limits as published now, and differ only in the tried one. They leave out equipment that's now retired, unless it's the one being tried. A minute when no limit applies is neither clear nor closed.
- The default view says so if the equipment wasn't ticked on any of the trial's nights. That goes by the minutes replayed, from each night's first reading to its last.
- Any operator can correct any reading, however old, by saying what was wrong. The verdict and the record then go by the correction. A reading's time can't be corrected, so one with the wrong time is logged again and *struck out*, which is correcting it to a blank. A blank one can be struck out too.
- A reading that the server's clock has been set back past closes the dome, and the banner names it. That lasts until it's struck out, or until the clock catches up with nothing logged meanwhile, or after that until a gap in the readings. That holds however large the step was, whether the clock catches up or is put right, and whatever earlier readings the log has. The nights' record doesn't show such a closure.
- The app can't tell how far the clock was set back. So if nothing is logged while it catches up, or it never passed a reading, the last one is taken to be newer than it is, by the size of the step.
- Equipment is retired and never deleted. A name is refused if it differs from another only in case, spacing, ligatures or invisible characters. Similar letters, such as a Latin and a Cyrillic o, count as different.
- Someone who stops being an engineer can't change their equipment. Its limits still apply, and an admin can hand it over.
- An equipment's page lists its handovers among its revisions, newest first, each with from whom, to whom, by whom and when. Those from before the book recorded them aren't there. A handover that's refused records nothing, and nor does one to the engineer who already has the equipment.
- A handover needs no second person's consent.
- An invitation is refused under another person's name, compared as equipment's names are. Disabled people count, and so does an invitation until it's withdrawn, even if its link has run out.
- People who already share a name keep it, and anyone's invitation can be sent again under their own. An admin who's added by the server's settings is called Admin, and is never refused.
- A screen that has heard nothing new from the server for 20 seconds withdraws its verdict, until it does. So does what a trial says "right now". A page that hasn't finished loading shows neither, nor a current reading.
