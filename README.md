# The Night Limits Book

This web app tells an observatory's night operators whether the dome may open, and if not, what has to happen first. Engineers keep the wind and humidity limits of their own equipment in it. Operators tick the equipment that's in use and type in the weather, and the book works out the earliest reopening time.

It only advises. It isn't connected to the dome or the weather mast, and it sounds no alarm. Read [Known limits](#known-limits) before you rely on it.

## A first reopening time

You need Stet, and Node 22.15 or later. Start the book from this folder. It saves in data/, and is empty the first time.

    ADMIN_EMAIL=you@example.com ADMIN_PASSWORD=a-long-password stet run --watch

An admin can do both jobs, so you can try it alone:

1. Open http://127.0.0.1:8081, and sign in with that email and password. The banner says "No verdict yet".
2. Go to **The book**, and press **Add equipment**. Name it `Dome`, and press **Add to the book**.
3. Press **Set a wind limit**. Have it close at `15`, and reopen below `12` after a wait of `20`. Give the reason `The shutter shakes.`, and press **Publish**.
4. Go to **Tonight**, and tick **Dome**. The banner says "Closed: a reading is missing".
5. Type a wind of `16` and a humidity of `60`, and press **Log reading**. The banner says "Closed by the weather", and your reason is shown below it.
6. Log a wind of `8` and a humidity of `60`. The banner now gives a reopening time that's 20 minutes away. If it's 22:00 in Chile, it says:

   > **Closed until 22:20**
   >
   > That's in 20 min, if wind stays below 12 m/s.

At that time it says "Clear to open". A reading is good for 30 minutes, so keep logging, or the dome closes again.

## The screens

- **Tonight** gives the verdict, the earliest reopening time, each limit with its author's reason, and any ticked equipment that no limit covers. Between the usual readings, an operator can log one that's "Wind only". The humidity limits never see that, so they still need an ordinary reading every 30 minutes.
- **The book** has each equipment's limits, their revisions and its handovers. As an engineer types a revised limit, it shows what that would have done on past nights.
- **Nights** is the record, with each night's charts, closing and reopening times, readings and corrections, and the time that each limit held the dome closed. **Time lost** sums that over a range of nights, and downloads it as CSV.
- **People** is where an admin invites engineers, operators and observers. Until mail is set up, the server prints each invitation.

NOTES.md has the exact rules.

## What's proved

Stet's prover shows that these hold for every input. Here a reading is *dangerous* if it's at or above a closing limit, and *overdue* once it's more than 30 minutes old.

Each limit (share/watch_proofs.stet):
- It's met exactly when a whole wait has passed below the reopening limit, with no dangerous or blank reading since, and none overdue.
- A wait is counted from the first reading of the unbroken run below the reopening limit.
- Leaving a level blank never lets the dome open when the true figure wouldn't have. "Wind only" isn't a blank: the last humidity stands until it's overdue.

Tonight's verdict (share/verdict.stet, src/board_proofs.stet and src/evidence_proofs.stet):
- It goes by every limit of every ticked piece of equipment, and no others. Each is the newest revision, with that revision's reason.
- It names every ticked piece that has no limits, and no others.
- The dome is clear exactly when at least one limit applies and all are met. So adding a limit never ends a closure.
- A reopening time is given just when only waits are left, and it's the end of the last one.
- Each limit is judged on the whole log, in order of time and as last corrected. So is a trial's "right now".
- A wind limit goes by every reading, wind only or not. A humidity limit goes by the ordinary readings alone.
- It never says "Clear to open" while a limit's latest reading is dangerous, blank, overdue or absent, or sooner than its wait after a dangerous or blank one. No number of wind-only readings stands in for a humidity.
- The banner keeps its promise. If readings keep coming on time and below the levels that it names, the dome is clear at its time and no sooner. That's if no tick, limit or earlier reading changes, and any reading that it asks for comes in that minute.
- Those levels are no lower than they have to be. A reading at one of them, in that minute, would be too high for some limit.
- While a reading is dated after the server's clock, and hasn't been corrected to a blank, the dome is neither clear nor counting down a wait. Nor is a trial's "right now".
- Once a reading has been entered at a time before an earlier one's, and neither is struck out, the dome is neither clear nor counting down a wait until a gap has followed that earlier one. That's however far the clock was set back.

Logging (src/readings.stet):
- A reading with no typed time is never saved more than a minute after the time at which its page says that it was sent. Working out that time is only tested, and a program that calls the server without one isn't held to it.

Ticks and revisions (src/stints.stet):
- Given the minutes in which the readings before and after one were entered, if those are in order, it counts from between them, and from its own minute if that's between them. Finding those readings, and using the answer, are only tested.

Time lost (src/nights.stet and src/report.stet):
- For any night or range, the times held alone, "Several limits at once" and "Missing readings" add up to the closed time. That the closed time is right, and which heading each minute goes under, are only tested.
- A report is refused exactly when its range is backwards or over 366 nights.

Corrections (share/weather.stet):
- A corrected reading has the levels that were typed. It's wind only exactly when it was before and no humidity was typed. Saving it is only tested.

Every change that the server can make (src/state.stet):
- Only an equipment's own engineer changes its limits or its details. An admin can only hand it to someone else.
- Only engineers and admins add equipment. Only operators and admins tick it, and log or correct readings.
- Equipment never changes its engineer without a record of from whom and to whom, and no handover is recorded that didn't take place.
- No revision, handover, tick, reading or correction is changed or erased. Each has its true author, and the server's time when it was entered.
- A reading is timed to the minute, and never later than the server's clock. One that's typed in late never joins a minute that already has one.
- Equipment is never both retired and ticked.

These proofs leave out four things:
- **A wrong clock.** They trust the time that the server gave each reading, so "latest" means latest by that time. And once the clock has been set back past a reading, they allow any limit to count as having no reading, so reopening after that is only tested.
- **The screens.** They start from what's saved, and stop at the server's answer. Reading the forms and drawing the answer are only tested.
- **Crashes.** They don't say that the server always gives an answer.
- **Stet's store.** They take it to work as its authors say, which includes keeping entries in the order that they were made.

## What's checked as it runs

- A reopening limit is below its closing limit, and each level and wait is in range.
- A wind-only reading has no humidity.
- No two pieces of equipment have names that differ only in case, or in spaces at their ends.
- Only an admin sets someone else's name.
- Nobody is given a name that another person already has, apart from an admin who's added by the server's settings. People who shared one before keep it.
- A new release doesn't start on saved rows in which equipment is both retired and ticked. The other rules about changes aren't checked on older rows.

## What's only tested

The first two of these, and the list of revisions and handovers, are compared with a plain model of the whole book (src/plain_book.tests), on generated stories (src/story.tests). Those have several limits, late, blank, wind-only and corrected readings, and ticks, revisions, handovers and retirements during the night. Where no reading is late or corrected, each replayed minute is also compared with what the live verdict said in it.

- A reading, correction, tick or revision is saved as it was typed in.
- The nights' record and the trials get each minute's verdict right, and so the open and closed time, the closures, the peaks and the rows of lost time. That includes ticks and revisions that are made under a wrong clock.
- Both sides of a trial have the same other limits, so "Time on the sky" never gains or loses a minute that one of those keeps closed.
- No tick or revision changes a night that's over, unless a wrong clock showed the very minute of its last reading.
- The record, the time lost and the trials count wind-only readings as the live verdict does, and one with no wind is refused.
- No limit is met within its wait of a dangerous reading, by the true time, when the clock is set back past a reading by up to a year and is put right. That holds even if later readings are typed in late.
- A clock that was set back holds a wind limit just as long, whether or not its readings were wind only. Which reading the banner then names is only tested too.
- A name is refused if only its invisible characters, or the length of a run of spaces, are new.
- Tonight shows the right story of what closed the dome, order of limits, names, ticks, latest wind and humidity, and time in Chile.
- An equipment's page lists every revision and handover, in the order that they were made.
- A report or a trial answers within two seconds, on a year of twelve-hour nights with 20 pieces ticked afresh each night (test/busy_year.py).
- The screens and the download work, as does the example above (src/readme.tests), and only the Publish button publishes.
- A screen withdraws its verdict when the server is out of reach, or when the page only half loads (test/half_loaded.py).
- People read only what they may, only an engineer or an admin receives equipment, nobody joins without an invitation, and accounts work.
- People's proper changes are accepted, and are saved once despite lost replies, races and crashes. Each race is tried in only a few orders.

## Known limits

The verdict can mislead:
- The verdict covers only the measures that have a limit. If the ticked equipment has a humidity limit and no wind limit, the banner can say "Clear to open" at 40 m/s, with no warning.
- Readings are timed to the minute, and those in one minute count in the order typed. So type them in the order taken, since a calm one after a gust begins a wait in the gust's minute. That also goes for pairs that an earlier release saved, even if one was typed in late.
- Readings can swap on their way to the server. A calm one that's held up for 50 seconds is filed after a gust that was logged meanwhile.
- Pressing "Log reading" again after a stall logs the old numbers as now, unless a time is typed.
- In the hour that repeats when Chile's clocks go back, a typed time means the later one that has passed. So a late reading from the earlier one is filed an hour too new, and nothing asks.

The book can't know the true time, so keep the server's clock right:
- It notices a clock that's set back past a reading, but it can't tell by how much. If nothing is logged while the clock catches up, the last reading is taken to be newer than it is.
- A step that passes no reading leaves no trace. It can make an overdue reading good again and open the dome, and a gust that's logged under it is taken to be older than it is.
- After a gust under a slow clock, the banner names a correctly dated reading, and advises striking that out.
- A reading that's held up for over a minute is still saved, if the clock is set back by about as much meanwhile.
- A tick or a revision with a wrong time is believed if that falls between the readings that were entered around it. Where readings were themselves logged under the wrong clock, the record may still be wrong.

Some slips can't be put right:
- A forgotten tick can't be backdated, so the record counts the equipment only from when it was ticked.
- A struck-out reading still counts, as a blank. So it closes the dome at its time, even if that's yet to come, and it can stretch a night that had ended.
- If an operator forgets to tick "Wind only", the blank humidity closes the dome for its whole wait. No correction can make that reading wind only.

A night's figures run from its first reading to its last, which can skew them:
- Each evening's first wait counts as time lost.
- A night that's given up to a storm loses no time after its last reading, so "Time lost" understates the worst nights.
- A daytime reading begins the night, so the afternoon counts as a closure and as "Missing readings".
- A wind-only reading that begins a night adds to the humidity's closed time, until the first ordinary one.
- With a wait of 0, a gust and a calm reading in the same minute leave no closure in the record.

The book trusts the people in it:
- An admin could invite a second account of their own, hand it anyone's equipment and change the limits from there. The engineer isn't asked, though the equipment's page lists the handover. Admins can also demote or disable each other.
- Some names that look alike are accepted, such as "FORS 2" beside "FORS2". So is "rorriM" after the character U+202E, which reverses it and draws it as "Mirror".

## The code

Start with share/watch.stet, which is the closing and reopening rule. src/ is the server, with its data in state.stet and its permissions in access.stet. site/src/ is the page. No table is private, since everyone who's invited may read them all.

A reading is sent by site/src/sending.stet, and saved by src/readings.stet. For the verdict, src/board.stet gets the readings that matter from src/evidence.stet, which asks src/misdating.stet whether the clock was set back. The record, the reports and the trials set up their replays by src/past.stet.

To check it, run `stet prove --thorough` and `stet test --thorough --scripts`, which needs Chromium and Python 3. After changing a saved type, run `stet accept`.

The page uses Stet's look, data tables, dialogs, menus, tabs, toasts, tooltips and icons. Stet has no charts, so those are drawn here. It leaves out these parts:
- Ticks don't use combobox's MultiSelect, since an operator has to see the equipment that isn't ticked too.
- Limits don't use range_slider, since they're typed to a tenth.
- Revisions don't use diff_view, since each is three numbers and not a document.
- Charts don't use zoomable, since a whole night fits in one.
- The download doesn't use server/sheets, since the page writes it from the very table that it shows.
- Times don't use relative_time, since that goes by the device's clock and not the server's.

## Putting it online

Stet's pages are experimental.

Run `stet release --target x86_64-linux-gnu`, ship everything in out/, and start out/main with these settings:
- HOST=0.0.0.0 serves other machines, and PORT is 8080 by default. HOSTS lists the names that people call it by, separated by commas, such as notes.example.com or a router's nas.lan or nas.fritz.box. The server refuses any other, apart from an address or a local name such as localhost.
- STET_BEHIND_PROXY=https says that a proxy in front of it handles TLS. With no proxy, as on a local network, set it to `none`. Passwords and cookies then travel unencrypted.
- DATA is the folder that it saves in, which has to be on a disk that lasts. After the first start, set DATA_THERE=1, so that it won't start empty if that disk is missing.
- ADMIN_EMAIL and ADMIN_PASSWORD add an admin. Use an address that's yours, since its mail can reset the password. If no admin can sign in, a new address adds another.
- SMTP is the mail relay's HOST:PORT, and SMTP_LOGIN is user:password@HOST if it needs a login. MAIL_FROM is the sender's address, and SITE_URL is where a mail's links lead.

To back it up, stop the server, copy the whole of DATA, and start it again. Never copy that folder while the server is running. To restore a backup, stop the server, and put the copy in DATA's place.

Take a backup before an upgrade, since a release from before wind-only readings won't open this one's data once it has such a reading. After an upgrade, reload any screen that was left open, since it may refuse to log until then.

With Stet's extra tools, which are a separate download, `stet release --verify` also verifies the build, and `stet deploy docker` adds a Dockerfile and out/backup. `out/backup --from FOLDER --to NEW_FOLDER` then takes a backup in place of that copy.
