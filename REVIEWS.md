# Reviews

## 8 January 2027, at 64f3233

Two bugs, both of which need the server's clock to be wrong for a while. I found none with a correct clock.

I read the code and its claims, and tried these:
- **In scenes:** odd numbers and times, a Spanish browser in another time zone, two operators correcting one reading, lost replies, typing and going Back in an outage, a disabled account's open tab, inviting a member again, far-off dates, the repeated hour, a fast or slow clock, and random clicks in Chromium.
- **On the built server:** a stranger, twelve late readings for one minute at once, and a kill and restart. On a year with a reading every minute of the night, a report took 1.7 s and a trial 1.3 s.

Below, Dome's wind limit closes at 15 m/s, and reopens after 20 minutes below 12. Mirror's limits are 13 m/s (10 minutes below 9) and 85% (45 minutes below 80). That's `observatory()` in src/board.tests, and the clock is moved by `move_clock`.

### Bugs

**1. "Clear to open" a minute after a 30 m/s gust, if it was logged while the clock was behind.**
- Input: Dome is ticked. Readings of 6 m/s and 60% are logged for 20:00, 21:00, 21:30 and 22:00. At 22:05 the server's clock goes back 3 hours, and the banner says that it was set back. The operator logs 30 m/s and 60%, and gets "Reading logged". A minute later the clock is put right, to 22:06.
- Right answer: closed. The last reading taken is twice the closing limit. NOTES.md says that once the clock has caught up, the closure lasts until a gap in the readings if anything was logged meanwhile, and there has been no gap since 21:00.
- What it did: "Clear to open", with "Wind at 22:00, 6 m/s" and no warning. Without the 20:00 reading it stays closed, as it should. It also says "Clear to open" on an unbroken evening, if the clock goes back 24 hours and the night before has readings at 05:00, 05:30 and 06:00.

**2. A tick that's made while the clock is wrong falsifies the nights' record, with no warning.**
- Input, with a slow clock: take TICKET.md's case 2, whose night is clear for 25 minutes and closed for 60, with one closure. At 20:25 the next evening the clock goes back 24 hours, and an operator unticks Mirror. The clock is put right, and Mirror is ticked again.
- Right answer: the finished night keeps its figures. NOTES.md says that a record goes by the ticks of each minute, and Mirror was ticked all that night.
- What it did: that night became clear for 65 and closed for 20, with no closures. Both of Mirror's rows left its table of lost time.
- Input, with a fast clock: Dome is ticked. At 21:00 the clock is 3 hours fast, and Mirror is ticked. The clock is put right, and 6 m/s and 95% are logged every 20 minutes from 21:00 to 22:00.
- Right answer: closed for all of that hour, as the live verdict said throughout.
- What it did: under the banner "Closed by the weather", the strip said "Clear 21:20–22:00". The night's page has 40 minutes clear, and no row for Mirror.

### For the owner to decide

README.md or NOTES.md allows each of these. I saw each happen, and it could hurt someone.
- **A clock that goes back with nothing logged can open the dome on old weather.** The last reading was 70 minutes old, and so missing. The clock went back an hour, and the verdict became clear.
- **A struck-out reading still counts, as a blank.** At 22:00 an operator typed 10:00 by mistake, and struck it out. The night before, which had ended at 06:00, kept an extra closure and 3 h 29 min of "Missing readings". And a reading from a clock that was 20 minutes fast, struck out at once as the banner advises, closed the dome from 22:20 to 23:06 in calm weather.
- **Forgetting the "Wind only" box can't be put right.** A reading of 8 m/s at 22:05 with the box unticked closed the dome until 22:50. The correction form can't make it wind only, so the only way out is to type in a humidity that nobody read.
- **A wind-only reading that begins a night changes the humidity's figures.** One at 20:00, before the first ordinary reading at 21:00, took Mirror's humidity limit, tried alone, from 45 minutes closed to 1 h 45 min. TICKET.md could be read as ruling that out.
- **A gust can be missing from a night's closures.** With a wait of 0, 25 m/s as wind only closed the dome, and an ordinary 8 m/s in the same minute reopened it. The night has no closure, and is clear throughout that minute.
- **In the hour that repeats, a late reading can be filed an hour too new.** At the second 23:35 on 3 April, "23:10" is taken as 25 minutes ago, and the dome is clear. There's no way to say that it was the first 23:10, and nothing asks.
- **An admin can change anyone's limits through a second account.** One invited a new engineer, handed it Dome, and withdrew Dome's wind limit from that account. Dome's own engineer isn't asked.

## 8 January 2027, a second review, at 7dda40e

Two more bugs, both of which need a network link that stalls. They're numbered on from those above, which are still there. I found none with a good link and a correct clock.

I looked where the first review didn't:
- **In Chromium, on the built server,** through a proxy that holds or drops traffic: a stalled save, typing during one, a page that only half loads, Back and Forward in an outage, and a frozen server.
- **Data and accounts:** an upgrade from before wind-only readings and going back, a journal cut short, two servers on one folder, ADMIN_EMAIL set to a member's address, a used or disabled invitation, and two admins disabling each other at once. With three years of unbroken readings, the verdict took 0.5 s and a report 1.1 s.
- **In scenes:** a limit that's withdrawn while it's being edited, an abandoned trial, a cancelled untick, correcting in a sorted log while a late reading arrives, a screen left open over noon, and odd names in the tables and the download.

Below, only Dome is ticked. Its wind limit closes at 15 m/s, and reopens after 20 minutes below 12. Readings of 6 m/s and 60% have made it clear.

### Bugs

**3. A calm reading that's held up on the network is filed after a later gust, and reopens the dome.**
- Input: at 09:03 an operator's link stalls. They log 7 m/s and 61% with no time, and close the tab ten seconds later. At 09:05, 25 m/s is logged over another link. At 09:08 the first link recovers, and delivers what it was holding. Nothing else is logged.
- Right answer: still closed, with the calm reading either at 09:03 or not saved. SPEC.md begins the wait at the first reading below the reopening limit after a closure, and none was taken after the gust.
- What it did: it filed the reading at 09:08. Tonight showed "Wind at 09:08, 7 m/s" and "Closed until 09:28", and at 09:28 "Clear to open", with no warning.
- With the tab left open it's a race. When the link delivered the oldest request first, the reading was misfiled in the same way, and the page said "Reading logged" and that the change "was saved after all". When everything arrived at once, or it was the server that had frozen, the page rightly said that it wasn't saved.

**4. If the link fails while Tonight is loading, "Clear to open" stays on the screen.**
- Input: someone who is signed in opens Tonight, with its script not in the browser's cache. The document arrives, and the link stalls before the script does. About a minute later, 25 m/s is logged over another link.
- Right answer: no verdict. NOTES.md says that a screen that has heard nothing new from the server for 20 seconds withdraws it.
- What it did: nearly two and a half minutes after loading, when I stopped, it still had the green "Clear to open", "Met" and "Next due by 09:24, in 28 min". There was no message, though its clock had stopped and its controls were dimmed. When the script's requests failed outright, it added "This page did not load fully", and still said "Clear to open" three minutes later.

### For the owner to decide

I saw each of these happen. NOTES.md allows all but the first and the last, which could be read either way.
- **Pressing Enter while trying a limit publishes it.** With the dome closed by 22 m/s, Dome's engineer typed 25 in "Close at" and pressed Enter, as one might to run the trial. It was published under the old reason, and the dome was clear at once. Nothing asked first, as it does for an untick or a withdrawal, and the screen says "Trying it changes nothing."
- **"Clear to open" at 40 m/s, with no caveat.** Only Mirror was ticked, and its wind limit had been withdrawn, which left its humidity limit. The banner names equipment that has no limits, but doesn't say when nothing limits the wind.
- **A night that's given up to a storm loses no time.** With 30 m/s at 22:00 and nothing logged after it, the night was closed for 0 minutes, so "Time lost" leaves out the worst nights.
- **A daytime reading counts the afternoon as lost.** One at 14:00, before calm readings from 21:00, gave the night a closure and 6 h 29 min of "Missing readings".
- **Some names that look alike are accepted.** "FORS 2" was added beside "FORS2", though NOTES.md refuses a name that differs only in spacing. And "rorriM" after U+202E, which reverses the text, was added beside "Mirror" and is drawn as "Mirror".
