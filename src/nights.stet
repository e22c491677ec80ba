// The record of past nights.
import time { Date }
import ../share/site_time
import ../share/weather { Conditions }
import ./readings { Logged }
import ./replay { Outcome, Shift }
import ./state { State }
import ./stints

pub data Summary { key night: Date, outcome: Outcome, peaks: Conditions }
pub data NightPage { nights: List<Summary>, has_earlier: Bool }

const page_size = 25  // That's one page of the screen's table.

// The last `count` nights that have readings, oldest first.
pub fn last_shifts(db: State, count: Int, before: Date? = none) -> List<Shift> {
  var shifts = List<Shift>(), end = before.map(site_time.start_of_night)
  while shifts.size < count {
    (last, _) = db.readings.all().before(end).reversed().limit(1).keys().first() else break
    night = site_time.night_of(last)
    start = site_time.start_of_night(night)
    (first, _) =
      db.readings.all().from(start).limit(1).keys().first() else panic("`last` is in this night")
    shifts.push(Shift { night, first, last })
    end = start
  }

  shifts.reversed()
}

fn summarize(db: State, shifts: [Shift]) -> List<Summary> {
  if shifts.is_empty() { return [] }
  (start, end) = (shifts[0].first, shifts[shifts.size - 1].last)
  log = readings.bearing_on(db, start, end)
  outcomes = replay.play_back(stints.between(db, start, end + 1m), log, shifts)
  List.filled_by(shifts.size, i => Summary {
    night: shifts[i].night,
    outcome: outcomes[i],
    peaks: peaks(log, shifts[i]),
  })
}

fn peaks(log: [Logged], shift: Shift) -> Conditions {
  during = log.filter(it => shift.first <= it.at <= shift.last)
  Conditions {
    wind: during.filter_map(it => it.conditions.wind).max(),
    humidity: during.filter_map(it => it.conditions.humidity).max(),
  }
}

// Newest first.
export query list(db: State, before: Date?) -> NightPage {
  shifts = last_shifts(db, page_size, before)
  has_earlier = shifts.first() is some(oldest) and not last_shifts(db, 1, oldest.night).is_empty()
  NightPage { nights: summarize(db, shifts).reversed(), has_earlier }
}
