// The record of past nights.
import time { Date }
import server/backend { Now }
import ../share/logged { Logged }
import ../share/site_time
import ../share/weather { Level }
import ./losses { Losses }
import ./past
import ./replay { Outcome, Shift, Stint }
import ./state { State }

// A night's highest levels, which may be from different readings. One is none if no reading had it.
pub data Peaks {
  wind: Level?,
  humidity: Level?,
  is_wind_only: Bool = false,  // All the night's readings were, so its humidity isn't a blank.
}

pub data Summary { key night: Date, outcome: Outcome, peaks: Peaks }
pub data NightPage { nights: List<Summary>, has_earlier: Bool }

pub data Night {
  log: List<Logged> = [],
  stints: List<Stint> = [],
  outcome: Outcome = Outcome {},
  lost: Losses = Losses {},
}

const page_size = 25  // That's one page of the screen's table.

// Returns none if the night has no readings.
pub fn shift_of(db: State, night: Date) -> Shift? {
  (start, end) = (site_time.start_of_night(night), site_time.start_of_night(try night.plus_days(1)))
  keys = db.readings.all().from(start).before(end).keys()
  Shift { night, first: (try keys.first()).0, last: (try keys.last()).0 }
}

// The last `count` nights that have readings, oldest first.
pub fn last_shifts(db: State, count: Int, before: Date? = none) -> List<Shift> {
  var shifts = List<Shift>(), end = before.map(site_time.start_of_night)
  while shifts.size < count {
    (last, _) = db.readings.all().before(end).reversed().limit(1).keys().first() else break
    shift = shift_of(db, site_time.night_of(last)) else panic("that night has a reading")
    shifts.push(shift)
    end = shift.first
  }

  shifts.reversed()
}

fn summarize(db: State, shifts: [Shift]) -> List<Summary> {
  loaded = past.load(db, shifts) else return []
  outcomes = loaded.record(db).outcomes
  List.filled_by(shifts.size, i => Summary {
    night: shifts[i].night,
    outcome: outcomes[i],
    peaks: peaks(loaded.log, shifts[i]),
  })
}

fn peaks(log: [Logged], shift: Shift) -> Peaks {
  during = log.filter(it => shift.first <= it.at <= shift.last)
  Peaks {
    wind: during.filter_map(it => it.current.conditions.wind).max(),
    humidity: during.filter_map(it => it.current.conditions.humidity).max(),
    is_wind_only: during.all(it => it.current.conditions.is_wind_only),
  }
}

// Newest first.
export query list(db: State, before: Date?) -> NightPage {
  shifts = last_shifts(db, page_size, before)
  has_earlier = shifts.first() is some(oldest) and not last_shifts(db, 1, oldest.night).is_empty()
  NightPage { nights: summarize(db, shifts).reversed(), has_earlier }
}

export query one(db: State, date: Date) -> Night {
  claim succeeds and result.lost.total() == result.outcome.closed / 1m

  shift = shift_of(db, date) else return Night {}
  loaded = past.load(db, [shift]) else never
  record = loaded.record(db)
  Night {
    log: loaded.log.filter(it => it.at >= loaded.period.start),
    outcome: record.outcomes[0],
    lost: record.lost(db),
    stints: record.stints,
  }
}

export query tonight(db: State, now: Now) -> Night { one(db, site_time.night_of(now)) }
