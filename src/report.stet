// The time lost over a range of nights.
import calls
import time { Date }
import server/backend { Now }
import ../share/site_time
import ./losses { Losses }
import ./nights
import ./past
import ./state { State }

const max_nights = 366

// `nights` counts those that have readings. The times are in minutes.
pub data Report {
  nights: Int = 0,
  open: Int = 0,
  closed: Int = 0,
  closures: Int = 0,
  lost: Losses = Losses {},
}

// Both `first` and `last` are included.
export query over(db: State, first: Date, last: Date) -> Report {
  claim succeeds == (0 <= time.days_between(first, last) < 366)
  claim if succeeds { result.lost.total() == result.closed }

  check_range(first, last)
  shifts = first.through(last).filter_map(night => nights.shift_of(db, night))
  loaded = past.load(db, shifts) else return Report {}
  record = loaded.record(db)
  Report {
    nights: loaded.shifts.size,
    open: record.outcomes.sum(it => it.open / 1m),
    closed: record.outcomes.sum(it => it.closed / 1m),
    closures: record.outcomes.sum(it => it.closures),
    lost: record.lost(db),
  }
}

fn check_range(first: Date, last: Date) {
  count = time.days_between(first, last) + 1
  if count < 1 {
    fail calls.invalid("The last night can't be before the first.")
  }

  if count > max_nights {
    fail calls.invalid("That's {count} nights, and a report can cover at most {max_nights}.")
  }
}

// This is apart from `over`, since a query that reads the clock is run every two seconds.
export query tonight(now: Now) -> Date { site_time.night_of(now) }
