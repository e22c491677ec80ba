// Finding the readings that bear on a time, so that nothing has to go through the whole log.
part evidence_proofs

import ../share/logged { Logged }
import ../share/weather { shelf_life }
import ./misdating { has_none_after }
import ./readings { as_logged, shows }
import ./state { State }

// A closure's story names no reading from an earlier night, and every night is shorter than this.
const longest_story = 26h

// The readings that bear on the time from `start` through `end`, oldest first. A gap closes the
// dome whatever came before, so these reach back only across the last gap that was over by `start`.
// They go on to the ordinary reading before it, which says when the humidity ran out.
pub fn bearing_on(db: State, start: Moment, end: Moment) -> List<Logged> {
  claim is_enough(db, result, start, end)

  spec rows = taken_by(db, end)
  var found = List<Logged>(), is_before_gap = false
  for row in db.readings.all().through(end).reversed() {
    invariant found.size <= rows.size
    invariant every i in 0..found.size { shows(db, found[i], rows[rows.size - 1 - i]) }
    invariant every i in 0..rows.size {
      _rest.rows_left().has(rows[i].0) == (i < rows.size - found.size)
    }

    invariant not is_before_gap
      or any i in 1..found.size { is_gap(found[i].at, found[i - 1].at, start) }

    prove any i in 0..rows.size { rows[i].0 == row.key() }
    prove found.size < rows.size
    prove row.key() == rows[rows.size - 1 - found.size].0

    at = row.key().0
    if found.last() is some(next) and next.at <= start and next.at - at > shelf_life {
      is_before_gap = true
    }

    reading = as_logged(db, row.key(), row.value())
    is_far_enough = not reading.current.conditions.is_wind_only or start - at > longest_story
    found.push(reading)
    if is_before_gap and is_far_enough { break }
  }

  found.reversed()
}

// What this minute is judged by. While readings are misdated, nobody can tell which was the last,
// or how old it is. So `log` is empty, and `misdated` has the time of the reading to name.
pub data Evidence { log: List<Logged>, misdated: Moment? }

pub fn as_of(db: State, now: Moment) -> Evidence {
  claim if result.misdated is none {
    is_enough(db, result.log, now, now)
      and has_none_after(db, now)
      and is_in_order_since_a_gap(db, now)
  } else {
    result.log.is_empty() and misdating.shows_in_the_log(db, now)
  }

  log = bearing_on(db, now, now)
  misdated = misdating.reading_to_name(db, last_gap_ended(log) else now, now)
  Evidence { log: if misdated is none { log } else { [] }, misdated }
}

// A log with no gap gives the time of its first reading.
fn last_gap_ended(log: [Logged]) -> Moment? {
  for i in reverse 1..log.size {
    if log[i].at - log[i - 1].at > shelf_life { return log[i].at }
  }

  log.first()?.at
}
