// What the log says, in terms of the saved rows, and why the part that `bearing_on` finds is
// enough.
part of evidence

import ../share/watch { Watch }
import ../share/weather { Conditions, Limit, Measure, Sample }
import ./misdating { is_misdated }
import ./readings { corrected }
import ./state { Reading }

// Every reading that was ever taken by `end`, oldest first.
spec fn taken_by(db: State, end: Moment) -> [((Moment, Text), Reading)] {
  claim every later in 0..result.size {
    every earlier in 0..later { result[earlier].0 < result[later].0 }
  }

  claim every (key, saved) in result {
    key.0 <= end and identical(db.readings.row(key), some(saved))
  }

  claim every key: (Moment, Text) {
    if key.0 <= end and db.readings.row(key) is not none {
      any row in result { row.0 == key }
    }
  }

  db.readings.entries().filter(row => row.0.0 <= end)
}

// A gap closes the dome whatever came before, so the order of the readings before one is harmless.
pub spec fn is_in_order_since_a_gap(db: State, now: Moment) -> Bool {
  rows = taken_by(db, now)
  every key: (Moment, Text) {
    not is_misdated(db, key) or any i in 1..rows.size {
      key.0 < rows[i].0.0 and is_gap(rows[i - 1].0.0, rows[i].0.0, now)
    }
  }
}

// Every reading has a sample of the wind, and only an ordinary one has one of the humidity.
spec fn sample_of(db: State, row: ((Moment, Text), Reading), measure: Measure) -> Sample? {
  Conditions { wind, humidity, is_wind_only } = corrected(db, row.0.1, row.1)
  if measure is :wind { return Sample { at: row.0.0, level: wind } }
  if is_wind_only { none } else { Sample { at: row.0.0, level: humidity } }
}

// One measure of the whole log through `end`, as corrected.
pub spec fn all_samples(db: State, measure: Measure, end: Moment) -> [Sample] {
  taken_by(db, end).filter_map(row => sample_of(db, row, measure))
}

pub proof fn the_log_is_in_order(db: State, measure: Measure, end: Moment) {
  claim watch.are_in_order(all_samples(db, measure, end))

  samples_keep_the_order_of_their_rows(db, taken_by(db, end), measure)
}

proof fn samples_keep_the_order_of_their_rows(
  db: State,
  rows: [((Moment, Text), Reading)],
  measure: Measure,
) {
  require every later in 0..rows.size {
    every earlier in 0..later { rows[earlier].0.0 <= rows[later].0.0 }
  }

  claim watch.are_in_order(rows.filter_map(row => sample_of(db, row, measure)))

  if rows.size > 0 {
    samples_keep_the_order_of_their_rows(db, rows[..rows.size - 1], measure)
  }
}

// A list has room for 2^48 items, which is more than any server's memory does.
pub spec fn fits_in_a_list(db: State) -> Bool { db.readings.entries().size <= Size.max_items() }

// A watch that has followed the whole log, which is what share/watch_proofs.stet speaks of.
pub spec fn whole_watch(db: State, measure: Measure, limit: Limit, end: Moment) -> Watch {
  require fits_in_a_list(db)

  watch.follow(limit, all_samples(db, measure, end))
}

// Whether `found` is all of the log through `end`, or else goes back across a gap that was over by
// `start`.
pub spec fn is_enough(db: State, found: [Logged], start: Moment, end: Moment) -> Bool {
  rows = taken_by(db, end)
  dropped = rows.size - found.size
  dropped >= 0
    and every i in 0..found.size { shows(db, found[i], rows[dropped + i]) }
    and (dropped == 0 or any i in 1..found.size { is_gap(found[i - 1].at, found[i].at, start) })
}

spec fn is_gap(began: Moment, ended: Moment, over_by: Moment) -> Bool {
  ended - began > 30m and ended <= over_by
}

proof fn the_last_rows_give_the_last_samples(
  db: State,
  rows: [((Moment, Text), Reading)],
  found: [Logged],
  measure: Measure,
) {
  spec dropped = rows.size - found.size

  require dropped >= 0 and every i in 0..found.size { shows(db, found[i], rows[dropped + i]) }

  claim rows.filter_map(row => sample_of(db, row, measure))
    == rows[..dropped].filter_map(row => sample_of(db, row, measure))
      + found.filter_map(it => it.sample(measure))

  if found.size > 0 {
    the_last_rows_give_the_last_samples(db, rows[..rows.size - 1], found[..found.size - 1], measure)
  }
}

pub proof fn dropped_readings_change_nothing(
  db: State,
  found: [Logged],
  measure: Measure,
  limit: Limit,
  now: Moment,
) {
  require is_enough(db, found, now, now)

  spec samples = logged.samples_of(found, measure)
  claim if fits_in_a_list(db) {
    watch.follow(limit, samples).answers_as(whole_watch(db, measure, limit, now), now)
  }

  if fits_in_a_list(db) {
    all = all_samples(db, measure, now)
    the_log_is_in_order(db, measure, now)
    the_last_rows_give_the_last_samples(db, taken_by(db, now), found, measure)
    prove samples == all[all.size - samples.size..]
    prove every i in 1..found.size {
      if is_gap(found[i - 1].at, found[i].at, now) {
        watch.follow(limit, samples).answers_as(watch.follow(limit, all), now)
      }
    } by {
      if is_gap(found[i - 1].at, found[i].at, now) {
        watch.what_came_before_a_gap_is_forgotten(
          limit,
          all,
          all.size - samples.size,
          found[i - 1].at,
          now,
        )
      }
    }
  }
}

// ## Wind-only readings

// So a wind limit can't tell which of the readings were wind only.
pub proof fn the_wind_goes_by_every_reading(db: State, end: Moment) {
  claim all_samples(db, :wind, end) == taken_by(db, end)
    .map(row => Sample { at: row.0.0, level: corrected(db, row.0.1, row.1).wind })
}

// A log with no wind-only readings is therefore judged as it always was.
pub proof fn the_humidity_goes_by_the_ordinary_readings(db: State, end: Moment) {
  claim all_samples(db, :humidity, end)
    == taken_by(db, end)
      .filter(row => not corrected(db, row.0.1, row.1).is_wind_only)
      .map(row => Sample { at: row.0.0, level: corrected(db, row.0.1, row.1).humidity })

  only_ordinary_rows_give_a_humidity(db, taken_by(db, end))
}

proof fn only_ordinary_rows_give_a_humidity(db: State, rows: [((Moment, Text), Reading)]) {
  claim rows.filter_map(row => sample_of(db, row, :humidity))
    == rows
      .filter(row => not corrected(db, row.0.1, row.1).is_wind_only)
      .map(row => Sample { at: row.0.0, level: corrected(db, row.0.1, row.1).humidity })

  if rows.size > 0 {
    only_ordinary_rows_give_a_humidity(db, rows[..rows.size - 1])
  }
}
