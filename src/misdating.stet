// Telling from the log that the server's clock has been set back.
//
// That leaves readings *misdated*: one is dated after now, or after the time at which a later one
// was entered. The log can't say whether the clock was fast for the first or slow for the second,
// so it can't say which was taken last.
import ../share/site_time
import ./readings { as_logged, was_struck_out }
import ./state { Reading, State }

pub spec fn has_none_after(db: State, now: Moment) -> Bool {
  every key: (Moment, Text) {
    db.readings.row(key) is none or key.0 <= now or was_struck_out(db, key.1)
  }
}

// Whether any reading was ever misdated, even one that has been struck out since.
pub spec fn shows_in_the_log(db: State, now: Moment) -> Bool {
  any key: (Moment, Text) {
    db.readings.row(key) is not none
      and (key.0 > now or any later: (Moment, Text) {
        db.readings.row(later) is some(typed) and key.1 <= later.1 and typed.signed.at < key.0
      })
  }
}

// Whether this is the first entered of two misdated readings, of which neither is struck out.
pub spec fn is_misdated(db: State, key: (Moment, Text)) -> Bool {
  db.readings.row(key) is not none and not was_struck_out(db, key.1) and any later: (Moment, Text) {
    db.readings.row(later) is some(typed)
      and key.1 < later.1
      and typed.signed.at < key.0
      and not was_struck_out(db, later.1)
  }
}

// Whether these are readings' keys, among them each one from `since` on that isn't struck out.
spec fn has_all_that_stand(db: State, keys: [(Moment, Text)], since: Moment) -> Bool {
  are_readings = every key in keys { db.readings.row(key) is not none }
  are_readings and every key: (Moment, Text) {
    if db.readings.row(key) is not none and key.0 >= since and not was_struck_out(db, key.1) {
      keys.has(key)
    }
  }
}

// The time of the reading that the banner names, if misdating has left the order of those from
// `since` on in doubt. That reading's own time may be right.
pub fn reading_to_name(db: State, since: Moment, now: Moment) -> Moment? {
  claim if result is none and since <= now { has_none_after(db, now) }
  claim result is none or shows_in_the_log(db, now)
  claim every key: (Moment, Text) {
    if result is none and is_misdated(db, key) { key.0 < since }
  }

  recent = standing_since(db, since)
  oldest = try recent.first()
  if find_misdated(db, recent, since, now) is some(at) { return at }
  if may_predate_a_misdated_one(db, oldest) { some(oldest.0) } else { none }
}

// One of the `recent` readings that's dated after now, or after the time at which a later one was
// entered, however far back that one is dated.
fn find_misdated(db: State, recent: [(Moment, Text)], since: Moment, now: Moment) -> Moment? {
  proved require has_all_that_stand(db, recent, since)
  claim if result is none and since <= now { has_none_after(db, now) }
  claim result is none or shows_in_the_log(db, now)
  claim every key: (Moment, Text) {
    if result is none and is_misdated(db, key) { key.0 < since }
  }

  as_typed = entered_from(db, try recent.map(key => key.1).min())
  prove every key in recent {
    any row in as_typed { row.0 == key }
  }

  var earliest_since = now
  for i, (key, saved) in reverse as_typed {
    invariant earliest_since <= now
    invariant every later in i..as_typed.size {
      as_typed[later].0.0 <= now
        or as_typed[later].0.0 < since
        or was_struck_out(db, as_typed[later].0.1)
    }

    invariant every later in i..as_typed.size {
      earliest_since <= as_typed[later].1.signed.at or was_struck_out(db, as_typed[later].0.1)
    }

    invariant every later in i..as_typed.size {
      as_typed[later].0.0 < since or not is_misdated(db, as_typed[later].0)
    }

    invariant earliest_since == now
      or any later in i..as_typed.size { as_typed[later].1.signed.at == earliest_since }

    if not still_stands(db, key, saved) { continue }
    if key.0 >= since and key.0 > earliest_since { return key.0 }
    earliest_since = min(earliest_since, saved.signed.at)
  }

  none
}

// The second of two misdated readings may have been taken at any time until the next was entered.
// So one that's typed in late, for a time before that, can't be known to follow it, and the gap
// that it seems to end may never have been.
fn may_predate_a_misdated_one(db: State, key: (Moment, Text)) -> Bool {
  claim every now: Moment { not result or shows_in_the_log(db, now) }

  for row in db.readings.all_by(it => it.entered).through(key.1).reversed() {
    (other, saved) = (row.key(), row.value())
    if site_time.minute_of(saved.signed.at) > key.0 or not still_stands(db, other, saved) {
      continue
    }

    dated_later = db.readings.all().after(saved.signed.at).to_list()
    return dated_later.any(it => it.0.1 < other.1 and still_stands(db, it.0, it.1))
  }

  false
}

// Most readings have no corrections, and that's quick to tell.
fn still_stands(db: State, key: (Moment, Text), saved: Reading) -> Bool {
  claim result == not was_struck_out(db, key.1)

  db.corrections.count_under(key.1) == 0 or not as_logged(db, key, saved).is_struck_out()
}

fn standing_since(db: State, since: Moment) -> List<(Moment, Text)> {
  claim has_all_that_stand(db, result, since)

  db.readings.all()
    .from(since)
    .to_list()
    .filter(row => still_stands(db, row.0, row.1))
    .map(row => row.0)
}

fn entered_from(db: State, id: Text) -> List<((Moment, Text), Reading)> {
  claim every row in result { db.readings.row(row.0)?.signed == row.1.signed }
  claim every later in 0..result.size {
    every earlier in 0..later { result[earlier].0.1 <= result[later].0.1 }
  }

  claim every key: (Moment, Text) {
    if db.readings.row(key) is not none and id <= key.1 {
      any row in result { row.0 == key }
    }
  }

  db.readings.all_by(it => it.entered).from(id).to_list()
}
