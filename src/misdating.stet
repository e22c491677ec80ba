// Telling from the log that the server's clock has been set back.
import ../share/site_time
import ./readings { as_logged, was_struck_out }
import ./state { Reading, State }

pub spec fn has_none_after(db: State, now: Moment) -> Bool {
  every key: (Moment, Text) {
    db.readings.row(key) is none or key.0 <= now or was_struck_out(db, key.1)
  }
}

// Whether the log shows that the server's clock has been set back.
pub spec fn clock_went_back(db: State, now: Moment) -> Bool {
  any key: (Moment, Text) {
    db.readings.row(key) is not none
      and (key.0 > now or any later: (Moment, Text) {
        db.readings.row(later) is some(typed) and key.1 <= later.1 and typed.signed.at < key.0
      })
  }
}

// Whether a later entry was made at a time before this reading's, and neither is struck out.
pub spec fn was_passed(db: State, key: (Moment, Text)) -> Bool {
  db.readings.row(key) is not none and not was_struck_out(db, key.1) and any later: (Moment, Text) {
    db.readings.row(later) is some(typed)
      and key.1 < later.1
      and typed.signed.at < key.0
      and not was_struck_out(db, later.1)
  }
}

// Most readings have no corrections, and that's quick to tell.
fn still_stands(db: State, key: (Moment, Text), saved: Reading) -> Bool {
  claim result == not was_struck_out(db, key.1)

  db.corrections.count_under(key.1) == 0 or not as_logged(db, key, saved).is_struck_out()
}

fn standing_since(db: State, since: Moment) -> List<(Moment, Text)> {
  claim every key in result { db.readings.row(key) is not none }
  claim every key: (Moment, Text) {
    if db.readings.row(key) is not none and key.0 >= since and not was_struck_out(db, key.1) {
      result.has(key)
    }
  }

  db.readings.all()
    .from(since)
    .to_list()
    .filter(row => still_stands(db, row.0, row.1))
    .map(row => row.0)
}

fn entered_from(db: State, id: Text) -> List<((Moment, Text), Reading)> {
  claim every row in result { db.readings.row(row.0)?.signed == row.1.signed }
  claim every later in 0..result.size {
    every earlier in 0..later { result[earlier].0.1 <= result[later].0.1 }
  }

  claim every key: (Moment, Text) {
    if db.readings.row(key) is not none and id <= key.1 {
      any row in result { row.0 == key }
    }
  }

  db.readings.all_by(it => it.entered).from(id).to_list()
}

// A reading from `since` on that the server's clock has been set back past. It's dated after now,
// or after the time at which a later one was typed in, however far back that one was filed.
pub fn find_misdated(db: State, since: Moment, now: Moment) -> Moment? {
  claim if result is none and since <= now { has_none_after(db, now) }
  claim result is none or clock_went_back(db, now)
  claim every key: (Moment, Text) {
    if result is none and was_passed(db, key) { key.0 < since }
  }

  recent = standing_since(db, since)
  as_typed = entered_from(db, try recent.map(key => key.1).min())
  prove every key in recent {
    any row in as_typed { row.0 == key }
  }

  var earliest_since = now
  for i, (key, saved) in reverse as_typed {
    invariant earliest_since <= now
    invariant every later in i..as_typed.size {
      as_typed[later].0.0 <= now
        or as_typed[later].0.0 < since
        or was_struck_out(db, as_typed[later].0.1)
    }

    invariant every later in i..as_typed.size {
      earliest_since <= as_typed[later].1.signed.at or was_struck_out(db, as_typed[later].0.1)
    }

    invariant every later in i..as_typed.size {
      as_typed[later].0.0 < since or not was_passed(db, as_typed[later].0)
    }

    invariant earliest_since == now
      or any later in i..as_typed.size { as_typed[later].1.signed.at == earliest_since }

    if not still_stands(db, key, saved) { continue }
    if key.0 >= since and key.0 > earliest_since { return key.0 }
    earliest_since = min(earliest_since, saved.signed.at)
  }

  if may_predate_a_misfiled_one(db, recent[0]) { some(recent[0].0) } else { none }
}

// A reading that was logged while the clock was behind may have been taken at any time until the
// next was entered. So one that's typed in late, for a time before that, can't be known to follow
// it.
fn may_predate_a_misfiled_one(db: State, key: (Moment, Text)) -> Bool {
  claim every now: Moment { not result or clock_went_back(db, now) }

  for row in db.readings.all_by(it => it.entered).through(key.1).reversed() {
    (other, saved) = (row.key(), row.value())
    if site_time.minute_of(saved.signed.at) > key.0 or not still_stands(db, other, saved) {
      continue
    }

    dated_later = db.readings.all().after(saved.signed.at).to_list()
    return dated_later.any(it => it.0.1 < other.1 and still_stands(db, it.0, it.1))
  }

  false
}
