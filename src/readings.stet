// The log of wind and humidity readings.
part readings_proofs

import calls { CallError, Seen }
import time { TimeOfDay }
import server/backend { Now, Tx }
import ../share/logged { Logged, Version }
import ../share/site_time
import ../share/weather { Conditions, Levels, shelf_life }
import ../share/words
import ./access
import ./account
import ./state { Reading, State }

pub type Remark = state.Remark

fn as_logged(db: State, key: (Moment, Text), saved: Reading) -> Logged {
  claim shows(db, result, (key, saved))
  claim result.is_struck_out() == was_struck_out(db, key.1)

  corrections = db.corrections.all().under(key.1).to_list()

  // Each of the two is in the other's list, so neither is the newer.
  spec newest = db.corrections.entries().last_where(row => row.0.0 == key.1)
  prove if newest is some((id, _)) {
    any row in corrections { row.0 == id }
  }

  prove if corrections.last() is some((id, _)) {
    any row in db.corrections.entries() { row.0 == id }
  }

  prove corrections.last()?.0 == newest?.0

  entries = [saved] + corrections.map(it => it.1)
  var versions = entries.map(entry => Version {
    conditions: entry.conditions,
    note: entry.note,
    operator: account.name_of(db, entry.signed.user_id),
    entered_at: entry.signed.at,
  })

  current = versions.pop() else never
  Logged { id: key.1, at: key.0, current, replaced: versions }
}

// A closure's story names no reading from an earlier night, and every night is shorter than this.
const longest_story = 26h

// The readings that bear on the time from `start` through `end`, oldest first. A gap closes the
// dome whatever came before, so these reach back only across the last gap that was over by `start`.
// They go on to the ordinary reading before it, which says when the humidity ran out.
pub fn bearing_on(db: State, start: Moment, end: Moment) -> List<Logged> {
  claim is_enough(db, result, start, end)

  spec rows = taken_by(db, end)
  var found = List<Logged>(), is_before_gap = false
  for row in db.readings.all().through(end).reversed() {
    invariant found.size <= rows.size
    invariant every i in 0..found.size { shows(db, found[i], rows[rows.size - 1 - i]) }
    invariant every i in 0..rows.size {
      _rest.rows_left().has(rows[i].0) == (i < rows.size - found.size)
    }

    invariant not is_before_gap
      or any i in 1..found.size { is_gap(found[i].at, found[i - 1].at, start) }

    prove any i in 0..rows.size { rows[i].0 == row.key() }
    prove found.size < rows.size
    prove row.key() == rows[rows.size - 1 - found.size].0

    at = row.key().0
    if found.last() is some(next) and next.at <= start and next.at - at > shelf_life {
      is_before_gap = true
    }

    reading = as_logged(db, row.key(), row.value())
    is_far_enough = not reading.current.conditions.is_wind_only or start - at > longest_story
    found.push(reading)
    if is_before_gap and is_far_enough { break }
  }

  found.reversed()
}

// Most readings have no corrections, and that's quick to tell.
fn still_stands(db: State, key: (Moment, Text), saved: Reading) -> Bool {
  claim result == not was_struck_out(db, key.1)

  db.corrections.count_under(key.1) == 0 or not as_logged(db, key, saved).is_struck_out()
}

fn standing_since(db: State, since: Moment) -> List<(Moment, Text)> {
  claim every key in result { db.readings.row(key) is not none }
  claim every key: (Moment, Text) {
    if db.readings.row(key) is not none and key.0 >= since and not was_struck_out(db, key.1) {
      result.has(key)
    }
  }

  db.readings.all()
    .from(since)
    .to_list()
    .filter(row => still_stands(db, row.0, row.1))
    .map(row => row.0)
}

fn entered_from(db: State, id: Text) -> List<((Moment, Text), Reading)> {
  claim every row in result { db.readings.row(row.0)?.signed == row.1.signed }
  claim every later in 0..result.size {
    every earlier in 0..later { result[earlier].0.1 <= result[later].0.1 }
  }

  claim every key: (Moment, Text) {
    if db.readings.row(key) is not none and id <= key.1 {
      any row in result { row.0 == key }
    }
  }

  db.readings.all_by(it => it.entered).from(id).to_list()
}

// A reading from `since` on that the server's clock has been set back past. It's dated after now,
// or after the time at which a later one was typed in, however far back that one was filed.
fn find_misdated(db: State, since: Moment, now: Moment) -> Moment? {
  claim if result is none and since <= now { has_none_after(db, now) }
  claim result is none or clock_went_back(db, now)
  claim every key: (Moment, Text) {
    if result is none and was_passed(db, key) { key.0 < since }
  }

  recent = standing_since(db, since)
  as_typed = entered_from(db, try recent.map(key => key.1).min())
  prove every key in recent {
    any row in as_typed { row.0 == key }
  }

  var earliest_since = now
  for i, (key, saved) in reverse as_typed {
    invariant earliest_since <= now
    invariant every later in i..as_typed.size {
      as_typed[later].0.0 <= now
        or as_typed[later].0.0 < since
        or was_struck_out(db, as_typed[later].0.1)
    }

    invariant every later in i..as_typed.size {
      earliest_since <= as_typed[later].1.signed.at or was_struck_out(db, as_typed[later].0.1)
    }

    invariant every later in i..as_typed.size {
      as_typed[later].0.0 < since or not was_passed(db, as_typed[later].0)
    }

    invariant earliest_since == now
      or any later in i..as_typed.size { as_typed[later].1.signed.at == earliest_since }

    if not still_stands(db, key, saved) { continue }
    if key.0 >= since and key.0 > earliest_since { return key.0 }
    earliest_since = min(earliest_since, saved.signed.at)
  }

  if may_predate_a_misfiled_one(db, recent[0]) { some(recent[0].0) } else { none }
}

// A reading that was logged while the clock was behind may have been taken at any time until the
// next was entered. So one that's typed in late, for a time before that, can't be known to follow
// it.
fn may_predate_a_misfiled_one(db: State, key: (Moment, Text)) -> Bool {
  claim every now: Moment { not result or clock_went_back(db, now) }

  for row in db.readings.all_by(it => it.entered).through(key.1).reversed() {
    (other, saved) = (row.key(), row.value())
    if site_time.minute_of(saved.signed.at) > key.0 or not still_stands(db, other, saved) {
      continue
    }

    dated_later = db.readings.all().after(saved.signed.at).to_list()
    return dated_later.any(it => it.0.1 < other.1 and still_stands(db, it.0, it.1))
  }

  false
}

// What this minute is judged by. While a reading is misdated, nobody can tell which was the last,
// or how old it is, so `log` is empty.
pub data Evidence { log: List<Logged>, misdated: Moment? }

pub fn evidence(db: State, now: Moment) -> Evidence {
  claim if result.misdated is none {
    is_enough(db, result.log, now, now)
      and has_none_after(db, now)
      and is_in_order_since_a_gap(db, now)
  } else {
    result.log.is_empty() and clock_went_back(db, now)
  }

  log = bearing_on(db, now, now)
  misdated = find_misdated(db, last_gap_ended(log) else now, now)
  Evidence { log: if misdated is none { log } else { [] }, misdated }
}

// A log with no gap gives the time of its first reading.
fn last_gap_ended(log: [Logged]) -> Moment? {
  for i in reverse 1..log.size {
    if log[i].at - log[i - 1].at > shelf_life { return log[i].at }
  }

  log.first()?.at
}

const longest_delay = 1m

// `taken_at` is for a reading that's typed in late. Without it, the reading is this minute's, and
// the page says in `sent_at` when it was sent, by the server's clock. That has no default, so that
// a page from before it is asked to reload.
export mutation log(
  edit db: State,
  edit tx: Tx,
  conditions: Conditions,
  note: Remark,
  taken_at: TimeOfDay?,
  sent_at: Moment?,
) {
  claim if succeeds and taken_at is none and sent_at is some(sent) { tx.now - sent <= 60s }

  access.writer(tx).check_is_operator()
  if conditions.is_wind_only and conditions.wind is none {
    fail calls.invalid("A wind-only reading needs a wind.")
  }

  // A blank reading closes the dome, so a stray Enter mustn't log one.
  if conditions.are_blank() and note.is_blank() {
    fail calls.invalid("Enter a reading, or a note that says why there isn't one.")
  }

  // A later gust may have been logged meanwhile. If the clock has gone back, the delay is unknown.
  if taken_at is none and sent_at is some(sent) and (tx.now - sent).abs() > longest_delay {
    fail held_up()
  }

  at = if taken_at is some(clock_time) {
    last_time_it_was(clock_time, tx.now)
  } else {
    site_time.minute_of(tx.now)
  }

  // Nobody could tell which of the two was taken first.
  is_late = at != site_time.minute_of(tx.now)
  if is_late and db.readings.count_under(at) > 0 { fail minute_taken(db, at) }
  db.readings.insert((at, tx.new_id()), Reading { conditions, note, signed: state.signature(tx) })
}

fn held_up() -> CallError {
  advice = "Enter the time that it was taken, or take a new one."
  calls.invalid(
    "This reading wasn't saved, since it took over a minute to reach the server. {advice}"
  ).with_code("held_up")
}

// What the log already has for a time that an operator has typed.
export query timed(db: State, now: Now, taken_at: TimeOfDay) -> List<Logged> {
  in_minute(db, last_time_it_was(taken_at, now))
}

fn in_minute(db: State, at: Moment) -> List<Logged> {
  db.readings.all().under(at).map(row => as_logged(db, row.key(), row.value()))
}

fn minute_taken(db: State, at: Moment) -> CallError {
  quotes = in_minute(db, at).map(quote)
  count = if quotes.size == 1 { "a reading" } else { "{quotes.size} readings" }
  message = "{site_time.clock(at)} already has {count}: {quotes.join(", then ")}."
  calls.invalid(message).with_code("minute_taken")
}

fn quote(reading: Logged) -> Text {
  if reading.is_struck_out() { return "one that was struck out" }
  conditions = reading.current.conditions
  if conditions.are_blank() { "a blank one" } else { words.levels(conditions) }
}

// A reading keeps its time, and can't be removed. One that should never have been logged is made
// blank.
export mutation correct(
  edit db: State,
  edit tx: Tx,
  seen: Seen<Logged>,
  conditions: Levels,
  note: Remark,
) {
  access.writer(tx).check_is_operator()
  key = (seen.value.at, seen.value.id)
  reading = as_logged(
    db,
    key,
    db.readings.get(key) else fail calls.not_found("The log has no such reading."),
  )
  seen.check_unchanged(reading)
  amended = reading.current.conditions.corrected_to(conditions)
  strikes_it_out = amended.are_blank() and not reading.is_struck_out()
  if amended == reading.current.conditions and not strikes_it_out {
    fail calls.invalid("That's what the reading already says.")
  }

  if note.is_blank() { fail calls.invalid("Say what was wrong.", field: "note") }
  db.corrections.insert((reading.id, tx.new_id()), Reading {
    conditions: amended,
    note,
    signed: state.signature(tx),
  })
}

// Searching back a minute at a time copes with midnight, and with the nights when the clocks
// change.
fn last_time_it_was(clock_time: TimeOfDay, now: Moment) -> Moment {
  claim if succeeds { result <= now and result == site_time.minute_of(result) }

  for minutes_ago in 0..=12 * 60 {
    at = site_time.minute_of(now) - 1m * minutes_ago
    shown = site_time.time_of_day(at)
    if shown.hour == clock_time.hour and shown.minute == clock_time.minute { return at }
  }

  fail calls.invalid(
    "Enter a time in the last 12 hours. It's {site_time.clock(now)} at the observatory.",
    field: "taken_at",
  )
}
