// Logging and correcting readings of the wind and the humidity.
import calls { CallError, Seen }
import time { TimeOfDay }
import server/backend { Now, Tx }
import ../share/logged { Logged, Version }
import ../share/site_time
import ../share/weather { Conditions, Levels }
import ../share/words
import ./access
import ./account
import ./state { Reading, State }

pub type Remark = state.Remark

// What a reading says after its newest correction, if it has any.
pub spec fn corrected(db: State, id: Str, saved: Reading) -> Conditions {
  newest = db.corrections.entries().last_where(row => row.0.0 == id) else return saved.conditions
  newest.1.conditions
}

// A reading with the wrong time is struck out by correcting it to a blank.
pub spec fn was_struck_out(db: State, id: Str) -> Bool {
  db.corrections.entries().last_where(row => row.0.0 == id) is some((_, newest))
    and newest.conditions.wind is none
    and newest.conditions.humidity is none
}

pub spec fn shows(db: State, shown: Logged, row: ((Moment, Text), Reading)) -> Bool {
  shown.at == row.0.0 and shown.current.conditions == corrected(db, row.0.1, row.1)
}

pub fn as_logged(db: State, key: (Moment, Text), saved: Reading) -> Logged {
  claim shows(db, result, (key, saved))
  claim result.is_struck_out() == was_struck_out(db, key.1)

  corrections = db.corrections.all().under(key.1).to_list()

  // Each of the two is in the other's list, so neither is the newer.
  spec newest = db.corrections.entries().last_where(row => row.0.0 == key.1)
  prove if newest is some((id, _)) {
    any row in corrections { row.0 == id }
  }

  prove if corrections.last() is some((id, _)) {
    any row in db.corrections.entries() { row.0 == id }
  }

  prove corrections.last()?.0 == newest?.0

  entries = [saved] + corrections.map(it => it.1)
  var versions = entries.map(entry => Version {
    conditions: entry.conditions,
    note: entry.note,
    operator: account.name_of(db, entry.signed.user_id),
    entered_at: entry.signed.at,
  })

  current = versions.pop() else never
  Logged { id: key.1, at: key.0, current, replaced: versions }
}

// `taken_at` is for a reading that's typed in late. Without it, the reading is this minute's, and
// the page says in `sent_at` when it was sent, by the server's clock. That has no default, so that
// a page from before it is asked to reload.
export mutation log(
  edit db: State,
  edit tx: Tx,
  conditions: Conditions,
  note: Remark,
  taken_at: TimeOfDay?,
  sent_at: Moment?,
) {
  claim if succeeds and taken_at is none and sent_at is some(sent) { tx.now - sent <= 60s }

  access.writer(tx).check_is_operator()
  check_says_something(conditions, note)
  at = match taken_at {
    some(clock_time) => typed_minute(db, clock_time, tx.now)
    none => present_minute(sent_at, tx.now)
  }

  db.readings.insert((at, tx.new_id()), Reading { conditions, note, signed: state.signature(tx) })
}

fn check_says_something(conditions: Conditions, note: Str) {
  if conditions.is_wind_only and conditions.wind is none {
    fail calls.invalid("A wind-only reading needs a wind.")
  }

  // A blank reading closes the dome, so a stray Enter mustn't log one.
  if conditions.are_blank() and note.is_blank() {
    fail calls.invalid("Enter a reading, or a note that says why there isn't one.")
  }
}

const longest_delay = 1m

// Refuses a reading that was held up on its way, since a later gust may have been logged meanwhile.
// One that seems to come from the future was sent before the clock was set back, so its delay is
// unknown.
fn present_minute(sent_at: Moment?, now: Moment) -> Moment {
  if sent_at is some(sent) and (now - sent).abs() > longest_delay { fail held_up() }
  site_time.minute_of(now)
}

fn held_up() -> CallError {
  advice = "Enter the time that it was taken, or take a new one."
  calls.invalid(
    "This reading wasn't saved, since it took over a minute to reach the server. {advice}"
  ).with_code("held_up")
}

// Refuses a past minute that has a reading, since nobody could tell which was taken first.
fn typed_minute(db: State, clock_time: TimeOfDay, now: Moment) -> Moment {
  at = last_time_it_was(clock_time, now)
  is_late = at != site_time.minute_of(now)
  if is_late and db.readings.count_under(at) > 0 { fail minute_taken(db, at) }
  at
}

// Searching back a minute at a time copes with midnight, and with the nights when the clocks
// change.
fn last_time_it_was(clock_time: TimeOfDay, now: Moment) -> Moment {
  claim if succeeds { result <= now and result == site_time.minute_of(result) }

  for minutes_ago in 0..=12 * 60 {
    at = site_time.minute_of(now) - 1m * minutes_ago
    shown = site_time.time_of_day(at)
    if shown.hour == clock_time.hour and shown.minute == clock_time.minute { return at }
  }

  fail calls.invalid(
    "Enter a time in the last 12 hours. It's {site_time.clock(now)} at the observatory.",
    field: "taken_at",
  )
}

// What the log already has for a time that an operator has typed.
export query timed(db: State, now: Now, taken_at: TimeOfDay) -> List<Logged> {
  in_minute(db, last_time_it_was(taken_at, now))
}

fn in_minute(db: State, at: Moment) -> List<Logged> {
  db.readings.all().under(at).map(row => as_logged(db, row.key(), row.value()))
}

fn minute_taken(db: State, at: Moment) -> CallError {
  quotes = in_minute(db, at).map(quote)
  count = if quotes.size == 1 { "a reading" } else { "{quotes.size} readings" }
  message = "{site_time.clock(at)} already has {count}: {quotes.join(", then ")}."
  calls.invalid(message).with_code("minute_taken")
}

fn quote(reading: Logged) -> Text {
  if reading.is_struck_out() { return "one that was struck out" }
  conditions = reading.current.conditions
  if conditions.are_blank() { "a blank one" } else { words.levels(conditions) }
}

// A reading keeps its time, and can't be removed. One that should never have been logged is made
// blank.
export mutation correct(
  edit db: State,
  edit tx: Tx,
  seen: Seen<Logged>,
  conditions: Levels,
  note: Remark,
) {
  access.writer(tx).check_is_operator()
  key = (seen.value.at, seen.value.id)
  reading = as_logged(
    db,
    key,
    db.readings.get(key) else fail calls.not_found("The log has no such reading."),
  )
  seen.check_unchanged(reading)
  amended = reading.current.conditions.corrected_to(conditions)
  strikes_it_out = amended.are_blank() and not reading.is_struck_out()
  if amended == reading.current.conditions and not strikes_it_out {
    fail calls.invalid("That's what the reading already says.")
  }

  if note.is_blank() { fail calls.invalid("Say what was wrong.", field: "note") }
  db.corrections.insert((reading.id, tx.new_id()), Reading {
    conditions: amended,
    note,
    signed: state.signature(tx),
  })
}
