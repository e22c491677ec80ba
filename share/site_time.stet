// The observatory's clock. Every time is shown by it, wherever the reader is.
import time { Date, TimeOfDay }
import tzdata
import zone

const chile = tzdata.load("America/Santiago") else panic("the database has Chile")

// The book keeps time to the minute.
pub fn minute_of(at: Moment) -> Moment {
  claim if at >= Moment.epoch() { result.micros() % 60_000_000 == 0 and 0s <= at - result < 1m }

  at.round_down(1m)
}

// An answer about the present says which beat it's from, so that a screen can tell that they're
// still coming. With the exact time, every answer would differ and have to be sent.
pub const beat = 5s

pub fn beat_of(at: Moment) -> Moment { at.round_down(beat) }

pub fn time_of_day(at: Moment) -> TimeOfDay { chile.to_local(at).time }

pub fn clock(at: Moment) -> Text { chile.format("%H:%M", at) }
pub fn day_and_clock(at: Moment) -> Text { chile.format("%-d %b %Y, %H:%M", at) }

// A night runs from noon to noon, and has its evening's date.
pub fn night_of(at: Moment) -> Date {
  local = chile.to_local(at)
  if local.time.hour >= 12 { return local.date }
  local.date.plus_days(-1) else panic("nobody observed in the year 0")
}

pub fn start_of_night(night: Date) -> Moment {
  noon = zone.LocalTime { date: night, time: TimeOfDay { hour: 12, minute: 0, second: 0, ms: 0 } }
  match chile.to_moment(noon) {
    :unique(at) | :ambiguous(at, _) | :skipped(_, at) => at
  }
}

pub fn short_night_name(night: Date) -> Text { zone.format("%a %-d %b %Y", night.start_of_day()) }
pub fn night_name(night: Date) -> Text { zone.format("%A %-d %B %Y", night.start_of_day()) }
