// The observatory's clock. Every time is shown by it, wherever the reader is.
import time { TimeOfDay }
import tzdata

const chile = tzdata.load("America/Santiago") else panic("the database has Chile")

// The book keeps time to the minute.
pub fn minute_of(at: Moment) -> Moment { at.round_down(1m) }

pub fn time_of_day(at: Moment) -> TimeOfDay { chile.to_local(at).time }

pub fn clock(at: Moment) -> Text { chile.format("%H:%M", at) }
pub fn day_and_clock(at: Moment) -> Text { chile.format("%-d %b %Y, %H:%M", at) }
