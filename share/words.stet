// How the book writes levels, lengths of time and limits.
import ./weather { Conditions, Level, Limit, Measure, Tenths }

pub fn number(level: Tenths) -> Text { level.text().without_trailing_zeros() }

pub fn amount(measure: Measure, level: Tenths) -> Text {
  if measure is :humidity { "{number(level)}%" } else { "{number(level)} {measure.unit}" }
}

pub fn amount_or_blank(measure: Measure, level: Level?) -> Text {
  if level is some(known) { amount(measure, known) } else { "Blank" }
}

// What stands for a humidity that was never due.
pub const wind_only = "Wind only"

pub fn reading(measure: Measure, conditions: Conditions) -> Text {
  if not conditions.speak_of(measure) { return wind_only }
  amount_or_blank(measure, conditions.level(measure))
}

pub fn levels(conditions: Conditions) -> Text {
  if conditions.is_wind_only { return "{reading(:wind, conditions)} and wind only" }
  Measure.all.map(measure => reading(measure, conditions)).join(" and ")
}

pub fn length(time: Duration) -> Text {
  (hours, minutes) = (time / 1h, time / 1m % 60)
  if hours == 0 { return "{minutes} min" }
  if minutes == 0 { "{hours} h" } else { "{hours} h {minutes} min" }
}

pub fn gain(time: Duration) -> Text {
  if time == 0s { return "No change" }
  "{length(time.abs())} {if time > 0s { "more" } else { "less" }}"
}

pub fn reopening(measure: Measure, limit: Limit) -> Text {
  below = "below {amount(measure, limit.reopen_below)}"
  if limit.wait_minutes == 0 { below } else { "after {length(limit.wait())} {below}" }
}

pub fn rule(measure: Measure, limit: Limit) -> Text {
  "Close at {amount(measure, limit.close_at)}, reopen {reopening(measure, limit)}"
}

expect amount(:wind, 10) == "10 m/s" and amount(:humidity, 80.5) == "80.5%"
expect length(0m) == "0 min" and length(2h) == "2 h" and length(65m) == "1 h 5 min"
