// What's measured, and what a limit says about it.

pub table Measure | title: Str | unit: Str {
  wind            | "Wind"     | "m/s"
  humidity        | "Humidity" | "%"
}

pub type Tenths = Decimal(1)

// A wind speed or a relative humidity. A form shows the message that follows each `where`.
pub type Level = Tenths where 0 <= it <= 100, "Enter a number from 0 to 100."

pub type WaitMinutes = Int where 0 <= it <= 720, "Enter a wait of 0 to 720 minutes."

pub data Limit { close_at: Level, reopen_below: Level, wait_minutes: WaitMinutes }
  where 0 < reopen_below < close_at,
    "The reopening limit has to be above zero, and lower than the closing limit."

pub fn Limit.wait(self) -> Duration {
  claim result.micros() == @wait_minutes * 60_000_000

  1m * @wait_minutes
}

// What an operator reads off the weather mast. A level is none if it was left blank. A wind-only
// reading's humidity isn't a blank, since it was never due.
pub data Conditions { wind: Level?, humidity: Level?, is_wind_only: Bool = false }
  where not is_wind_only or humidity is none,
    "A wind-only reading can't have a humidity. Clear it, or untick “Wind only”."

pub fn Conditions.speak_of(self, measure: Measure) -> Bool { measure is :wind or not @is_wind_only }

pub fn Conditions.level(self, measure: Measure) -> Level? {
  match measure {
    :wind => @wind
    :humidity => @humidity
  }
}

pub fn Conditions.are_blank(self) -> Bool { @wind is none and @humidity is none }

// All that a correction gives. It can't make a reading wind only, which would hide its humidity.
pub data Levels { wind: Level?, humidity: Level? }

pub fn Conditions.corrected_to(self, typed: Levels) -> Conditions {
  claim result.wind == typed.wind and result.humidity == typed.humidity
  claim result.speak_of(:humidity) == (@speak_of(:humidity) or typed.humidity is not none)

  Levels { wind, humidity } = typed
  Conditions { wind, humidity, is_wind_only: @is_wind_only and humidity is none }
}

// One measure of one reading.
pub data Sample { at: Moment, level: Level? }

// How long a reading speaks for the weather. After that, the next one is missing.
pub const shelf_life = 30m
