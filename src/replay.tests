import ../share/logged { Version }
import ../share/watch { minute }
import ../share/weather { Conditions, Level }

const usual = Limit { close_at: 15, reopen_below: 12, wait_minutes: 20 }

fn wind_at(number: Int, wind: Level?) -> Logged {
  at = minute(number)
  current = Version {
    conditions: Conditions { wind, humidity: 40 },
    note: "",
    operator: "",
    entered_at: at,
  }

  Logged { id: "", at, current }
}

fn stint(limit: Limit, start: Int, end: Int) -> Stint {
  Stint { equipment_id: "dome", measure: :wind, limit, start: minute(start), end: minute(end) }
}

fn one_night(stints: [Stint], log: [Logged]) -> Outcome {
  shift = Shift { night: time.date(minute(0)), first: log[0].at, last: log[log.size - 1].at }
  play_back(stints, log, [shift]).outcomes[0]
}

fn phases(outcome: Outcome) -> List<Text> {
  outcome.spans.map(
    it => "{it.phase.name} {(it.start - minute(0)) / 1m}-{(it.end - minute(0)) / 1m}"
  )
}

test "a night with a gust, a gap, and a closure at its last reading" {
  log = [wind_at(0, 5), wind_at(30, 16), wind_at(37, 11), wind_at(75, 5), wind_at(100, 15)]
  outcome = one_night([stint(usual, 0, 999)], log)
  expect phases(outcome) == [
    "waiting 0-20", "open 20-30", "too_high 30-37", "waiting 37-57", "open 57-68",
    "missing 68-75", "waiting 75-95", "open 95-100", "too_high 100-100",
  ]
  expect (outcome.open, outcome.closed, outcome.closures) == (26m, 74m, 3)
}

test "each minute is judged by the limits that applied then" {
  strict = Limit { close_at: 9, reopen_below: 6, wait_minutes: 0 }
  log = [wind_at(0, 10), wind_at(30, 10), wind_at(60, 10)]
  outcome = one_night([stint(usual, 5, 999), stint(strict, 40, 50)], log)
  expect phases(outcome)
    == ["no_limits 0-5", "waiting 5-20", "open 20-40", "too_high 40-50", "open 50-60"]
}

type Wind = calm | at_reopening | at_closing | blank
type Steps = Int where 1 <= it <= 7

table level_of(wind: Wind) -> Level? {
  :calm         => 11.9
  :at_reopening => 12
  :at_closing   => 15
  :blank        => none
}

// An operator with a kitchen timer, who has only read NOTES.md. Readings are some five-minute steps
// apart.
test "the open time agrees with a plain model" (weather: List<(Wind, Steps)>, wait_steps: Steps) {
  var log = List<Logged>(), now = 0, open_minutes = 0, is_open = false
  var timer: Int? = none
  for (wind, steps) in weather {
    log.push(wind_at(now, level_of(wind)))
    if wind is :at_closing | :blank { is_open = false }
    timer = if wind is :calm { some(timer else wait_steps * 5) } else { none }
    for age in 0..steps * 5 {
      if age > 30 { (is_open, timer) = (false, none) }
      if timer == 0 { is_open = true }
      if is_open { open_minutes += 1 }
      timer = timer.map(left => left - 1)
      now += 1
    }
  }

  log.push(wind_at(now, none))
  limit = Limit { ..usual, wait_minutes: wait_steps * 5 }
  expect one_night([stint(limit, 0, now + 1)], log).open == 1m * open_minutes
}
