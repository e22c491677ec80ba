pub fn minute(number: Int) -> Moment { Moment.epoch() + 1m * number }

const wind_limit = Limit { close_at: 15, reopen_below: 12, wait_minutes: 20 }

// Each reading is a minute and a level.
fn watched(readings: [(Int, Level?)], limit: Limit = wind_limit) -> Watch {
  follow(limit, readings.map(((number, level)) => Sample { at: minute(number), level }))
}

test "the evening begins with a wait" {
  expect watched([]).status(minute(0)) is :missing
  expect watched([(0, 13)]).status(minute(0)) is :too_high
  expect watched([(0, 5)]).status(minute(19)) == :waiting(minute(20))
  expect watched([(0, 5)]).status(minute(20)) is :clear
}

test "an open dome stays open up to the closing limit, and closes at it" {
  expect watched([(0, 5), (25, 14.9)]).status(minute(25)) is :clear
  expect watched([(0, 5), (25, 15)]).status(minute(25)) is :too_high
}

test "the wait begins at the first reading below the reopening limit" {
  expect watched([(0, 5), (25, 16), (30, 12)]).status(minute(55)) is :too_high
  expect watched([(0, 5), (25, 16), (30, 12), (35, 11.9), (40, 3)]).status(minute(40))
    == :waiting(minute(55))
}

test "the wait starts over after any reading that isn't below it" {
  setback: Level? = each(some(12), some(16), none)
  watch = watched([(0, 5), (25, 16), (30, 11), (40, setback), (45, 11)])
  expect watch.status(minute(50)) == :waiting(minute(65))
  expect watch.closed_by == :reading(Sample { at: minute(25), level: 16 })
  expect watch.restarted_by == Sample { at: minute(40), level: setback }
}

test "a reading in the minute that the wait ends can still restart it" {
  expect watched([(0, 5), (20, 13)]).status(minute(20)) is :too_high
  expect watched([(0, 5), (21, 13)]).status(minute(21)) is :clear
}

test "a blank reading closes the dome, and costs a whole wait" {
  expect watched([(0, 5), (25, none)]).status(minute(25)) is :missing
  expect watched([(0, 5), (25, none), (26, 5)]).status(minute(26)) == :waiting(minute(46))
}

test "a reading is good for 30 minutes" {
  expect watched([(0, 5)]).status(minute(30)) is :clear
  expect watched([(0, 5)]).status(minute(31)) is :missing
  expect watched([(0, 5), (30, 5)]).status(minute(30)) is :clear
  late = watched([(0, 5), (31, 5)])
  expect late.status(minute(31)) == :waiting(minute(51)) and late.closed_by == :gap(minute(0))
}

test "with no wait, the first calm reading reopens" {
  at_once = Limit { ..wind_limit, wait_minutes: 0 }
  expect watched([(0, 16), (5, 13)], at_once).status(minute(5)) is :too_high
  expect watched([(0, 16), (5, 11)], at_once).status(minute(5)) is :clear
}
