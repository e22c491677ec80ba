test "the readings that bear on a time reach back across the last gap, and no further" {
  var db = State {}
  signed = state.Signature { user_id: "marta", at: Moment.epoch() }
  for minute in [0, 10, 41, 71, 80, 200, 210] {
    reading = Reading { conditions: Conditions { wind: 5, humidity: 40 }, note: "", signed }
    db.readings.insert((Moment.epoch() + 1m * minute, "{minute}"), reading)
  }

  // At 85 the next gap has begun, but the wait that began at 41 still decides.
  found = bearing_on(db, Moment.epoch() + each(80m, 85m), Moment.epoch() + 200m)
  expect found.map(it => it.id) == ["10", "41", "71", "80", "200"]
}

test "beyond that gap they reach an ordinary reading, but not through nights of wind-only ones" {
  var db = State {}
  signed = state.Signature { user_id: "marta", at: Moment.epoch() }
  for hour in [0, 1, 2, 3, 4, 50, 99, 100] {
    conditions = Conditions { wind: 5, humidity: none, is_wind_only: hour > 1 }
    db.readings.insert((Moment.epoch() + 1h * hour, "{hour}"), Reading {
      conditions,
      note: "",
      signed,
    })
  }

  (soon, later) = (Moment.epoch() + 4h, Moment.epoch() + 100h)
  expect bearing_on(db, soon, soon).map(it => it.id) == ["1", "2", "3", "4"]
  expect bearing_on(db, later, later).map(it => it.id) == ["50", "99", "100"]
}
