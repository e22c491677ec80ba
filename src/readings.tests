import server/scenarios { TestClient, wait }
import ../share/weather { Level }
import ./main { play }
import ./people { invited, operator }

pub fn log_reading(
  on_duty: TestClient,
  wind: Level?,
  humidity: Level? = 40,
  at: Str = "",
  note: Remark = "",
) {
  on_duty.send(Server.readings.log(Conditions { wind, humidity }, note, TimeOfDay.parse(at)))
}

fn utc(text: Str) -> Moment { time.parse("{text}:00Z") else panic("that's a time") }

fn resolved(clock_time: Str, now: Str) -> Moment {
  last_time_it_was(TimeOfDay.parse(clock_time) else panic("that's a time"), utc(now) + 20s)
}

test "a late reading's time is the latest that the observatory's clock has shown it" {
  expect resolved("00:10", "2027-03-02T03:10") == utc("2027-03-02T03:10")
  expect resolved("23:50", "2027-03-02T03:10") == utc("2027-03-02T02:50")

  // On this night, Chile's clocks go back from midnight to 23:00.
  expect resolved("23:50", "2027-04-04T03:10") == utc("2027-04-04T02:50")
  expect resolved("23:05", "2027-04-04T03:10") == utc("2027-04-04T03:05")
}

// A scene begins at 06:00 in Chile.
test "a reading can't be dated in the future, or over 12 hours ago" with scenarios {
  play(() => {
    marta = operator("Marta")
    log_reading(marta, 5, at: "18:00")
    expect log_reading(marta, 5, at: each("06:01", "17:59")) fails e
      and e.message == "Enter a time in the last 12 hours. It's 06:00 at the observatory."
  })
}

test "an empty reading needs a note" with scenarios {
  play(() => {
    marta = operator("Marta")
    expect log_reading(marta, none, none) fails e and e.kind is :invalid
    log_reading(marta, none, none, note: "The mast has lost power.")
  })
}

test "only an operator can log a reading" with scenarios {
  play(() => {
    (other, _) = invited("Other", each(:observer, :engineer))
    expect log_reading(other, 5) fails e and e.message == "Only a night operator can do that."
  })
}

test "the readings that bear on a time reach back across the last gap, and no further" {
  var db = State {}
  signed = state.Signature { user_id: "marta", at: Moment.epoch() }
  for minute in [0, 10, 41, 71, 80, 200, 210] {
    reading = Reading { conditions: Conditions { wind: 5, humidity: 40 }, note: "", signed }
    db.readings.insert((Moment.epoch() + 1m * minute, "{minute}"), reading)
  }

  found = bearing_on(db, Moment.epoch() + 80m, Moment.epoch() + 200m)
  expect found.map(it => it.id) == ["10", "41", "71", "80", "200"]
}
