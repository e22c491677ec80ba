import tasks
import server/scenarios { TestClient, anonymous, kill, start, wait }
import ./equipment { add_equipment }
import ./limits { dome_with_wind_limit, set_limit, withdraw_limit, worded }
import ./main { play }
import ./people { engineer, operator }
import ./readings { log_reading }
import ./ticks { tick }

pub data Observatory {
  marta: TestClient,
  ines: TestClient,
  tomas: TestClient,
  dome: Text,
  mirror: Text,
}

// It's 06:00 in Chile, and Marta is on duty. Ines's dome is in use, and Tomas's mirror isn't.
pub fn observatory() -> Observatory {
  ((ines, dome), tomas, marta) = (dome_with_wind_limit(), engineer("Tomas"), operator("Marta"))
  mirror = add_equipment(tomas, "Mirror")
  set_limit(tomas, mirror, :wind, worded(13, 9, 10, "Dust gets in."))
  set_limit(tomas, mirror, :humidity, worded(85, 80, 45, "Dew ruins the coating."))
  tick(marta, dome)
  Observatory { marta, ines, tomas, dome, mirror }
}

fn said_to(reader: TestClient) -> Text {
  match reader.send(Server.board.current()).verdict {
    :open => "open"
    :waiting(until) => "wait until {site_time.clock(until)}"
    :too_high => "too high"
    :missing => "missing"
    :no_limits => "no limits"
  }
}

test "only the limits of equipment in use apply, to earlier readings too" with scenarios {
  play(() => {
    Observatory { marta, dome, mirror, .. } = observatory()
    log_reading(marta, 5, 90, at: "05:30")
    log_reading(marta, 5, 70, at: "05:50")
    expect said_to(marta) == "open"
    tick(marta, mirror)
    expect said_to(marta) == "wait until 06:35"
    tick(marta, mirror, false)
    expect said_to(marta) == "open"
    tick(marta, dome, false)
    expect said_to(marta) == "no limits"
  })
}

test "a blank closes the dome only if a limit needs that measure" with scenarios {
  play(() => {
    Observatory { marta, mirror, .. } = observatory()
    log_reading(marta, 5, none, at: "05:35")
    expect said_to(marta) == "open"
    tick(marta, mirror)
    expect said_to(marta) == "missing"
  })
}

test "a reading that's typed in late counts from when it was taken" with scenarios {
  play(() => {
    marta = observatory().marta
    log_reading(marta, 5, at: "05:30")
    log_reading(marta, 5, at: "05:55")
    log_reading(marta, 16, at: "05:52")
    expect said_to(marta) == "wait until 06:15"
  })
}

test "a revised or withdrawn limit applies at once" with scenarios {
  play(() => {
    Observatory { marta, ines, dome, .. } = observatory()
    log_reading(marta, 11, at: "05:35")
    set_limit(ines, dome, :wind, worded(15, 12, 40))
    expect said_to(marta) == "wait until 06:15"
    set_limit(ines, dome, :wind, worded(11, 8, 40))
    expect said_to(marta) == "too high"
    withdraw_limit(ines, dome, :wind)
    expect said_to(marta) == "no limits"
  })
}

test "a wait carries on through a restart, and a stranger can't see it" with scenarios {
  play(() => {
    marta = observatory().marta
    log_reading(marta, 5)
    kill()
    wait(5m)
    start([])
    expect said_to(marta) == "wait until 06:20"
    expect said_to(anonymous()) fails e and e.kind is :signed_out
  })
}

test "when two operators act at once, nothing that either does is lost" with scenarios {
  play(() => {
    Observatory { marta, mirror, .. } = observatory()
    on_duty = [copy marta, operator("Pablo")]
    simulate(only: [], () => {
      _ = tasks.map_index(2, i => {
        tick(on_duty[i], mirror)
        log_reading(on_duty[i], 5, 70, at: ["05:25", "05:50"][i])
      })
    })

    expect said_to(marta) == "wait until 06:10"
  })
}
