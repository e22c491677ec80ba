import test_tabs { css }
import server/scenarios { TestClient, move_clock, wait }
import ./helpers/acts { log_reading, tick }
import ./helpers/cast { invited, operator }
import ./helpers/scenes { Observatory, dome_with_wind_limit, observatory }
import ./main { play }

test "only an operator can tick equipment, and only if it exists" with scenarios {
  play(() => {
    (ines, dome) = dome_with_wind_limit()
    expect tick(ines, dome) fails e and e.kind is :forbidden
    expect tick(invited("Vera").0, dome) fails e and e.kind is :forbidden
    expect tick(operator("Marta"), "nothing") fails e
      and e.message == "The book has no such equipment."
  })
}

test "a night lists who ticked what, without repeats or other nights' ticks"
    with scenarios, test_tabs {
  play(() => {
    Observatory { marta, dome, mirror, .. } = observatory()
    pablo = operator("Pablo")
    wait(15h)
    tick(marta, mirror)
    tick(pablo, mirror)
    wait(5h)
    tick(pablo, dome, false)
    expect marta.open_tab("/nights/2027-03-01").texts(css("#changes div > *"))
      == ["Mirror put in use", "Marta, 21:00", "Dome taken out of use", "Pablo, 02:00"]
  })
}

test "a reading from a wrong clock doesn't move a tick that was made under the right one"
    with scenarios, test_tabs {
  play(() => {
    Observatory { marta, mirror, .. } = observatory()
    (earlier_error, later_error) = each((48h, 0h), (0h, -48h))
    log_by_a_clock_that_is(earlier_error, marta)
    wait(10m)
    tick(marta, mirror)
    wait(10m)
    log_by_a_clock_that_is(later_error, marta)
    expect marta.open_tab("/nights/2027-02-28").texts(css("#changes small"))
      == ["Marta, 06:00", "Marta, 06:10"]
  })
}

fn log_by_a_clock_that_is(fast_by: Duration, on_duty: TestClient) {
  move_clock(fast_by)
  log_reading(on_duty, 5)
  move_clock(-fast_by)
}
