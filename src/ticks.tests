import test_tabs { css }
import server/scenarios { wait }
import ./helpers/acts { tick }
import ./helpers/cast { invited, operator }
import ./helpers/scenes { Observatory, dome_with_wind_limit, observatory }
import ./main { play }

test "only an operator can tick equipment, and only if it exists" with scenarios {
  play(() => {
    (ines, dome) = dome_with_wind_limit()
    expect tick(ines, dome) fails e and e.kind is :forbidden
    expect tick(invited("Vera").0, dome) fails e and e.kind is :forbidden
    expect tick(operator("Marta"), "nothing") fails e
      and e.message == "The book has no such equipment."
  })
}

test "a night lists who ticked what, without repeats or other nights' ticks"
    with scenarios, test_tabs {
  play(() => {
    Observatory { marta, dome, mirror, .. } = observatory()
    pablo = operator("Pablo")
    wait(15h)
    tick(marta, mirror)
    tick(pablo, mirror)
    wait(5h)
    tick(pablo, dome, false)
    expect marta.open_tab("/nights/2027-03-01").texts(css("#changes div > *"))
      == ["Mirror put in use", "Marta, 21:00", "Dome taken out of use", "Pablo, 02:00"]
  })
}
