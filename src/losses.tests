import test_tabs { css }
import server/scenarios { becomes_true, wait }
import ../share/weather { Limit }
import ./helpers/acts { add_equipment, correct_reading, log_reading, set_limit, tick, worded }
import ./helpers/cast { invited }
import ./helpers/scenes {
  Observatory, loosen_mirror, observatory, retire_mirror, squall_rows, squally_night,
}
import ./helpers/screens { loss_rows }
import ./main { play }
import ./state { Equipment }

test "an observer sees which limits held a night closed" with scenarios, test_tabs {
  play(() => {
    site = squally_night()
    tab = invited("Vera").0.open_tab("/nights/2027-03-01")
    expect tab.texts(css(".stats dd")) == ["30 min", "2 h", "1", "7"]
    expect tab.texts(css(".losses th")) == ["Cause", "Measure", "Held", "Held alone"]
    expect loss_rows(tab) == squall_rows
    tab.click("Dome")
    expect tab.address() == "/book/{site.dome}"
  })
}

test "no limit holds a minute with no reading" with scenarios, test_tabs {
  play(() => {
    site = squally_night()
    correct_reading(site.marta, 7, none, "23:00")
    expect loss_rows(site.ines.open_tab("/nights/2027-03-01")) == [
      "Mirror|Humidity|1 h 45 min|45 min",
      "Dome|Wind|50 min|0 min",
      "Mirror|Wind|50 min|0 min",
      "Several limits at once|||1 h",
      "Missing readings|||30 min",
      "Total closed|||2 h 15 min",
    ]
  })
}

test "a limit with a blank level holds a minute in which another is too high"
    with scenarios, test_tabs {
  play(() => {
    site = squally_night()
    correct_reading(site.marta, 11, none, "22:10")
    expect loss_rows(site.ines.open_tab("/nights/2027-03-01")) == squall_rows
  })
}

test "a limit holds nothing once its equipment is unticked" with scenarios, test_tabs {
  play(() => {
    site = squally_night(unticks_mirror_at_22_20: true)
    expect loss_rows(site.ines.open_tab("/nights/2027-03-01")) == [
      "Mirror|Humidity|1 h 5 min|25 min",
      "Dome|Wind|50 min|10 min",
      "Mirror|Wind|30 min|0 min",
      "Several limits at once|||40 min",
      "Missing readings|||0 min",
      "Total closed|||1 h 15 min",
    ]
  })
}

test "withdrawn limits and retired equipment keep their rows, under the present name"
    with scenarios, test_tabs {
  play(() => {
    site = squally_night()
    loosen_mirror(site)
    tab = site.ines.open_tab("/nights/2027-03-01")
    expect loss_rows(tab) == squall_rows
    retire_mirror(site)
    expect becomes_true(
      2s,
      () => loss_rows(tab) == squall_rows.map(it => it.replace("Mirror", "Old mirror")),
    )
  })
}

test "a long table has all its rows, and fits a phone" with scenarios, test_tabs {
  play(() => {
    Observatory { marta, ines, .. } = observatory()
    for number in 10..25 {
      id = add_equipment(ines, "{"W".repeat(58)}{number}")
      for measure in Measure.all { set_limit(ines, id, measure, worded(90, 80, 715)) }
      tick(marta, id)
    }

    for _ in 0..4 {
      log_reading(marta, 5)
      wait(25m)
    }

    tab = ines.open_tab("/nights/2027-02-28")
    tab.resize(360, 800)
    rows = loss_rows(tab)
    expect rows.size == 34 and rows[33] == "Total closed|||1 h 15 min"
    drawn = tab.bounding_box(css(".losses table"))
    expect drawn.x + drawn.width <= 360.0
  })
}

test "limits that tie go by name whatever its case, and wind comes before humidity" {
  var db = State {}, stints = List<Stint>()
  (limit, at) = (Limit { close_at: 15, reopen_below: 12, wait_minutes: 20 }, Moment.epoch())
  for number, name in ["Mirror", "laser", "Dome"] {
    db.equipment.insert("{number}", Equipment { name, description: "", engineer_id: "" })
    for measure in [Measure.humidity, Measure.wind] {
      stints.push(Stint { equipment_id: "{number}", measure, limit, start: at, end: at + 1m })
    }
  }

  var counted = Tally(stints.size)
  counted.count_minute(:too_high, [0, 1, 2, 3, 4, 5])
  expect by_limit(db, stints, counted).holds.map(it => "{it.equipment} {it.measure.name}") == [
    "Dome wind", "Dome humidity", "laser wind", "laser humidity", "Mirror wind", "Mirror humidity",
  ]
}
