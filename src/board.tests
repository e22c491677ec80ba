import tasks
import test_tabs { css, open_blank_tab }
import server/scenarios { anonymous, becomes_true, kill, start, wait }
import ../share/weather { Conditions }
import ./helpers/acts {
  add_equipment, log_reading, said_to, set_limit, tick, withdraw_limit, worded,
}
import ./helpers/cast { engineer, operator }
import ./helpers/scenes { Observatory, observatory, observatory_at_ten }
import ./helpers/screens { banner, sign_in_by_form, type_reading }
import ./main { play }
import ./plain_book { moment, plain_verdict }
import ./story { Story }

test "only the limits of equipment in use apply, to earlier readings too" with scenarios {
  play(() => {
    Observatory { marta, dome, mirror, .. } = observatory()
    log_reading(marta, 5, 90, at: "05:30")
    log_reading(marta, 5, 70, at: "05:50")
    expect said_to(marta) == "open"
    tick(marta, mirror)
    expect said_to(marta) == "wait until 06:35"
    tick(marta, mirror, false)
    expect said_to(marta) == "open"
    tick(marta, dome, false)
    expect said_to(marta) == "no limits"
  })
}

test "a blank closes the dome only if a limit needs that measure" with scenarios {
  play(() => {
    Observatory { marta, mirror, .. } = observatory()
    log_reading(marta, 5, none, at: "05:35")
    expect said_to(marta) == "open"
    tick(marta, mirror)
    expect said_to(marta) == "missing"
  })
}

test "a closure for humidity doesn't make the wind wait for its reopening limit" with scenarios {
  play(() => {
    Observatory { marta, ines, dome, .. } = observatory()
    set_limit(ines, dome, :humidity, worded(85, 80, 10))
    log_reading(marta, 5, 50, at: "05:15")
    log_reading(marta, 14, 90, at: "05:40")
    expect said_to(marta) == "too high"
    log_reading(marta, 14, 50, at: "05:50")
    expect said_to(marta) == "open"
  })
}

test "a reading that's typed in late counts from when it was taken" with scenarios {
  play(() => {
    marta = observatory().marta
    log_reading(marta, 5, at: "05:30")
    log_reading(marta, 5, at: "05:55")
    log_reading(marta, 16, at: "05:52")
    expect said_to(marta) == "wait until 06:15"
  })
}

test "a revised or withdrawn limit applies at once" with scenarios {
  play(() => {
    Observatory { marta, ines, dome, .. } = observatory()
    log_reading(marta, 11, at: "05:35")
    set_limit(ines, dome, :wind, worded(15, 12, 40))
    expect said_to(marta) == "wait until 06:15"
    set_limit(ines, dome, :wind, worded(11, 8, 40))
    expect said_to(marta) == "too high"
    withdraw_limit(ines, dome, :wind)
    expect said_to(marta) == "no limits"
  })
}

test "a wait carries on through a restart, and a stranger can't see it" with scenarios {
  play(() => {
    marta = observatory().marta
    log_reading(marta, 5)
    kill()
    wait(5m)
    start([])
    expect said_to(marta) == "wait until 06:20"
    expect said_to(anonymous()) fails e and e.kind is :signed_out
  })
}

test "when two operators act at once, nothing that either does is lost" with scenarios {
  play(() => {
    Observatory { marta, mirror, .. } = observatory()
    on_duty = [copy marta, operator("Pablo")]
    simulate(only: [], () => {
      _ = tasks.map_index(2, i => {
        tick(on_duty[i], mirror)
        log_reading(on_duty[i], 5, 70, at: ["05:25", "05:50"][i])
      })
    })

    expect said_to(marta) == "wait until 06:10"
  })
}

// ## On generated stories

test "after every act, the board agrees with a plain model" (seed: Int) {
  var told = Story(seed)
  for _ in 0..40 {
    told.go_on()
    Story { model, minute, .. } = told
    expected = model.limits_at(minute).map(it => {
      status = model.statuses(it.measure, it.limit, minute)[minute]
      (Text(it.piece.name), it.measure, it.limit, it.reason, status)
    })

    board = current(told.db, told.now())
    shown = board.applied.map(it => {
      InForce { measure, wording, .. } = it.in_force
      (it.equipment, measure, wording.limit, Text(wording.reason), it.status)
    })

    expect shown.sorted_by(it => it.3) == expected.sorted_by(it => it.3)
    expect board.verdict == plain_verdict(expected.map(it => it.4))
    expect board.uncovered == model.uncovered_at(minute).map(it => Text(it.name)).sorted()

    latest = model.readings.sorted_by(it => it.minute).last()
    expect board.latest.map(it => (it.at, it.current.conditions))
      == latest.map(it => (moment(it.minute), it.conditions))

    good = model.readings.filter(it => minute - it.minute <= 30 and not it.conditions.is_wind_only)
    expect board.humidity.map(it => (it.at, it.level))
      == good
        .sorted_by(it => it.minute)
        .last()
        .map(it => (moment(it.minute), it.conditions.humidity))
  }
}

// The worst reading that the banner allows. A measure that it doesn't name is left blank.
fn just_below(ceilings: [Ceiling]) -> Conditions {
  var worst = Conditions { wind: none, humidity: none }
  for Ceiling { measure, level } in ceilings {
    if measure is :wind { worst.wind = level - 0.1 } else { worst.humidity = level - 0.1 }
  }

  worst
}

test "if readings keep coming below the banner's levels, it opens at the banner's time and no sooner" (
  seed: Int,
) {
  var told = Story(seed)
  for _ in 0..20 {
    told.go_on()
    promised = current(told.db, told.now())
    if promised.verdict is :no_limits { continue }
    if promised.verdict is :waiting(until) { expect until == promised.soonest }

    var sequel = copy told, due = told.minute
    if promised.verdict is :open | :waiting(_) {
      needs_humidity = promised.ceilings.any(it => it.measure is :humidity)
      enough = told.model.readings.filter(it => not (needs_humidity and it.conditions.is_wind_only))
      last = enough.map(it => it.minute).max() else panic("a wait needs a reading")
      due = sequel.pick([told.minute, last + 30])
    }

    while moment(sequel.minute) <= promised.soonest + 2m {
      if sequel.minute == due {
        sequel.log(just_below(promised.ceilings))
        due += sequel.pick([1, 5, 30])
      }

      is_open = current(sequel.db, sequel.now()).verdict is :open
      expect is_open == (moment(sequel.minute) >= promised.soonest)
      sequel.minute += 1
    }
  }
}

// ## Through the page

test "the screen names each limit that holds the dome, with its reason" with scenarios, test_tabs {
  play(() => {
    Observatory { marta, ines, mirror, .. } = observatory()
    tick(marta, mirror)
    for at in ["04:30", "05:00", "05:30"] { log_reading(marta, 5, 60, at: at) }
    log_reading(marta, 14, 86, at: "05:40")
    log_reading(marta, 8, 79, at: "05:45")
    log_reading(marta, 9, 79, at: "05:50")

    tab = ines.open_tab("/")
    expect tab.is_visible("The night of Sunday 28 February 2027") and tab.is_visible("06:00")
    expect banner(tab) == [
      "Closed by the weather",
      "It needs a reading with wind below 9 m/s and humidity below 80%.",
      "If that came now and conditions held, it could open at 06:30.",
    ]
    expect tab.texts(css("#holding h3")) == ["Mirror: humidity", "Mirror: wind"]
    expect tab.texts(css("#holding .badge")) == ["30 min to go", "Too high"]
    expect tab.texts(css("#holding .quote > *"))
      == ["Dew ruins the coating.", "Tomas", "Dust gets in.", "Tomas"]
    expect tab.texts(css("#holding p")) == [
      "Humidity must stay below 80% until 06:30.",
      "Closed at 05:40 by a reading of 86%. This wait began at 05:45.",
      "Wind must read below 9 m/s, and stay there for 10 min.",
      "Closed at 05:40 by a reading of 14 m/s. A wait was cut short at 05:50 by a reading of 9 m/s.",
    ]
    expect tab.texts(css("#met h3")) == ["Dome: wind"]
    expect tab.count(css("progress[value='15'][max='45']")) == 1
    expect tab.texts(css("#reading dt, #reading dd"))
      == ["Wind at 05:50", "9 m/s", "Humidity at 05:50", "79%"]
  })
}

test "with no limit to go by, the banner says why and names no equipment"
    with scenarios, test_tabs {
  play(() => {
    (ines, marta) = (engineer("Ines"), operator("Marta"))
    tab = marta.open_tab("/")
    expect banner(tab)
      == ["No verdict yet", "Engineers have yet to add their equipment to the book."]

    _ = add_equipment(ines, "Guider")
    wait(5s)
    tab.click("Guider")
    expect tab.is_checked("Guider")
      and banner(tab) == [
        "No verdict yet",
        "No equipment with limits is ticked, so the book can't say what's safe.",
      ]
    expect tab.texts(css(".tick small")) == ["No limits protect it yet"]
  })
}

test "a limit's story names the blanks that closed it and cut its wait short"
    with scenarios, test_tabs {
  play(() => {
    marta = observatory().marta
    wait(15h)
    log_reading(marta, 6, 60)
    wait(20m)
    winds: [Level?] = [none, 6, none, 6]
    for wind in winds {
      wait(5m)
      log_reading(marta, wind, 60)
    }

    tab = marta.open_tab("/")
    expect banner(tab)[0] == "Closed until 22:00"
    expect tab.texts(css("#holding .story")) == [
      "Closed at 21:25 by a blank reading. A wait was cut short at 21:35 by a blank reading. "
        + "This wait began at 21:40.",
    ]
  })
}

test "a limit with no wait reopens at the first reading that's low enough"
    with scenarios, test_tabs {
  play(() => {
    Observatory { marta, ines, dome, .. } = observatory()
    set_limit(ines, dome, :wind, worded(15, 12, 0))
    wait(15h)
    log_reading(marta, 6, 60)
    wait(10m)
    log_reading(marta, 15, 60)
    tab = marta.open_tab("/")
    expect banner(tab)[2] == "If that came now and conditions held, it could open at 21:10."
    expect tab.texts(css("#holding .need")) == ["Wind must read below 12 m/s."]
    expect ines.open_tab("/book/{dome}/wind").is_visible("Right now it would close the dome.")

    wait(5m)
    type_reading(tab, "11.9", "60")
    expect banner(tab)[0] == "Clear to open"
    expect tab.texts(css("#met .need")) == ["Close at 15 m/s, reopen below 12 m/s."]
  })
}

test "the banner names ticked equipment for as long as it has no limits" with scenarios, test_tabs {
  play(() => {
    Observatory { marta, tomas, .. } = observatory_at_ten()
    (spectrograph, _) = (add_equipment(tomas, "Spectrograph"), add_equipment(tomas, "Guider"))
    tick(marta, spectrograph)
    log_reading(marta, 5, 50)
    tab = marta.open_tab("/")
    caveat = "This verdict doesn't cover Spectrograph, which has no limits."
    expect banner(tab)[..2] == ["Closed until 22:20", caveat]
    tab.visit("/account")
    wait(25m)
    tab.visit("/")
    expect banner(tab) == ["Clear to open", caveat, "Close it if wind reaches 15 m/s."]

    set_limit(tomas, spectrograph, :humidity, worded(85, 80, 10))
    wait(5s)
    expect banner(tab)
      == ["Clear to open", "Close it if wind reaches 15 m/s or humidity reaches 85%."]
    withdraw_limit(tomas, spectrograph, :humidity)
    wait(5s)
    expect banner(tab) == ["Clear to open", caveat, "Close it if wind reaches 15 m/s."]
  })
}

test "whatever the verdict, the banner names every piece that it doesn't cover"
    with scenarios, test_tabs {
  play(() => {
    Observatory { marta, tomas, .. } = observatory()
    for name in ["Spectrograph", "Guider", "Laser"] { tick(marta, add_equipment(tomas, name)) }
    (wind, at, headline): (Level?, Str, Str) = each(
      (some(5), "05:35", "Clear to open"),
      (some(5), "", "Closed until 06:20"),
      (some(20), "", "Closed by the weather"),
      (none, "", "Closed: a reading is missing"),
    )
    log_reading(marta, wind, at: at)
    expect tomas.open_tab("/").texts(css(".verdict [aria-live] > *")) == [
      headline,
      "This verdict doesn't cover Guider, Laser or Spectrograph, which have no limits.",
    ]
  })
}

test "left alone, the screen counts down, opens, and closes when the reading runs out"
    with scenarios, test_tabs {
  play(() => {
    marta = observatory().marta
    log_reading(marta, 5, at: "05:42")
    tab = marta.open_tab("/")
    expect banner(tab)[..2]
      == ["Closed until 06:02", "That's in 2 min, if wind stays below 12 m/s."]
    wait(2m)
    expect banner(tab) == ["Clear to open", "Close it if wind reaches 12 m/s."]
    wait(1m)
    expect banner(tab) == ["Clear to open", "Close it if wind reaches 15 m/s."]
    expect tab.count(css(".due.warning")) == 0
    wait(9m)
    expect tab.texts(css(".due.warning")) == ["Next due by 06:12, in 0 min"]
    expect banner(tab)[0] == "Clear to open"
    wait(1m)
    expect banner(tab)[0] == "Closed: a reading is missing" and tab.is_visible("No current reading")
    expect banner(tab)[2] == "If that came now and conditions held, it could open at 06:33."
    expect tab.is_visible("Closed when no reading came within 30 min of the one at 05:42.")
  })
}

test "in the minute that a wait ends, the banner still names its reopening limit"
    with scenarios, test_tabs {
  play(() => {
    Observatory { marta, mirror, .. } = observatory()
    tick(marta, mirror)
    log_reading(marta, 5, at: "05:50")
    tab = marta.open_tab("/")
    expect banner(tab)[1]
      == "That's in 35 min, if wind stays below 9 m/s and humidity stays below 80%."
    wait(1m)
    expect banner(tab)[1]
      == "That's in 34 min, if wind stays below 12 m/s and humidity stays below 80%."
  })
}

test "a screen that loses the server stops saying that the dome may be open"
    with scenarios, test_tabs {
  play(() => {
    marta = observatory().marta
    log_reading(marta, 5, at: "05:39")
    tab = marta.open_tab("/")
    expect tab.is_visible("Clear to open")
    tab.set_network(:offline)
    wait(1m)
    expect banner(tab)[0] == "No verdict: the server is out of reach" and not tab.is_visible("Met")
    tab.set_network(:ok)
    expect becomes_true(1m, () => tab.is_visible("Clear to open"))
  })
}

test "dismissing the notice of an outage doesn't bring the old verdict back"
    with scenarios, test_tabs {
  play(() => {
    marta = observatory().marta
    log_reading(marta, 5, at: "05:39")
    tab = marta.open_tab("/")
    tab.set_network(:offline)
    wait(10s)
    tab.click("Dismiss")
    expect banner(tab)[0] == "No verdict: the server is out of reach"
  })
}

test "a gust whose reply is lost in an outage doesn't leave the dome clear to open"
    with scenarios, test_tabs {
  play(() => {
    marta = observatory().marta
    log_reading(marta, 5, at: "05:39")
    tab = marta.open_tab("/")
    tab.set_network(:lost_reply(1))
    type_reading(tab, "20", "40")
    tab.set_network(:offline)
    wait(1m)
    expect said_to(marta) == "too high"
    expect banner(tab)[0] == "No verdict: the server is out of reach"
  })
}

test "an operator's ticks and readings reach everyone's screen" with scenarios, test_tabs {
  play(() => {
    Observatory { marta, ines, .. } = observatory()
    (desk, office) = (marta.open_tab("/"), ines.open_tab("/"))
    expect desk.is_visible("No current reading") and desk.is_visible("Each night begins closed.")
    expect desk.texts(css(".tick small")) == ["Closes at 15 m/s", "Closes at 13 m/s or 85%"]
    expect office.is_disabled("Mirror") and not office.is_visible("Log reading")

    desk.click("Mirror")
    desk.type("Time, if not now", "05:56")
    type_reading(desk, "8.5", "41")
    expect desk.texts(css("#reading dd, .due"))
      == ["8.5 m/s", "41%", "Next due by 06:26, in 26 min"]
    expect desk.value("Wind") == "" and desk.value("Time, if not now") == ""
    expect becomes_true(5s, () => office.is_visible("Closed until 06:41"))
    expect office.is_checked("Mirror")
  })
}

test "an impossible reading is refused, and stays in its field" with scenarios, test_tabs {
  play(() => {
    tab = observatory().marta.open_tab("/")
    typed: Str = each("-1", "150")
    type_reading(tab, "5", typed)
    expect tab.is_visible("Enter a number from 0 to 100.") and tab.value("Humidity") == typed
    expect tab.is_visible("No current reading")
  })
}

test "a Chilean keyboard's decimal comma is understood" with scenarios, test_tabs {
  play(() => {
    (_, tab) = (observatory(), open_blank_tab())
    tab.set_language("es-CL")
    tab.visit("/")
    sign_in_by_form(tab, "marta", "a-password")
    type_reading(tab, "1,5", "")
    expect tab.texts(css("#reading dd")) == ["1.5 m/s", "Blank"]
  })
}

test "unticking equipment that's holding the dome asks first" with scenarios, test_tabs {
  play(() => {
    tab = observatory().marta.open_tab("/")
    type_reading(tab, "20", "40")
    tab.click("Dome")
    tab.click("Cancel")
    expect tab.is_checked("Dome") and tab.is_visible("Closed by the weather")
    tab.click("Dome")
    tab.click("It's out of use")
    expect not tab.is_checked("Dome") and tab.is_visible("No verdict yet")
  })
}
