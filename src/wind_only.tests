// Readings of the wind by itself.
import test_tabs { BrowserTab, css }
import server/scenarios { TestClient, kill, start, wait }
import ../share/weather { Conditions, Level }
import ./board
import ./helpers/acts { correct_reading, log_reading, log_wind, said_to, tonights_log }
import ./helpers/cast { invited }
import ./helpers/scenes { Observatory, calm_evening, observatory }
import ./helpers/screens { banner, correct_by_form, loss_rows, night_totals, totals, type_reading }
import ./main { play }
import ./story { levels, Story }

fn unmet(reader: TestClient) -> List<Text> {
  holding = reader.send(Server.board.current()).applied.filter(it => it.status is not :clear)
  holding.map(it => "{it.equipment} {it.in_force.measure.name}")
}

// It's 22:25, after a gust that only wind-only readings saw.
fn gusty_evening() -> Observatory {
  site = calm_evening()
  wait(5m)
  log_wind(site.marta, 14)
  expect unmet(site.marta) == ["Mirror wind"]
  wait(5m)
  log_wind(site.marta, 8)
  expect said_to(site.marta) == "wait until 22:20"
  wait(10m)
  expect said_to(site.marta) == "open"
  wait(5m)
  log_reading(site.marta, 7, 60)
  site
}

test "a gust that's logged as wind only costs just the wind's wait" with scenarios, test_tabs {
  play(() => {
    tab = gusty_evening().ines.open_tab("/nights/2027-03-01")
    expect tab.texts(css(".stats dd")) == ["25 min", "1 h", "1", "6"]
    expect tab.count(css(".wind circle")) == 6 and tab.count(css(".humidity circle")) == 4
    expect tab.count(css(".humidity .trace")) == 3 and tab.count(css(".blank")) == 0
    for address in ["/nights/2027-03-01", "/nights/lost"] {
      tab.visit(address)
      expect loss_rows(tab) == [
        "Mirror|Humidity|45 min|25 min",
        "Mirror|Wind|25 min|15 min",
        "Dome|Wind|20 min|0 min",
        "Several limits at once|||20 min",
        "Missing readings|||0 min",
        "Total closed|||1 h",
      ]
    }
  })
}

test "a trial counts wind-only readings for the wind alone" with scenarios, test_tabs {
  play(() => {
    site = gusty_evening()
    tab = site.tomas.open_tab("/book/{site.mirror}/wind")
    tab.type("Close at", "15")
    expect totals(tab) == night_totals(("45 min", "1 h"), (0, 1), "15 min more")
    expect tab.count(css("#charted .chart circle[data-tip]")) == 6

    tab.visit("/book/{site.mirror}/humidity")
    tab.click("This limit alone")
    expect totals(tab) == night_totals(("45 min", "45 min"), (0, 0), "No change")
    expect tab.count(css("#charted .trace")) == 3 and tab.count(css(".blank")) == 0
  })
}

test "a wind-only reading doesn't begin or restart the humidity's wait" with scenarios {
  play(() => {
    marta = calm_evening().marta
    wait(10m)
    log_reading(marta, 6, 88)
    wait(5m)
    log_wind(marta, 7)
    expect said_to(marta) == "too high" and unmet(marta) == ["Mirror humidity"]
    wait(5m)
    log_reading(marta, 6, 78)
    expect said_to(marta) == "wait until 23:05"
    wait(10m)
    log_wind(marta, 7)
    expect said_to(marta) == "wait until 23:05"
    wait(15m)
    log_reading(marta, 6, 70)
    wait(20m)
    expect said_to(marta) == "open"
  })
}

test "wind-only readings don't keep the last humidity good" with scenarios {
  play(() => {
    marta = calm_evening().marta
    wait(30m)
    log_wind(marta, 7)
    expect said_to(marta) == "open"
    wait(1m)
    expect said_to(marta) == "missing" and unmet(marta) == ["Mirror humidity"]
    log_reading(marta, 7, 60)
    expect said_to(marta) == "wait until 23:16"
  })
}

test "only an operator can log the wind by itself" with scenarios {
  play(() => {
    (other, _) = invited("Other", each(:observer, :engineer))
    expect log_wind(other, 8) fails e and e.message == "Only a night operator can do that."
  })
}

// ## The form and the log

// The wind and humidity in each row of a night's log, newest first.
fn log_rows(tab: BrowserTab) -> List<Text> {
  cells = tab.texts(css("#readings td:nth-child(2), #readings td:nth-child(3)"))
  cells.chunks(2).map(it => it.join("|"))
}

test "the box logs the wind by itself, and then clears" with scenarios, test_tabs {
  play(() => {
    marta = calm_evening().marta
    wait(5m)
    tab = marta.open_tab("/")
    expect not tab.is_checked("Wind only")
    tab.click("Wind only")
    type_reading(tab, "8", "")
    if each(false, true) {
      kill()
      start([])
      tab.reload()
    }

    expect banner(tab)[0] == "Clear to open" and not tab.is_checked("Wind only")
    expect figures(tab) == ["Wind at 22:05", "8 m/s", "Humidity at 22:00", "60%"]
    tab.click("Log and corrections")
    expect tab.texts(css(".stats dd"))[3] == "4"
    expect log_rows(tab) == ["8 m/s|Wind only", "6 m/s|60%", "6 m/s|60%", "6 m/s|60%"]
  })
}

test "with the box ticked, a reading needs a wind and no humidity" with scenarios, test_tabs {
  play(() => {
    marta = calm_evening().marta
    (wind, humidity, reason): (Str, Str, Str) = each(
      ("", "", "A wind-only reading needs a wind."),
      ("8", "90", "A wind-only reading can't have a humidity. Clear it, or untick “Wind only”."),
    )
    tab = marta.open_tab("/")
    tab.click("Wind only")
    tab.type("Note", "Gusty.")
    type_reading(tab, wind, humidity)
    expect tab.texts(css(".form-error, .field-error")) == [reason]
    expect ["Wind", "Humidity", "Note"].map(it => tab.value(it)) == [wind, humidity, "Gusty."]
    expect tab.is_checked("Wind only") and tonights_log(marta).size == 3

    tab.click("Wind only")
    tab.click("Log reading")
    expect tab.count(css(".form-error, .field-error")) == 0
    expect not tonights_log(marta)[3].current.conditions.is_wind_only
  })
}

test "the server itself refuses a wind-only reading that has a humidity" with scenarios {
  play(() => {
    marta = observatory().marta
    is_wind_only = each(false, true)
    conditions = `{"wind": 8, "humidity": 90, "is_wind_only": ` + "{is_wind_only}}"
    _ = marta.post("/_calls/readings/log", `{"note": "", "conditions": ` + "{conditions}}")
    expect tonights_log(marta).is_empty() == is_wind_only
  })
}

test "a wind-only reading can be late, and needs a minute to itself" with scenarios, test_tabs {
  play(() => {
    marta = calm_evening().marta
    wait(20m)
    tab = marta.open_tab("/")
    for at in ["22:10", "22:00"] {
      tab.click("Wind only")
      tab.type("Time, if not now", at)
      type_reading(tab, "16", "")
    }

    expect tab.texts(css("#holding .badge")) == ["Too high", "Too high"]
    expect tab.texts(css("#met h3")) == ["Mirror: humidity"]
    expect tab.is_visible("Not logged. 22:00 already has a reading: 6 m/s and 60%.")
    expect tab.is_checked("Wind only") and tab.value("Wind") == "16"
    expect log_reading(marta, 6, 60, at: "22:10") fails e
      and e.message == "22:10 already has a reading: 16 m/s and wind only."
    expect tonights_log(marta).size == 4
  })
}

test "a night of wind-only readings has no humidity, and no blank" with scenarios, test_tabs {
  play(() => {
    marta = observatory().marta
    log_wind(marta, 7, at: "05:35")
    tab = marta.open_tab("/")
    expect banner(tab)[0] == "Clear to open" and tab.count(css(".blank")) == 0
    tab.click("Nights")
    expect tab.texts(css("tbody td:last-child")) == ["Wind only"]
  })
}

test "one ordinary reading gives a night a top humidity, even if that's a blank"
    with scenarios, test_tabs {
  play(() => {
    marta = observatory().marta
    (humidity, shown): (Level?, Str) = each((some(60), "60%"), (none, "Blank"))
    log_reading(marta, 5, humidity, at: "05:30")
    log_wind(marta, 7)
    expect marta.open_tab("/nights").texts(css("tbody td:nth-child(n+6)")) == ["7 m/s", shown]
  })
}

// ## Corrections

test "a corrected reading stays wind only, unless it's given a humidity" with scenarios, test_tabs {
  play(() => {
    marta = calm_evening().marta
    wait(5m)
    log_wind(marta, 8)
    wait(3m)
    (wind, humidity, row, holding): (Str, Str, Str, Str) = each(
      ("14", "", "14 m/s|Wind only", "Mirror wind"),
      ("8", "88", "8 m/s|88%", "Mirror humidity"),
      ("", "", "Blank|Wind only", "Dome wind, Mirror wind"),
    )
    tab = marta.open_tab("/nights/2027-03-01")
    correct_by_form(tab, "22:05", wind, humidity)
    expect log_rows(tab)[0] == row and unmet(marta).join(", ") == holding
    expect tab.texts(css(".provenance small")) == ["Was 8 m/s and wind only (Marta)"]
  })
}

test "a correction to the same wind is refused" with scenarios, test_tabs {
  play(() => {
    marta = observatory().marta
    log_wind(marta, 8)
    tab = marta.open_tab("/nights/2027-02-28")
    correct_by_form(tab, "06:00", "8", "")
    expect tab.is_visible("That's what the reading already says.")
  })
}

test "no correction makes an ordinary reading wind only, even one that began so" with scenarios {
  play(() => {
    marta = calm_evening().marta
    if each(false, true) { log_wind(marta, 8) }
    correct_reading(marta, 8, 88, "22:00")
    correct_reading(marta, 8, none, "22:00")
    expect said_to(marta) == "missing" and unmet(marta) == ["Mirror humidity"]
  })
}

// ## Tonight

fn figures(tab: BrowserTab) -> List<Text> { tab.texts(css("#reading dt, #reading dd")) }

test "Tonight counts down to the next humidity, and doesn't show an overdue one"
    with scenarios, test_tabs {
  play(() => {
    marta = calm_evening().marta
    wait(30m)
    log_wind(marta, 8, at: "22:25")
    tab = marta.open_tab("/")
    expect figures(tab) == ["Wind at 22:25", "8 m/s", "Humidity at 22:00", "60%"]
    expect tab.texts(css(".due.warning")) == ["Humidity due by 22:30, in 0 min"]
    wait(1m + 2s)  // A query that reads the clock is run every two seconds.
    expect banner(tab)[0] == "Closed: a reading is missing"
    expect figures(tab) == ["Wind at 22:25", "8 m/s", "Humidity", "No reading"]
    expect tab.texts(css(".due")) == ["Wind due by 22:55, in 24 min"]
  })
}

test "a wind-only reading doesn't cover up a blank humidity" with scenarios, test_tabs {
  play(() => {
    marta = calm_evening().marta
    wait(5m)
    log_reading(marta, 6, none, at: "22:03")
    log_wind(marta, 8)
    tab = marta.open_tab("/")
    expect banner(tab)[0] == "Closed: a reading is missing"
    expect figures(tab) == ["Wind at 22:05", "8 m/s", "Humidity at 22:03", "Blank"]
  })
}

test "a gap after a wind-only reading doesn't hide when the humidity ran out"
    with scenarios, test_tabs {
  play(() => {
    marta = calm_evening().marta
    wait(50m)
    log_wind(marta, 8, at: "22:10")
    if each(false, true) { log_wind(marta, 8) } else { log_reading(marta, 8, 60) }
    story = marta.open_tab("/").texts(css("#holding .story"))[0]
    expect story.starts_with("Closed when no reading came within 30 min of the one at 22:00.")
  })
}

// ## Beside a book that has no wind-only readings

test "a humidity limit can't tell that a wind-only reading was logged" (seed: Int) {
  var told = Story(seed), twin = copy told
  for _ in 0..30 {
    if told.rng.chance(0.5) {
      told.log(told.pick_wind_only())
    } else {
      ordinary = Conditions { wind: 5, humidity: told.pick(levels) }
      told.log(ordinary)
      twin.log(ordinary)
    }

    told.minute += told.pick([0, 1, 4, 5, 5, 10, 20, 31])
    twin.minute = told.minute
    expect told.rows_for(:humidity) == twin.rows_for(:humidity)
  }
}
