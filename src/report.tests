import csv
import test_tabs { BrowserTab, css }
import server/scenarios { anonymous, wait }
import ./helpers/acts { log_reading, tick }
import ./helpers/cast { invited }
import ./helpers/scenes { Observatory, observatory, rename_mirror, squall_rows, squally_night }
import ./helpers/screens { loss_rows }
import ./helpers/years { busy_year }
import ./main { play }
import ./plain_book
import ./story { Story }

fn date(text: Str) -> Date { Date.parse(text) else panic("that's a date") }

// On 2 March the mirror is out of use, and one reading comes ten minutes late.
fn squall_and_calm() -> Observatory {
  site = squally_night()
  wait(20h + 20m)
  tick(site.marta, site.mirror, false)
  wait(3h)
  for at in ["21:00", "21:30", "22:10", "22:40"] { log_reading(site.marta, 6, 60, at: at) }
  site
}

fn show(tab: BrowserTab, first: Str, last: Str) {
  tab.type("First night", first)
  tab.type("Last night", last)
  tab.click("Show")
}

fn range(tab: BrowserTab) -> Text { "{tab.value("First night")} to {tab.value("Last night")}" }

test "an observer sums two nights, and the address keeps them" with scenarios, test_tabs {
  play(() => {
    _ = squall_and_calm()
    tab = invited("Vera").0.open_tab("/nights/2027-03-02")
    expect loss_rows(tab) == [
      "Dome|Wind|40 min|40 min",
      "Several limits at once|||0 min",
      "Missing readings|||9 min",
      "Total closed|||49 min",
    ]

    tab.click("Nights")
    tab.click("Time lost")
    show(tab, "2027-03-01", "2027-03-02")
    if each(false, true) { tab.reload() }
    expect tab.address() == "/nights/lost?first=2027-03-01&last=2027-03-02"
    expect range(tab) == "2027-03-01 to 2027-03-02"
    expect tab.texts(css(".stats dd")) == ["2", "1 h 21 min", "2 h 49 min", "2"]
    expect loss_rows(tab) == [
      "Mirror|Humidity|2 h|1 h",
      "Dome|Wind|1 h 30 min|40 min",
      "Mirror|Wind|50 min|0 min",
      "Several limits at once|||1 h",
      "Missing readings|||9 min",
      "Total closed|||2 h 49 min",
    ]

    tab.back()
    expect range(tab) == "2027-02-01 to 2027-03-02"
    tab.back()
    expect tab.address() == "/nights"
  })
}

test "it starts with the 30 nights that end tonight, which lasts until noon"
    with scenarios, test_tabs {
  play(() => {
    tab = observatory().marta.open_tab("/nights")
    tab.click("Time lost")
    expect range(tab) == "2027-01-30 to 2027-02-28"
    expect tab.address() == "/nights/lost?first=2027-01-30&last=2027-02-28"
    tab.visit("/nights/lost?last=2026-12-30")
    expect range(tab) == "2026-12-01 to 2026-12-30"
  })
}

test "a night in the address that isn't a date counts as left out" with scenarios, test_tabs {
  play(() => {
    marta = observatory().marta
    wait(15h)
    tab = marta.open_tab("/nights/lost?first=soon&last=2027-02-30")
    expect range(tab) == "2027-01-31 to 2027-03-01"
    expect tab.address() == "/nights/lost?first=2027-01-31&last=2027-03-01"
  })
}

test "a range has 1 to 366 nights, and says why if it's refused or empty"
    with scenarios, test_tabs {
  play(() => {
    tab = squall_and_calm().ines.open_tab("/nights/lost")
    for first in ["2027-03-01", "2026-03-01"] {
      show(tab, first, "2027-03-01")
      expect loss_rows(tab) == squall_rows
    }

    for (first, last, reason) in [
      ("2026-02-28", "2027-03-01", "That's 367 nights, and a report can cover at most 366."),
      ("2027-03-01", "2027-02-28", "The last night can't be before the first."),
      ("2027-02-01", "2027-02-28", "These nights have no readings."),
      ("0001-01-01", "0001-01-01", "These nights have no readings."),
      ("9999-12-31", "9999-12-31", "These nights have no readings."),
    ] {
      show(tab, first, last)
      expect tab.is_visible(reason) and tab.count(css(".stats, .losses")) == 0
      expect not tab.is_visible("Download")
    }
  })
}

test "the table downloads as CSV" with scenarios, test_tabs {
  play(() => {
    tab = squall_and_calm().ines.open_tab("/nights/lost?first=2027-03-02&last=2027-03-02")
    show(tab, "2027-03-01", "2027-03-02")
    tab.click("Download")
    [file] = tab.downloads() else panic("there should be one file")
    expect file.name == "time-lost-2027-03-01-to-2027-03-02.csv"
    expect file.text()
      == "\u{feff}cause,measure,held_minutes,alone_minutes\r\n"
        + "Mirror,humidity,120,60\r\n"
        + "Dome,wind,90,40\r\n"
        + "Mirror,wind,50,0\r\n"
        + "Several limits at once,,,60\r\n"
        + "Missing readings,,,9\r\n"
  })
}

test "a name survives the download, and is never a formula" with scenarios, test_tabs {
  play(() => {
    (name, cell) = each(
      (`Cámara "Ñandú", sur`, `Cámara "Ñandú", sur`),
      ("=1+1", "'=1+1"),
      ("+SUM(A1)", "'+SUM(A1)"),
      ("-2+3", "'-2+3"),
      ("@SUM(A1)", "'@SUM(A1)"),
      (" =1+1", "'=1+1"),
      ("007", "'007"),
    )
    site = squally_night()
    rename_mirror(site, name)
    tab = site.ines.open_tab("/nights/lost")
    tab.click("Download")
    expect csv.rows(tab.downloads()[0].text(), ',')[1] == [cell, "humidity", "120", "60"]
  })
}

test "someone who isn't signed in gets neither the report nor its download"
    with scenarios, test_tabs {
  play(() => {
    _ = squally_night()
    call = Server.report.over(date("2027-03-01"), date("2027-03-01"))
    expect anonymous().send(call) fails e and e.kind is :signed_out
    tab = anonymous().open_tab("/nights/lost?first=2027-03-01&last=2027-03-01")
    expect tab.is_visible("Password") and tab.count(css(".stats, .losses")) == 0
    expect not tab.is_visible("Download") and not tab.received_text().contains("Mirror")
  })
}

// A story runs on through noon, so a wait can begin before the range does.
test "a report agrees with a plain model" (seed: Int, has_wrong_clock: Bool) {
  var told = Story(seed)
  for turn in 0..60 {
    if turn == 40 { told.minute += 48 * 60 }
    told.go_on()
  }

  if has_wrong_clock { told.misdate_changes() }
  (first, count) = (told.pick([0, 0, 1, 2]), told.pick([1, 2, 4]))
  dates = date("2027-02-28").through(date("2027-03-09"))
  found = over(told.db, dates[first], dates[first + count - 1])
  Story { model, minute, equipment_ids, .. } = told
  outcomes = model.outcomes(model.verdicts(minute))
  var expected = Report {}, included = List<List<plain_book.PlainReading>>()
  for i, taken in model.nights() {
    if not (first <= plain_book.night_number(taken[0].minute) < first + count) { continue }
    included.push(taken)
    expected.nights += 1
    expected.open += outcomes[i].open / 1m
    expected.closed += outcomes[i].closed / 1m
    expected.closures += outcomes[i].closures
  }

  expect found == Report { ..expected, lost: model.lost(included, minute, equipment_ids) }
}

// Only the longest wind wait holds a minute alone, which is the last one after each gust.
test "a report covers a busy year" {
  set_time_limit(2m)
  Report { nights: count, closed, closures, lost, .. } =
    over(busy_year(), date("2026-03-01"), date("2027-03-01"))
  expect (count, closed, closures) == (366, 366 * 50, 366)
  expect (lost.holds.size, lost.several, lost.missing) == (40, 366 * 49, 0)
  expect (lost.holds[0].equipment, lost.holds[0].held, lost.holds[0].alone)
    == ("Piece 20", 366 * 50, 366)
}
