import random
import test_tabs { BrowserTab, css, role }
import server/scenarios { wait }
import ../share/verdict { Verdict }
import ../share/weather { Conditions }
import ./board
import ./helpers/acts { log_reading, set_limit, tick, worded }
import ./helpers/scenes { Observatory, observatory, observatory_at_ten, two_nights, whole }
import ./helpers/years { busy_year }
import ./main { play }
import ./plain_book { moment }
import ./state { Reading, Signature }
import ./story { Story }

const sunday_strip = "Waiting 06:00–06:20, Clear 06:20–06:30, Too high 06:30–07:00, "
  + "Waiting 07:00–07:20, Clear 07:20–07:55"

test "the list sums up each night, and later changes don't rewrite it" with scenarios, test_tabs {
  play(() => {
    Observatory { marta, ines, dome, mirror, .. } = two_nights()
    wait(1m)
    set_limit(ines, dome, :wind, worded(3, 2, 60))
    tick(marta, dome, false)
    tick(marta, mirror)
    tab = marta.open_tab("/nights")
    expect tab.texts(css("tbody td"))
        .filter(it => not it.is_empty())
        .chunks(6)
        .map(it => it.join(" | "))
      == [
        "Mon 1 Mar 2027 | 40 min | 20 min | 0 | 10 m/s | 40%",
        "Sun 28 Feb 2027 | 45 min | 1 h 10 min | 1 | 16 m/s | 55%",
      ]
    expect tab.count(css(".strip[aria-label='{sunday_strip}']")) == 1
  })
}

test "a tick or a revision counts from the minute that it was made" with scenarios {
  play(() => {
    Observatory { marta, ines, dome, mirror, .. } = observatory()
    log_reading(marta, 10)
    wait(22m)
    tick(marta, mirror)
    wait(1m)
    tick(marta, mirror, false)
    wait(4m)
    set_limit(ines, dome, :wind, worded(10, 8, 20))
    wait(3m)
    log_reading(marta, 10)
    outcome = marta.send(Server.nights.list(none)).nights[0].outcome
    expect (outcome.open, outcome.closed, outcome.closures) == (6m, 24m, 2)
  })
}

// A story runs on through noon, so a wait can begin in one night and end in the next.
test "each night's record agrees with a plain model" (
  seed: Int,
  skips_a_day: Bool,
  has_wrong_clock: Bool,
) {
  var told = Story(seed)
  for turn in 0..50 {
    if skips_a_day and turn == 30 { told.minute += 24 * 60 }
    told.go_on()
  }

  if has_wrong_clock { told.misdate_changes() }
  summaries = list(told.db, none).nights
  expect summaries.map(it => it.outcome) == told.model.outcomes(told.model.verdicts(told.minute))
  for i, taken in told.model.nights() {
    Summary { night, outcome, peaks: highest } = summaries[i]
    expect highest.wind == taken.filter_map(it => it.conditions.wind).max()
    expect highest.humidity == taken.filter_map(it => it.conditions.humidity).max()
    expect highest.is_wind_only == taken.all(it => it.conditions.is_wind_only)

    shown = one(told.db, night)
    expect shown.outcome == outcome
    expect shown.lost == told.model.lost([taken], told.minute, told.equipment_ids)
    expect shown.log.map(it => (it.at, it.current.conditions))
      == taken.map(it => (moment(it.minute), it.conditions))
  }
}

test "unless a reading came late or was corrected, each minute replays as the board showed it" (
  seed: Int,
) {
  var told = Story(seed), shown = List<Verdict>()
  for _ in 0..40 {
    db = copy told.db
    told.go_on(hindsight: false)
    while shown.size < told.minute {
      shown.push(board.current(db, moment(shown.size) + 59s).verdict)
    }
  }

  shown.push(board.current(told.db, told.now()).verdict)
  expect list(told.db, none).nights.map(it => it.outcome) == told.model.outcomes(shown)
}

test "there are no nights before the first reading" with scenarios, test_tabs {
  play(() => {
    expect observatory().marta.open_tab("/nights").is_visible("No nights yet")
  })
}

test "nights change at noon in Chile, and come in pages with none left out" {
  var db = State {}
  noon = time.parse("2027-03-20T15:00:00Z") else panic("that's a time")
  reading = Reading {
    conditions: Conditions { wind: 5, humidity: 40 },
    note: "",
    signed: Signature { user_id: "", at: noon },
  }

  db.readings.insert((noon - 1m, ""), reading)
  db.readings.insert((noon, ""), reading)
  for day in 1..=25 { db.readings.insert((noon + 24h * day + 12h, ""), reading) }

  latest = list(db, none)
  expect latest.has_earlier
    and "{latest.nights[0].night} {latest.nights[24].night}" == "2027-04-14 2027-03-21"
  earlier = list(db, latest.nights[24].night)
  expect not earlier.has_earlier
    and earlier.nights.map(it => "{it.night}") == ["2027-03-20", "2027-03-19"]
}

test "the list has the last 25 nights, and leads to the earlier ones" with scenarios, test_tabs {
  set_time_limit(2m)
  play(() => {
    marta = observatory().marta
    for night in 0..26 {
      wait(if night == 0 { 15h } else { 24h })
      log_reading(marta, 6, 60)
    }

    tab = marta.open_tab("/nights")
    listed = tab.texts(css("tbody .row-link"))
    expect listed.size == 25 and (listed[0], listed[24]) == ("Fri 26 Mar 2027", "Tue 2 Mar 2027")
    expect not tab.is_visible("Latest nights")

    tab.click("Earlier nights")
    expect tab.texts(css("tbody .row-link")) == ["Mon 1 Mar 2027"]
    expect tab.is_visible("Latest nights") and not tab.is_visible("Earlier nights")
  })
}

test "a busy year can be replayed at once" {
  set_time_limit(2m)
  db = busy_year()

  // Each night has its first wait, ten minutes of gust, and a second wait.
  year = summarize(db, last_shifts(db, 366))
  expect year.count(it => it.outcome.closed == 50m and it.outcome.closures == 1) == 366
}

fn percent(tab: BrowserTab, selector: Str, attribute: Str) -> Text {
  text = tab.attribute(css(selector), attribute) else panic("it has no such attribute")
  (text.replace("%", "").to_float() else panic("that isn't a number")).to_fixed(1)
}

test "a night's screen draws each reading where it belongs" with scenarios, test_tabs {
  play(() => {
    tab = two_nights().ines.open_tab("/nights")
    tab.click("Sun 28 Feb 2027")
    expect tab.texts(css(".stats dd")) == ["45 min", "1 h 10 min", "1", "6"]
    expect tab.texts(css(".chart .muted")) == ["5 to 16 m/s", "44 to 55%"]
    expect tab.texts(css(".chart .key")) == ["Close at 15 m/s", "Reopen below 12 m/s"]
    expect tab.texts(css(".hours span")) == ["06:00", "07:00", "08:00", "09:00", "10:00"]

    // The chart is four hours wide, and runs from 17.8 m/s at its top down to 3.2.
    gust = ".wind circle[data-tip='06:30: 16 m/s']"
    expect percent(tab, gust, "cx") == "12.5" and percent(tab, gust, "cy") == "12.3"
    expect percent(tab, "line.close", "y1") == "19.2"
      and percent(tab, "line.reopen", "y1") == "39.7"
    expect tab.attribute(css(".strip .phase-too_high"), "style") == "left: 12.5%; width: 12.5%;"

    tab.visit("/nights/2027-03-01")
    expect tab.texts(css(".stats dd")) == ["40 min", "20 min", "0", "3"]
  })
}

test "the keyboard can find out when the dome closed and reopened" with scenarios, test_tabs {
  play(() => {
    tab = two_nights().ines.open_tab("/nights/2027-02-28")
    tab.press_in("Sign out", "tab")
    wait(1s)
    expect tab.texts(role(:tooltip)) == [sunday_strip]
  })
}

test "a night's own page writes out when the dome closed and reopened" with scenarios, test_tabs {
  play(() => {
    marta = observatory_at_ten().marta
    wait(70m)
    for (at, wind) in [("22:00", 5), ("22:30", 20), ("22:40", 8), ("23:10", 8)] {
      log_reading(marta, whole(wind), 50, at: at)
    }

    tab = marta.open_tab("/nights/2027-03-01")
    tab.resize(each(1280, 390), 800)
    stretches: List<Text> = [
      "22:00 to 22:20 waiting",
      "22:20 to 22:30 clear",
      "22:30 to 22:40 too high",
      "22:40 to 23:00 waiting",
      "23:00 to 23:10 clear",
    ]
    expect stretches.all(it => tab.is_visible(it))
    expect tab.texts(css(".stretches li")) == stretches
  })
}

table spelled(phase: replay.Phase) -> Str {
  :open      => "clear"
  :waiting   => "waiting"
  :too_high  => "too high"
  :missing   => "no reading"
  :no_limits => "no limits"
}

test "however a night went, its page shows every stretch with nothing hovered over or focused" (
  seed: Int,
) with scenarios, test_tabs {
  set_time_limit(5m)
  play(() => {
    Observatory { marta, dome, .. } = observatory_at_ten()
    var rng = random.new(seed)
    for _ in 0..=rng.below(12) {
      tick(marta, dome, rng.chance(0.8))
      log_reading(marta, story.levels[rng.below(story.levels.size)])
      wait([1m, 25m, 25m, 40m][rng.below(4)])
    }

    stretches = marta.send(Server.nights.tonight()).outcome.spans.map(it => {
      "{site_time.clock(it.start)} to {site_time.clock(it.end)} {spelled(it.phase)}"
    })

    tab = marta.open_tab("/nights/2027-03-01")
    expect stretches.all(it => tab.is_visible(it))
    expect tab.texts(css(".stretches li")) == stretches
  })
}

// A chart's points are let off, since the log has each of them.
test "no screen has a tooltip that only a mouse can get at" with scenarios, test_tabs {
  play(() => {
    Observatory { marta, dome, .. } = two_nights()
    tab = marta.open_tab("/account")
    for address in [
      "/",
      "/nights",
      "/nights/2027-02-28",
      "/book",
      "/book/{dome}",
      "/book/{dome}/wind",
    ] {
      tab.visit(address)
      expect tab.count(css("[data-tip]:not(button, [tabindex], [tabindex][data-tip] *, .chart *)"))
        == 0
    }
  })
}

test "tonight's chart has the strictest limits, and no line across a missing reading"
    with scenarios, test_tabs {
  play(() => {
    Observatory { marta, mirror, .. } = observatory()
    tick(marta, mirror)
    for at in ["04:00", "04:31", "05:00", "05:20"] { log_reading(marta, 5, at: at) }
    log_reading(marta, none, at: "05:10")
    tab = marta.open_tab("/")
    expect tab.texts(css(".wind .key")) == ["Close at 13 m/s", "Reopen below 9 m/s"]
    expect tab.count(css(".wind .trace")) == 1 and tab.count(css(".wind .blank")) == 1
    expect tab.count(css(".humidity .trace")) == 3
  })
}

test "any date has a screen, even with no readings" with scenarios, test_tabs {
  play(() => {
    tab = observatory().marta.open_tab("/nights/{each("0000-01-01", "2027-02-28", "9999-12-31")}")
    expect tab.is_visible("This night has no readings.")
  })
}
