import test_tabs { BrowserTab, css }
import server/scenarios { wait }
import ../share/weather { Conditions, Level }
import ./helpers/acts { add_equipment, correct_reading }
import ./helpers/scenes {
  Observatory, loosen_mirror, observatory, retire_mirror, squally_night, two_nights,
}
import ./helpers/screens { night_totals, totals, type_limit }
import ./helpers/years { busy_year }
import ./main { play }
import ./plain_book { moment, Piece }
import ./state { Equipment, Reading, Signature }
import ./story { drafts, Story }

test "an engineer sees what a stricter limit would have cost" with scenarios, test_tabs {
  play(() => {
    site = two_nights()
    tab = site.ines.open_tab("/book/{site.dome}/wind")
    expect totals(tab)
      == "1 h 30 min, 1 h 30 min as published, 1, 1 as published, No change, over 2 nights"
    expect tab.is_visible("Right now it would be met.")

    // Sunday is closed for 06:00-06:10 and 06:30-07:40, and Monday for 21:00-21:10 and 21:30-22:00.
    type_limit(tab, "10", "9", "10")
    expect totals(tab)
      == "2 h, 1 h 30 min as published, 2, 1 as published, 30 min less, over 2 nights"
    expect tab.texts(css("tbody td")).chunks(4).map(it => it.join(", ")) == [
      "Mon 1 Mar 2027, 40 min, 20 min, 20 min less",
      "Sun 28 Feb 2027, 1 h 20 min, 1 h 10 min, 10 min less",
    ]
    expect tab.is_visible("Right now it would wait until 22:10.")
    expect tab.texts(css("#charted h3, #charted .key"))
      == ["The night of Monday 1 March 2027", "Close at 10 m/s", "Reopen below 9 m/s"]
    expect tab.attribute(css("#charted .strip:nth-child(2)"), "aria-label")
      == "Waiting 21:00–21:10, Clear 21:10–21:30, Too high 21:30–22:00, Waiting 22:00–22:00"
    expect tab.attribute(css("#charted .strip:nth-child(4)"), "aria-label")
      == "Waiting 21:00–21:20, Clear 21:20–22:00"

    tab.click("Sun 28 Feb 2027")
    expect tab.is_visible("5 to 16 m/s")
    tab.type("Nights to try", "1")
    expect totals(tab)
      == "40 min, 20 min as published, 1, 0 as published, 20 min less, over 1 night"
  })
}

test "anyone can try a looser limit, and nothing changes" with scenarios, test_tabs {
  play(() => {
    site = two_nights()
    tab = site.tomas.open_tab("/book/{site.dome}")
    tab.click("Try a wind limit")
    type_limit(tab, "17", "12", "5")
    expect totals(tab)
      == "10 min, 1 h 30 min as published, 0, 1 as published, 1 h 20 min more, over 2 nights"
    expect site.ines.send(Server.limits.history(site.dome)).size == 1
  })
}

test "a first limit is compared with having none" with scenarios, test_tabs {
  play(() => {
    site = two_nights()
    tab = site.ines.open_tab("/book/{site.dome}/humidity")
    tab.click("This limit alone")
    expect totals(tab) == ""

    // Sunday is closed for 06:00-06:35 and 07:30-07:55, and Monday for 21:00-21:05.
    type_limit(tab, "50", "45", "5")
    expect totals(tab)
      == "1 h 5 min, 0 min as published, 1, 0 as published, 1 h 5 min less, over 2 nights"
  })
}

test "with no readings there's nothing to try it against" with scenarios, test_tabs {
  play(() => {
    site = observatory()
    tab = site.ines.open_tab("/book/{site.dome}/wind")
    expect tab.is_visible("There are no past readings to try it against yet.")
    expect tab.is_visible("Right now there's no reading.")
  })
}

fn trying_90(site: Observatory) -> BrowserTab {
  tab = site.tomas.open_tab("/book/{site.mirror}/humidity")
  tab.type("Close at", "90")
  tab
}

fn trying_20(site: Observatory) -> BrowserTab {
  tab = site.ines.open_tab("/book/{site.dome}/wind")
  tab.type("Close at", "20")
  tab
}

fn tried_strip(tab: BrowserTab) -> Text? {
  tab.attribute(css("#charted .strip:nth-child(2)"), "aria-label")
}

test "a trial opens on the whole dome, and everything follows the view" with scenarios, test_tabs {
  play(() => {
    tab = trying_90(squally_night())
    expect tab.texts(css("[role=tab][aria-selected=true]")) == ["Whole dome, as ticked"]
    expect totals(tab) == night_totals(("1 h 25 min", "2 h"), (1, 1), "35 min more")
    expect tab.texts(css("tbody td")) == ["Mon 1 Mar 2027", "1 h 25 min", "2 h", "35 min more"]
    expect tried_strip(tab)
      == "Waiting 21:00–21:45, Clear 21:45–22:00, Too high 22:00–22:30, "
        + "Waiting 22:30–22:40, Clear 22:40–23:30"
    expect tab.count(css("dt, th", text: "Time on the sky")) == 2
    expect tab.count(css(".trial .alert")) == 0

    tab.click("This limit alone")
    expect totals(tab) == night_totals(("45 min", "2 h"), (0, 1), "1 h 15 min more")
    expect tab.texts(css("tbody td")) == ["Mon 1 Mar 2027", "45 min", "2 h", "1 h 15 min more"]
    expect tried_strip(tab) == "Waiting 21:00–21:45, Clear 21:45–23:30"
    expect tab.count(css("dt, th", text: "Time this limit allows")) == 2
    expect not tab.screen().contains("on the sky")
  })
}

test "while an answer is on its way, a limit's own gain isn't called time on the sky"
    with scenarios, test_tabs {
  play(() => {
    tab = trying_20(squally_night())
    tab.click("This limit alone")
    tab.set_network(:late_request(5s), only: "trial/run")
    tab.click("Whole dome, as ticked")
    expect totals(tab) == night_totals(("20 min", "50 min"), (0, 1), "30 min more")
    expect not tab.screen().contains("on the sky")
    wait(10s)
    expect totals(tab) == night_totals(("2 h", "2 h"), (1, 1), "No change")
  })
}

test "a limit as it's published changes nothing in any view" with scenarios, test_tabs {
  play(() => {
    site = squally_night()
    tab = site.tomas.open_tab("/book/{site.mirror}/humidity")
    for scope in Scope.all {
      tab.click(scope.title)
      expect totals(tab) == night_totals(("2 h", "2 h"), (1, 1), "No change")
    }
  })
}

test "a trial goes by the readings as last corrected" with scenarios, test_tabs {
  play(() => {
    (at, wind, expected): (Str, Level, Text) = each(
      ("23:00", 7, night_totals(("1 h 55 min", "2 h 15 min"), (2, 1), "20 min more")),
      ("22:10", 11, night_totals(("2 h", "2 h"), (1, 1), "No change")),
    )
    site = squally_night()
    correct_reading(site.marta, wind, none, at)
    expect totals(trying_90(site)) == expected
  })
}

test "equipment that was unticked gains time only if it's taken as always in use"
    with scenarios, test_tabs {
  play(() => {
    tab = trying_90(squally_night(unticks_mirror_at_22_20: true))
    expect totals(tab) == night_totals(("1 h 15 min", "1 h 15 min"), (1, 1), "No change")
    expect tab.count(css(".trial .alert")) == 0
    tab.click("Whole dome, always in use")
    expect totals(tab) == night_totals(("1 h 25 min", "2 h"), (1, 1), "35 min more")
  })
}

test "both sides have today's limits, and no other equipment that's retired"
    with scenarios, test_tabs {
  play(() => {
    site = squally_night()
    loosen_mirror(site)
    tab = trying_20(site)
    expect totals(tab) == night_totals(("45 min", "1 h 15 min"), (0, 1), "30 min more")
    retire_mirror(site)
    wait(2s)
    expect totals(tab) == night_totals(("20 min", "50 min"), (0, 1), "30 min more")

    // The retired mirror still counts in a trial of its own, and so does its other limit.
    tab.visit("/book/{site.mirror}/wind")
    type_limit(tab, "13", "9", "10")
    expect totals(tab) == night_totals(("1 h 25 min", "1 h 15 min"), (1, 1), "10 min less")
  })
}

test "the first view says that equipment was never ticked, and points to the second"
    with scenarios, test_tabs {
  play(() => {
    ines = squally_night().ines
    tab = ines.open_tab("/book/{add_equipment(ines, "Guider")}/wind")
    type_limit(tab, "10", "8", "20")
    expect tab.texts(css(".trial .alert")) == [
      "Guider wasn't ticked on those nights, so its limit changes nothing here. "
        + "Choose “Whole dome, always in use” to see what it would do.",
    ]
    tab.click("Whole dome, always in use")
    expect totals(tab) == night_totals(("2 h 5 min", "2 h"), (1, 1), "5 min less")
    expect tab.count(css(".trial .alert")) == 0
  })
}

test "a trial agrees with a plain model, whatever was ticked or revised" (
  seed: Int,
  has_wrong_clock: Bool,
) {
  var told = Story(seed)
  for _ in 0..40 { told.go_on() }
  if has_wrong_clock {
    told.log(Conditions { wind: 5, humidity: 40 })  // so that every revision counts by now
    told.misdate_changes()
  }

  (piece, measure, tried) = (told.pick(Piece.all), told.pick(Measure.all), told.pick(drafts))
  Story { db, model, minute, equipment_ids, .. } = told
  statuses = model.statuses(measure, tried, minute)
  expect right_now(db, told.now(), measure, tried).status == statuses[minute]

  published = model.limit_of(piece, measure, minute)?.limit
  was_ticked = model.nights().any(taken => {
    (first, last) = (taken[0].minute, taken[taken.size - 1].minute)
    List.filled_by(last - first + 1, i => model.is_in_use(piece, first + i)).has(true)
  })

  for scope in Scope.all {
    found = run(db, equipment_ids[Int(piece)], measure, tried, 365, scope)
    expect found.nights.map(it => it.tried)
      == model.outcomes(model.trial_verdicts((piece, measure), tried, scope, minute))
    expect found.nights.map(it => it.published)
      == model.outcomes(model.trial_verdicts((piece, measure), published, scope, minute))
    expect found.is_idle == (scope is :as_ticked and not was_ticked)
  }
}

fn is_closed_at(outcome: Outcome, at: Moment) -> Bool {
  outcome.spans.any(it => it.start <= at < it.end and it.phase is not :open | :no_limits)
}

test "a minute that another limit keeps closed is closed on both sides of a trial" (seed: Int) {
  var told = Story(seed)
  for _ in 0..40 { told.go_on() }
  (piece, measure, tried) = (told.pick(Piece.all), told.pick(Measure.all), told.pick(drafts))
  scope = told.pick([Scope.as_ticked, Scope.always_in_use])
  by_the_others = told.model.trial_verdicts((piece, measure), none, scope, told.minute)
  compared = run(told.db, told.equipment_ids[Int(piece)], measure, tried, 365, scope).nights
  for i, taken in told.model.nights() {
    for minute in taken[0].minute..taken[taken.size - 1].minute {
      if by_the_others[minute] is :open | :no_limits { continue }
      expect is_closed_at(compared[i].published, moment(minute))
      expect is_closed_at(compared[i].tried, moment(minute))
    }
  }
}

test "a trial covers a whole year of readings, through both changes of the clocks" {
  var db = State {}
  db.equipment.insert("dome", Equipment { name: "Dome", description: "", engineer_id: "ines" })
  first_dusk = time.parse("2026-01-01T00:00:00Z") else panic("that's a time")
  for night in 0..365 {
    for step in 0..60 {
      at = first_dusk + 24h * night + 10m * step
      conditions = Conditions { wind: if step == 17 { 16 } else { 5 }, humidity: 40 }
      db.readings.insert((at, "{night} {step}"), Reading {
        conditions,
        note: "",
        signed: Signature { user_id: "marta", at },
      })
    }
  }

  // Each night has its first wait, ten minutes of gust, and a second wait.
  year =
    run(db, "dome", :wind, Limit { close_at: 15, reopen_below: 12, wait_minutes: 20 }, 365, :alone)
  expect year.nights.count(it => it.tried.closed == 50m and it.tried.closures == 1) == 365
}

// After each gust, the next longest wait is only a minute shorter.
test "a whole-dome trial covers a busy year" {
  set_time_limit(2m)
  looser = Limit { close_at: 20, reopen_below: 12, wait_minutes: 20 }
  year = run(busy_year(), "20", :wind, looser, 365, :as_ticked)
  expect year.nights.count(it => it.published.closed == 50m and it.tried.closed == 49m) == 365
}
