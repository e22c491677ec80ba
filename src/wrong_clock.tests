// What the book does when the server's clock is wrong for a while. The tests that compare the
// record, a report or a trial with the plain model also try a wrong clock, by `has_wrong_clock`.
import test_tabs { BrowserTab, css }
import server/scenarios { TestClient, becomes_true, move_clock, wait }
import ../share/site_time
import ../share/weather { Conditions, Measure }
import ./board
import ./helpers/acts {
  add_equipment, log_reading, log_wind, said_to, strike_out, tick, time_at_server, tonights_log,
  winds, withdraw_limit,
}
import ./helpers/scenes { Observatory, calm_evening, observatory, observatory_at_ten }
import ./helpers/screens { banner, correct_by_form, loss_rows }
import ./main { play }
import ./nights
import ./plain_book { Piece }
import ./story { drafts, levels, Story }
import ./trial

// ## The verdict

test "setting the server's clock back doesn't hide a gust or a blank" with scenarios {
  play(() => {
    marta = observatory().marta
    log_reading(marta, 5, at: "05:30")
    log_reading(marta, each(some(20), none))
    move_clock(each(-10s, -5m))
    expect said_to(marta) == "missing"

    // Once the clock has caught up, the log is in order again.
    expect becomes_true(6m, () => marta.send(Server.board.current()).misdated is none)
    log_reading(marta, 5)
    expect said_to(marta) == "wait until 06:20"
  })
}

test "a calm reading from before the clock went back doesn't end a later gust's closure"
    with scenarios {
  play(() => {
    marta = observatory().marta
    log_reading(marta, 5)
    move_clock(-5m)
    log_reading(marta, 20)
    wait(25m)
    expect said_to(marta) == "missing"
  })
}

test "until the clock catches up, Tonight names the reading and shows nothing else of the weather"
    with scenarios, test_tabs {
  play(() => {
    Observatory { marta, tomas, .. } = observatory()
    tick(marta, add_equipment(tomas, "Guider"))
    for pause in [15h, 30m] {
      wait(pause)
      log_reading(marta, 6, 60)
    }

    tab = marta.open_tab("/")
    clear: List<Text> = [
      "Clear to open",
      "This verdict doesn't cover Guider, which has no limits.",
      "Close it if wind reaches 15 m/s.",
    ]
    expect banner(tab) == clear

    move_clock(-10m)
    wait(15s)  // A screen distrusts an earlier time, until it has seen that one move on.
    expect banner(tab) == [
      "Closed: the server's clock was set back",
      "It went back past the reading of 1 Mar 2027, 21:30, so the log is out of order.",
      "If the clock is right now, log that reading again with its true time. "
        + "Then correct the old one to a blank.",
    ]
    expect tab.count(css(".applied")) == 0 and tab.is_visible("No current reading")

    wait(10m)
    expect banner(tab) == clear
  })
}

// Logs the calm hour that ends now, at 22:00, and then a gust at 22:05 while the clock is behind.
// A minute later the clock is put right.
fn log_a_gust_behind_by(step: Duration, marta: TestClient) {
  for at in ["21:00", "21:30", "22:00"] { log_reading(marta, 6, 60, at: at) }
  wait(5m)
  move_clock(-step)
  log_reading(marta, 30, 60)
  wait(1m)
  move_clock(step)
}

fn expect_closed_until_a_gap(marta: TestClient) {
  tab = marta.open_tab("/")
  expect banner(tab)[..2] == [
    "Closed: the server's clock was set back",
    "It went back past the reading of 1 Mar 2027, 22:00, so the log is out of order.",
  ]

  tab.visit("/account")
  wait(34m)
  log_reading(marta, 6, 60)
  tab.visit("/")
  expect banner(tab)[0] == "Closed until 23:00"
  wait(19m)
  expect banner(tab)[0] == "Closed until 23:00"
  wait(1m + 2s)
  expect banner(tab)[0] == "Clear to open"
}

test "a gust that's logged while the clock is hours behind holds the dome until a gap"
    with scenarios, test_tabs {
  play(() => {
    marta = observatory_at_ten().marta
    earlier: List<Str> = each(["20:00"], [])
    for at in earlier { log_reading(marta, 6, 60, at: at) }
    log_a_gust_behind_by(3h, marta)
    expect_closed_until_a_gap(marta)
  })
}

test "a gust that's dated before all of last night's readings holds the dome until a gap"
    with scenarios, test_tabs {
  play(() => {
    marta = observatory().marta
    for at in ["05:00", "05:30", "06:00"] { log_reading(marta, 6, 60, at: at) }
    wait(16h)
    log_a_gust_behind_by(24h, marta)
    expect_closed_until_a_gap(marta)
  })
}

test "a reading that's typed in late, for before such a gust, doesn't make the gap" with scenarios {
  play(() => {
    marta = observatory_at_ten().marta
    log_reading(marta, 6, at: "21:00")
    wait(5m)
    move_clock(-3h)
    log_reading(marta, 30)
    wait(1m)
    move_clock(3h)
    log_reading(marta, 6, at: "21:40")
    log_reading(marta, 6)
    named = tonights_log(marta)
        .first_where(it => marta.send(Server.board.current()).misdated == it.at)
      else panic("the banner names one")
    expect site_time.clock(named.at) == "21:40" and said_to(marta) == "missing"

    strike_out(marta, "21:40")
    expect said_to(marta) == "wait until 22:26"
  })
}

test "a reading from a fast clock holds the dome only until an operator strikes it out"
    with scenarios, test_tabs {
  play(() => {
    marta = observatory().marta
    move_clock(48h)
    log_reading(marta, each(some(5), none), none, note: "The mast is failing.")
    move_clock(-48h)
    log_reading(marta, 5, at: "05:35")
    tab = marta.open_tab("/")
    expect banner(tab)[..2] == [
      "Closed: the server's clock was set back",
      "It went back past the reading of 3 Mar 2027, 06:00, so the log is out of order.",
    ]
    tab.click("correct the old one to a blank")
    tab.click("Correct the 06:00 reading")
    tab.type("Correct wind", "")
    tab.type("What was wrong", "The clock was fast.")
    tab.click("Save correction")
    tab.click("Tonight")
    expect tab.is_visible("Clear to open")
  })
}

test "a wind-only reading from a fast clock can be struck out" with scenarios, test_tabs {
  play(() => {
    marta = calm_evening().marta
    move_clock(48h)
    log_wind(marta, 8)
    move_clock(-48h)
    tab = marta.open_tab("/")
    tab.click("correct the old one to a blank")
    correct_by_form(tab, "22:00", "", "")
    expect said_to(marta) == "open"
  })
}

// ## The verdict, on generated stories

test "however the clock is set back, nothing is met while the last reading taken is unsafe" (
  seed: Int,
) {
  var told = Story(seed)
  told.minute += 400  // so that it never goes back to before the story
  for _ in 0..12 {
    taken = Conditions { wind: told.pick(levels), humidity: told.pick(levels) }
    told.log_by_hand(taken)
    told.minute += told.pick([-31, -5, -1, 0, 1, 5, 10, 10, 20, 20, 30, 30])
    for row in board.current(told.db, told.now()).applied {
      (measure, limit) = (row.in_force.measure, row.in_force.wording.limit)
      if taken.level(measure) is some(level) and level < limit.close_at { continue }
      expect row.status is :too_high | :missing
      expect trial.right_now(told.db, told.now(), measure, limit).status == row.status
    }
  }
}

// The story's minute is the server's clock, which is `behind` the true time. A clock that passes no
// reading leaves no trace, so nothing is logged under it unless it's before one.
test "however far the clock goes back, no limit is met within its wait of a dangerous reading" (
  seed: Int,
) {
  var told = Story(seed), behind = 0, taken = List<(Int, Conditions)>()
  for _ in 0..30 {
    told.minute += told.pick([0, 1, 1, 5, 10, 20, 30, 31, 60, 900])
    latest = told.model.readings.map(it => it.minute).max()
    if told.rng.chance(0.2) {
      step = told.pick([5, 31, 180, 24 * 60, 365 * 24 * 60])
      (told.minute, behind) = (told.minute - step, behind + step)
    } else if told.rng.chance(0.7) {
      (told.minute, behind) = (told.minute + behind, 0)
    }

    is_before_a_reading = latest is some(dated) and told.minute < dated
    if not is_before_a_reading { (told.minute, behind) = (told.minute + behind, 0) }
    conditions = Conditions { wind: told.pick(levels), humidity: told.pick(levels) }
    late = if behind == 0 { told.pick([0, 0, 0, 5, 25]) } else { 0 }
    if told.rng.chance(0.8) and told.model.accepts_reading(told.minute - late, told.minute) {
      told.log_by_hand(conditions, minutes_ago: late)
      taken.push((told.minute + behind - late, conditions))

      // The closure does end, with a reading that's logged on time after a gap.
      if late == 0 and latest is some(dated) and told.minute - dated > 30 {
        expect board.current(told.db, told.now()).misdated is none
      }
    }

    for row in board.current(told.db, told.now()).applied {
      (measure, limit) = (row.in_force.measure, row.in_force.wording.limit)
      expect trial.right_now(told.db, told.now(), measure, limit).status == row.status
      for (minute, read) in taken {
        if read.level(measure) is some(level) and level < limit.close_at { continue }
        expect row.status is not :clear or told.minute + behind - minute >= limit.wait_minutes
      }
    }
  }
}

test "a wind limit can't tell a wind-only reading from an ordinary one, even if the clock goes back" (
  seed: Int,
) {
  var told = Story(seed)
  told.minute += 700  // so that it never goes back to before the story
  var twin = copy told
  for _ in 0..20 {
    taken = told.pick_wind_only()
    ordinary = Conditions { wind: taken.wind, humidity: told.pick(levels) }
    told.log_by_hand(told.pick([taken, ordinary]))
    twin.log_by_hand(ordinary)
    told.minute += told.pick([-31, -5, 0, 1, 5, 10, 10, 20, 30, 31, 40])
    twin.minute = told.minute
    expect told.rows_for(:wind) == twin.rows_for(:wind)
  }
}

// ## A reading on its way

test "a step in the server's clock doesn't lose a prompt reading, or let in a late one"
    with scenarios, test_tabs {
  set_time_limit(5m)
  play(() => {
    marta = observatory_at_ten().marta
    tab = marta.open_tab("/")
    step = each(-3h, -10m, 10m, 3h)
    tab.type("Wind", "7")
    if each(false, true) {
      tab.set_network(:late_request(5m))
      tab.click("Log reading")
      tab.close()
      move_clock(step)
      wait(6m)
      expect winds(marta).is_empty()
    } else {
      move_clock(step)
      tab.click("Log reading")
      expect winds(marta) == ["{time_at_server(marta)} 7 m/s"] and tab.value("Wind") == ""
    }
  })
}

// ## Ticks and revisions in the record

fn changes_listed(tab: BrowserTab) -> Text { tab.texts(css("#changes div > *")).join("|") }

test "an untick or a withdrawal under a slow clock leaves last night as it was"
    with scenarios, test_tabs {
  play(() => {
    Observatory { marta, tomas, mirror, .. } = observatory()
    wait(14h)
    tick(marta, mirror)
    for pause in [1h, 30m, 30m] {
      wait(pause)
      log_reading(marta, 6, 60)
    }

    wait(22h + 25m)
    is_withdrawn = each(false, true)
    move_clock(-24h)
    if is_withdrawn { withdraw_limit(tomas, mirror, :humidity) } else { tick(marta, mirror, false) }
    move_clock(24h)
    tick(marta, mirror)

    tab = marta.open_tab("/nights/2027-03-01")
    expect tab.texts(css(".stats dd")) == ["15 min", "45 min", "0", "3"]
    expect loss_rows(tab) == [
      "Mirror|Humidity|45 min|25 min",
      "Dome|Wind|20 min|0 min",
      "Mirror|Wind|10 min|0 min",
      "Several limits at once|||20 min",
      "Missing readings|||0 min",
      "Total closed|||45 min",
    ]
    unticked = if is_withdrawn { "" } else { "|Mirror taken out of use|Marta, 22:01" }
    expect changes_listed(tab) == "Mirror put in use|Marta, 20:00{unticked}"
  })
}

test "a tick under a fast clock counts from the next reading" with scenarios, test_tabs {
  play(() => {
    Observatory { marta, mirror, .. } = observatory()
    wait(15h)
    move_clock(3h)
    tick(marta, mirror)
    move_clock(-3h)
    for _ in 0..4 {
      log_reading(marta, 6, 95)
      wait(20m)
    }

    tab = marta.open_tab("/nights/2027-03-01")
    expect tab.texts(css(".stats dd")) == ["0 min", "1 h", "0", "4"]
    expect loss_rows(tab) == [
      "Mirror|Humidity|1 h|40 min",
      "Dome|Wind|20 min|0 min",
      "Mirror|Wind|10 min|0 min",
      "Several limits at once|||20 min",
      "Missing readings|||0 min",
      "Total closed|||1 h",
    ]
    expect changes_listed(tab) == "Mirror put in use|Marta, 21:00"
  })
}

test "a tick under a slow clock counts from the reading before it" with scenarios, test_tabs {
  play(() => {
    Observatory { marta, mirror, .. } = observatory()
    for pause in [15h, 30m] {
      wait(pause)
      log_reading(marta, 6, 60)
    }

    wait(10m)
    move_clock(-3h)
    tick(marta, mirror)
    move_clock(3h)
    wait(20m)
    log_reading(marta, 6, 60)

    tab = marta.open_tab("/nights/2027-03-01")
    expect changes_listed(tab) == "Mirror put in use|Marta, 21:30"
    expect tab.texts(css(".stats dd")) == ["25 min", "35 min", "1", "3"]
    expect loss_rows(tab) == [
      "Dome|Wind|20 min|20 min",
      "Mirror|Humidity|15 min|15 min",
      "Several limits at once|||0 min",
      "Missing readings|||0 min",
      "Total closed|||35 min",
    ]
  })
}

fn log_by_a_clock_that_is(fast_by: Duration, on_duty: TestClient) {
  move_clock(fast_by)
  log_reading(on_duty, 5)
  move_clock(-fast_by)
}

test "a reading from a wrong clock doesn't move a tick that was made under the right one"
    with scenarios, test_tabs {
  play(() => {
    Observatory { marta, mirror, .. } = observatory()
    (earlier_error, later_error) = each((48h, 0h), (0h, -48h))
    log_by_a_clock_that_is(earlier_error, marta)
    wait(10m)
    tick(marta, mirror)
    wait(10m)
    log_by_a_clock_that_is(later_error, marta)
    expect marta.open_tab("/nights/2027-02-28").texts(css("#changes small"))
      == ["Marta, 06:00", "Marta, 06:10"]
  })
}

test "whatever the clock says, no later tick or revision changes a night that's over" (seed: Int) {
  var told = Story(seed)
  for _ in 0..30 { told.go_on() }
  told.log(Conditions { wind: told.pick(levels), humidity: told.pick(levels) })
  record = nights.list(told.db, none).nights
    .map(it => (it.night, it.outcome, nights.one(told.db, it.night).lost))

  // No wrong clock then shows that last reading's very minute, which would look like a right one.
  told.minute += 24 * 60 + 30
  for _ in 0..6 {
    (piece, measure) = (told.pick(Piece.all), told.pick(Measure.all))
    match told.rng.below(4) {
      0 => told.tick(piece, told.rng.chance(0.5))
      1 => told.publish(piece, measure, told.pick(drafts))
      2 => told.withdraw(piece, measure)
      else => told.log(Conditions { wind: 5, humidity: 40 })
    }
  }

  told.misdate_changes(since: told.minute)
  for (night, outcome, lost) in record {
    expect nights.one(told.db, night).outcome == outcome and nights.one(told.db, night).lost == lost
  }
}
