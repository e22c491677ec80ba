import tasks
import test_tabs { css }
import server/saved_state
import server/scenarios { main_host, move_clock, wait }
import ../share/roles { Role }
import ./helpers/acts {
  correct_reading, correction, log_reading, strike_out, time_at_server, tonights_log, winds,
}
import ./helpers/cast { invited, operator }
import ./helpers/scenes { observatory, observatory_at_ten }
import ./helpers/screens { banner, type_reading }
import ./main { play }

fn utc(text: Str) -> Moment { time.parse("{text}:00Z") else panic("that's a time") }

fn resolved(clock_time: Str, now: Str) -> Moment {
  last_time_it_was(TimeOfDay.parse(clock_time) else panic("that's a time"), utc(now) + 20s)
}

test "a late reading's time is the latest that the observatory's clock has shown it" {
  expect resolved("00:10", "2027-03-02T03:10") == utc("2027-03-02T03:10")
  expect resolved("23:50", "2027-03-02T03:10") == utc("2027-03-02T02:50")

  // On this night, Chile's clocks go back from midnight to 23:00.
  expect resolved("23:50", "2027-04-04T03:10") == utc("2027-04-04T02:50")
  expect resolved("23:05", "2027-04-04T03:10") == utc("2027-04-04T03:05")
}

// A scene begins at 06:00 in Chile.
test "a reading can't be dated in the future, or over 12 hours ago" with scenarios {
  play(() => {
    marta = operator("Marta")
    log_reading(marta, 5, at: "18:00")
    expect log_reading(marta, 5, at: each("06:01", "17:59")) fails e
      and e.message == "Enter a time in the last 12 hours. It's 06:00 at the observatory."
  })
}

test "a time that's out of range is refused at its field" with scenarios, test_tabs {
  play(() => {
    tab = operator("Marta").open_tab("/")
    tab.type("Time, if not now", "06:30")
    type_reading(tab, "5", "40")
    expect tab.texts(css(".field-error"))
      == ["Enter a time in the last 12 hours. It's 06:00 at the observatory."]
  })
}

test "an empty reading needs a note" with scenarios {
  play(() => {
    marta = operator("Marta")
    expect log_reading(marta, none, none) fails e and e.kind is :invalid
    log_reading(marta, none, none, note: "The mast has lost power.")
  })
}

test "only an operator can log a reading" with scenarios {
  play(() => {
    (other, _) = invited("Other", each(:observer, :engineer))
    expect log_reading(other, 5) fails e and e.message == "Only a night operator can do that."
  })
}

test "correcting a slip ends its closure, and the log keeps both" with scenarios, test_tabs {
  play(() => {
    marta = observatory().marta
    log_reading(marta, 5, at: "05:35")
    log_reading(marta, 51)
    tab = operator("Pablo").open_tab("/")
    expect tab.is_visible("Closed by the weather")
    tab.click("Log and corrections")
    tab.click("Correct the 06:00 reading")
    tab.type("Correct wind", "5.1")
    tab.type("What was wrong", "No decimal point")
    tab.click("Save correction")
    expect tab.texts(css("#readings td:nth-child(2)")) == ["5.1 m/s", "5 m/s"]
    expect tab.texts(css("#readings td:nth-child(3)")) == ["40%", "40%"]
    expect tab.texts(css(".provenance > *")) == [
      "Pablo: No decimal point",
      "Corrected 1 Mar 2027, 06:00",
      "Was 51 m/s and 40% (Marta)",
      "Marta",
      "Typed in at 06:00",
    ]
    tab.click("Tonight")
    expect tab.is_visible("Clear to open")
  })
}

test "a correction has to say what was wrong, in more than spaces" with scenarios, test_tabs {
  play(() => {
    marta = observatory().marta
    log_reading(marta, 51)
    tab = marta.open_tab("/nights/2027-02-28")
    tab.click("Correct the 06:00 reading")
    tab.type("Correct wind", "5.1")
    tab.type("What was wrong", "   ")
    tab.click("Save correction")
    expect tab.texts(css(".field-error")) == ["Say what was wrong."]
    expect tab.value("Correct wind") == "5.1"
    expect banner(marta.open_tab("/"))[0] == "Closed by the weather"
  })
}

test "only an operator can correct a reading" with scenarios, test_tabs {
  play(() => {
    site = observatory()
    log_reading(site.marta, 20)
    expect not site.ines.open_tab("/nights/2027-02-28").is_visible("Correct the 06:00 reading")
    linked = site.ines.open_tab("/nights/2027-02-28?correcting={tonights_log(site.ines)[0].id}")
    expect linked.is_visible("20 m/s") and not linked.is_visible("Save correction")
    expect site.ines.send(correction(tonights_log(site.ines)[0], 2, 40)) fails e
      and e.kind is :forbidden
  })
}

test "of two corrections at once, the second is refused as out of date" with scenarios {
  play(() => {
    on_duty = [operator("Marta"), operator("Pablo")]
    log_reading(on_duty[0], 51)
    seen = tonights_log(on_duty[0])[0]
    replies = tasks.map(on_duty, client => client.post_call(correction(seen, 5, 40)))
    expect replies.count(it => it.contains("changed_elsewhere")) == 1
    expect tonights_log(on_duty[0])[0].replaced.size == 1
  })
}

test "a reading is logged once, whatever the network does" with scenarios, test_tabs {
  play(() => {
    marta = operator("Marta")
    tab = marta.open_tab("/")
    tab.type("Wind", "7")
    tab.type("Time, if not now", each("", "05:50"))
    tab.set_network(each(:lost_request(1), :lost_reply(1), :repeat(5s)))
    tab.click("Log reading")
    wait(45s)
    expect tonights_log(marta).size == 1 and tab.value("Wind") == ""
  })
}

test "a reading is logged once, even if the server crashes or its disk fails" with scenarios {
  play(() => {
    marta = operator("Marta")
    same_call = marta.with_header("idempotency-key", "gust")
    gust = Server.readings.log(Conditions { wind: 20, humidity: 40 }, "", none, none)
    _ = simulate(() => same_call.post_call(gust))
    same_call.send(gust)
    expect tonights_log(marta).size == 1
  })
}

// ## A minute that already has a reading

test "a calm reading that's typed in late can't join a gust's minute" with scenarios, test_tabs {
  play(() => {
    marta = observatory_at_ten().marta
    log_reading(marta, 20, 50)
    wait(25m)
    tab = marta.open_tab("/")
    tab.type("Time, if not now", "22:00")
    type_reading(tab, "11", "50")
    expect banner(tab) == [
      "Closed by the weather",
      "It needs a reading with wind below 12 m/s.",
      "If that came now and conditions held, it could open at 22:45.",
    ]
    expect tab.has_text(css("#reading form"), "22:00 already has a reading: 20 m/s and 50%.")
    expect ["Wind", "Humidity", "Time, if not now"].map(it => tab.value(it))
      == ["11", "50", "22:00"]
    expect tonights_log(marta).size == 1

    tab.type("Time, if not now", "22:10")
    tab.click("Log reading")
    expect banner(tab)[0] == "Closed until 22:30"
    expect not tab.has_text(css("#reading form"), "22:00")
  })
}

test "readings in the present minute are all kept, in the order typed" with scenarios, test_tabs {
  play(() => {
    marta = observatory_at_ten().marta
    log_reading(marta, 20, 50)
    log_reading(marta, 11, 50, at: each("22:00", ""))
    expect tonights_log(marta).filter_map(it => it.current.conditions.wind) == [20, 11]
    expect banner(marta.open_tab("/"))[0] == "Closed until 22:20"
  })
}

test "the refusal leads to that reading's correction" with scenarios, test_tabs {
  play(() => {
    marta = observatory_at_ten().marta
    log_reading(marta, 5, 50)
    wait(15m)
    log_reading(marta, 5, 50)
    wait(10m)
    tab = marta.open_tab("/")
    tab.type("Time, if not now", "22:15")
    type_reading(tab, "20", "50")
    tab.click("Correct the 22:15 reading")
    expect tab.is_visible("Correct the reading at 22:15")
    tab.type("Correct wind", "20")
    tab.type("What was wrong", "It missed a gust.")
    tab.click("Save correction")
    expect tab.address() == "/nights/2027-03-01" and tab.count(css("dialog")) == 0
    expect tab.texts(css("#readings td:nth-child(2)")) == ["20 m/s", "5 m/s"]
    expect tab.texts(css(".provenance .badge")) == ["Corrected 1 Mar 2027, 22:25"]
    tab.click("Tonight")
    expect banner(tab)[0] == "Closed by the weather"
  })
}

test "the refusal leads to each reading of a pair, even in last night's log"
    with scenarios, test_tabs {
  play(() => {
    marta = operator("Marta")
    log_reading(marta, 20, 50)
    log_reading(marta, 11.5, none)
    wait(7h)
    tab = marta.open_tab("/")
    tab.type("Time, if not now", "06:00")
    type_reading(tab, "5", "50")
    expect tab.has_text(
      css("#reading form"),
      "06:00 already has 2 readings: 20 m/s and 50%, then 11.5 m/s and Blank.",
    )
    (levels, wind): (Str, Str) = each(("20 m/s and 50%", "20.0"), ("11.5 m/s and Blank", "11.5"))
    tab.click("Correct the 06:00 reading of {levels}")
    expect tab.is_visible("The night of Sunday 28 February 2027")
    expect tab.value("Correct wind") == wind
  })
}

test "a blank, corrected or struck-out reading keeps its minute too" with scenarios {
  play(() => {
    marta = operator("Marta")
    log_reading(marta, none, none, at: "05:59", note: "The mast has lost power.")
    expect log_reading(marta, 5, at: "05:59") fails e
      and e.message == "05:59 already has a reading: a blank one."
    correct_reading(marta, 20, 40, "05:59")
    expect log_reading(marta, 5, at: "05:59") fails e
      and e.message == "05:59 already has a reading: 20 m/s and 40%."
    strike_out(marta, "05:59")
    expect log_reading(marta, 5, at: "05:59") fails e
      and e.message == "05:59 already has a reading: one that was struck out."
    expect tonights_log(marta).size == 1
  })
}

test "of two late readings for one minute at once, only one is logged" with scenarios {
  play(() => {
    on_duty = [operator("Marta"), operator("Pablo")]
    late =
      Server.readings.log(Conditions { wind: 5, humidity: 40 }, "", TimeOfDay.parse("05:50"), none)
    replies = tasks.map(on_duty, client => client.post_call(late))
    expect replies.count(it => it.contains("minute_taken")) == 1
    expect tonights_log(on_duty[0]).size == 1
  })
}

// ## A reading that's held up on the network

test "a calm reading that's held up isn't filed after a later gust" with scenarios, test_tabs {
  play(() => {
    marta = observatory().marta
    wait(15h)
    log_reading(marta, 6, 60)
    wait(25m)
    log_reading(marta, 6, 60)
    wait(3m)
    tab = operator("Pablo").open_tab("/")
    typed: Str = each("", "21:27")
    tab.type("Time, if not now", typed)
    tab.set_network(:late_request(5m))
    type_reading(tab, "7", "61")
    tab.close()
    wait(2m)
    log_reading(marta, 25, 60)
    wait(4m)
    expect winds(marta).join(", ")
      == if typed.is_empty() {
        "21:00 6 m/s, 21:25 6 m/s, 21:30 25 m/s"
      } else {
        "21:00 6 m/s, 21:25 6 m/s, 21:27 7 m/s, 21:30 25 m/s"
      }

    wait(20m)
    expect banner(marta.open_tab("/"))[0] == "Closed by the weather"
  })
}

test "whatever the device's clock says, a reading is saved just if it arrives within a minute"
    with scenarios, test_tabs {
  set_time_limit(5m)
  play(() => {
    marta = operator("Marta")
    move_clock(each(0h, 1h, -1h))  // which leaves the device's as it was
    tab = marta.open_tab("/")
    wait(15s)
    delay = each(10s, 50s, 61s, 5m)
    tab.set_network(:late_request(delay))
    type_reading(tab, "7", "61")
    tab.close()
    wait(delay + 1s)
    expected: List<Text> = if delay < 1m { ["{time_at_server(marta)} 7 m/s"] } else { [] }
    expect winds(marta) == expected
  })
}

test "a page that has been open for hours logs promptly, and never late" with scenarios, test_tabs {
  set_time_limit(5m)
  play(() => {
    marta = operator("Marta")
    tab = marta.open_tab("/")
    tab.hide()
    wait(3h)

    // It has heard nothing from the server in all that time.
    tab.set_network(:offline)
    tab.show()
    type_reading(tab, "7", "61")
    wait(10s)
    tab.set_network(:ok)
    wait(20s)
    expect winds(marta) == ["09:00 7 m/s"]

    tab.set_network(:late_request(61s))
    type_reading(tab, "8", "61")
    tab.close()
    wait(2m)
    expect winds(marta) == ["09:00 7 m/s"]
  })
}

test "a page that's still open says that a late reading wasn't saved, and keeps it"
    with scenarios, test_tabs {
  set_time_limit(5m)
  play(() => {
    marta = operator("Marta")
    tab = marta.open_tab("/")
    if each(false, true) {
      main_host().pause(90s)
      type_reading(tab, "7", "61")
    } else {
      tab.set_network(:late_request(80s))
      type_reading(tab, "7", "61")
      tab.set_network(:offline)
    }

    wait(90s)
    tab.set_network(:ok)
    wait(30s)
    expect winds(marta).is_empty()
    expect tab.value("Wind") == "7" and tab.value("Humidity") == "61"
    expect tab.has_text(css("#reading .form-error"), "wasn't saved")

    tab.type("Time, if not now", "06:00")
    tab.click("Log reading")
    expect winds(marta) == ["06:00 7 m/s"]
  })
}

test "a reading that's exactly a minute late is saved, and a later one is told why not" {
  (now, calm) = (utc("2027-03-02T00:29") + 30s, Conditions { wind: 7, humidity: 61 })
  var db = State {}, tx = saved_state.fake_tx("marta", now, Role.operator.rank)
  log(edit db, edit tx, calm, "", none, now - 1m)
  expect log(edit db, edit tx, calm, "", none, now - 1m - 1ms) fails CallError(e)
    and e.message.starts_with("This reading wasn't saved, since it took over a minute")
  expect db.readings.all().keys().map(key => key.0) == [utc("2027-03-02T00:29")]
}
