import tasks
import test_tabs { css }
import server/scenarios { anonymous, wait }
import ./helpers/acts { current_limit, log_reading, set_limit, worded }
import ./helpers/cast { engineer, invited }
import ./helpers/scenes { Observatory, dome_with_wind_limit, observatory_at_ten }
import ./helpers/screens { banner, totals, type_limit }
import ./main { play }

test "only its own engineer can change an equipment's limits" with scenarios {
  play(() => {
    (ines, dome) = dome_with_wind_limit()
    (other, _) = invited("Other", each(:observer, :operator, :engineer, :admin))
    seen = current_limit(other, dome, :wind) else panic("it was just set")
    withdrawal = Server.limits.withdraw(dome, Seen.of(seen), "It's in my way.")
    refusal = "Only this equipment's own engineer can change it."
    expect set_limit(other, dome, :wind, worded(30, 20, 0)) fails e and e.message == refusal
    expect set_limit(other, dome, :humidity, worded(30, 20, 0)) fails e and e.message == refusal
    expect other.send(withdrawal) fails e and e.message == refusal
    expect anonymous().send(withdrawal) fails e and e.kind is :signed_out
    expect ines.send(Server.limits.history(dome)).size == 1
  })
}

test "of two revisions from the same starting point, only one is published" with scenarios {
  play(() => {
    (ines, dome) = dome_with_wind_limit()
    replies = tasks.map([worded(16, 12, 20), worded(17, 12, 20)], revised => {
      ines.post_call(
        Server.limits.publish(dome, :wind, Edit.of(some(worded(15, 12, 20)), some(revised)))
      )
    })

    expect replies.count(reply => reply.status() == 200) == 1
    expect ines.send(Server.limits.history(dome)).size == 2
  })
}

test "a limit isn't withdrawn from a screen that shows an older one, or twice" with scenarios {
  play(() => {
    (ines, dome) = dome_with_wind_limit()
    older = Seen.of(current_limit(ines, dome, :wind) else panic("it was just set"))
    set_limit(ines, dome, :wind, worded(14, 12, 20))
    newer = Seen.of(current_limit(ines, dome, :wind) else panic("it was just set"))
    expect ines.send(Server.limits.withdraw(dome, older, "Braced.")) fails e
      and e.code == "changed_elsewhere"
    ines.send(Server.limits.withdraw(dome, newer, "Braced."))
    expect current_limit(ines, dome, :wind) is none
    expect ines.send(Server.limits.withdraw(dome, newer, "Braced.")) fails e
      and e.message == "That limit has already been withdrawn."
  })
}

test "publishing a limit as it stands adds no revision" with scenarios {
  play(() => {
    (ines, dome) = dome_with_wind_limit()
    set_limit(ines, dome, :wind, worded(15, 12, 20))
    expect ines.send(Server.limits.history(dome)).size == 1
  })
}

test "the server refuses a backwards limit that comes without the page" with scenarios {
  play(() => {
    (ines, dome) = dome_with_wind_limit()
    reopen_below: Str = each("84", "85")
    wording =
      `{"limit": {"close_at": 85, "reopen_below": N, "wait_minutes": 5}, "reason": "Dew."}`.replace(
        "N",
        reopen_below,
      )
    body =
      `{"equipment_id": "` + dome + `", "measure": "humidity", "change": {"now": ` + wording + "}}"
    expect (ines.post("/_calls/limits/publish", body).status() == 200) == (reopen_below == "84")
  })
}

// ## Through the page

test "an engineer sets, revises and withdraws a limit" with scenarios, test_tabs {
  play(() => {
    (ines, dome) = dome_with_wind_limit()
    tab = ines.open_tab("/book/{dome}")
    tab.click("Set a humidity limit")
    type_limit(tab, "85", "80", "90")
    tab.type("Reason", "Dew ruins the coating.")
    tab.click("Publish")
    expect tab.texts(css(".humidity dd")) == ["85%", "80%", "1 h 30 min"]
    expect tab.texts(css(".humidity .quote > *"))
      == ["Dew ruins the coating.", "Ines, 1 Mar 2027, 06:00"]

    tab.click("Try or revise the wind limit")
    tab.type("Close at", "16.5")
    tab.click("Publish")
    tab.click("Withdraw the humidity limit")
    tab.type("Why it's no longer needed", "It has a heater now.")
    tab.click("Withdraw it")
    expect tab.is_visible("There's no humidity limit.")
    expect tab.texts(css(".revisions strong, .revisions strong + small")) == [
      "Humidity: Withdrawn",
      "Before: Close at 85%, reopen after 1 h 30 min below 80%",
      "Wind: Close at 16.5 m/s, reopen after 20 min below 12 m/s",
      "Before: Close at 15 m/s, reopen after 20 min below 12 m/s",
      "Humidity: Close at 85%, reopen after 1 h 30 min below 80%",
      "Wind: Close at 15 m/s, reopen after 20 min below 12 m/s",
    ]

    tab.click("The book")
    expect tab.texts(css("td .wind > *"))
      == ["Close at 16.5 m/s", "Reopen after 20 min below 12 m/s"]
    expect tab.texts(css("td .humidity > *")) == ["No limit"]
  })
}

test "a reopening limit has to be lower than the closing one" with scenarios, test_tabs {
  play(() => {
    (ines, dome) = dome_with_wind_limit()
    tab = ines.open_tab("/book/{dome}/wind")
    tab.type("Reopen below", each("15", "16", "0"))
    tab.click("Publish")
    expect tab.has_text(css("form"), "lower than the closing limit")
    expect ines.send(Server.limits.history(dome)).size == 1
  })
}

test "another engineer is offered no way to change a limit" with scenarios, test_tabs {
  play(() => {
    (_, dome) = dome_with_wind_limit()
    tab = engineer("Tomas").open_tab("/book/{dome}")
    expect tab.is_visible("Only Ines can change these limits.") and not tab.is_visible("Withdraw")
    tab.visit("/book/{dome}/wind")
    expect tab.is_visible("Only Ines can publish this limit.") and not tab.is_visible("Publish")
  })
}

test "Enter in a field keeps trying a limit, until Publish is pressed" with scenarios, test_tabs {
  play(() => {
    Observatory { marta, ines, dome, .. } = observatory_at_ten()
    log_reading(marta, 6, 60, at: "21:35")
    log_reading(marta, 22, 60)
    (desk, tab) = (marta.open_tab("/"), ines.open_tab("/book/{dome}/wind"))
    tab.type("Close at", "25")
    tab.press_in(each("Close at", "Reopen below", "After a wait of"), "enter")
    wait(5s)
    expect tab.address() == "/book/{dome}/wind" and tab.value("Close at") == "25"
    expect totals(tab) == "20 min, 20 min as published, 0, 1 as published, No change, over 1 night"
    expect ines.send(Server.limits.history(dome)).size == 1
    expect banner(desk)[0] == "Closed by the weather"

    tab.click("Publish")
    wait(5s)
    expect banner(desk)[0] == "Clear to open"
  })
}

test "no key in any field changes a limit, and Publish works without a pointer"
    with scenarios, test_tabs {
  set_time_limit(2m)
  play(() => {
    (ines, dome) = dome_with_wind_limit()
    tab = ines.open_tab("/book/{dome}/{each("wind", "humidity")}")
    type_limit(tab, "25", "20", "5")
    tab.type("Reason", "It has been braced.")
    for field in ["Close at", "Reopen below", "After a wait of", "Reason", "Nights to try"] {
      for key in [
        "enter", "shift+enter", "ctrl+enter", "alt+enter", "meta+enter", "escape", "tab",
      ] {
        tab.press_in(field, key)
        expect ines.send(Server.limits.history(dome)).size == 1
      }
    }

    // A phone's Go key needs no key event, and presses a form's submit button if it has one.
    expect tab.count(css("form button:not([type=button])")) == 0
    expect ["Close at", "Reopen below", "After a wait of"].map(it => tab.value(it))
      == ["25", "20", "5"]
    tab.press_in("Publish", each("enter", "space"))
    expect ines.send(Server.limits.history(dome)).size == 2
  })
}
