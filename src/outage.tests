// What the screens say of the weather now, once they've lost the server.
import test_server { every_time }
import test_tabs { BrowserTab, css }
import server/scenarios { becomes_true, consistently, kill, main_host, start, wait }
import ./helpers/acts { log_reading }
import ./helpers/scenes { Observatory, observatory }
import ./helpers/screens { sign_in_by_form, type_reading }
import ./main { play }

type Outage = offline | unanswered | frozen | crashed
type Pastime = watching | logging | ticking | in_another_tab

fn Outage.begin(self, tab: BrowserTab) {
  match self {
    :offline => tab.set_network(:offline)
    :unanswered => tab.set_network(:lost_reply(every_time), only: "/_calls/")
    :frozen => main_host().pause(90s)
    :crashed => kill()
  }
}

fn Outage.end(self, tab: BrowserTab) {
  match self {
    :offline | :unanswered => tab.set_network(:ok)
    :frozen => wait(30s)
    :crashed => start([])
  }
}

// A test can't tell two notices' buttons apart.
fn dismiss_a_lone_notice(tab: BrowserTab) {
  if tab.count("Dismiss") == 1 { tab.click("Dismiss") }
}

test "whatever the outage and whatever the operator does, the verdict goes until it's over"
    with scenarios, test_tabs {
  set_time_limit(5m)
  play(() => {
    marta = observatory().marta
    log_reading(marta, 5, at: "05:10")
    log_reading(marta, 5, at: "05:39")
    tab = marta.open_tab("/")
    outage: Outage = each(:unanswered, :offline, :frozen, :crashed)
    pastime: Pastime = each(:logging, :watching, :ticking, :in_another_tab)
    outage.begin(tab)
    match pastime {
      :watching => {}
      :logging => type_reading(tab, "6", "40")
      :ticking => tab.click("Mirror")
      :in_another_tab => tab.hide()
    }

    wait(1m)
    if pastime is :in_another_tab { tab.show() }
    dismiss_a_lone_notice(tab)
    expect tab.texts(css(".verdict h2, .applied, #reading dd"))
      == ["No verdict: the server is out of reach"]

    outage.end(tab)
    expect becomes_true(1m, () => tab.is_visible("Clear to open"))
  })
}

test "whatever the outage, a trial stops saying what its limit would do right now"
    with scenarios, test_tabs {
  set_time_limit(2m)
  play(() => {
    Observatory { marta, ines, dome, .. } = observatory()
    log_reading(marta, 5, at: "05:39")
    tab = ines.open_tab("/book/{dome}/wind")
    outage: Outage = each(:unanswered, :offline, :frozen, :crashed)
    outage.begin(tab)
    wait(1m)
    dismiss_a_lone_notice(tab)
    expect tab.texts(css(".right-now")) == ["Right now the server is out of reach."]

    outage.end(tab)
    expect becomes_true(1m, () => tab.is_visible("Right now it would be met."))
  })
}

test "going Back in an outage doesn't bring an old verdict with it" with scenarios, test_tabs {
  set_time_limit(2m)
  play(() => {
    marta = observatory().marta
    log_reading(marta, 5, at: "05:39")
    tab = marta.open_tab("/")
    tab.click("The book")
    outage: Outage = each(:unanswered, :offline, :frozen, :crashed)
    outage.begin(tab)
    wait(1m)
    dismiss_a_lone_notice(tab)
    tab.back()
    expect consistently(5s, () => not tab.is_visible("Clear to open"))

    outage.end(tab)
    expect becomes_true(1m, () => tab.is_visible("Clear to open"))
  })
}

test "with no outage, the verdict stays" with scenarios, test_tabs {
  play(() => {
    marta = observatory().marta
    log_reading(marta, 5, at: "05:39")
    tab = marta.open_tab("/")
    expect consistently(2m, () => tab.is_visible("Clear to open"))
  })
}

test "a reading that's half typed outlasts an outage" with scenarios, test_tabs {
  set_time_limit(2m)
  play(() => {
    tab = observatory().marta.open_tab("/")
    tab.type("Wind", "20")
    outage: Outage = each(:unanswered, :offline, :frozen, :crashed)
    outage.begin(tab)
    wait(1m)
    outage.end(tab)
    expect becomes_true(1m, () => tab.is_visible("Closed: a reading is missing"))
    expect tab.value("Wind") == "20"
  })
}

test "a reading that's half typed outlasts the end of the session" with scenarios, test_tabs {
  play(() => {
    marta = observatory().marta
    tab = marta.open_tab("/")
    tab.type("Wind", "20")
    _ = marta.post("/_calls/sign_out", "\{}")
    wait(10s)
    sign_in_by_form(tab, "marta", "a-password")
    wait(5s)
    expect tab.value("Wind") == "20"
  })
}
