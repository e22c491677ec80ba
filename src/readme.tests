// Follows "A first reopening time" in README.md, so change the two together.
import test_tabs { open_tab }
import server/scenarios { wait }
import ./helpers/screens { banner, sign_in_by_form, type_limit, type_reading }
import ./main { play }

test "the README's example goes from an empty book to a reopening time" with scenarios, test_tabs {
  play(() => {
    wait(16h)
    tab = open_tab("/")
    sign_in_by_form(tab, "admin", "a-password")
    expect banner(tab)[0] == "No verdict yet"

    tab.click("The book")
    tab.click("Add equipment")
    tab.type("Name", "Dome")
    tab.click("Add to the book")

    tab.click("Set a wind limit")
    type_limit(tab, "15", "12", "20")
    tab.type("Reason", "The shutter shakes.")
    tab.click("Publish")

    tab.click("Tonight")
    tab.click("Dome")
    expect banner(tab)[0] == "Closed: a reading is missing"

    type_reading(tab, "16", "60")
    expect banner(tab)[0] == "Closed by the weather" and tab.is_visible("The shutter shakes.")

    type_reading(tab, "8", "60")
    expect banner(tab)[..2]
      == ["Closed until 22:20", "That's in 20 min, if wind stays below 12 m/s."]
    wait(20m + 2s)
    expect banner(tab)[0] == "Clear to open"
  })
}
