// Filling in the page's forms, and reading back what it shows.
import test_tabs { BrowserTab, css }

// ## Typing

pub fn sign_in_by_form(tab: BrowserTab, name: Str, password: Str) {
  tab.type("Email", "{name}@example.com")
  tab.type("Password", password)
  tab.click("Sign in")
}

pub fn type_reading(tab: BrowserTab, wind: Str, humidity: Str) {
  tab.type("Wind", wind)
  tab.type("Humidity", humidity)
  tab.click("Log reading")
}

pub fn correct_by_form(tab: BrowserTab, at: Str, wind: Str, humidity: Str) {
  tab.click("Correct the {at} reading")
  tab.type("Correct wind", wind)
  tab.type("Correct humidity", humidity)
  tab.type("What was wrong", "A slip.")
  tab.click("Save correction")
}

pub fn type_limit(tab: BrowserTab, close_at: Str, reopen_below: Str, wait_minutes: Str) {
  tab.type("Close at", close_at)
  tab.type("Reopen below", reopen_below)
  tab.type("After a wait of", wait_minutes)
}

// ## Reading

pub fn banner(tab: BrowserTab) -> List<Text> { tab.texts(css(".verdict h2, .verdict p")) }

pub fn loss_rows(tab: BrowserTab) -> List<Text> {
  tab.texts(css(".losses tbody td")).chunks(4).map(it => it.join("|"))
}

pub fn totals(tab: BrowserTab) -> Text { tab.texts(css(".stats dd")).join(", ") }

// The totals for one night. Each pair is as tried, and then as published.
pub fn night_totals(closed: (Str, Str), closures: (Int, Int), gain: Str) -> Text {
  "{closed.0}, {closed.1} as published, {closures.0}, {closures.1} as published, {gain}"
    + ", over 1 night"
}
