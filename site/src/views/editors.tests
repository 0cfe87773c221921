import test_tabs { BrowserTab, css, open_tab }
import ../pages { open_with, quiet_comet }

with test_tabs

fn click_if_offered(tab: BrowserTab, button: Str) {
  if tab.is_visible(button) and tab.is_enabled(button) { tab.click(button) }
}

fn log_night(tab: BrowserTab, night: Str, tenths: Int) {
  tab.click("Log a night")
  tab.type("Evening of", night)
  tab.type("Brighter star", "A")
  tab.type("Fainter star", "C")
  tab.type("Tenths from the brighter star", "{tenths}")
  tab.click("Save")
}

test "a form that was left open doesn't erase the note that another tab has added" {
  first = open_with(quiet_comet().diary)
  second = open_tab("/")
  for tab in [first, second] { tab.click("Edit Feb 10, 2020, Reflector") }
  second.type("Notes", "A second tail")
  second.click("Save")
  first.type("Sky", "Moonlit")
  click_if_offered(first, "Save")
  expect second.texts(css(".note")) == ["A second tail"]
}

test "a form for an entry that was undone doesn't replace or delete the next one that's logged" {
  first = open_with(quiet_comet().diary)
  second = open_tab("/")
  log_night(second, "2020-02-12", 1)
  first.click("Edit Feb 12, 2020, Reflector")
  second.click("Undo")
  log_night(second, "2020-02-20", 9)
  click_if_offered(first, each("Save", "Delete"))
  expect second.texts(css(".reading"))[..2] == ["8.80", "8.37"]
}
