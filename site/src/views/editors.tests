import test_tabs { BrowserTab, css, open_tab, role }
import ../pages { open_with, quiet_comet }

with test_tabs

fn click_if_offered(tab: BrowserTab, button: Str) {
  if tab.is_visible(button) and tab.is_enabled(button) { tab.click(button) }
}

fn log_night(tab: BrowserTab, night: Str, tenths: Int) {
  tab.click("Log a night")
  tab.type("Evening of", night)
  tab.type("Brighter star", "A")
  tab.type("Fainter star", "C")
  tab.type("Tenths from the brighter star", "{tenths}")
  tab.click("Save")
}

test "a form that was left open doesn't erase the note that another tab has added" {
  first = open_with(quiet_comet().diary)
  second = open_tab("/")
  for tab in [first, second] { tab.click("Edit Feb 10, 2020, Reflector") }
  second.type("Notes", "A second tail")
  second.click("Save")
  first.type("Sky", "Moonlit")
  click_if_offered(first, "Save")
  expect second.texts(css(".note")) == ["A second tail"]
}

test "a form for an entry that was undone doesn't replace or delete the next one that's logged" {
  first = open_with(quiet_comet().diary)
  second = open_tab("/")
  log_night(second, "2020-02-12", 1)
  first.click("Edit Feb 12, 2020, Reflector")
  second.click("Undo")
  log_night(second, "2020-02-20", 9)
  click_if_offered(first, each("Save", "Delete"))
  expect second.texts(css(".reading"))[..2] == ["8.80", "8.37"]
}

// Each form that's filled in from the diary, with a field of it and two things to type there.
table Form   | place: Str    | opener: Str                    | field: Str           | mine: Str           | theirs: Str {
  entry      | "Log"         | "Edit Feb 10, 2020, Reflector" | "Notes"              | "Mine"              | "Theirs"
  star       | "Stars"       | "Correct A"                    | "Its magnitude"      | "6.11"              | "6.22"
  instrument | "Instruments" | "Edit Binoculars"              | "Its reach"          | "9.11"              | "9.22"
  distances  | "Distances"   | "Edit the table"               | "Table of distances" | "2020-01-01 1.11 1" | "2020-01-01 1.22 1"
  rename     | "Diaries"     | "Rename the comet…"            | "The comet’s name"   | "Mine"              | "Theirs"
}

fn Form.open(self, tab: BrowserTab) {
  if self == :rename { tab.click(@place) } else { tab.click(role(:tab, @place)) }
  tab.click(@opener)
}

fn Form.saved_value(self, tab: BrowserTab) -> Text {
  @open(tab)
  found = tab.value(@field)
  tab.click("Cancel")
  found
}

test "no form saves over what another tab has written, or is held up by a change elsewhere" {
  set_time_limit(120s)
  (mine, theirs) = (each(Form.all), each(Form.all))
  first = open_with(quiet_comet().diary)
  second = open_tab("/")
  mine.open(first)
  first.type(mine.field, mine.mine)

  theirs.open(second)
  second.type(theirs.field, theirs.theirs)
  second.click("Save")
  written = theirs.saved_value(second)
  before = mine.saved_value(second)

  click_if_offered(first, "Save")
  expect theirs.saved_value(second) == written
  if mine == theirs {
    expect first.has_text(css("dialog [role=alert]"), "another tab")
    expect first.value(mine.field) == mine.mine
  } else {
    expect mine.saved_value(second) != before
  }
}
