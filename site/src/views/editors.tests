import test_tabs { BrowserTab, css, open_tab, role }
import ../pages { open_with, quiet_comet }

with test_tabs

fn click_if_offered(tab: BrowserTab, button: Str) {
  if tab.is_visible(button) and tab.is_enabled(button) { tab.click(button) }
}

fn log_night(tab: BrowserTab, night: Str, tenths: Int) {
  tab.click("Log a night")
  tab.type("Evening of", night)
  tab.type("Brighter star", "A")
  tab.type("Fainter star", "C")
  tab.type("Tenths from the brighter star", "{tenths}")
  tab.click("Save")
}

test "a form that was left open doesn't erase the note that another tab has added" {
  first = open_with(quiet_comet().diary)
  second = open_tab("/")
  for tab in [first, second] { tab.click("Edit Feb 10, 2020, Reflector") }
  second.type("Notes", "A second tail")
  second.click("Save")
  first.type("Sky", "Moonlit")
  first.press_in("Notes", "enter")
  click_if_offered(first, "Save")
  expect second.texts(css(".note")) == ["A second tail"]
}

test "a form for an entry that was undone doesn't replace or delete the next one that's logged" {
  first = open_with(quiet_comet().diary)
  second = open_tab("/")
  log_night(second, "2020-02-12", 1)
  first.click("Edit Feb 12, 2020, Reflector")
  second.click("Undo")
  log_night(second, "2020-02-20", 9)
  click_if_offered(first, each("Save", "Delete"))
  expect second.texts(css(".reading"))[..2] == ["8.80", "8.37"]
}

// Each form that's filled in from the diary, and a field of it.
table Form   | place: Str    | opener: Str                    | field: Str {
  entry      | "Log"         | "Edit Feb 10, 2020, Reflector" | "Notes"
  star       | "Stars"       | "Correct A"                    | "Its magnitude"
  instrument | "Instruments" | "Edit Binoculars"              | "Its reach"
  distances  | "Distances"   | "Edit the table"               | "Table of distances"
  rename     | "Diaries"     | "Rename the comet…"            | "The comet’s name"
}

type Writer = first | second

// A number that any of the fields can take, and that's nowhere else in the diary.
fn Form.mark(self, writer: Writer) -> Text { "{15 + Int(writer)}.{Int(self)}7" }

fn Form.fill(self, tab: BrowserTab, writer: Writer) {
  if self == :rename { tab.click(@place) } else { tab.click(role(:tab, @place)) }
  tab.click(@opener)
  tab.type(@field, if self == :distances { "2020-01-01 {@mark(writer)} 16" } else { @mark(writer) })
}

fn Form.is_saved(self, tab: BrowserTab, writer: Writer) -> Bool {
  tab.stored(:local, "comet-diaries")?.contains(@mark(writer)) == true
}

test "no form saves over what another tab has written, or is held up by a change elsewhere" {
  set_time_limit(120s)
  (mine, is_contested) = (each(Form.all), each(true, false))
  first = open_with(quiet_comet().diary)
  second = open_tab("/")
  mine.fill(first, :first)

  theirs = Form.all.filter(form => (form == mine) == is_contested)
  for form in theirs {
    form.fill(second, :second)
    second.click("Save")
  }

  click_if_offered(first, "Save")
  expect theirs.all(form => form.is_saved(first, :second))
  expect mine.is_saved(first, :first) == not is_contested
  if is_contested {
    expect first.has_text(css("dialog [role=alert]"), "another tab")
    expect first.value(mine.field).contains(mine.mark(:first))
  }
}

const question = "Discard what you’ve typed?"

test "Escape asks before it throws away a half-written night" {
  tab = open_with(quiet_comet().diary)
  tab.click("Log a night")
  tab.type("Notes", "A short tail")
  tab.press("escape")
  expect tab.is_visible(question)
  tab.click("Keep editing")
  expect tab.value("Notes") == "A short tail" and not tab.is_visible(question)

  tab.press("escape")
  tab.click("Discard")
  expect tab.count(css("dialog")) == 0 and tab.is_disabled("Undo")
}
