import test_tabs { BrowserTab, css, open_tab, role }
import ../pages { log_night, open_with }
import ../rules/fixtures { quiet_comet }

with test_tabs

fn click_if_offered(tab: BrowserTab, button: Str) {
  if tab.is_visible(button) and tab.is_enabled(button) { tab.click(button) }
}

test "a form that was left open doesn't erase the note that another tab has added" {
  first = open_with(quiet_comet().diary)
  second = open_tab("/")
  for tab in [first, second] { tab.click("Edit Feb 10, 2020, Reflector") }
  second.type("Notes", "A second tail")
  second.click("Save")
  first.type("Sky", "Moonlit")
  first.press_in("Notes", "enter")
  click_if_offered(first, "Save")
  expect second.texts(css(".note")) == ["A second tail"]
}

test "a form for an entry that was undone doesn't replace or delete the next one that's logged" {
  first = open_with(quiet_comet().diary)
  second = open_tab("/")
  log_night(second, "2020-02-12", "A", "C", 1)
  first.click("Edit Feb 12, 2020, Reflector")
  second.click("Undo")
  log_night(second, "2020-02-20", "A", "C", 9)
  click_if_offered(first, each("Save", "Delete"))
  expect second.texts(css(".reading"))[..2] == ["8.80", "8.37"]
}

// Each form that's filled in from the diary, and a field of it.
table Form   | place: Str    | opener: Str                    | field: Str {
  entry      | "Log"         | "Edit Feb 10, 2020, Reflector" | "Notes"
  star       | "Stars"       | "Correct A"                    | "Its magnitude"
  instrument | "Instruments" | "Edit Binoculars"              | "Its reach"
  distances  | "Distances"   | "Edit the table"               | "Table of distances"
  rename     | "Diaries"     | "Rename the comet…"            | "The comet’s name"
}

type Writer = first | second

// A number that any of the fields can take, and that's nowhere else in the diary.
fn Form.mark(self, writer: Writer) -> Text { "{15 + Int(writer)}.{Int(self)}7" }

fn Form.fill(self, tab: BrowserTab, writer: Writer) {
  if self == :rename { tab.click(@place) } else { tab.click(role(:tab, @place)) }
  tab.click(@opener)
  tab.type(@field, if self == :distances { "2020-01-01 {@mark(writer)} 16" } else { @mark(writer) })
}

fn Form.is_saved(self, tab: BrowserTab, writer: Writer) -> Bool {
  tab.stored(:local, "comet-diaries")?.contains(@mark(writer)) == true
}

test "no form saves over what another tab has written, or is held up by a change elsewhere" {
  set_time_limit(120s)
  (mine, is_contested) = (each(Form.all), each(true, false))
  first = open_with(quiet_comet().diary)
  second = open_tab("/")
  mine.fill(first, :first)

  theirs = Form.all.filter(form => (form == mine) == is_contested)
  for form in theirs {
    form.fill(second, :second)
    second.click("Save")
  }

  click_if_offered(first, "Save")
  expect theirs.all(form => form.is_saved(first, :second))
  expect mine.is_saved(first, :first) == not is_contested
  if is_contested {
    expect first.has_text(css("dialog [role=alert]"), "another tab")
    expect first.value(mine.field).contains(mine.mark(:first))
  }
}

const question = "Discard what you’ve typed?"

test "Escape asks before it throws away a half-written night" {
  tab = open_with(quiet_comet().diary)
  tab.click("Log a night")
  tab.type("Notes", "A short tail")
  tab.press("escape")
  expect tab.is_visible(question)
  tab.click("Keep editing")
  expect tab.value("Notes") == "A short tail" and not tab.is_visible(question)

  tab.press("escape")
  tab.click("Discard")
  expect tab.count(css("dialog")) == 0 and tab.is_disabled("Undo")
}

// Each way into a form.
table Way        | place: Str    | opener: Str {
  new_entry      | "Log"         | "Log a night"
  entry          | "Log"         | "Edit Feb 10, 2020, Reflector"
  star           | "Stars"       | "Correct A"
  new_instrument | "Instruments" | "Add an instrument"
  instrument     | "Instruments" | "Edit Binoculars"
  distances      | "Distances"   | "Edit the table"
  new_break      | "Stretches"   | "Add a break"
  break_on       | "Stretches"   | "Edit the break of Dec 1, 2019"
  activity       | "Stretches"   | "Hold or free n: Since Dec 1, 2019"
  new_diary      | "Diaries"     | "New diary…"
  rename         | "Diaries"     | "Rename the comet…"
}

fn Way.open(self, tab: BrowserTab) {
  if @place == "Diaries" { tab.click(@place) } else { tab.click(role(:tab, @place)) }
  tab.click(@opener)
}

// Each field of a form, and something else to put in it, which needn't be valid.
fn Way.changes(self) -> List<(Text, Text)> {
  match self {
    :new_entry | :entry => [
      ("Evening of", "2020-02-12"),
      ("Evening of", ""),
      ("Sky", "Hazy"),
      ("Brighter star", "HD 1"),
      ("Fainter star", "HD 2"),
      ("Tenths from the brighter star", "7"),
      ("Notes", " "),
    ]
    :star => [("Name", "a"), ("Its magnitude", "7.1"), ("Its magnitude", "seven")]
    :new_instrument | :instrument => [("Name", "Eye"), ("Its reach", "5"), ("Its reach", "85")]
    :distances => [("Table of distances", "2020-01-01 1 1"), ("Table of distances", "2020-01-0")]
    :new_break | :break_on => [("Evening of", "2020-01-20"), ("Note", "Split")]
    :activity => [("Hold n at", "3.5"), ("Hold n at", "35")]
    :new_diary | :rename => [("The comet’s name", "Seki")]
  }
}

test "Escape asks just while a field differs from when its form opened, and loses nothing" {
  set_time_limit(120s)
  way = each(Way.all)
  tab = open_with(quiet_comet().with_break("2019-12-01").diary)
  way.open(tab)
  for (field, typed) in way.changes() {
    at_first = tab.value(field)
    tab.type(field, typed)
    changed = tab.value(field)
    tab.press("escape")
    expect tab.is_visible(question)
    tab.click("Keep editing")
    expect tab.value(field) == changed
    tab.type(field, if field == "Sky" { "Clear" } else { at_first })
  }

  tab.press_in(way.changes()[0].0, "escape")
  expect tab.count(css("dialog")) == 0
}

test "a form closes without asking if it's only been opened, or on Cancel" {
  set_time_limit(120s)
  tab = open_with(quiet_comet().with_break("2019-12-01").diary)
  for way in Way.all {
    way.open(tab)
    tab.press("escape")
    expect tab.count(css("dialog")) == 0

    way.open(tab)
    (field, typed) = way.changes()[0]
    tab.type(field, typed)
    tab.click("Cancel")
    expect tab.count(css("dialog")) == 0
  }
}

test "Escape asks about changes that aren't typed, and magnitudes that can't be read" {
  tab = open_with(quiet_comet().diary)
  change = each(0..4)
  (if change == 0 { Way.distances } else { Way.new_entry }).open(tab)
  match change {
    0 => {
      tab.add_file("ephemeris.csv", "text/csv", "2021-01-01,1.5,0.75".bytes)
      tab.type(css("dialog input[type=file]"), "ephemeris.csv")
    }
    1 => tab.click("I couldn’t see it")
    2 => tab.type("Instrument", "Binoculars")
    else => tab.type("Fainter star’s magnitude", "eight")
  }

  tab.press("escape")
  tab.click("Keep editing")
  expect change != 3 or tab.value("Fainter star’s magnitude") == "eight"
}

test "declining keeps a date that's only half typed" {
  tab = open_with(quiet_comet().diary)
  tab.click("Edit Feb 10, 2020, Reflector")
  tab.press_in("Evening of", "backspace")
  tab.press("escape")
  tab.click("Keep editing")

  // The month was cleared, and the day and the year should still be there.
  tab.press_in("Evening of", "3")
  expect tab.value("Evening of") == "2020-03-10"
  tab.click("Save")
  expect tab.is_visible("Saved Mar 10, 2020 as 8.37.")
}

test "no number of Escapes discards a form" {
  tab = open_with(quiet_comet().diary)
  tab.click("Log a night")
  tab.type("Notes", "A short tail")
  for presses in 1..=6 {
    tab.press("escape")
    expect tab.is_visible(question) == (presses % 2 == 1)
  }

  expect tab.value("Notes") == "A short tail"
}

test "the question goes with its form, if another tab deletes the diary" {
  first = open_with(quiet_comet().diary)
  second = open_tab("/")
  first.click("Log a night")
  first.type("Notes", "A short tail")
  first.press("escape")
  expect first.is_visible(question)
  for button in ["Diaries", "Delete this diary…", "Delete"] { second.click(button) }
  expect first.count(css("dialog")) == 0
}

test "Escape on an open list of stars closes only the list, and the next one asks" {
  tab = open_with(quiet_comet().diary)
  tab.click("Log a night")
  tab.type("Brighter star", "Star")
  expect tab.count(css("[role=option]")) > 0
  tab.press("escape")
  expect (tab.count(css("[role=option]")), tab.count(css("dialog"))) == (0, 1)
  tab.press("escape")
  expect tab.is_visible(question)
}
