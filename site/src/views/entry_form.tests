import test_tabs { BrowserTab, css, open_blank_tab, open_tab, wait }
import time
import ../pages { draft_entry, figures, open_with }
import ../rules/fixtures { quiet_comet }

with test_tabs

fn latest(tab: BrowserTab) -> Text { tab.texts(css(".reading"))[0] }

test "a comparison becomes a magnitude, and is still there after a reload" {
  tab = open_with(quiet_comet().diary)
  draft_entry(tab, "2020-02-12", "A", "C", 4)
  tab.type("Instrument", "Binoculars")
  tab.type("Sky", "Moonlit")
  tab.type("Notes", "A short tail")
  expect tab.texts(css("output")) == ["7.80"]
  tab.click("Save")
  expect tab.is_visible("Saved Feb 12, 2020 as 7.80.")

  tab.reload()
  expect tab.texts(css("tbody tr:first-child td"))[..5]
    == ["Feb 12, 2020", "7.80", "A (4) comet (6) C A short tail", "Binoculars", "Moonlit"]
}

test "a new star needs its magnitude, and is known from then on" {
  tab = open_with(quiet_comet().diary)
  draft_entry(tab, "2020-02-12", "B", "HD 1", 5)
  tab.click("Save")
  expect tab.is_visible("HD 1 is new to this diary, so give its magnitude.")
  tab.type("Fainter star’s magnitude", "8.5")
  tab.click("Save")
  expect latest(tab) == "8.25"

  draft_entry(tab, "2020-02-13", "hd 1", "B", 5)
  expect tab.value("Brighter star’s magnitude") == "8.50"
  expect tab.has_text(css("dialog"), "These stars look swapped.")
}

test "a miss is saved as a limit, even if a comparison was begun" {
  tab = open_with(quiet_comet().diary)
  before = figures(tab)
  draft_entry(tab, "2020-02-12", "A", "B", 5)
  tab.click("I couldn’t see it")
  tab.type("Faintest star you could see", "A")
  tab.click("Save")
  expect latest(tab) == "fainter than 7.00"
  expect (tab.count(css(".estimate")), tab.count(css(".limit"))) == (12, 1)
  expect figures(tab) == before
}

test "a mistake is explained, and nothing is saved" {
  (night, fainter, message) = each(
    ("", "B", "Give the night’s date."),
    ("2999-01-01", "B", "That night hasn’t come yet."),
    ("2020-02-12", "", "Name each star that you compared with."),
    ("2020-02-12", "a", "Choose two different stars."),
  )
  tab = open_with(quiet_comet().diary)
  draft_entry(tab, night, "A", fainter, 5)
  tab.click("Save")
  expect tab.texts(css("dialog [role=alert]")) == [message]
  tab.click("Cancel")
  expect tab.is_disabled("Undo")

  tab.click("Log a night")
  expect tab.value("Brighter star") == ""
}

test "after midnight, the form offers the evening before" {
  // The test's clock says 09:00 UTC, which is early morning in Chile and evening in Japan.
  (zone, days_back) = each(("America/Santiago", 1), ("Asia/Tokyo", 0))
  tab = open_blank_tab()
  tab.set_time_zone(zone)
  tab.visit("/")
  tab.click("Log a night")
  expect time.Date.parse(tab.value("Evening of")) == time.date(Clock.now()).plus_days(-days_back)
}

test "today's date is refused until 15:00 on the observer's clock, even when the clocks change" {
  // New York's clocks go forward on the second of these days, and back on the third.
  (zone, today, turnover) = each(
    ("Asia/Tokyo", "2027-03-03", "2027-03-03T06:00:00Z"),
    ("America/New_York", "2027-03-14", "2027-03-14T19:00:00Z"),
    ("America/New_York", "2027-11-07", "2027-11-07T20:00:00Z"),
  )
  tab = open_with(quiet_comet().diary, zone: zone)
  wait((time.parse(turnover) else panic("that's not a time")) - 1m - Clock.now())
  tab.click("Log a night")
  expect time.Date.parse(tab.value("Evening of"))?.plus_days(1) == time.Date.parse(today)
  tab.click("Cancel")

  draft_entry(tab, today, "A", "B", 5)
  tab.click("Save")
  expect tab.texts(css("dialog [role=alert]"))
    == ["That night hasn’t come yet. After midnight, give the date of the evening before."]
  wait(1m + 1s)
  tab.click("Save")
  expect latest(tab) == "7.50"
  tab.click("Log a night")
  expect tab.value("Evening of") == today
}

test "last night, written up after lunch, can't be given today's date" {
  tab = open_with(quiet_comet().diary, zone: "Asia/Tokyo")
  wait((time.parse("2027-03-03T12:30:00+09:00") else panic("that's not a time")) - Clock.now())
  tab.click("Log a night")
  expect tab.value("Evening of") == "2027-03-02"
  tab.click("Cancel")

  draft_entry(tab, "2027-03-03", "A", "B", 5)
  tab.click("Save")
  expect tab.has_text(css("dialog [role=alert]"), "That night hasn’t come yet.")
}

test "an entry can be corrected or deleted, and each can be undone" {
  tab = open_with(quiet_comet().diary)
  tab.click("Edit Feb 10, 2020, Reflector")
  tab.type("Tenths from the brighter star", "10")
  tab.click("Save")
  expect latest(tab) == "9.00"

  tab.click("Edit Feb 10, 2020, Reflector")
  tab.click("Delete")
  expect latest(tab) == "7.87"
  for (button, reading) in [("Undo", "9.00"), ("Undo", "8.37"), ("Redo", "9.00")] {
    tab.click(button)
    expect latest(tab) == reading
  }
}

test "two tabs can log at once, and neither can undo the other's work" {
  first = open_with(quiet_comet().diary)
  second = open_tab("/")
  draft_entry(first, "2020-02-12", "A", "B", 9)
  draft_entry(second, "2020-02-13", "B", "C", 1)
  first.click("Save")
  second.click("Save")
  expect first.texts(css(".reading"))[..2] == ["8.10", "7.90"]
  expect first.is_disabled("Undo")
}

test "an entry that another tab has deleted isn't brought back" {
  first = open_with(quiet_comet().diary)
  second = open_tab("/")
  for tab in [first, second] { tab.click("Edit Feb 10, 2020, Reflector") }
  first.click("Delete")
  second.click("Save")
  expect second.has_text(css("dialog [role=alert]"), "has been removed")
}

test "an entry that the browser couldn't keep isn't called saved, and can still be backed up" {
  tab = open_with(quiet_comet().diary)
  tab.set_storage_full(true)
  draft_entry(tab, "2020-02-12", "A", "C", 4)
  tab.click("Save")
  expect tab.is_visible(css(".unsaved")) and not tab.is_visible("Saved Feb 12, 2020 as 7.80.")
  tab.click("Diaries")
  tab.click("Download a backup")
  expect tab.downloads()[0].text().contains("2020-02-12")
}

test "a star that's picked from the list is used, and Escape closes only the list" {
  tab = open_with(quiet_comet().diary)
  draft_entry(tab, "2020-02-12", "A", "Star 1", 0)
  tab.type("Fainter star", "Star 13")
  tab.press("escape")
  expect tab.count(css("dialog")) == 1
  tab.type("Fainter star", "c")
  tab.click(css("[role=option]", showing: "9.00"))
  expect (tab.value("Fainter star"), tab.value("Fainter star’s magnitude")) == ("C", "9.00")
}

test "a magnitude that's out of range is never saved" {
  tab = open_with(quiet_comet().diary)
  draft_entry(tab, "2020-02-12", "A", "HD 1", 5)
  tab.type("Fainter star’s magnitude", each("85", "eight"))
  tab.click("Save")
  expect tab.count(css("dialog")) == 1
  tab.click("Cancel")
  expect tab.is_disabled("Undo")
}

test "a new entry starts with the instrument that was used last" {
  tab = open_with(quiet_comet().diary)
  draft_entry(tab, "2020-02-12", "A", "C", 4)
  tab.click("Save")
  expect tab.is_visible("Feb 12, Reflector")
}
