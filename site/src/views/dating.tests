import test_tabs { BrowserTab, css, open_tab, wait }
import ../pages {
  PerFigure, figures, give_date, give_stars, in_ut, log_night, open_with, spreadsheet, verdicts,
}
import ../rules/fixtures { every_fifth_night, six_quiet_nights, with_one_time }

with test_tabs

const last_row = "Edit Jan 26, 2025, Binoculars"
const timed_row = "Edit Jan 31, 2025, Binoculars"

fn open_quiet(zone: Str = "Asia/Tokyo") -> BrowserTab {
  open_with(every_fifth_night(six_quiet_nights).diary, zone: zone)
}

// Logs just this magnitude, against a star that's made for it.
fn log_estimate(tab: BrowserTab, when: Str, magnitude: Str) {
  log_night(tab, when, "HD {magnitude}", "Star 3", 0, magnitudes: [magnitude])
}

// Each row of the CSV from the sixth, as its night, magnitude and UT.
fn last_rows(tab: BrowserTab) -> List<Text> {
  spreadsheet(tab)[6..].map(row => "{row[0]}|{row[1]}|{row[9]}")
}

fn typed_ut(tab: BrowserTab) -> Text { "{tab.value("UT date")} {tab.value("UT time")}" }

fn wait_until(moment: Str) {
  wait((time.parse(moment) else panic("that's not a time")) - Clock.now())
}

test "an estimate in UT is shown as typed and counts like any other, and the next opens in UT" {
  tab = open_quiet()
  log_estimate(tab, "2025-01-31 14:52", "9.9")
  expect tab.is_visible("Saved Jan 31, 2025 as 9.90.")
  expect tab.texts(css(".ut")) == ["Jan 31, 2025, 14:52 UT"]
  expect last_rows(tab) == ["2025-01-26|10.00|", "2025-01-31|9.90|2025 01 31.62"]
  expect figures(tab) == PerFigure { latest: "9.90", h: "6.1", n: "3.8", until: "Sep 2, 2025" }

  wait_until("2027-03-03T22:07:30Z")
  tab.click("Log a night")
  expect typed_ut(tab) == "2027-03-03 22:07" and not tab.is_visible("Evening of")
  tab.press("escape")
  expect tab.count(css("dialog")) == 0
}

test "a miss takes a time too" {
  tab = open_quiet()
  tab.click("Log a night")
  give_date(tab, "2025-01-31 13:00")
  tab.click("I couldn’t see it")
  tab.type("Faintest star you could see", "A")
  tab.click("Save")
  expect last_rows(tab)[1..] == ["2025-01-31||2025 01 31.54"]
}

test "a new form follows the last entry that was added, and not the latest or the last edited" {
  tab = open_quiet()
  log_estimate(tab, "2025-01-31 13:00", "9.8")
  log_estimate(tab, "2025-01-31 11:00", "9.9")
  log_estimate(tab, "2025-01-31", "10.0")
  expect last_rows(tab)[1..]
    == ["2025-01-31|10.00|", "2025-01-31|9.90|2025 01 31.46", "2025-01-31|9.80|2025 01 31.54"]
  expect tab.texts(css(".reading"))[..3] == ["9.80", "9.90", "10.00"]
    and figures(tab).latest == "9.80"

  tab.click(last_row)
  give_date(tab, "2025-01-26 12:00")
  tab.click("Save")
  tab.click("Log a night")
  expect tab.is_visible("Evening of") and not tab.is_visible("UT time")
}

test "UT offers the present minute, and refuses the next or a missing part with no change" {
  tab = open_quiet()
  before = tab.stored(:local, "comet-diaries")
  tab.click("Log a night")
  give_stars(tab, "HD 9.9", "Star 3", 0, magnitudes: ["9.9"])
  wait_until("2027-03-03T12:00:30Z")
  tab.click(in_ut)
  expect typed_ut(tab) == "2027-03-03 12:00"

  for (when, reason) in [
    ("2027-03-03 12:01", "That time hasn’t come yet. Give it in UT, and not by your own clock."),
    ("2027-03-03 ", "Give the time in UT."),
    (" 12:00", "Give the date in UT."),
  ] {
    give_date(tab, when)
    tab.click("Save")
    expect tab.texts(css("dialog [role=alert]")) == [reason]
    expect tab.stored(:local, "comet-diaries") == before
  }

  for _ in 0..2 { tab.click(in_ut) }
  tab.click("Save")
  expect last_rows(tab)[1..] == ["2027-03-03|9.90|2027 03 03.50"]
}

test "an old entry is given a time, keeps it through an edit, and loses it, which Undo reverses" {
  tab = open_quiet()
  tab.click(last_row)
  tab.click(in_ut)
  expect typed_ut(tab) == "2025-01-26 "
  tab.type("UT time", "12:00")
  tab.click("Save")
  expect figures(tab) == PerFigure { latest: "10.00", h: "6.1", n: "3.9", until: "Sep 1, 2025" }

  tab.click(last_row)
  tab.type("Notes", "A short tail")
  tab.click("Save")
  expect last_rows(tab) == ["2025-01-26|10.00|2025 01 26.50"]

  tab.click(last_row)
  tab.click(in_ut)
  expect tab.value("Evening of") == "2025-01-26"
  tab.click("Save")
  expect last_rows(tab) == ["2025-01-26|10.00|"]
  tab.click("Undo")
  expect last_rows(tab) == ["2025-01-26|10.00|2025 01 26.50"]
}

test "two bright estimates of one night never confirm an outburst, whichever midnight parts them" {
  (zone, first, second) = each(
    ("Asia/Tokyo", "2025-01-31 14:30", "2025-01-31 19:00"),
    ("Europe/Madrid", "2025-01-31 22:30", "2025-02-01 03:00"),
    ("America/Denver", "2025-01-31", "2025-02-01 04:00"),
  )
  tab = open_quiet(zone: zone)
  log_estimate(tab, first, "8.0")
  log_estimate(tab, second, "8.1")
  expect tab.texts(css(".standing"))[..2] == ["Unconfirmed", "Unconfirmed"]
  expect last_rows(tab)[1..].map(row => row[..10]) == ["2025-01-31", "2025-01-31"]
}

test "a time's night goes by the clock as it was then, in summer or winter, and in any year" {
  tab = open_quiet(zone: "America/New_York")
  tab.click("Log a night")
  for (when, evening) in [
    ("2025-07-10 19:30", "Jul 10, 2025"),
    ("2025-01-10 19:30", "Jan 9, 2025"),
    ("1000-01-01 00:00", "Dec 31, 999"),
    ("9999-12-31 23:59", "Dec 31, 9999"),
  ] {
    give_date(tab, when)
    expect tab.texts(css(".counted")) == ["It counts for the evening of {evening}."]
  }

  // A date field takes a year like this to be half typed.
  give_date(tab, "0002-01-01 00:00")
  expect (tab.count(css(".counted")), tab.count(css("input:invalid"))) == (0, 1)
}

test "a time that's changed across a change of the clocks goes by each one's own offset" {
  // The first is 14:30 in winter time, and would be 15:30 in the summer time of the second.
  tab = open_quiet(zone: "America/New_York")
  log_estimate(tab, "2025-03-08 19:30", "9.9")
  tab.click("Edit Mar 7, 2025, Binoculars")
  give_date(tab, "2025-03-09 08:00")
  tab.click("Save")
  expect last_rows(tab)[1..] == ["2025-03-08|9.90|2025 03 09.33"]
}

test "a time that's changed can move its entry, which stays there when the time is taken away" {
  tab = open_with(with_one_time().diary, zone: "Asia/Tokyo")
  tab.click(timed_row)
  give_date(tab, "2025-02-03 00:30")
  expect tab.texts(css(".counted")) == [
    "By this device’s clock, that moves it from the evening of Jan 31, 2025 to that of Feb 2, 2025.",
  ]
  tab.click("Save")
  expect tab.is_visible("Saved Feb 2, 2025 as 9.90.")
  expect last_rows(tab)[1..] == ["2025-02-02|9.90|2025 02 03.02"]

  tab.click("Edit Feb 2, 2025, Binoculars")
  tab.click(in_ut)
  tab.click("Save")
  expect last_rows(tab)[1..] == ["2025-02-02|9.90|"]
}

test "on another clock, neither a note nor a small correction moves an entry to another night" {
  (field, typed, reported) = each(("Notes", "A tail", "31.62"), ("UT time", "14:25", "31.60"))
  tab = open_with(with_one_time().diary, zone: "America/Los_Angeles")
  tab.click(timed_row)
  expect typed_ut(tab) == "2025-01-31 14:52"
  tab.type(field, typed)
  tab.click("Save")
  expect last_rows(tab)[1..] == ["2025-01-31|9.90|2025 01 {reported}"]
}

test "Escape asks just while the time differs from when the form opened" {
  tab = open_with(with_one_time().diary, zone: "Asia/Tokyo")
  tab.click(timed_row)
  for when in ["2025-01-31 14:53", "2025-01-30 14:52", "2025-01-31 ", "2025-01-31"] {
    give_date(tab, when)
    tab.press("escape")
    tab.click("Keep editing")
    expect not tab.is_checked(in_ut) or typed_ut(tab) == when
  }

  tab.click(in_ut)
  expect typed_ut(tab) == "2025-01-31 14:52"
  tab.press("escape")
  expect tab.count(css("dialog")) == 0
}

test "a time that's only half typed is never saved, and outlasts a click elsewhere" {
  tab = open_with(with_one_time().diary, zone: "Asia/Tokyo")
  tab.click(timed_row)
  tab.press_in("UT time", "backspace")
  tab.click("Save")
  tab.press("escape")
  tab.click("Keep editing")

  // The hour was cleared, and the minutes and PM should still be there.
  tab.press_in("UT time", "3")
  tab.click("Save")
  expect tab.texts(css(".ut")) == ["Jan 31, 2025, 15:52 UT"]
}

test "a form that was left open doesn't erase the time that another tab has given" {
  first = open_with(with_one_time().diary)
  second = open_tab("/")
  for tab in [first, second] { tab.click(timed_row) }
  second.type("UT time", "14:53")
  second.click("Save")
  expect first.is_disabled("Save") and first.has_text(css("dialog [role=alert]"), "another tab")
}

test "on a clock that's set to UT, one night that gets two dates doesn't confirm itself" {
  tab = open_quiet(zone: "UTC")
  log_estimate(tab, "2025-01-31 14:30", "8.0")
  log_estimate(tab, "2025-01-31 15:30", "8.0")
  expect verdicts(tab) == [("Jan 30 – Jan 31, 2025", "Needs another night")]
  expect tab.count(css(".findings .alert, .caveat")) == 0
  expect figures(tab) == PerFigure { latest: "8.00", h: "6.1", n: "3.9", until: "Sep 1, 2025" }
  expect last_rows(tab)[1..] == ["2025-01-30|8.00|2025 01 31.60", "2025-01-31|8.00|2025 01 31.65"]

  log_estimate(tab, "2025-02-02 14:30", "8.0")
  expect verdicts(tab) == [("Jan 30 – Feb 1, 2025", "Confirmed outburst")]
}

test "two dates confirm each other from 12 hours apart, or if one has no time" {
  (first, verdict) = each(
    ("2025-01-31 03:31", "Needs another night"),
    ("2025-01-31 03:30", "Confirmed outburst"),
    ("2025-01-30", "Confirmed outburst"),
  )
  tab = open_quiet(zone: "UTC")
  log_estimate(tab, first, "8.0")
  log_estimate(tab, "2025-01-31 15:30", "8.0")
  expect verdicts(tab) == [("Jan 30 – Jan 31, 2025", verdict)]
}
