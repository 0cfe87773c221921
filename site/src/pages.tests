// Helpers for the page tests.
import csv
import json
import test_tabs { BrowserTab, css, open_blank_tab, role }
import ./rules/diary { Diary }

pub fn open_with(diary: Diary, zone: Str? = none, width: Int? = none) -> BrowserTab {
  tab = open_blank_tab()
  if width is some(pixels) { tab.resize(pixels, 800) }
  if zone is some(name) { tab.set_time_zone(name) }
  tab.store(:local, "comet-diaries", `{"last_opened":1,"diaries":[[1,` + json.encode(diary) + "]]}")
  tab.visit("/")
  tab
}

pub fn restore(tab: BrowserTab, contents: [u8]) {
  tab.click("Diaries")
  tab.click("Open a backup…")
  tab.add_file("backup.json", "application/json", contents)
  tab.drop_files(css(".drop-zone"), ["backup.json"])
}

// The rows of the log's CSV, with its heading first.
pub fn spreadsheet(tab: BrowserTab) -> List<List<Text>> {
  tab.click("Diaries")
  tab.click("Download the log as CSV")
  csv.rows((tab.downloads().last() else panic("nothing was downloaded")).text(), ',')
}

// The rows under Stretches, as their dates, note, good nights, H and n.
pub fn listed_stretches(tab: BrowserTab) -> List<Text> {
  tab.click(role(:tab, "Stretches"))
  tab.texts(css("tbody td:nth-child(-n+5)")).chunks(5).map(cells => cells.join("|"))
}

// Opens the form for a new break, and gives it a date.
pub fn draft_break(tab: BrowserTab, date: Str) {
  tab.click(role(:tab, "Stretches"))
  tab.click(css(".records button", text: "Add a break"))
  tab.type("Evening of", date)
}

pub const in_ut = "Give the time, in UT"

// `when` is an evening, as 2025-01-31, or a time in UT, as 2025-01-31 14:52.
pub fn give_date(tab: BrowserTab, when: Str) {
  (date, of_day) = when.cut(' ')
  if tab.is_checked(in_ut) == (of_day is none) { tab.click(in_ut) }
  tab.type(if of_day is none { "Evening of" } else { "UT date" }, date)
  if of_day is some(typed) { tab.type("UT time", typed) }
}

// `magnitudes` are the brighter star's and then the fainter's, for any that's new to the diary.
pub fn give_stars(
  tab: BrowserTab,
  brighter: Str,
  fainter: Str,
  tenths: Int,
  magnitudes: [Str] = [],
) {
  for i, (field, name) in [("Brighter star", brighter), ("Fainter star", fainter)] {
    tab.type(field, name)
    if magnitudes.get(i) is some(magnitude) and tab.is_enabled("{field}’s magnitude") {
      tab.type("{field}’s magnitude", magnitude)
    }
  }

  tab.type("Tenths from the brighter star", "{tenths}")
}

// Opens the form for a new entry and fills it in, but doesn't save it.
pub fn draft_entry(
  tab: BrowserTab,
  when: Str,
  brighter: Str,
  fainter: Str,
  tenths: Int,
  magnitudes: [Str] = [],
) {
  tab.click("Log a night")
  give_date(tab, when)
  give_stars(tab, brighter, fainter, tenths, magnitudes: magnitudes)
}

pub fn log_night(
  tab: BrowserTab,
  when: Str,
  brighter: Str,
  fainter: Str,
  tenths: Int,
  magnitudes: [Str] = [],
) {
  draft_entry(tab, when, brighter, fainter, tenths, magnitudes: magnitudes)
  tab.click("Save")
}

// One item under Outbursts.
pub data Listed { dates: Text, verdict: Text, detail: Text }

// The latest comes first.
pub fn listed_outbursts(tab: BrowserTab) -> List<Listed> {
  tab.texts(css(".episodes strong, .episodes .badge, .episodes p")).chunks(3).map(item => {
    [dates, verdict, detail] = item else panic("an item lacks a part")
    Listed { dates, verdict, detail }
  })
}

// Just their dates and verdicts.
pub fn verdicts(tab: BrowserTab) -> List<(Text, Text)> {
  listed_outbursts(tab).map(it => (it.dates, it.verdict))
}

// Something that's said of each of the four figures above the chart.
pub data PerFigure { latest: Text, h: Text, n: Text, until: Text }

pub fn figures(tab: BrowserTab) -> PerFigure { by_figure(tab, tab.texts(css(".figures .value"))) }

// The line under each figure.
pub fn remarks(tab: BrowserTab) -> PerFigure { by_figure(tab, tab.texts(css(".figures .muted"))) }

fn by_figure(tab: BrowserTab, texts: [Text]) -> PerFigure {
  expect tab.texts(css(".figures dt"))
    == ["Latest estimate", "Own brightness, H", "Response to the Sun, n", "Visible until"]
  [latest, h, n, until] = texts else panic("there are four figures")
  PerFigure { latest, h, n, until }
}
