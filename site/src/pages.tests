// Helpers for the page tests.
import csv
import json
import test_tabs { BrowserTab, css, open_blank_tab, role }
import ./rules/diary { Diary }

pub fn open_with(diary: Diary, zone: Str? = none, width: Int? = none) -> BrowserTab {
  tab = open_blank_tab()
  if width is some(pixels) { tab.resize(pixels, 800) }
  if zone is some(name) { tab.set_time_zone(name) }
  tab.store(:local, "comet-diaries", `{"last_opened":1,"diaries":[[1,` + json.encode(diary) + "]]}")
  tab.visit("/")
  tab
}

pub fn restore(tab: BrowserTab, contents: [u8]) {
  tab.click("Diaries")
  tab.click("Open a backup…")
  tab.add_file("backup.json", "application/json", contents)
  tab.drop_files(css(".drop-zone"), ["backup.json"])
}

// The rows of the log's CSV, with its heading first.
pub fn spreadsheet(tab: BrowserTab) -> List<List<Text>> {
  tab.click("Diaries")
  tab.click("Download the log as CSV")
  csv.rows((tab.downloads().last() else panic("nothing was downloaded")).text(), ',')
}

// The rows under Stretches, as their dates, note, good nights, H and n.
pub fn listed_stretches(tab: BrowserTab) -> List<Text> {
  tab.click(role(:tab, "Stretches"))
  tab.texts(css("tbody td:nth-child(-n+5)")).chunks(5).map(cells => cells.join("|"))
}

// Opens the form for a new break, and gives it a date.
pub fn draft_break(tab: BrowserTab, date: Str) {
  tab.click(role(:tab, "Stretches"))
  tab.click(css(".records button", text: "Add a break"))
  tab.type("Evening of", date)
}
