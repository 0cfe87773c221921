import test_tabs { css, open_blank_tab, open_tab }
import ../pages { PerFigure, figures, listed_outbursts, log_night, open_with }
import ../rules/fixtures { quiet_comet }

with test_tabs

test "the first steps lead from nothing to a curve, and on to an outburst" {
  set_time_limit(120s)
  tab = open_tab("/")
  tab.click("Start your own diary")
  tab.type("The comet’s name", "Ikeya")
  tab.click("Start")
  expect tab.count(css(".steps .done")) == 0

  tab.click("Add an instrument")
  tab.type("Name", "Binoculars")
  tab.type("Its reach", "10")
  tab.click("Save")
  tab.click("Supply the distances")
  tab.type("Table of distances", "2020-01-01 1 1\n2020-01-31 1 1")
  tab.click("Save")
  expect tab.count(css(".steps .done")) == 2

  for night in ["2020-01-01", "2020-01-02", "2020-01-03"] {
    log_night(tab, night, "Eight", "Ten", 5, magnitudes: ["8", "10"])
  }

  expect tab.count(css(".steps")) == 0
  expect figures(tab) == PerFigure { latest: "9.00", h: "9.0", n: "4.0", until: "Jan 31, 2020" }
  expect tab.is_visible("Or later, in Binoculars")

  log_night(tab, "2020-01-04", "Eight", "Ten", 0)
  expect listed_outbursts(tab).map(it => it.verdict) == ["Needs another night"]
  log_night(tab, "2020-01-05", "Eight", "Ten", 1)
  expect listed_outbursts(tab).map(it => it.verdict) == ["Confirmed outburst"]
}

test "an estimate that the table leaves out is pointed out" {
  var desk = quiet_comet()
  expect open_with(desk.diary).count(css(".uncovered")) == 0
  desk.judge(201, 9.0)
  expect open_with(desk.diary).has_text(css(".uncovered"), "leaves out 1 estimate,")
}

test "damaged storage is reported, and isn't written over" {
  tab = open_blank_tab()
  tab.store(:local, "comet-diaries", "not a diary")
  tab.visit("/")
  expect tab.has_text(css("main [role=alert]"), "couldn’t be read")
  expect tab.stored(:local, "comet-diaries") == "not a diary"
}
