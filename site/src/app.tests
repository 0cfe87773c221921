import test_tabs { css, open_blank_tab, open_tab, role }

with test_tabs

test "a first visit shows the example, with its outburst marked" {
  tab = open_tab("/")
  expect tab.texts(css("h1")) == ["Comet Hoshino"]
  expect tab.texts(css(".episode")) == ["?", "Outburst"]
  expect (tab.count(css(".mark.estimate")), tab.count(css(".mark.limit"))) == (74, 3)
}

test "every part of the page fits a phone" {
  tab = open_blank_tab()
  tab.resize(360, 740)
  tab.visit("/")
  for section in ["Stars", "Instruments", "Distances", "Stretches", "Log"] {
    tab.click(role(:tab, section))
    expect not tab.overflows_horizontally(css("html"))
  }

  tab.click("Log a night")
  expect not tab.overflows_horizontally(css("dialog"))
}

test "nothing that someone does at random breaks the page" {
  set_time_limit(120s)
  open_tab("/").run_random_steps(60)
}
