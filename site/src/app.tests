import test_tabs { css, open_tab }

with test_tabs

test "a first visit shows the example, with its outburst marked" {
  tab = open_tab("/")
  expect tab.texts(css("h1")) == ["Comet Hoshino"]
  expect tab.texts(css(".episode")) == ["?", "Outburst"]
  expect (tab.count(css(".mark.estimate")), tab.count(css(".mark.limit"))) == (73, 3)
}
