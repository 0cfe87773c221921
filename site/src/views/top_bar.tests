import test_tabs { open_tab }

with test_tabs

test "red light is remembered" {
  tab = open_tab("/")
  expect tab.attribute("Red light", "aria-pressed") == "false"
  tab.click("Red light")
  tab.reload()
  expect tab.attribute("Red light", "aria-pressed") == "true"
}
