import test_tabs { css }
import ../pages { open_with, quiet_comet }

with test_tabs

test "clicking a dot shows how its estimate was corrected" {
  tab = open_with(quiet_comet().diary)
  tab.click("As judged")
  tab.click(css(`.estimate[data-tip^="Feb 10"][data-tip$="Reflector"]`))

  // That night, 5 log 0.9 is −0.23. The fitted n is 3.03, so 2.5 n log 1.4 is 1.11.
  expect tab.texts(css(".working dd")) == ["8.37", "−0.50", "+0.23", "−1.11", "6.99", "0.00"]
  tab.click("Cancel")
  tab.click("Log a night")
  expect tab.count(css(".working")) == 0
}
