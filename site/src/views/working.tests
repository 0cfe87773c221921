import test_tabs { css }
import ../pages { open_with }
import ../rules/fixtures { quiet_comet, slow_fader, with_one_time }

with test_tabs

test "clicking a dot shows how its estimate was corrected" {
  tab = open_with(quiet_comet().diary)
  tab.click("As judged")
  tab.click(css(`.estimate[data-tip^="Feb 10"][data-tip$="Reflector"]`))

  // That night, 5 log 0.9 is −0.23. The fitted n is 3.03, so 2.5 n log 1.4 is 1.11.
  expect tab.texts(css(".working dd")) == ["8.37", "−0.50", "+0.23", "−1.11", "6.99", "0.00"]
  tab.click("Cancel")
  tab.click("Log a night")
  expect tab.count(css(".working")) == 0
}

test "a dot's working uses its own stretch's curve, and there's none without one" {
  tab = open_with(slow_fader().with_break("2025-05-01").with_break("2025-07-30").diary)
  tab.click(css(`.estimate[data-tip^="Jan 1,"]`))

  // That night, 5 log 2 is 1.51. The first stretch's n is 6.08, so 2.5 n log 2 is 4.57.
  expect tab.texts(css(".working dd")) == ["11.50", "0.00", "−1.51", "−4.57", "5.42", "−0.04"]
  tab.click("Cancel")
  tab.click(css(`.estimate[data-tip^="Jul 30,"]`))
  expect tab.count(css(".working")) == 0
}

test "a dot's working has its UT, even when there's no curve, and on a phone too" {
  has_curve = each(true, false)
  desk = if has_curve { with_one_time() } else { with_one_time().with_break("2025-01-31") }
  tab = open_with(desk.diary)
  tab.resize(each(1280, 390), 800)
  tab.click(css(`.estimate[data-tip^="Jan 31,"]`))
  shown = tab.texts(css(".working dd"))
  expect shown[0] == "Jan 31, 2025, 14:52 UT" and shown.size == if has_curve { 7 } else { 1 }
}
