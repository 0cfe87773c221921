import test_tabs { css, role }
import ../pages { open_with }
import ../rules/fixtures { slow_fader }

with test_tabs

test "the button that holds or frees n stays on one line, and is never cut off" {
  tab = open_with(slow_fader().with_break("2025-05-01", note: "Perihelion").with_held(3).diary)
  tab.resize(each(1280, 800, 390), 900)
  tab.click(role(:tab, "Stretches"))
  buttons = tab.bounding_boxes(css("tbody .link"))
  expect buttons.size == 2 and buttons.all(it => it.height < 30.0)
  expect not tab.overflows_horizontally(css("tbody tr:has(.ghost) td:has(.link)"))
  expect not tab.overflows_horizontally(css("html"))
}
