import test_tabs { css }
import ../pages { open_with, quiet_comet }
import ../rules/fixtures { Desk }

with test_tabs

test "the figures are the comet's own, and a later miss isn't the latest estimate" {
  var desk = quiet_comet()
  desk.log(41, :missed(desk.a))
  tab = open_with(desk.diary)

  // The reflector loses it when the curve reaches 12 less its offset, which is on night 149.
  expect tab.texts(css(".figures .value")) == ["8.37", "7.0", "3.0", "May 29, 2020"]
  expect tab.is_visible("Feb 10, Reflector") and tab.is_visible("In Reflector")
}

test "a few nights close together can't measure n, and the page says so" {
  var desk = Desk.receding()
  for number in 0..3 { desk.judge(number, 5.5) }
  expect open_with(desk.diary).is_visible("Mostly assumed, so far")
}

test "a diary with only a miss has no figures" {
  var desk = Desk.receding()
  desk.log(0, :missed(desk.a))
  expect open_with(desk.diary).texts(css(".figures .value")) == ["–", "–", "–", "–"]
}
