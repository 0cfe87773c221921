import test_tabs { BrowserTab, css, role }
import ../pages { open_with }
import ../rules/diary { Star }
import ../rules/fixtures { Desk, quiet_comet }

with test_tabs

fn three_nights() -> BrowserTab {
  var desk = Desk()
  desk.log(0, :seen(desk.a, desk.b, 4))
  desk.log(1, :missed(desk.a))
  desk.log(2, :seen(desk.b, desk.c, 5))
  _ = desk.diary.add_star(Star { name: "Spare", magnitude: 5 })
  tab = open_with(desk.diary)
  tab.click(role(:tab, "Stars"))
  tab
}

test "a correction is previewed, and then moves just the entries that used the star" {
  tab = three_nights()
  expect tab.texts(css("tbody tr")) == ["A 7.00 2", "B 8.00 2", "C 9.00 1", "Spare 5.00 0"]
  tab.click("Correct A")
  tab.type("Its magnitude", "7.5")
  expect tab.texts(css(".change")) == ["7.40 → 7.70", "fainter than 7.00 → fainter than 7.50"]
  tab.click("Save")
  expect tab.is_visible("Corrected A, which moved 2 entries.")
  tab.click(role(:tab, "Log"))
  expect tab.texts(css(".reading")) == ["8.50", "fainter than 7.50", "7.70"]
}

test "a correction that's canceled or refused changes nothing" {
  tab = three_nights()
  tab.click("Correct A")
  tab.type("Its magnitude", "")
  tab.click("Save")
  expect tab.is_visible("Give the star’s magnitude.")
  tab.type("Its magnitude", "6")
  tab.type("Name", "b")
  tab.click("Save")
  expect tab.is_visible("That name is already in the diary.")
  tab.press("escape")
  tab.click("Discard")
  expect tab.count(css("dialog")) == 0 and tab.is_disabled("Undo")
}

test "only an unused star can be removed" {
  tab = three_nights()
  tab.click("Correct A")
  expect not tab.is_visible("Remove")
  tab.click("Cancel")
  tab.click("Correct Spare")
  tab.click("Remove")
  expect tab.count(css("tbody tr")) == 3
}

test "an outburst that came from a mistaken star goes when the star is corrected" {
  var desk = quiet_comet()
  mistaken = desk.diary.add_star(Star { name: "Misprint", magnitude: 7 })
  for number in [42, 43] { desk.log(number, :seen(mistaken, desk.c, 0)) }
  tab = open_with(desk.diary)
  expect tab.is_visible("Confirmed outburst")

  tab.click(role(:tab, "Stars"))
  tab.click("Correct Misprint")
  tab.type("Its magnitude", "8")
  tab.click("Save")
  expect not tab.is_visible("Confirmed outburst") and tab.count(css(".episode")) == 0
}
