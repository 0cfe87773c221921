import test_tabs { BrowserTab, css, role }
import ../pages { open_with }
import ../rules/fixtures { quiet_comet }

with test_tabs

fn correct_star(typed: Str) -> BrowserTab {
  tab = open_with(quiet_comet().diary)
  tab.click(role(:tab, "Stars"))
  tab.click("Correct A")
  tab.type("Its magnitude", typed)
  tab.click("Save")
  tab
}

test "a magnitude can have full-width digits, or spaces around it" {
  tab = correct_star(each("７.６", " 7.6 "))
  tab.click("Correct A")
  expect tab.value("Its magnitude") == "7.60"
}

test "text that isn't a magnitude stops the form until it's mended" {
  tab = correct_star(each("85", "seven", "7.123"))
  expect tab.count(css("dialog input:invalid")) == 1 and tab.is_disabled("Undo")
  tab.type("Its magnitude", "7.6")
  tab.click("Save")
  expect tab.count(css("dialog")) == 0 and tab.is_enabled("Undo")
}
