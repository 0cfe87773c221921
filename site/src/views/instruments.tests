import test_tabs { BrowserTab, css, role }
import ../pages { PerFigure, figures, open_with }
import ../rules/diary { Diary }
import ../rules/fixtures { quiet_comet }

with test_tabs

fn fill(tab: BrowserTab, name: Str, reach: Str) {
  tab.type("Name", name)
  tab.type("Its reach", reach)
  tab.click("Save")
}

fn open_instruments() -> BrowserTab {
  tab = open_with(quiet_comet().diary)
  tab.click(role(:tab, "Instruments"))
  tab
}

test "an offset is shown against the reference, whichever that is" {
  tab = open_instruments()
  reference = "The reference, which the others are matched to."
  expect tab.texts(css(".offset")) == [reference, "Reads 0.50 fainter, from 3 pairs."]
  tab.click("Make Reflector the reference")
  expect tab.texts(css(".offset")) == ["Reads 0.50 brighter, from 3 pairs.", reference]

  // H is on the new scale, and the forecast doesn't depend on which that is.
  expect figures(tab) is PerFigure { h: "7.5", n: "3.0", until: "May 29, 2020", .. }
}

test "a new instrument has no offset, can't be the reference, and can be removed" {
  tab = open_instruments()
  tab.click("Add an instrument")
  fill(tab, "Eye", "")
  expect tab.is_visible("Give its reach. A guess will do for now.")
  fill(tab, " ", "5")
  expect tab.is_visible("Give it a name.")
  fill(tab, "Eye", "5")
  expect tab.texts(css(".offset"))[2] == "Not known yet: 0 of 3 pairs."
  expect not tab.is_visible("Make Eye the reference")

  tab.click("Edit Eye")
  tab.click("Remove")
  expect tab.count(css(".offset")) == 2
}

test "changing an instrument's reach changes its forecast" {
  tab = open_instruments()
  tab.click("Edit Binoculars")
  fill(tab, "Binoculars", "11.5")
  expect tab.texts(css(".verdict"))[0] == "Until about May 29, 2020 (May 11 to Jun 22)."
}

test "the first night of a diary asks for an instrument, and then goes on" {
  tab = open_with(Diary("New"))
  tab.click("Log a night")
  fill(tab, "Eye", "5")
  expect tab.texts(css("dialog h2")) == ["Log a night"]
  expect tab.texts(css("dialog option"))[0] == "Eye"
}
