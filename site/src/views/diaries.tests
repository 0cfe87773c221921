import test_tabs { BrowserTab, css, open_tab, role }
import ../pages { open_with }
import ../rules/fixtures { quiet_comet }

with test_tabs

fn choose(tab: BrowserTab, item: Str) {
  tab.click("Diaries")
  tab.click(item)
}

fn start(tab: BrowserTab, name: Str) {
  choose(tab, "New diary…")
  tab.type("The comet’s name", name)
  tab.click("Start")
}

fn heading(tab: BrowserTab) -> Text { tab.texts(css("h1"))[0] }

test "a new diary keeps the observer's instruments, and leaves the old diary as it was" {
  tab = open_with(quiet_comet().diary)
  start(tab, "Ikeya")
  tab.reload()
  expect heading(tab) == "Ikeya" and tab.is_visible("Nothing is logged yet.")
  tab.click(role(:tab, "Instruments"))
  expect tab.count(css(".offset")) == 2

  choose(tab, "Test")
  expect tab.count(css(".estimate")) == 12
}

test "a comet needs a name" {
  tab = open_tab("/")
  start(tab, "\u{3000}")
  expect tab.is_visible("Give the comet a name.")
}

test "Undo never reaches into another diary" {
  tab = open_with(quiet_comet().diary)
  choose(tab, "Rename the comet…")
  tab.type("The comet’s name", "Seki")
  tab.click("Save")
  expect heading(tab) == "Seki" and tab.is_enabled("Undo")
  choose(tab, "The example")
  expect tab.is_disabled("Undo")
}

test "a diary is deleted only after a yes" {
  tab = open_with(quiet_comet().diary)
  choose(tab, "Delete this diary…")
  tab.click("Cancel")
  expect heading(tab) == "Test"
  choose(tab, "Delete this diary…")
  tab.click("Delete")
  tab.reload()
  expect heading(tab) == "Comet Hoshino"
}

test "the example can be changed, and then reset" {
  tab = open_tab("/")
  choose(tab, "Rename the comet…")
  tab.type("The comet’s name", "Mine")
  tab.click("Save")
  tab.reload()
  expect heading(tab) == "Mine"
  choose(tab, "Reset the example…")
  tab.click("Reset")
  expect heading(tab) == "Comet Hoshino"
}

test "a form closes if another tab deletes its diary, but not if it only opens another" {
  first = open_with(quiet_comet().diary)
  second = open_tab("/")
  first.click("Log a night")
  choose(second, "The example")
  expect heading(first) == "Test" and first.count(css("dialog")) == 1
  choose(second, "Test")
  choose(second, "Delete this diary…")
  second.click("Delete")
  expect first.count(css("dialog")) == 0
}
