import test_tabs { BrowserTab, css, open_tab, role, wait }
import ../pages { draft_break, listed_stretches, open_with, quiet_comet }
import ../rules/fixtures { slow_fader }

with test_tabs

fn problems(tab: BrowserTab) -> List<Text> { tab.texts(css("dialog [role=alert]")) }

test "a break is added at perihelion, and Undo brings the outburst back" {
  tab = open_with(slow_fader().diary)
  [whole] = listed_stretches(tab) else panic("there's one stretch")
  expect whole.starts_with("The whole diary||22|") and whole.ends_with("|6.3")

  tab.click("Add a break")
  tab.click("Use perihelion, May 1, 2025")
  expect tab.value("Evening of") == "2025-05-01"
  tab.type("Note", " Perihelion ")
  tab.click("Save")
  expect listed_stretches(tab)
    == ["Until Apr 30, 2025||12|5.4|6.1", "Since May 1, 2025|Perihelion|10|6.4|2.5"]
  expect tab.count(css(".episodes, .alert")) == 0

  tab.click("Undo")
  expect tab.texts(css(".episodes strong")) == ["May 31 – Jul 30, 2025"]
  expect tab.texts(css(".figures .value"))[2] == "6.3"
}

test "no perihelion is offered for a comet that only leaves the Sun" {
  tab = open_with(quiet_comet().diary)
  draft_break(tab, "")
  expect not tab.screen().contains("Use perihelion")
}

test "a break is refused without a date, or on one that has a break" {
  tab = open_with(slow_fader().with_break("2025-05-01").with_break("2025-06-01").diary)
  draft_break(tab, "")
  tab.click("Save")
  expect problems(tab) == ["Give the break’s date."]
  tab.type("Evening of", "2025-05-01")
  tab.click("Save")
  expect problems(tab) == ["There’s already a break on that date."]
  tab.click("Cancel")

  tab.click("Edit the break of Jun 1, 2025")
  tab.type("Evening of", "2025-05-01")
  tab.click("Save")
  expect problems(tab) == ["There’s already a break on that date."] and tab.is_disabled("Undo")
}

test "a break is neither added nor moved to today until 15:00 on the observer's clock" {
  tab = open_with(slow_fader().with_break("2025-05-01").diary, zone: "Asia/Tokyo")
  wait((time.parse("2027-03-03T05:59:00Z") else panic("that's not a time")) - Clock.now())
  if each(true, false) {
    draft_break(tab, "2027-03-03")
  } else {
    tab.click(role(:tab, "Stretches"))
    tab.click("Edit the break of May 1, 2025")
    tab.type("Evening of", "2027-03-03")
  }

  tab.click("Save")
  expect problems(tab) == ["That evening hasn’t come yet."]
  wait(1m + 1s)
  tab.click("Save")
  expect listed_stretches(tab).last() == "Since Mar 3, 2027||0|–|–"
}

test "a break before the first night leaves every curve and date as it was" {
  tab = open_with(slow_fader().with_break("2025-05-01").diary)
  findings = css(".figures, .findings, tbody")
  before = tab.texts(findings)
  draft_break(tab, "2024-12-01")
  tab.click("Save")
  expect listed_stretches(tab) == [
    "Until Nov 30, 2024||0|–|–",
    "Dec 1, 2024 – Apr 30, 2025||12|5.4|6.1",
    "Since May 1, 2025||10|6.4|2.5",
  ]
  tab.click(role(:tab, "Log"))
  expect tab.texts(findings) == before
}

test "a break keeps its note as it's moved, and is removed" {
  tab = open_with(slow_fader().with_break("2025-06-01", note: "Slower").diary)
  tab.click(role(:tab, "Stretches"))
  tab.click("Edit the break of Jun 1, 2025")
  expect (tab.value("Evening of"), tab.value("Note")) == ("2025-06-01", "Slower")
  tab.type("Evening of", "2025-05-01")
  tab.click("Save")
  expect listed_stretches(tab)[1..] == ["Since May 1, 2025|Slower|10|6.4|2.5"]

  for button in ["Edit the break of May 1, 2025", "Remove…", "Remove"] { tab.click(button) }
  expect listed_stretches(tab).size == 1
  tab.click("Undo")
  expect listed_stretches(tab)[1..] == ["Since May 1, 2025|Slower|10|6.4|2.5"]
}

test "a break that another tab has changed or moved is neither saved over nor removed" {
  set_time_limit(120s)
  first = open_with(slow_fader().with_break("2025-05-01").diary)
  second = open_tab("/")
  for tab in [first, second] {
    tab.click(role(:tab, "Stretches"))
    tab.click("Edit the break of May 1, 2025")
  }

  button = each("Save", "Remove")
  if button == "Remove" { first.click("Remove…") }
  (field, typed) = each(("Note", "Slower"), ("Evening of", "2025-05-02"))
  second.type(field, typed)
  second.click("Save")
  expect first.is_disabled(button) and first.has_text(css("dialog [role=alert]"), "another tab")
}
