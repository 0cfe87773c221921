import test_tabs { BrowserTab, css, open_tab, role, wait }
import ../pages { draft_break, figures, listed_stretches, open_with, verdicts }
import ../rules/fixtures {
  every_fifth_night, found_in_outburst, quiet_comet, six_quiet_nights, slow_fader,
}

with test_tabs

fn problems(tab: BrowserTab) -> List<Text> { tab.texts(css("dialog [role=alert]")) }

test "a break is added at perihelion, and Undo brings the outburst back" {
  tab = open_with(slow_fader().diary)
  [whole] = listed_stretches(tab) else panic("there's one stretch")
  expect whole.starts_with("The whole diary||22|") and whole.ends_with("|6.3")

  tab.click("Add a break")
  tab.click("Use perihelion, May 1, 2025")
  expect tab.value("Evening of") == "2025-05-01"
  tab.type("Note", " Perihelion ")
  tab.click("Save")
  expect listed_stretches(tab)
    == ["Until Apr 30, 2025||12|5.4|6.1", "Since May 1, 2025|Perihelion|10|6.4|2.5"]
  expect tab.count(css(".episodes, .alert")) == 0

  tab.click("Undo")
  expect verdicts(tab) == [("May 31 – Jul 30, 2025", "Confirmed outburst")]
  expect figures(tab).n == "6.3"
}

test "no perihelion is offered for a comet that only leaves the Sun" {
  tab = open_with(quiet_comet().diary)
  draft_break(tab, "")
  expect not tab.screen().contains("Use perihelion")
}

test "a break is refused without a date, or on one that has a break" {
  tab = open_with(slow_fader().with_break("2025-05-01").with_break("2025-06-01").diary)
  draft_break(tab, "")
  tab.click("Save")
  expect problems(tab) == ["Give the break’s date."]
  tab.type("Evening of", "2025-05-01")
  tab.click("Save")
  expect problems(tab) == ["There’s already a break on that date."]
  tab.click("Cancel")

  tab.click("Edit the break of Jun 1, 2025")
  tab.type("Evening of", "2025-05-01")
  tab.click("Save")
  expect problems(tab) == ["There’s already a break on that date."] and tab.is_disabled("Undo")
}

test "a break is neither added nor moved to today until 15:00 on the observer's clock" {
  tab = open_with(slow_fader().with_break("2025-05-01").diary, zone: "Asia/Tokyo")
  wait((time.parse("2027-03-03T05:59:00Z") else panic("that's not a time")) - Clock.now())
  if each(true, false) {
    draft_break(tab, "2027-03-03")
  } else {
    tab.click(role(:tab, "Stretches"))
    tab.click("Edit the break of May 1, 2025")
    tab.type("Evening of", "2027-03-03")
  }

  tab.click("Save")
  expect problems(tab) == ["That evening hasn’t come yet."]
  wait(1m + 1s)
  tab.click("Save")
  expect listed_stretches(tab).last() == "Since Mar 3, 2027||0|–|–"
}

test "a break before the first night leaves every curve and date as it was" {
  tab = open_with(slow_fader().with_break("2025-05-01").diary)
  findings = css(".figures, .findings, tbody")
  before = tab.texts(findings)
  draft_break(tab, "2024-12-01")
  tab.click("Save")
  expect listed_stretches(tab) == [
    "Until Nov 30, 2024||0|–|–",
    "Dec 1, 2024 – Apr 30, 2025||12|5.4|6.1",
    "Since May 1, 2025||10|6.4|2.5",
  ]
  tab.click(role(:tab, "Log"))
  expect tab.texts(findings) == before
}

test "a break keeps its note as it's moved, and is removed" {
  tab = open_with(slow_fader().with_break("2025-06-01", note: "Slower").diary)
  tab.click(role(:tab, "Stretches"))
  tab.click("Edit the break of Jun 1, 2025")
  expect (tab.value("Evening of"), tab.value("Note")) == ("2025-06-01", "Slower")
  tab.type("Evening of", "2025-05-01")
  tab.click("Save")
  expect listed_stretches(tab)[1..] == ["Since May 1, 2025|Slower|10|6.4|2.5"]

  for button in ["Edit the break of May 1, 2025", "Remove…", "Remove"] { tab.click(button) }
  expect listed_stretches(tab).size == 1
  tab.click("Undo")
  expect listed_stretches(tab)[1..] == ["Since May 1, 2025|Slower|10|6.4|2.5"]
}

test "a break that another tab has changed or moved is neither saved over nor removed" {
  set_time_limit(120s)
  first = open_with(slow_fader().with_break("2025-05-01").diary)
  second = open_tab("/")
  for tab in [first, second] {
    tab.click(role(:tab, "Stretches"))
    tab.click("Edit the break of May 1, 2025")
  }

  button = each("Save", "Remove")
  if button == "Remove" { first.click("Remove…") }
  (field, typed) = each(("Note", "Slower"), ("Evening of", "2025-05-02"))
  second.type(field, typed)
  second.click("Save")
  expect first.is_disabled(button) and first.has_text(css("dialog [role=alert]"), "another tab")
}

fn effects(tab: BrowserTab) -> List<Text> { tab.texts(css(".effects p, .compared > div")) }

test "the forms show the outburst that would go or come back, and the date before and after" {
  tab = open_with(slow_fader().diary)
  draft_break(tab, "")
  expect effects(tab) == []
  tab.click("Use perihelion, May 1, 2025")
  expect effects(tab) == [
    "You’d lose the confirmed outburst of May 31 – Jul 30, 2025.",
    "Visible until, before – Out of every instrument’s reach Leaves the outburst out",
    "Visible until, after Oct 31, 2025 In Binoculars",
  ]
  expect tab.count(css(".break")) == 0

  for button in ["Save", "Edit the break of May 1, 2025", "Remove…"] { tab.click(button) }
  expect effects(tab) == [
    "You’d gain the confirmed outburst of May 31 – Jul 30, 2025.",
    "Visible until, before Oct 31, 2025 In Binoculars",
    "Visible until, after – Out of every instrument’s reach Leaves the outburst out",
  ]
  tab.click("Cancel")
  expect tab.count(css(".break")) == 1
}

test "the preview of a move is of the move, and follows the date as it's changed" {
  desk = every_fifth_night(six_quiet_nights + [6.9, 6.9, 6.8, 6.7, 6.6])
  tab = open_with(desk.with_break("2025-02-10").diary)
  tab.click(role(:tab, "Stretches"))
  tab.click("Edit the break of Feb 10, 2025")
  expect effects(tab)[0] == "You’d gain or lose no confirmed outburst."

  // The lone night that's left isn't listed as a gain.
  lost = "You’d lose the confirmed outburst of Jan 31 – Feb 5, 2025."
  tab.type("Evening of", "2025-02-05")
  expect tab.texts(css(".effects p")) == [lost]

  tab.type("Evening of", "2025-02-15")
  expect tab.texts(css(".effects p"))
    == [lost, "You’d gain the confirmed outburst of Jan 31 – Feb 10, 2025."]
  expect effects(tab)[3] == "Visible until, after – No forecast yet"
}

test "the date that's previewed is the one that a save gives, with the same doubts" {
  tab = open_with(every_fifth_night(found_in_outburst).diary)
  figure = css(".figures > div:last-child dd")
  before = tab.texts(figure)
  draft_break(tab, each("2025-01-06", "2025-02-20", "2025-04-01"))
  expect tab.texts(css(".compared > div:first-child dd")) == before
  previewed = tab.texts(css(".compared > div:last-child dd"))
  tab.click("Save")
  expect tab.texts(figure) == previewed
}
