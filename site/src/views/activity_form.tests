import test_tabs { BrowserTab, css, open_tab, role }
import ../pages { PerFigure, draft_break, figures, listed_stretches, open_with, remarks, restore }
import ../rules/fixtures { every_fifth_night, new_level, six_quiet_nights }

with test_tabs

fn open_form(tab: BrowserTab, dates: Str) {
  tab.click(role(:tab, "Stretches"))
  tab.click("Hold or free n: {dates}")
}

fn hold(tab: BrowserTab, dates: Str, typed: Str) {
  open_form(tab, dates)
  tab.type("Hold n at", typed)
  tab.click("Hold")
}

const whole = "The whole diary"

test "n is held, with the usual warnings, and is freed, and each step can be undone" {
  tab = open_with(every_fifth_night(six_quiet_nights).diary)
  hold(tab, whole, "3")
  expect figures(tab) is PerFigure { h: "6.7", n: "3.0", .. }
  expect remarks(tab).n == "Held, and not fitted"
  expect tab.count(css(".findings .alert, .caveat")) == 0

  hold(tab, whole, "1.5")
  expect figures(tab) is PerFigure { h: "7.8", n: "1.5", until: "Oct 22, 2025", .. }
  expect tab.has_text(css(".findings .alert"), "Its n is unusually low")
  expect tab.is_visible("Doubtful: n is unusually low")

  open_form(tab, whole)
  expect tab.value("Hold n at") == "1.5"
  tab.click("Free n")
  expect listed_stretches(tab) == ["The whole diary||6|6.1|3.9"]
  tab.click("Undo")
  expect listed_stretches(tab) == ["The whole diary||6|7.8|Held at 1.5"]
}

test "n can be held from 0.0 to 12.0 in tenths, and anything else is refused" {
  set_time_limit(120s)
  tab = open_with(every_fifth_night(six_quiet_nights).diary)
  for typed in ["-0.1", "12.1", "3.25", "4.50", "", "four", "NaN"] {
    hold(tab, whole, typed)
    expect tab.texts(css("dialog [role=alert]"))
      == ["Give a number from 0.0 to 12.0, with at most one decimal."]
    tab.click("Cancel")
  }

  expect tab.is_disabled("Undo")
  for (typed, shown) in [("0", "0.0"), ("12.0", "12.0"), ("３.２", "3.2"), ("1e1", "10.0")] {
    hold(tab, whole, typed)
    expect figures(tab).n == shown
  }
}

test "before there's a curve, the page says what n is held at and gives no figure" {
  desk = every_fifth_night(six_quiet_nights + [8.9]).with_break("2025-01-31").with_held(1.5)
  tab = open_with(desk.diary)
  expect figures(tab) is PerFigure { h: "–", n: "–", until: "–", .. }
  expect remarks(tab).n == "Held at 1.5. Needs 2 more good nights"
}

test "each stretch keeps its own setting, through a reload, a backup and a break's removal" {
  set_time_limit(120s)
  tab = open_with(every_fifth_night(six_quiet_nights + new_level).diary)
  hold(tab, whole, "3.0")
  draft_break(tab, "2025-01-31")
  tab.click("Save")
  expect listed_stretches(tab)
    == ["Until Jan 30, 2025||6|6.7|Held at 3.0", "Since Jan 31, 2025||6|5.4|3.4"]

  hold(tab, "Since Jan 31, 2025", "5.0")
  held = listed_stretches(tab)
  expect held[0].ends_with("6.7|Held at 3.0") and held[1].ends_with("|Held at 5.0")
  tab.reload()
  expect listed_stretches(tab) == held

  tab.click("Diaries")
  tab.click("Download a backup")
  phone = open_tab("/", browser: "phone")
  restore(phone, tab.downloads()[0].body)
  expect listed_stretches(phone) == held

  for button in ["Edit the break of Jan 31, 2025", "Remove…", "Remove"] { tab.click(button) }
  expect listed_stretches(tab) == ["The whole diary||12|6.7|Held at 3.0"]
}

test "a held n isn't saved over another tab's, or onto a stretch whose break has gone" {
  set_time_limit(120s)
  first = open_with(every_fifth_night(six_quiet_nights + new_level).with_break("2025-01-31").diary)
  second = open_tab("/")
  open_form(first, "Since Jan 31, 2025")
  first.type("Hold n at", "5")
  hold(second, "Until Jan 30, 2025", "3")
  expect first.is_enabled("Hold")

  if each(true, false) {
    hold(second, "Since Jan 31, 2025", "6")
    expect first.is_disabled("Hold")
  } else {
    for button in ["Edit the break of Jan 31, 2025", "Remove…", "Remove"] { second.click(button) }
    first.click("Hold")
    expect listed_stretches(second) == ["The whole diary||12|6.7|Held at 3.0"]
  }

  expect first.has_text(css("dialog [role=alert]"), "another tab")
}

test "a break that's moved keeps the n that another tab has held meanwhile" {
  first = open_with(every_fifth_night(six_quiet_nights + new_level).with_break("2025-01-31").diary)
  second = open_tab("/")
  first.click(role(:tab, "Stretches"))
  first.click("Edit the break of Jan 31, 2025")
  first.type("Evening of", "2025-01-29")
  hold(second, "Since Jan 31, 2025", "5")
  first.click("Save")
  moved = listed_stretches(second)[1]
  expect moved.starts_with("Since Jan 29, 2025") and moved.ends_with("Held at 5.0")
}
