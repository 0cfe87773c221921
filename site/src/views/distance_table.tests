import test_tabs { BrowserTab, css, role }
import ../pages { PerFigure, figures, open_with }
import ../rules/diary { Diary }
import ../rules/distances
import ../rules/fixtures {
  Desk, day_of, every_fifth_night, found_fading, found_in_outburst, night_of, quiet_comet,
  six_quiet_nights,
}

with test_tabs

fn open_form() -> BrowserTab {
  tab = open_with(quiet_comet().diary)
  tab.click(role(:tab, "Distances"))
  tab.click("Edit the table")
  tab
}

test "the table shows each row's angle from the Sun, and the curve there" {
  tab = open_form()
  tab.click("Save")
  expect tab.is_disabled("Undo")
  expect tab.texts(css("tbody tr"))
    == ["Jan 1, 2020 0.5000 1.0000 77° 5.49", "Jul 19, 2020 2.5000 3.0000 110° 12.59"]
}

test "a new table is previewed, and changes what's worked out" {
  tab = open_form()

  // Twice as far from Earth all along, the same estimates mean a comet that's 1.5 brighter.
  tab.type("Table of distances", "2020-07-19 5 3\n2020-01-01 1 1")
  expect tab.texts(css("dialog .preview, dialog .warning")) == [
    "2 rows, Jan 1 – Jul 19, 2020. It starts 1.0000 au from Earth and 1.0000 au from the Sun.",
    "Check the row for 2020-07-19. Nothing can be at both of those distances at once.",
    "Some rows are 200 days apart, so the nights between them will be rough.",
  ]
  tab.click("Save")
  expect figures(tab) is PerFigure { h: "5.5", n: "3.0", .. }
}

test "a table with a mistake stays in the form, and the old one is kept" {
  tab = open_form()
  tab.type("Table of distances", "2020-01-01 1 1\n2020-01-02 1")
  tab.click("Save")
  expect tab.is_visible("Line 2 needs exactly two distances after its date.")
  tab.type("Table of distances", "2020-01-01 1 1\n2020-01-01 1 2")
  tab.click("Save")
  expect tab.is_visible("There are two rows for 2020-01-01.")
  tab.type("Table of distances", "\nDatum Sonne Erde\n2020-01-01 1 1")
  tab.click("Save")
  expect tab.has_text(css("dialog [role=alert]"), "Line 2 leaves it unclear which distance comes")
  tab.click("Cancel")
  expect tab.is_disabled("Undo")
}

test "a table can come from a file" {
  tab = open_form()
  tab.add_file("ephemeris.csv", "text/csv", "date,r,delta\n2021-01-01,1.5,0.75".bytes)
  tab.type(css("dialog input[type=file]"), "ephemeris.csv")
  expect tab.has_text(css(".preview"), "0.7500 au from Earth and 1.5000 au from the Sun")
}

const no_forecast = "Rows after the latest night have no magnitude while n is below 0, because the comet’s brightness isn’t following its distance."

// The last column of the table, and whether the tab says why some of it is blank.
fn listed_magnitudes(diary: Diary) -> (List<Text>, Bool) {
  tab = open_with(diary)
  tab.click(role(:tab, "Distances"))
  (tab.texts(css("tbody td:last-child")), tab.is_visible(no_forecast))
}

test "a comet that has no forecast isn't given one by the table, but one with a low n is" {
  expect listed_magnitudes(every_fifth_night(found_fading).diary) == (["9.54", "", ""], true)

  (magnitudes, is_explained) = listed_magnitudes(every_fifth_night(found_in_outburst).diary)
  expect magnitudes.count(it => it.to_float() is not none) == 3 and not is_explained
}

// Eight nights, to 5 February, in a table that has a row for each day from 4 to 8 February. The two
// distances are `far` in its last row.
fn with_daily_rows(magnitudes: [F64], far: Distance) -> Desk {
  var desk = every_fifth_night(magnitudes[..8])
  dates = ["2025-01-01", "2025-02-04", "2025-02-05", "2025-02-06", "2025-02-07", "2025-02-08"]
  rows = dates.filter_map(it => desk.diary.distances.at(night_of(it)))
  last = distances.Row { date: night_of("2025-04-11"), earth: far, sun: far }
  desk.diary.distances = Table.of(rows + [last])
  desk
}

test "just the rows after the latest night are blank, and only while n is below 0" {
  (magnitudes, is_below_zero) = each((found_fading, true), (six_quiet_nights + [9.9, 9.8], false))

  // A miss is a night too, and the last one to be logged needn't be the latest.
  (missed_on, known_rows) =
    each(("2025-01-03", 3), ("2025-02-05", 3), ("2025-02-07", 5), ("2025-04-11", 7))
  var desk = with_daily_rows(magnitudes, 2)
  desk.log(day_of(missed_on), :missed(desk.a))

  (listed, is_explained) = listed_magnitudes(desk.diary)
  expect listed.map(it => it.is_empty())
    == List.filled_by(7, i => is_below_zero and i >= known_rows)
  expect is_explained == is_below_zero
}

test "while n is below 0, no finding on the page depends on where the comet is going" {
  findings = css(".figures, .chart, .findings, tbody td:last-child")
  [near, far] = [Distance(2), 5].map(distance => {
    tab = open_with(with_daily_rows(found_fading, distance).diary)
    tab.click(role(:tab, "Distances"))
    (tab.texts(findings), tab.attribute(css(".chart .curve"), "d"))
  }) else panic("there are two")

  expect near == far
}

test "each row has the magnitude of its own stretch's curve, if that has one" {
  (listed, _) = listed_magnitudes(fixtures.slow_fader().with_break("2025-05-01").diary)
  expect listed[..2] == ["11.46", "7.52"]
  expect listed_magnitudes(fixtures.slow_fader().with_break("2025-08-01").diary).0[2] == ""
}

test "a later break doesn't let an n below 0 give magnitudes after the latest night" {
  expect listed_magnitudes(every_fifth_night(found_fading).with_break("2025-06-01").diary)
    == (["9.54", "", ""], true)
}

const sun_first_rows = """
  2025-01-01 2.0 1.2
  2025-02-01 1.8 1.1
  2025-03-01 1.8 1.5
  2025-04-01 1.9 2.1
  2025-05-01 2.1 2.7
  2025-06-01 2.4 3.2
  """

fn paste_under(heading: Str) -> BrowserTab {
  tab = open_with(every_fifth_night(six_quiet_nights).diary)
  tab.click(role(:tab, "Distances"))
  tab.click("Edit the table")
  tab.type("Table of distances", "{heading}\n{sun_first_rows}")
  tab.click("Save")
  tab
}

test "a heading after # says which distance comes first, and a remark doesn't" {
  (heading, absolute, last_day) = each(
    ("# 日付 日心距離 地心距離", "7.2", "Apr 15, 2025"),
    ("# UT r delta", "7.2", "Apr 15, 2025"),
    ("# Distances from the Sun and Earth\ndate earth sun", "8.2", "Mar 13, 2025"),
    ("# UT delta r", "8.2", "Mar 13, 2025"),
    ("# From the circular of 2019", "8.2", "Mar 13, 2025"),
  )
  shown = figures(paste_under(heading))
  expect shown.h == absolute and shown.until == last_day
}

test "a line after # that leaves the order unclear is refused, and the old table stays" {
  tab = paste_under(each("# date Sonne Erde", "# JD r delta", "# Distances from the Sun and Earth"))
  expect tab.has_text(css("dialog [role=alert]"), "Line 1 leaves it unclear which distance comes")
  tab.click("Cancel")
  expect tab.is_disabled("Undo") and figures(tab).h == "6.1"
}

fn save_with_second_line(line: Str) -> BrowserTab {
  tab = open_form()
  tab.type("Table of distances", "2025-01-01 2 2\n{line}")
  tab.click("Save")
  tab
}

test "a line with no such date, or a distance of 0, is refused with its number and the reason" {
  (line, reason) = each(
    ("2025-02-30 1 1", "Line 2 doesn’t start with a date such as 2027-01-08."),
    ("2025-02-01 0 1", "Line 2 has a distance that isn’t a number from 0.0001 to 1000."),
  )
  expect save_with_second_line(line).texts(css("dialog [role=alert]")) == [reason]
}

test "a row whose distances can't both be right is saved, and has a warning in place of its angle" {
  tab = save_with_second_line("2025-02-01 1 3")
  expect tab.count(css("dialog")) == 0
  expect tab.texts(css("tbody td:nth-child(4)")) == ["76°", "Check this row"]
}
