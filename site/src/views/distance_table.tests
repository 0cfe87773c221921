import test_tabs { BrowserTab, css, role }
import ../pages { open_with, quiet_comet }
import ../rules/diary { Diary }
import ../rules/fixtures { every_fifth_night, found_fading, found_in_outburst }

with test_tabs

fn open_form() -> BrowserTab {
  tab = open_with(quiet_comet().diary)
  tab.click(role(:tab, "Distances"))
  tab.click("Edit the table")
  tab
}

test "the table shows each row's angle from the Sun, and the curve there" {
  tab = open_form()
  tab.click("Save")
  expect tab.is_disabled("Undo")
  expect tab.texts(css("tbody tr"))
    == ["Jan 1, 2020 0.5000 1.0000 77° 5.49", "Jul 19, 2020 2.5000 3.0000 110° 12.59"]
}

test "a new table is previewed, and changes what's worked out" {
  tab = open_form()

  // Twice as far from Earth all along, the same estimates mean a comet that's 1.5 brighter.
  tab.type("Table of distances", "2020-07-19 5 3\n2020-01-01 1 1")
  expect tab.texts(css("dialog .preview, dialog .warning")) == [
    "2 rows, Jan 1 – Jul 19, 2020. It starts 1.0000 au from Earth and 1.0000 au from the Sun.",
    "Check the row for 2020-07-19. Nothing can be at both of those distances at once.",
    "Some rows are 200 days apart, so the nights between them will be rough.",
  ]
  tab.click("Save")
  expect tab.texts(css(".figures .value"))[1..3] == ["5.5", "3.0"]
}

test "a table with a mistake stays in the form, and the old one is kept" {
  tab = open_form()
  tab.type("Table of distances", "2020-01-01 1 1\n2020-01-02 1")
  tab.click("Save")
  expect tab.is_visible("Line 2 needs exactly two distances after its date.")
  tab.type("Table of distances", "2020-01-01 1 1\n2020-01-01 1 2")
  tab.click("Save")
  expect tab.is_visible("There are two rows for 2020-01-01.")
  tab.type("Table of distances", "\nDatum Sonne Erde\n2020-01-01 1 1")
  tab.click("Save")
  expect tab.has_text(css("dialog [role=alert]"), "Line 2 leaves it unclear which distance comes")
  tab.click("Cancel")
  expect tab.is_disabled("Undo")
}

test "a table can come from a file" {
  tab = open_form()
  tab.add_file("ephemeris.csv", "text/csv", "date,r,delta\n2021-01-01,1.5,0.75".bytes)
  tab.type(css("dialog input[type=file]"), "ephemeris.csv")
  expect tab.has_text(css(".preview"), "0.7500 au from Earth and 1.5000 au from the Sun")
}

const no_forecast = "Rows after the latest night have no magnitude while n is below 0, because the comet’s brightness isn’t following its distance."

// The last column of the table, and whether the tab says why some of it is blank.
fn listed_magnitudes(diary: Diary) -> (List<Text>, Bool) {
  tab = open_with(diary)
  tab.click(role(:tab, "Distances"))
  (tab.texts(css("tbody td:last-child")), tab.is_visible(no_forecast))
}

test "a comet that has no forecast isn't given one by the table, but one with a low n is" {
  expect listed_magnitudes(every_fifth_night(found_fading).diary) == (["9.54", "", ""], true)

  (magnitudes, is_explained) = listed_magnitudes(every_fifth_night(found_in_outburst).diary)
  expect magnitudes.count(it => it.to_float() is not none) == 3 and not is_explained
}
