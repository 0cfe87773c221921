import test_tabs { css, wait }
import ../pages { figures, open_with, spreadsheet }
import ../rules/diary { Instrument }
import ../rules/fixtures { Desk, day_of, quiet_comet, receding_magnitude, ut_of, with_one_time }

with test_tabs

test "the log lists the latest night first, and says how each entry counts" {
  var desk = quiet_comet()
  eye = desk.diary.add_instrument(Instrument { name: "Eye", reach: 6 })
  desk.log(300, :seen(desk.c, desk.a, 3))
  desk.log(48, :missed(desk.b))
  desk.judge(47, receding_magnitude(47), instrument: eye)
  desk.judge(46, receding_magnitude(46) + 0.4, sky: :hazy)
  for number in [43, 42] { desk.judge(number, receding_magnitude(number) - 1.0) }
  tab = open_with(desk.diary)

  expect tab.texts(css(".reading"))[..7]
    == ["8.40", "fainter than 8.00", "8.19", "8.54", "7.01", "6.96", "8.37"]
  expect tab.texts(css(".standing"))[..7] == [
    "Set aside: no distances",
    "Limit",
    "Set aside: no offset",
    "Set aside: haze",
    "Outburst",
    "Outburst",
    "Ordinary",
  ]
  expect tab.texts(css(".excess"))[1..4] == ["−0.39", "+1.00", "+1.01"]
  expect tab.texts(css(".comparison > *"))[..3] == [
    "C (3) comet (7) A",
    "The brighter star is listed as the fainter.",
    "Not seen, though B was",
  ]
}

test "sorting by magnitude never puts a limit among the measurements" {
  var desk = Desk()
  desk.judge(0, 8.5)
  desk.log(1, :missed(desk.b))
  desk.judge(2, 7.5)
  tab = open_with(desk.diary)
  tab.click("Magnitude")
  expect tab.texts(css(".reading")) == ["7.50", "8.50", "fainter than 8.00"]
}

test "a night's entries go by their times, with none as earliest and ties in the order logged" {
  var desk = Desk.approaching()
  desk.judge(day_of("2025-01-31"), 8.6, ut: ut_of("2025-02-01 00:10"))
  desk.judge(day_of("2025-01-31"), 8.4, ut: ut_of("2025-01-31 23:50"))
  desk.judge(day_of("2025-01-31"), 8.2)
  desk.log(day_of("2025-01-31"), :missed(desk.a), ut: ut_of("2025-02-01 00:30"))
  desk.judge(day_of("2025-01-31"), 8.7, ut: ut_of("2025-02-01 00:10"))
  desk.judge(day_of("2025-01-31"), 8.5, ut: ut_of("2025-01-31 23:51"))
  desk.judge(day_of("2025-01-31"), 8.3)
  desk.judge(day_of("2025-01-30"), 8.1, ut: ut_of("2025-01-31 01:00"))
  tab = open_with(desk.diary)

  estimates: List<Text> = ["8.10", "8.20", "8.30", "8.40", "8.50", "8.60", "8.70"]
  expect spreadsheet(tab)[1..].map(row => row[1]) == estimates + [""]
  expect tab.texts(css(".reading")).reversed() == estimates + ["fainter than 7.00"]
  expect figures(tab).latest == "8.70"
}

test "with the oldest night first, its times rise too, and entries with none keep their places" {
  var desk = Desk.approaching()
  desk.judge(day_of("2025-01-31"), 8.4, ut: ut_of("2025-01-31 13:00"))
  desk.judge(day_of("2025-01-31"), 8.3, ut: ut_of("2025-01-31 11:00"))
  for magnitude in [8.2, 8.1] { desk.judge(day_of("2025-01-30"), magnitude) }
  tab = open_with(desk.diary)
  tab.click("Night")
  expect tab.texts(css(".reading")) == ["8.10", "8.20", "8.30", "8.40"]
}

test "the log shows an entry's UT beside its night, on a phone too, and can be searched for it" {
  var desk = with_one_time()
  desk.log(day_of("2025-01-31"), :missed(desk.a), ut: ut_of("2025-02-01 00:05"))
  tab = open_with(desk.diary)
  tab.resize(each(1280, 390, 320), 800)
  expect tab.texts(css(".night"))[..3]
    == ["Jan 31, 2025 Feb 1, 2025, 00:05 UT", "Jan 31, 2025 Jan 31, 2025, 14:52 UT", "Jan 26, 2025"]
  expect not tab.overflows_horizontally(css("tbody tr:first-child td:first-child"))
  expect not tab.overflows_horizontally(css("html"))
  tab.type("Search", "14:52")
  wait(1s)
  expect tab.texts(css(".reading")) == ["9.90"]
}
