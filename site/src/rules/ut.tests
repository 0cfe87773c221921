import ./fixtures { ut_of }

test "a report's day is rounded to the nearest hundredth, and a half rounds up" {
  (typed, reported) = each(
    ("2025-01-05 00:00", "2025 01 05.00"),
    ("2025-01-05 00:08", "2025 01 05.01"),
    ("2025-01-05 10:00", "2025 01 05.42"),
    ("2025-01-31 12:35", "2025 01 31.52"),
    ("2025-01-31 12:36", "2025 01 31.53"),
    ("2025-01-31 23:52", "2025 01 31.99"),
  )
  expect ut_of(typed).for_report() == reported
}

test "a day's last minutes round up into the next day, month or year" {
  (typed, reported) = each(
    ("2024-02-28 23:59", "2024 02 29.00"),
    ("2025-02-28 23:59", "2025 03 01.00"),
    ("2025-12-31 23:53", "2026 01 01.00"),
    ("9999-12-31 23:53", "10000 01 01.00"),
  )
  expect ut_of(typed).for_report() == reported
}
