import ./fixtures { Desk }

fn three_nights() -> Desk {
  var desk = Desk()
  desk.log(0, :seen(desk.a, desk.b, 3))
  desk.log(1, :seen(desk.a, desk.c, 5))
  desk.log(2, :missed(desk.b))
  desk
}

test "a missed night is a limit, and not a measurement" {
  desk = three_nights()
  expect measurements(desk.diary).map(it => it.magnitude) == [7.3, 8.0]
  expect limits(desk.diary).map(it => it.fainter_than) == [8.0]
}

test "correcting a star moves the estimates and limits that used it, as the preview says" {
  var desk = three_nights()
  preview = revisions(desk.diary, desk.b, 8.5)
  expect preview.map(it => it.before) == [:measured(7.3), :fainter_than(8.0)]
  expect preview.map(it => it.after) == [:measured(7.45), :fainter_than(8.5)]

  desk.diary.correct_star(desk.b, Star { name: "B", magnitude: 8.5 })
  expect measurements(desk.diary).map(it => it.magnitude) == [7.45, 8.0]
  expect limits(desk.diary).map(it => it.fainter_than) == [8.5]
}
