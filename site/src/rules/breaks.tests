import ./fixtures { night }

fn breaks_on(numbers: [Int]) -> Breaks {
  var breaks = Breaks.empty()
  for number in numbers { breaks.add(night(number), "From {number}") }
  breaks
}

fn holds(breaks: Breaks) -> List<HeldActivity?> { breaks.spans().map(span => span.held) }

test "a break starts a stretch with its own night, in whatever order the breaks were added" {
  spans = breaks_on([20, 10]).spans()
  expect spans == [
    Span { end: night(10) },
    Span { start: night(10), end: night(20), note: "From 10" },
    Span { start: night(20), note: "From 20" },
  ]

  for (number, at) in [(-900, 0), (9, 0), (10, 1), (19, 1), (20, 2), (900, 2)] {
    expect spans.filter(span => span.has(night(number))) == [spans[at]]
  }
}

test "a date that has a break takes no other, but its own note can change" {
  var breaks = breaks_on([10, 20])
  expect breaks.add(night(10), "") fails BreakRefusal.date_taken
  expect breaks.move(night(20), night(10), "") fails BreakRefusal.date_taken
  expect breaks.move(night(15), night(16), "") fails BreakRefusal.gone
  expect breaks.hold(night(15), 3) fails BreakRefusal.gone
  expect breaks == breaks_on([10, 20])

  breaks.move(night(10), night(10), "Perihelion")
  expect breaks.all.map(it => it.note) == ["Perihelion", "From 20"]
}

test "a new stretch is free, a moved one keeps its n, and a removed one leaves the earlier's" {
  var breaks = Breaks.empty()
  breaks.hold(none, 3)
  for number in [10, 20] { breaks.add(night(number), "") }
  expect holds(breaks) == [3, none, none]

  breaks.hold(night(10), 5)
  breaks.move(night(10), night(30), "")
  expect holds(breaks) == [3, none, 5]

  breaks.remove(night(30))
  expect holds(breaks) == [3, none]
  breaks.hold(none, none)
  expect holds(breaks) == [none, none]
}

test "saved breaks read back, unless two share a date or an n is out of range" {
  var breaks = breaks_on([10, 20])
  breaks.hold(night(20), 11.9)
  saved = json.encode(breaks)
  expect json.try_decode<Breaks>(saved) == breaks
  expect json.try_decode<Breaks>(saved.replace("01-21", "01-11")) is none
  expect json.try_decode<Breaks>(saved.replace("11.9", "12.1")) is none
}
