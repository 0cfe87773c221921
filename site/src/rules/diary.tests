import ./fixtures { Desk }

test "two stars or instruments can't share a name, however it's typed" {
  var desk = Desk()
  expect desk.diary.add_star(Star { name: " a ", magnitude: 5 }) fails Refusal.name_taken
  expect desk.diary.correct_star(desk.b, Star { name: "A", magnitude: 5 }) fails Refusal.name_taken
  expect desk.diary.add_instrument(Instrument {
    name: "BINOCULARS",
    reach: 5,
  }) fails Refusal.name_taken

  expect desk.diary.add_star(Star { name: " ", magnitude: 5 }) fails Refusal.blank_name
}

test "a star or an instrument stays for as long as an entry uses it" {
  var desk = Desk()
  seen = desk.log(0, :seen(desk.a, desk.b, 5))
  missed = desk.log(1, :missed(desk.c))
  for star in [desk.a, desk.b, desk.c] { expect desk.diary.remove_star(star) fails Refusal.in_use }
  expect desk.diary.remove_instrument(desk.binoculars) fails Refusal.in_use

  desk.diary.remove_entry(seen)
  desk.diary.remove_star(desk.a)
  expect desk.diary.stars.keys() == [desk.b, desk.c]
  expect desk.diary.entries.keys() == [missed]
}

test "an entry needs two different stars that exist" {
  var desk = Desk()
  expect desk.log(0, :seen(desk.a, desk.a, 5)) fails Refusal.same_star
  expect desk.log(0, :missed(StarId(99))) fails Refusal.gone
}

test "a saved diary reads back, unless an entry has lost its star" {
  var desk = Desk()
  desk.log(0, :missed(desk.c))
  saved = json.encode(desk.diary)
  expect json.try_decode<Diary>(saved) == desk.diary
  expect json.try_decode<Diary>(saved.replace(`"missed":4`, `"missed":1`)) is none
}
