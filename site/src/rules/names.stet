// Names that can be told apart in a list.

// Returns the name itself if it's free, and otherwise adds the first number from 2 that makes it
// so.
pub fn free_name(name: Str, taken: [Text]) -> Text {
  claim not taken.has(result)
  claim if taken.has(name) {
    any number: Int {
      number >= 2
        and result == "{name} ({number})"
        and every lower in 2..number { taken.has("{name} ({lower})") }
    }
  } else {
    result == name
  }

  if not taken.has(name) { return name }
  var number = 2
  while taken.has("{name} ({number})") { number += 1 }
  "{name} ({number})"
}

expect free_name("Ikeya", ["Seki", "Ikeya (2)"]) == "Ikeya"
expect free_name("Ikeya", ["Ikeya (4)", "Ikeya", "Ikeya (2)"]) == "Ikeya (3)"
expect free_name("Ikeya (2)", ["Ikeya", "Ikeya (2)"]) == "Ikeya (2) (2)"
