import ./samples { over }

fn sample() -> Decision {
  var made = Decision()
  for name in ["Cost", "Speed", "Quality", "Looks"] { made.add_priority(name) }
  made.add_member("Ann")
  for answer in [over(0, 1, 2), over(3, 2, 5), over(0, 3, 4)] { made.record(0, answer) }
  made
}

test "names are trimmed, and have to be short and different" {
  var made = sample()
  expect made.add_priority(" COST ") fails Refusal.taken
  expect made.add_member("\u{a0}") fails Refusal.blank
  expect made.add_member("é".repeat(41)) fails Refusal.too_long
  expect made.rename_priority(0, "speed") fails Refusal.taken
  expect made == sample()
  made.rename_priority(0, " COST ")
  expect made.priorities[0] == "COST"
}

test "a thirteenth priority is refused" {
  var made = Decision()
  for number in 1..=12 { made.add_priority("{number}") }
  expect made.add_priority("13") fails Refusal.too_many
}

test "removing a priority leaves the other answers about the same things" {
  var made = sample()
  made.remove_priority(1)
  expect made.priorities == ["Cost", "Quality", "Looks"]
  expect made.members[0].answers == [over(2, 1, 5), over(0, 2, 4)]
}

test "a second answer replaces the first, even the other way round" {
  var made = sample()
  made.record(0, over(1, 0, 7))
  expect made.members[0].answers == [over(3, 2, 5), over(0, 3, 4), over(1, 0, 7)]
}

test "saved text that breaks a rule isn't read" {
  text = json.encode(sample())
  expect json.try_decode<Decision>(text) == sample()
  expect json.try_decode<Decision>(text.replace(`"lighter":3`, `"lighter":4`)) is none
  expect json.try_decode<Decision>(text.replace(`"lighter":3`, `"lighter":1`)) is none
  expect json.try_decode<Decision>(text.replace(`"times":5`, `"times":0`)) is none
}

test "saved text in which two names are the same isn't read" {
  var made = sample()
  made.add_member("Bo")
  text = json.encode(made)
  expect json.try_decode<Decision>(text) == made
  expect json.try_decode<Decision>(text.replace("Bo", "ANN")) is none
  expect json.try_decode<Decision>(text.replace("Looks", "cost ")) is none
}

expect is_same_name("Caf\u{e9}", " CAFE\u{301}") and not is_same_name("Caf\u{e9}", "Cafe")
