import ./samples { over, transport }

fn sample() -> Decision {
  var made = Decision()
  for name in ["Cost", "Speed", "Quality", "Looks"] { made.add_priority(name) }
  made.add_member("Ann")
  for answer in [over(0, 1, 2), over(3, 2, 5), over(0, 3, 4)] { made.record(0, answer) }
  made
}

test "names are trimmed, and have to be short and different" {
  var made = sample()
  expect made.add_priority(" COST ") fails Refusal.taken
  expect made.add_member("\u{a0}") fails Refusal.blank
  expect made.add_member("é".repeat(41)) fails Refusal.too_long
  expect made.rename_priority(0, "speed") fails Refusal.taken
  expect made == sample()
  made.rename_priority(0, " COST ")
  expect made.priorities[0] == "COST"
}

test "a thirteenth priority is refused" {
  var made = Decision()
  for number in 1..=12 { made.add_priority("{number}") }
  expect made.add_priority("13") fails Refusal.too_many
}

test "removing a priority leaves the other answers about the same things" {
  var made = sample()
  made.remove_priority(1)
  expect made.priorities == ["Cost", "Quality", "Looks"]
  expect made.members[0].answers == [over(2, 1, 5), over(0, 2, 4)]
}

test "a second answer replaces the first, even the other way round" {
  var made = sample()
  made.record(0, over(1, 0, 7))
  expect made.members[0].answers == [over(3, 2, 5), over(0, 3, 4), over(1, 0, 7)]
}

test "saved text that breaks a rule isn't read" {
  text = json.encode(sample())
  expect json.try_decode<Decision>(text) == sample()
  expect json.try_decode<Decision>(text.replace(`"lighter":3`, `"lighter":4`)) is none
  expect json.try_decode<Decision>(text.replace(`"lighter":3`, `"lighter":1`)) is none
  expect json.try_decode<Decision>(text.replace(`"times":5`, `"times":0`)) is none
}

test "saved text in which two names are the same isn't read" {
  var made = sample()
  made.add_member("Bo")
  text = json.encode(made)
  expect json.try_decode<Decision>(text) == made
  expect json.try_decode<Decision>(text.replace("Bo", "ANN")) is none
  expect json.try_decode<Decision>(text.replace("Looks", "cost ")) is none
}

fn grid(made: Decision) -> List<Text> {
  made.options.map(option => "{option.name} {option.scores.map(it => scores.write(it)).join(",")}")
}

test "options are named by the rules for priorities, and a thirteenth is refused" {
  var made = transport()
  expect made.add_option(" van") fails Refusal.taken
  expect made.add_option(" ") fails Refusal.blank
  expect made.rename_option(1, "x".repeat(41)) fails Refusal.too_long
  expect made.rename_option(1, "TRAIN") fails Refusal.taken
  expect made == transport()
  for number in 4..=12 { made.add_option("{number}") }
  expect made.add_option("13") fails Refusal.too_many
}

test "scores stay with their options and priorities, and new ones start blank" {
  var made = transport()
  made.remove_priority(1)
  made.add_priority("Speed")
  made.remove_option(0)
  made.add_option("Van")
  made.rename_option(0, "Cycle")
  made.set_score(1, 0, none)
  expect grid(made) == ["Cycle 4,9,", "Train ,4,", "Van ,,"]
}

test "a decision that was saved before there were options is read" {
  text = `{"title":"T","priorities":["a","b"],"members":[{"name":"m","answers":[]}]}`
  made = json.decode<Decision>(text)
  expect made.priorities == ["a", "b"] and made.options.is_empty()
}

test "saved options that break a rule aren't read" {
  text = json.encode(transport())
  expect json.try_decode<Decision>(text) == transport()
  for (good, bad) in [("90,60,30", "90,60"), ("90,60,30", "101,60,30"), ("Bike", "VAN")] {
    expect json.try_decode<Decision>(text.replace(good, bad)) is none
  }
}
