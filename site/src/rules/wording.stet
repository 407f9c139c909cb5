// How answers, ratios and lists are put into words.
import ./answers { Answer, answer_to }
import ./circles { Circle }
import ./scores { Option }

pub fn said(names: [Text], answer: Answer) -> Text { compare(names, answer, F64(answer.times)) }

// Words an answer as if its ratio were this one, which may turn it the other way round.
pub fn compare(names: [Text], answer: Answer, ratio: F64) -> Text {
  (first, second) = (names[answer.heavier], names[answer.lighter])
  size = factor(max(ratio, 1.0 / ratio))
  if size == "1×" { return "{first} and {second} matter equally" }
  (more, less) = if ratio > 1.0 { (first, second) } else { (second, first) }
  "{more} matters {size} as much as {less}"
}

pub fn factor(ratio: F64) -> Text {
  digits = ratio.to_fixed(if ratio < 10.0 { 1 } else { 0 })
  "{digits.strip_suffix(".0") else digits}×"
}

expect [1.04, 2.0, 2.46, 9.99, 20.0].map(factor) == ["1×", "2×", "2.5×", "10×", "20×"]

// For example, "Cost over Speed, level with Quality, over Cost".
pub fn circle(names: [Text], found: Circle, answers: [Answer]) -> Text {
  steps = found.sides().map(side => {
    link = if answer_to(side, answers)?.times == 1 { "level with" } else { "over" }
    "{link} {names[side.right]}"
  })

  "{names[found.first]} {steps.join(", ")}"
}

pub fn list(names: [Text]) -> Text {
  if names.size < 2 { return names.join("") }
  "{names[..names.size - 1].join(", ")} and {names[names.size - 1]}"
}

expect list(["a"]) == "a" and list(["a", "b", "c"]) == "a, b and c"

pub fn options(all: [Option], chosen: [Size]) -> Text { list(chosen.map(at => all[at].name)) }
