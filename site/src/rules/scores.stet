// The options that a committee is choosing among, and their scores.
import json { Json }
import unicode

pub const max_options = 12

// A score is kept in tenths, so this is 10.
pub const top_score = 100

pub type Score = Int where 0 <= it <= top_score

// It has a score for each priority, in their order, and none stands for a blank.
pub data Option { name: Text, scores: List<Score?> }
pub Option is Json

pub fn Option.has_blank(self) -> Bool { @scores.any(score => score is none) }

// Its scores, with this one in every blank.
pub fn Option.filled(self, blank: Score) -> List<Score> {
  claim result.size == @scores.size
  claim every at, score in @scores { result[at] == (score else blank) }

  @scores.map(score => score else blank)
}

pub type BadScore = not_a_number | out_of_range | too_precise

// A comma will do for the point, since some phones' keypads have no other.
pub fn read(typed: Str) -> Score? {
  claim never panics
  claim terminates

  text = unicode.trim(typed).replace(",", ".")
  if text.is_empty() { return none }
  (whole, fraction) = (text.strip_prefix("-") else text).cut('.')
  decimals = fraction else ""
  digits = "{whole}{decimals}"
  if digits.is_empty() or not digits.bytes.all(byte => byte.is_digit()) {
    fail BadScore.not_a_number
  }

  if text.starts_with("-") { fail BadScore.out_of_range }
  if decimals.size > 1 { fail BadScore.too_precise }
  tenths = "{whole}{decimals.pad_end(1, fill: '0')}".to_int() else fail BadScore.out_of_range
  Score.of(tenths) else fail BadScore.out_of_range
}

pub fn write(score: Score?) -> Text {
  tenths = score else return ""
  if tenths % 10 == 0 { "{tenths / 10}" } else { "{tenths / 10}.{tenths % 10}" }
}
