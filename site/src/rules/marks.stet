// A few letters for each member, to stand for them in a drawing.
import unicode

pub fn for_members(names: [Text]) -> List<Text> {
  claim result.size == names.size
  claim every later in 0..result.size {
    every earlier in 0..later { result[earlier] != result[later] }
  }

  usual = names.map(name => initials(name))
  pairs = names.map(name => letter_pairs(name))
  var holders = Map<Text, Int>()
  for own in pairs {
    for pair in own { holders.get_or_insert(pair, 0) += 1 }
  }

  var given = List<Text>()
  for seat, own in usual {
    // The best pair of letters is the one that the fewest names have.
    spare = pairs[seat].filter(pair => not usual.has(unicode.upper(pair)) and not given.has(pair))
    is_shared = usual.count(other => other == own) > 1
    var mark = if is_shared { spare.min_by(pair => holders.get(pair) else 0) else own } else { own }
    var number = 2
    while given.has(mark) {
      mark = "{unicode.first_graphemes(own, 1)}{number}"
      number += 1
    }

    given.push(mark)
  }

  given
}

// The first letters of the first word and the last.
fn initials(name: Str) -> Text {
  firsts = unicode.words(name).map(word => unicode.upper(unicode.first_graphemes(word, 1)))
  if firsts.size < 2 { firsts.join("") } else { firsts[0] + firsts[firsts.size - 1] }
}

// The name's first letter, with each of its other letters and digits.
fn letter_pairs(name: Str) -> List<Text> {
  first = unicode.first_graphemes(name, 1)
  var found = List<Text>()
  for letter in unicode.graphemes(name[first.size..]) {
    pair = unicode.upper(first) + unicode.lower(letter)
    is_plain = letter.chars.any(it => unicode.is_letter(it) or unicode.is_digit(it))
    if is_plain and not found.has(pair) { found.push(pair) }
  }

  found
}
