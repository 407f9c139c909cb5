// Fits a name into a drawing. A view can't measure text, so its widths are estimates, in ems.
import unicode

// A word of up to this many letters is never split or cut short.
const whole_letters = 14

// Wraps a name between its words, and ends it with "…" if any of it is left off. A word that has to
// stay whole can make a line wider than `room`, and so can the "…".
pub fn lines(name: Str, room: F64, most_lines: Size) -> List<Text> {
  var done = List<Text>(), line = ""
  for piece in pieces(name) {
    shown = shortened(piece, room)
    if not line.is_empty() and width((line + shown).trim()) > room {
      if done.size + 1 >= most_lines { return done + ["{line.trim()}…"] }
      done.push(line.trim())
      line = ""
    }

    line += shown
    if shown != piece { break }
  }

  done + [line.trim()]
}

// The room that a name needs if the browser is to wrap it, and keep its words whole.
pub fn least_room(name: Str) -> F64 { widest(pieces(name).map(piece => shortened(piece, 0.0))) }

pub fn widest(texts: [Text]) -> F64 { texts.map(text => width(text.trim())).max() else 0.0 }

// The parts that a line can end after. Those are words, each with its space, but a long one also
// comes apart after a hyphen or a slash, and anywhere in a script such as Chinese.
fn pieces(name: Str) -> List<Text> {
  var found = List<Text>()
  for word in unicode.words(name) {
    is_long = letter_count(word) > whole_letters
    var piece = "", can_end = false
    for letter in unicode.graphemes(word) {
      if can_end { found.push(replace(edit piece, "")) }
      piece += letter
      can_end = is_long and (letter == "-" or letter == "/" or unicode.display_width(letter) > 1)
    }

    found.push("{piece} ")
  }

  found
}

fn shortened(piece: Str, room: F64) -> Text {
  word = piece.trim()
  if width(word) <= room { return piece }
  var kept = ""
  for letter in unicode.graphemes(word) {
    longer = kept + letter
    if letter_count(longer) > whole_letters and width("{longer}…") > room { break }
    kept = longer
  }

  if width("{kept}…") < width(word) { "{kept}…" } else { piece }
}

// Punctuation doesn't count, and a wide character counts as two.
fn letter_count(word: Str) -> Int {
  var count = 0
  for letter in word.chars {
    columns = unicode.char_width(letter)
    if columns > 1 or not unicode.is_punctuation_or_symbol(letter) { count += columns }
  }

  count
}

fn width(text: Str) -> F64 {
  var total = 0.0
  for letter in text.chars { total += letter_width(letter) }
  total
}

fn letter_width(letter: Char) -> F64 {
  match letter {
    ' ' | 'i' | 'j' | 'l' | 'I' | '.' | ',' | '/' => 0.28
    'f' | 'r' | 't' | '-' | '(' | ')' => 0.36
    'm' | 'w' | 'M' => 0.89
    'W' | '…' => 1.0
    'a'..='z' | '0'..='9' => 0.6
    _ if unicode.is_upper(letter) => 0.75
    _ if unicode.char_width(letter) > 1 => 1.1
    else => 0.68
  }
}
