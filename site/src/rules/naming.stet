// The rules for the names of priorities, members and options.
import unicode

pub const max_name_length = 40

pub type Refusal = blank | too_long | taken | too_many

pub fn is_same_name(a: Str, b: Str) -> Bool { unicode.name_key(a) == unicode.name_key(b) }

pub fn find_name(names: [Text], name: Str) -> Size? {
  names.find_where(other => is_same_name(other, name))
}

// The name is neither blank nor too long, and nobody has it but the one who's being renamed.
pub spec fn is_free(typed: Str, names: [Text], renamed: Size?) -> Bool {
  name = unicode.trim(typed)
  not name.is_empty()
    and name.char_count() <= max_name_length
    and (every at, other in names { at == renamed or not is_same_name(other, name) })
}

pub fn checked_name(typed: Str, names: [Text], replaces: Size? = none) -> Text {
  name = unicode.trim(typed)
  if name.is_empty() { fail Refusal.blank }
  if name.char_count() > max_name_length { fail Refusal.too_long }
  if find_name(names, name) is some(holder) and holder != replaces { fail Refusal.taken }
  name
}

expect is_same_name("Caf\u{e9}", " CAFE\u{301}") and not is_same_name("Caf\u{e9}", "Cafe")
