expect lines("Integration with finance", 7.0, 3) == ["Integration", "with finance"]
expect lines("Integration with finance systems", 7.0, 2) == ["Integration", "with finance…"]
expect lines("(Recommendation)", 5.0, 2) == ["(Recommendation)"]
expect lines("Telecommunications risk", 7.0, 3) == ["Telecommunicat…"]
expect lines("Telecommunications risk", 11.0, 3) == ["Telecommunications", "risk"]
expect lines("Maintainability", 5.0, 2) == ["Maintainability"]
expect lines("Cost-effectiveness", 7.0, 2) == ["Cost-", "effectiveness"]
expect lines("Co-operation", 3.0, 2) == ["Co-operation"]
expect lines("情報セキュリティと個人情報", 5.0, 2) == ["情報セキ", "ュリティ…"]

type Letter = i | e | m
type Word = List<Letter> where 1 <= it.size <= 14
type Room = Int where 0 <= it <= 30
type LineCount = Size where 1 <= it <= 3

test "the lines have a name's first words, whole, and end in … just if it has more" (
  letters: List<Word>,
  room: Room,
  most_lines: LineCount,
) {
  words: List<Text> = letters.map(word => word.map(letter => letter.name).join(""))
  found = lines(words.join(" "), F64(room), most_lines)
  expect found.size <= most_lines
  shown = found.join(" ")
  count = unicode.words(shown).size
  expect shown == words[..count].join(" ") + (if count < words.size { "…" } else { "" })
  expect count == words.size or (count >= most_lines and found.size == most_lines)
  expect found.all(line => not line.has(' ') or width(line.replace("…", "")) <= F64(room))
}

test "any name is shown in full, or its start is, with …" (name: Text, room: Room) {
  whole = unicode.words(name).join("")
  shown = unicode.words(lines(name, F64(room), 3).join("")).join("")
  expect shown == whole or (shown.strip_suffix("…") is some(start) and whole.starts_with(start))
}
