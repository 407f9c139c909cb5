expect for_members(["Ann", "Bo", "cy de la Mare"]) == ["A", "B", "CM"]
expect for_members(["Maria", "Mark", "Mo"]) == ["Mi", "Mk", "Mo"]
expect for_members(["Ann", "Anna"]) == ["An", "Aa"]
expect for_members(["Maria", "Mark", "Mia Ito"]) == ["Mr", "Mk", "MI"]
expect for_members(["A", "Aa", "Aaa", "Aaaa"]) == ["A", "Aa", "A2", "A3"]

test "a large committee of like names gets short marks" {
  marks = for_members(List.filled_by(150, seat => "Member {seat}"))
  expect Set.of(marks).size == 150 and marks.all(mark => mark.size <= 4)
}

test "any names get marks" (names: List<Text>) {
  expect for_members(names + names).size == 2 * names.size
}
