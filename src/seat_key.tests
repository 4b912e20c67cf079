test "a key reads back, and has 12 characters however small or large it is" {
  word = each("000000000000", "00000000000a", "0a1b2c3d4e5f", "zzzzzzzzzzzz")
  expect parse(word)?.word() == word
}

test "a key has just one spelling" {
  expect parse(each("", "a", "0000000000000", "+0000000000a", "0000000_000a", "0000000000é"))
    is none
}

test "keys differ, and any character can be in any place" {
  words = List.filled_by(2000, _ => draw().word())
  expect Set.of(words).size == 2000 and words.all(word => word.size == 12)
  for at in 0..12 {
    expect Set.of(words.map(word => word[at]))
      == Set.of("abcdefghijklmnopqrstuvwxyz0123456789".bytes)
  }
}
