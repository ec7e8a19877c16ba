test "every word is three to five capitals" {
  for word in built_in {
    expect 3 <= word.size <= 5 and word.bytes.all(letter => letter is 'A'..='Z')
  }
}

test "no word is listed twice" { expect Set.of(built_in).size == built_in.size }

test "plurals and rare words are accepted, but aren't dealt" {
  word = each("CATS", "EWER", "SCRIM")
  expect built_in.has(word) and not everyday.has(word)
}
