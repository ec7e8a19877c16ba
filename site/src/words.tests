test "every word is three to five capitals" {
  for word in built_in {
    expect 3 <= word.size <= 5 and word.bytes.all(letter => letter is 'A'..='Z')
  }
}

test "no word is listed twice" { expect Set.of(built_in).size == built_in.size }

test "plurals and rare words are accepted, but aren't dealt" {
  word = each("CATS", "EWER", "SCRIM")
  expect built_in.has(word) and not everyday.has(word)
}

test "the added words are accepted, but aren't dealt" {
  asked_for = "ABS ARK ARKS AWOL BONG BONGS CAW CAWS DINT DINTS HAW HAWS HOAR IDLY LAMA LAMAS"
  expect added.join(" ") == asked_for
  expect added.all(word => built_in.has(word) and not everyday.has(word))
}
