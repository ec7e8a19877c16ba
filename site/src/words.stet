// The built-in words, in capitals. Each has from three to five letters.

const everyday_text: Str = embed "words/everyday.txt"
const other_text: Str = embed "words/other.txt"
const added_text: Str = embed "words/added.txt"

// Tangles are dealt from these, so that each has an answer that anyone might think of.
pub const everyday: List<Text> = split(everyday_text)

// These joined the list after the jobs were dealt, and after games had been saved.
pub const added: List<Text> = split(added_text)

// An answer may use any of these. They add plurals and rarer words to the everyday ones.
pub const built_in: List<Text> = everyday + split(other_text) + added

const everyday_set: Set<Text> = Set.of(everyday)

// Whether it's an everyday word, or one with an S added.
pub fn is_familiar(word: Str) -> Bool {
  everyday_set.has(word) or everyday_set.has(word.strip_suffix("S") else word)
}

fn split(text: Str) -> List<Text> {
  var found = List<Text>()
  for word in text.words() { found.push(word) }
  found
}
