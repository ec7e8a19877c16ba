import random

// Each right-hand panel takes one letter from the panel opposite, and one from the next one down.
const ring: [[u8; 4]; 4] = [[1, 0, 0, 1], [1, 1, 0, 0], [0, 1, 1, 0], [0, 0, 1, 1]]

fn answers(tangle: Tangle, words: [Text]) -> List<Text> {
  solve(tangle, words).map(wiring => wiring.map(patch => patch.word).join(" ")).sorted()
}

test "words that use the right letters are no answer unless they fit the bundles" {
  tangle = Tangle(["AB", "CD", "EF", "GH"], ring)
  expect answers(tangle, ["AC", "DE", "FG", "HB", "AB", "CD", "EF", "GH"]) == ["AC DE FG HB"]
  expect answers(tangle, ["AB", "CD", "EF", "GH"]) == []
}

test "a letter can't go to two panels" {
  expect answers(Tangle(["AB", "CD", "EF", "GH"], ring), ["AC", "DE", "FG", "HA"]) == []
}

test "an answer is listed once for each way to wire its repeated letters" {
  found = answers(Tangle(["AA", "CD", "EF", "GH"], ring), ["AC", "DE", "FG", "HA"])
  expect found == ["AC DE FG HA", "AC DE FG HA"]
}

// Tries every order of the cables, with two to a panel.
fn answers_by_force(tangle: Tangle, words: [Text], order: [Int]) -> List<Text> {
  var spelled = List<Text>()
  for to in 0..order.size / 2 {
    pair = order[2 * to..2 * to + 2].map(cable => tangle.letters[cable])
    spelled.push("{Char(pair[0].char)}{Char(pair[1].char)}")
    if not words.has(spelled[to]) { return [] }
    for from in 0..4 {
      if pair.count(letter => letter.panel == from) != tangle.bundles[from][to] { return [] }
    }
  }

  if order.size == 8 { return [spelled.join(" ")] }
  var found = List<Text>()
  for cable in 0..8 {
    if not order.has(cable) {
      found.append(answers_by_force(tangle, words, order + [cable]))
    }
  }

  found
}

test "the solver agrees with trying every order of the cables" (seed: u32) {
  var rng = random.new(seed)
  pairs: List<Text> = ["AA", "AB", "AC", "BA", "BB", "BC", "CA", "CB", "CC"]
  left = rng.sample(pairs, 4)
  words = rng.sample(pairs, 5)
  tangle = Tangle([left[0], left[1], left[2], left[3]], ring)
  expect answers(tangle, words) == answers_by_force(tangle, words, []).sorted()
}
