// What a puzzle is, and what counts as an answer to it.
part promises/tangle, proofs/tangle

pub const panel_count = 4

// A panel on either side, counted from the top.
pub type Panel = Int where 0 <= it < panel_count

// One letter on the left, where a cable starts. A cable is known by its letter's index.
pub data Letter { panel: Panel, char: u8 }

// All that the player is told at the start. `bundles[from][to]` is how many cables run from a panel
// on the left to one on the right.
pub data Tangle { letters: List<Letter>, bundles: [[u8; panel_count]; panel_count] }

// The word on one right-hand panel, and the cable that brings each of its letters.
pub data Patch { word: Text, cables: List<Int> }

// A patch for each right-hand panel.
pub type Wiring = List<Patch>

pub fn Tangle.new(left: [Text; panel_count], bundles: [[u8; panel_count]; panel_count]) -> Tangle {
  var letters = List<Letter>()
  for panel in 0..panel_count {
    for char in left[panel].bytes { letters.push(Letter { panel, char }) }
  }

  Tangle { letters, bundles }
}

// The cables that start at a left-hand panel, in the order of its letters.
pub fn Tangle.cables_from(self, from: Panel) -> List<Int> {
  var cables = List<Int>()
  for cable, letter in @letters {
    if letter.panel == from { cables.push(cable) }
  }

  cables
}

pub fn Tangle.left_word(self, from: Panel) -> Text {
  @cables_from(from).map(cable => "{Char(@letters[cable].char)}").join("")
}

// How many letters a right-hand panel has.
pub fn Tangle.socket_count(self, to: Panel) -> Int { @bundles.sum(row => Int(row[to])) }

pub fn Tangle.carries(self, cable: Int, char: u8) -> Bool {
  0 <= cable < @letters.size and @letters[cable].char == char
}

pub fn Tangle.count_from(self, from: Panel, cables: [Int]) -> Int {
  cables.count(cable => 0 <= cable < @letters.size and @letters[cable].panel == from)
}

// Whether the patch's cables spell its word, and are just as many as each bundle holds.
pub spec fn fits_panel(tangle: Tangle, to: Panel, patch: Patch) -> Bool {
  patch.cables.size == patch.word.size
    and patch.cables.all_distinct(cable => cable)
    and (every at in 0..patch.cables.size { tangle.carries(patch.cables[at], patch.word[at]) })
    and every from: Panel {
      tangle.count_from(from, patch.cables) == tangle.bundles[from][to]
    }
}

pub spec fn are_apart(a: Patch, b: Patch) -> Bool {
  every cable in a.cables { not b.cables.has(cable) }
}

// An answer is four of `words`, wired so that every bundle has its size, no two letters on the
// right share a cable, and there are as many letters on the right as on the left.
pub spec fn is_answer(tangle: Tangle, words: [Text], wiring: [Patch]) -> Bool {
  wiring.size == panel_count
    and (every to: Panel {
      words.has(wiring[to].word) and fits_panel(tangle, to, wiring[to])
    })
    and (every to in 0..panel_count {
      every above in 0..to { are_apart(wiring[above], wiring[to]) }
    })
    and wiring.sum(patch => patch.cables.size) == tangle.letters.size
}
