// Finds every answer to a tangle. The game judges words by that list, so it must miss none.
import ./tangle {
  Panel, Patch, Tangle, Wiring, are_apart, counted_by_panel, fits_panel, is_answer, panel_count,
}

pub fn solve(tangle: Tangle, words: [Text]) -> List<Wiring> {
  claim every wiring in result { is_answer(tangle, words, wiring) }
  claim every wiring: Wiring {
    if is_answer(tangle, words, wiring) { result.has(wiring) }
  }

  var partial: List<Wiring> = [[]]
  for to in 0..panel_count {
    invariant every wiring in partial { wiring.size == to and is_begun(tangle, words, wiring) }
    invariant every wiring: Wiring {
      if is_answer(tangle, words, wiring) { partial.has(wiring[..to]) }
    }

    partial = join(partial, patches(tangle, to, words))
  }

  partial.filter(wiring => wiring.sum(patch => patch.cables.size) == tangle.letters.size)
}

// Whether the first few panels are wired as they would have to be in an answer.
spec fn is_begun(tangle: Tangle, words: [Text], wiring: [Patch]) -> Bool {
  wiring.size <= panel_count and every to in 0..wiring.size {
    words.has(wiring[to].word)
      and fits_panel(tangle, to, wiring[to])
      and every above in 0..to { are_apart(wiring[above], wiring[to]) }
  }
}

// Extends each partial wiring by each patch that needs none of its cables.
pub fn join(partial: [Wiring], patches: [Patch]) -> List<Wiring> {
  claim every longer in result {
    longer.size > 0
      and partial.has(longer[..longer.size - 1])
      and patches.has(longer[longer.size - 1])
      and has_room(longer[..longer.size - 1], longer[longer.size - 1])
  }

  claim every wiring in partial {
    every patch in patches {
      if has_room(wiring, patch) { result.has(wiring + [patch]) }
    }
  }

  var joined = List<Wiring>()
  for wiring in partial {
    for patch in patches {
      if has_room(wiring, patch) { joined.push(wiring + [patch]) }
    }
  }

  joined
}

fn has_room(wiring: [Patch], patch: Patch) -> Bool {
  claim result == every other in wiring { are_apart(other, patch) }

  wiring.all(other => not other.cables.any(cable => patch.cables.has(cable)))
}

// Every way to wire one of `words` into a right-hand panel.
pub fn patches(tangle: Tangle, to: Panel, words: [Text]) -> List<Patch> {
  claim every patch in result { words.has(patch.word) and fits_panel(tangle, to, patch) }
  claim every patch: Patch {
    if words.has(patch.word) and fits_panel(tangle, to, patch) { result.has(patch) }
  }

  size = tangle.socket_count(to)
  prove every patch: Patch {
    if fits_panel(tangle, to, patch) { patch.word.size == size }
  } by {
    counted_by_panel(tangle, patch.cables)
  }

  // Nearly every word needs a letter that can't get here, which is far quicker to see than to wire.
  is_fed = letters_fed(tangle, to)
  var found = List<Patch>()
  for word in words {
    if word.size == size and word.bytes.all(char => is_fed[char]) {
      found.append(patches_for(tangle, to, word))
    }
  }

  found
}

// For each letter, whether it's in a word that has a bundle to this panel.
fn letters_fed(tangle: Tangle, to: Panel) -> [Bool; 256] {
  claim every letter in tangle.letters {
    if tangle.bundles[letter.panel][to] > 0 { result[letter.char] }
  }

  var is_fed = [false; 256]
  for letter in tangle.letters {
    if tangle.bundles[letter.panel][to] > 0 { is_fed[letter.char] = true }
  }

  is_fed
}

// Every way to wire this word into a right-hand panel.
pub fn patches_for(tangle: Tangle, to: Panel, word: Str) -> List<Patch> {
  claim every patch in result { patch.word == word and fits_panel(tangle, to, patch) }
  claim every patch: Patch {
    if patch.word == word and fits_panel(tangle, to, patch) { result.has(patch) }
  }

  routes(tangle, to, word)
    .filter(cables => fills_bundles(tangle, to, cables))
    .map(cables => Patch { word, cables })
}

fn fills_bundles(tangle: Tangle, to: Panel, cables: [Int]) -> Bool {
  every from in 0..panel_count { tangle.count_from(from, cables) == tangle.bundles[from][to] }
}

pub spec fn is_route(tangle: Tangle, to: Panel, chars: [u8], cables: [Int]) -> Bool {
  cables.size == chars.size
    and cables.all_distinct(cable => cable)
    and (every at in 0..cables.size { tangle.carries(cables[at], chars[at]) })
    and every from: Panel { tangle.count_from(from, cables) <= tangle.bundles[from][to] }
}

// Every choice of cables that brings these letters to a right-hand panel, and overfills no bundle.
pub fn routes(tangle: Tangle, to: Panel, chars: [u8]) -> List<List<Int>> {
  claim every route in result { is_route(tangle, to, chars, route) }
  claim every route: List<Int> {
    if is_route(tangle, to, chars, route) { result.has(route) }
  }

  last = chars.last() else return [[]]
  earlier = chars[..chars.size - 1]
  prove every route: List<Int> {
    if is_route(tangle, to, chars, route) {
      is_route(tangle, to, earlier, route[..earlier.size])
        and can_add(tangle, to, route[..earlier.size], route[earlier.size], last)
        and route == route[..earlier.size] + [route[earlier.size]]
    }
  }

  extend(tangle, to, routes(tangle, to, earlier), last)
}

// Extends each route by each cable that could bring this letter next.
fn extend(tangle: Tangle, to: Panel, starts: [List<Int>], char: u8) -> List<List<Int>> {
  claim every route in result {
    route.size > 0
      and starts.has(route[..route.size - 1])
      and can_add(tangle, to, route[..route.size - 1], route[route.size - 1], char)
  }

  claim every start in starts {
    every cable in 0..tangle.letters.size {
      if can_add(tangle, to, start, cable, char) { result.has(start + [cable]) }
    }
  }

  var longer = List<List<Int>>()
  for start in starts {
    for cable in 0..tangle.letters.size {
      if can_add(tangle, to, start, cable, char) { longer.push(start + [cable]) }
    }
  }

  longer
}

fn can_add(tangle: Tangle, to: Panel, route: [Int], cable: Int, char: u8) -> Bool {
  if not tangle.carries(cable, char) or route.has(cable) { return false }
  from = tangle.letters[cable].panel
  tangle.count_from(from, route) < tangle.bundles[from][to]
}
