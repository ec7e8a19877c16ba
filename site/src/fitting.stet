// What can be said of the player's own words while the power is off. It's all worked out from the
// bundles, the traced cables and the word list, and never from the answers.
import ./game { Game, Link, Socket }
import ./pencil { Pencil }
import ./solver
import ./tangle { Panel, Patch, Wiring, are_apart, fits_panel, panel_count }
import ./words

// The word in each panel, or none for a panel that isn't full or isn't being asked about.
type Guess = [Text?; panel_count]

pub data Review {
  // The full panels whose words fit, and those whose words don't.
  fitting: List<Panel> = [],
  misfits: List<Panel> = [],
  clash: List<Panel> = [],
  // One way to wire all the words that fit, unless they clash.
  wiring: Wiring = [],
}

pub fn review(game: Game, pencil: Pencil) -> Review {
  guess = pencilled_words(game, pencil)
  var found = Review { clash: find_clash(game, guess) else [] }
  for to in 0..panel_count {
    word = guess[to] else continue
    if fits(game, to, word) { found.fitting.push(to) } else { found.misfits.push(to) }
  }

  // Where there's a choice of cables, use those that were tapped.
  choices = wirings(game, only(guess, found.fitting))
  found.wiring = choices.min_by(wiring => pencil.untapped_count(game, links_of(wiring))) else []
  found
}

pub fn links_of(wiring: Wiring) -> List<Link> {
  var links = List<Link>()
  for panel, patch in wiring {
    for place, cable in patch.cables { links.push(Link { cable, socket: Socket { panel, place } }) }
  }

  links
}

fn pencilled_words(game: Game, pencil: Pencil) -> Guess {
  [pencil.word(game, 0), pencil.word(game, 1), pencil.word(game, 2), pencil.word(game, 3)]
}

// Whether the word is in the list, and can be wired into its panel within the bundles and traces.
fn fits(game: Game, to: Panel, word: Str) -> Bool {
  claim result == any patch: Patch { patch.word == word and suits(game, to, patch) }

  not ways_to_wire(game, to, word).is_empty()
}

pub spec fn suits(game: Game, to: Panel, patch: Patch) -> Bool {
  words.built_in.has(patch.word)
    and fits_panel(game.tangle, to, patch)
    and every place in 0..patch.cables.size {
      every known in game.shown {
        (known.cable == patch.cables[place]) == (known.socket == Socket { panel: to, place })
      }
    }
}

fn ways_to_wire(game: Game, to: Panel, word: Str) -> List<Patch> {
  claim every patch in result { patch.word == word and suits(game, to, patch) }
  claim every patch: Patch {
    if patch.word == word and suits(game, to, patch) { result.has(patch) }
  }

  if not words.built_in.has(word) { return [] }
  solver.patches_for(game.tangle, to, word).filter(patch => keeps_traces(game, to, patch))
}

fn keeps_traces(game: Game, to: Panel, patch: Patch) -> Bool {
  every place in 0..patch.cables.size {
    game.shown.all(
      known => (known.cable == patch.cables[place]) == (known.socket == Socket { panel: to, place })
    )
  }
}

// Every way to give all these words their own cables at once. A panel with no word gets no cables.
fn wirings(game: Game, guess: Guess) -> List<Wiring> {
  claim every wiring in result { wiring.size == panel_count and wires(game, guess, wiring) }
  claim every wiring: Wiring {
    if wiring.size == panel_count and wires(game, guess, wiring) { result.has(wiring) }
  }

  var partial: List<Wiring> = [[]]
  for to in 0..panel_count {
    invariant every wiring in partial { wiring.size == to and wires(game, guess, wiring) }
    invariant every wiring: Wiring {
      if wiring.size == panel_count and wires(game, guess, wiring) { partial.has(wiring[..to]) }
    }

    ways: List<Patch> = if guess[to] is some(word) {
      ways_to_wire(game, to, word)
    } else {
      [Patch { word: "", cables: [] }]
    }

    partial = solver.join(partial, ways)
  }

  partial
}

// Whether each patch suits the word in its panel, and shares no cable with another.
spec fn wires(game: Game, guess: Guess, wiring: [Patch]) -> Bool {
  wiring.size <= panel_count and every to in 0..wiring.size {
    (if guess[to] is some(word) {
      wiring[to].word == word and suits(game, to, wiring[to])
    } else {
      wiring[to].word.is_empty() and wiring[to].cables.is_empty()
    }) and every above in 0..to { are_apart(wiring[above], wiring[to]) }
  }
}

// Every group that could clash, from the fewest panels up, and then from the lowest numbers.
const groups: List<List<Panel>> = [
  [0, 1], [0, 2], [0, 3], [1, 2], [1, 3], [2, 3],
  [0, 1, 2], [0, 1, 3], [0, 2, 3], [1, 2, 3],
  [0, 1, 2, 3],
]

// The fewest panels whose words each fit, but can't all have their own cables at once.
fn find_clash(game: Game, guess: Guess) -> List<Panel>? {
  groups.first_where(group => clashes(game, guess, group))
}

fn clashes(game: Game, guess: Guess, group: [Panel]) -> Bool {
  group.all(to => guess[to] is some(word) and fits(game, to, word))
    and wirings(game, only(guess, group)).is_empty()
}

fn only(guess: Guess, group: [Panel]) -> Guess {
  var kept: Guess = [none, none, none, none]
  for to in group { kept[to] = guess[to] }
  kept
}
