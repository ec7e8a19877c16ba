// What can be said of the player's own words while the power is off. It's all worked out from the
// bundles, the traced cables and the word list, and never from the answers.
import ./game { Game, Link, Socket, has_words, sockets_are_sound }
import ./pencil { Pencil }
import ./solver
import ./tangle { Panel, Patch, Wiring, are_apart, counted_by_panel, fits_panel, panel_count }
import ./words

part promises/fitting, proofs/fitting

// The word in each panel, or none for one that isn't full. A guess, unlike this, has all four.
type Draft = [Text?; panel_count]

pub data Review {
  // The full panels whose words fit, and those whose words don't.
  fitting: List<Panel> = [],
  misfits: List<Panel> = [],
  clash: List<Panel> = [],
  // One way to wire all the words that fit, unless they clash.
  wiring: Wiring = [],
}

pub fn review(game: Game, pencil: Pencil) -> Review {
  claim never uses Game.accepts
  claim never uses Game.accepts_all
  claim never uses Game.possible_words

  spec pencilled = pencilled_words(game, pencil)

  // Each full panel is said to fit or not to, and truly.
  claim every to: Panel {
    result.fitting.has(to) == has_fitting_word(game, pencilled, to)
      and result.misfits.has(to) == (pencilled[to] is not none and not result.fitting.has(to))
  }

  // A clash is true, and no other has fewer panels, or as many and lower ones.
  claim result.clash.is_empty() or is_clash(game, pencilled, result.clash)
  claim every other: List<Panel> {
    if is_ascending(other) and is_clash(game, pencilled, other) {
      not result.clash.is_empty() and comes_first(result.clash, other)
    }
  }

  // While nothing clashes, one wiring suits all the words that fit.
  claim if result.clash.is_empty() {
    wires_group(game, pencilled, result.fitting, result.wiring)
  } else {
    result.wiring.is_empty()
  }

  draft = pencilled_words(game, pencil)
  fitting = all_panels.filter(to => fits(game, draft, to))
  misfits = all_panels.filter(to => draft[to] is not none and not fitting.has(to))
  if find_clash(game, draft) is some(clash) { return Review { fitting, misfits, clash } }

  // Where there's a choice of cables, use those that were tapped.
  prove is_ascending(fitting) and not is_clash(game, draft, fitting)
  choices = group_wirings(game, draft, fitting)
  prove not choices.is_empty()
  wiring = choices.min_by(wiring => pencil.untapped_count(game, links_of(wiring)))
    else panic("words that don't clash can be wired")
  Review { fitting, misfits, wiring }
}

const all_panels: List<Panel> = [0, 1, 2, 3]

pub fn links_of(wiring: Wiring) -> List<Link> {
  var links = List<Link>()
  for panel, patch in wiring {
    for place, cable in patch.cables { links.push(Link { cable, socket: Socket { panel, place } }) }
  }

  links
}

fn pencilled_words(game: Game, pencil: Pencil) -> Draft {
  [pencil.word(game, 0), pencil.word(game, 1), pencil.word(game, 2), pencil.word(game, 3)]
}

fn fits(game: Game, draft: Draft, to: Panel) -> Bool {
  claim result == has_fitting_word(game, draft, to)

  draft[to] is some(word) and not ways_to_wire(game, to, word).is_empty()
}

fn ways_to_wire(game: Game, to: Panel, word: Str) -> List<Patch> {
  claim every patch in result { patch.word == word and suits(game, to, patch) }
  claim every patch: Patch {
    if patch.word == word and suits(game, to, patch) { result.has(patch) }
  }

  if not words.built_in.has(word) { return [] }
  sockets = List.filled_by(word.size, place => Socket { panel: to, place })
  solver.patches_for(game.tangle, to, word)
    .filter(patch => game.agrees_with_shown(patch.cables, sockets))
}

// Every group that could clash, from the fewest panels up, and then from the lowest numbers.
const groups: List<List<Panel>> = [
  [0, 1], [0, 2], [0, 3], [1, 2], [1, 3], [2, 3],
  [0, 1, 2], [0, 1, 3], [0, 2, 3], [1, 2, 3],
  [0, 1, 2, 3],
]

fn find_clash(game: Game, draft: Draft) -> List<Panel>? {
  claim if result is some(group) { not group.is_empty() and is_clash(game, draft, group) }
  claim every other: List<Panel> {
    if is_ascending(other) and is_clash(game, draft, other) {
      result is some(group) and comes_first(group, other)
    }
  }

  prove every other: List<Panel> {
    if is_ascending(other) and is_clash(game, draft, other) { groups.has(other) }
  } by {
    one_word_never_clashes(game, draft, other)
    is_among_groups(other)
  }

  for group in groups {
    if clashes(game, draft, group) { return group }
  }

  none
}

fn clashes(game: Game, draft: Draft, group: [Panel]) -> Bool {
  claim result == is_clash(game, draft, group)

  for to in group {
    if not fits(game, draft, to) { return false }
  }

  group_wirings(game, draft, group).is_empty()
}

// Every way to give the group's words their own cables at once. Other panels get no cables.
fn group_wirings(game: Game, draft: Draft, group: [Panel]) -> List<Wiring> {
  claim every wiring in result { wires_group(game, draft, group, wiring) }
  claim every wiring: Wiring {
    if wires_group(game, draft, group, wiring) { not result.is_empty() }
  }

  var partial: List<Wiring> = [[]]
  for to in 0..panel_count {
    invariant every wiring in partial { wiring.size == to and is_begun(game, draft, group, wiring) }
    invariant every wiring: Wiring {
      if wires_group(game, draft, group, wiring) { partial.has(only(wiring, group)[..to]) }
    }

    choices = choices_for(game, draft, group, to)

    // Any wiring of the group carries on with one of these. Saying so keeps the proof quick.
    prove every wiring: Wiring {
      if wires_group(game, draft, group, wiring) {
        choices.has(only(wiring, group)[to])
          and (every other in only(wiring, group)[..to] {
            are_apart(other, only(wiring, group)[to])
          })
          and only(wiring, group)[..to + 1] == only(wiring, group)[..to] + [only(wiring, group)[to]]
      }
    }

    partial = solver.join(partial, choices)
  }

  partial
}

fn choices_for(game: Game, draft: Draft, group: [Panel], to: Panel) -> List<Patch> {
  if not group.has(to) { return [unwired] }
  ways_to_wire(game, to, draft[to] else return [])
}

const unwired = Patch { word: "", cables: [] }

// A word fits if it's in the list, and can be wired into its panel within the bundles and traces.
spec fn has_fitting_word(game: Game, draft: Draft, to: Panel) -> Bool {
  any patch: Patch { draft[to] == patch.word and suits(game, to, patch) }
}

spec fn suits(game: Game, to: Panel, patch: Patch) -> Bool {
  words.built_in.has(patch.word)
    and fits_panel(game.tangle, to, patch)
    and agrees_with_traces(game, to, patch)
}

spec fn agrees_with_traces(game: Game, to: Panel, patch: Patch) -> Bool {
  every place in 0..patch.cables.size {
    every known in game.shown {
      (known.cable == patch.cables[place]) == (known.socket == Socket { panel: to, place })
    }
  }
}

// Words clash if each fits, but they can't all have their own cables at once.
spec fn is_clash(game: Game, draft: Draft, group: [Panel]) -> Bool {
  (every to in group { has_fitting_word(game, draft, to) })
    and every wiring: Wiring { not wires_group(game, draft, group, wiring) }
}

spec fn wires_group(game: Game, draft: Draft, group: [Panel], wiring: [Patch]) -> Bool {
  wiring.size == panel_count and every to in group {
    draft[to] == wiring[to].word
      and suits(game, to, wiring[to])
      and every above in group { above >= to or are_apart(wiring[above], wiring[to]) }
  }
}

spec fn is_ascending(group: [Panel]) -> Bool {
  every at in 1..group.size { group[at - 1] < group[at] }
}

spec fn comes_first(group: [Panel], other: [Panel]) -> Bool {
  group.size < other.size or (group.size == other.size and group <= other)
}
