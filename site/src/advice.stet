// Checks the pencilled letters against the bundles. It gives away nothing that's hidden.
import ./game { Game, Link, Socket }
import ./pencil { Pencil }
import ./solver
import ./tangle { Panel, Patch, Tangle, Wiring, counted_by_panel, fits_panel, panel_count }
import ./words

part proofs/advice

pub type Fault =
  | no_such_letter(char: u8)
  | overfilled
  | unknown_word(word: Text)
  | dead_end(word: Text)

// One way for the cables to bring the letters that are in the pencil's panel, if there is one.
pub fn likely_links(game: Game, pencil: Pencil, marked: [Link] = []) -> List<Link>? {
  // There's one whenever the panel could be filled around those letters.
  claim every patch: Patch {
    if could_hold(game, pencil, patch) { result is not none }
  }

  // In a full panel, there's only one if its word fits.
  claim every word: Text {
    if result is not none and pencil.spells(game, pencil.panel, word) {
      fits_bundles(game, pencil, word)
    }
  }

  (sockets, chars) = filled_sockets(game, pencil)
  routes = solver.routes(game.tangle, pencil.panel, chars)
  prove every patch: Patch {
    if could_hold(game, pencil, patch) {
      routes.has(cables_at(patch.cables, sockets))
        and game.agrees_with_shown(cables_at(patch.cables, sockets), sockets)
    }
  } by {
    part_of_patch(game.tangle, patch.cables, sockets, patch.cables.size)
    prove solver.is_route(game.tangle, pencil.panel, chars, cables_at(patch.cables, sockets))
    prove routes.has(cables_at(patch.cables, sockets))
  }

  prove every route in routes {
    every word: Text {
      if game.agrees_with_shown(route, sockets) and pencil.spells(game, pencil.panel, word) {
        could_hold(game, pencil, Patch { word, cables: route })
      }
    }
  } by {
    counted_by_panel(game.tangle, route)
  }

  choices = routes
    .filter(route => game.agrees_with_shown(route, sockets))
    .map(route => List.filled_by(route.size, at => Link { cable: route[at], socket: sockets[at] }))

  // Where a letter is on the left twice, use the one that was tapped, or else one that isn't
  // marked.
  choices.min_by(
    links => (
      pencil.untapped_count(game, links),
      links.count(link => marked.any(other => other.cable == link.cable)),
    )
  )
}

// The sockets of the pencil's panel that hold a letter, and those letters.
fn filled_sockets(game: Game, pencil: Pencil) -> (List<Socket>, List<u8>) {
  claim result.0.size == result.1.size
    and are_in_order(result.0, game.tangle.socket_count(pencil.panel))
  claim every at, socket in result.0 {
    socket.panel == pencil.panel and pencil.char_at(game, socket) == result.1[at]
  }

  claim if is_filled(game, pencil, game.tangle.socket_count(pencil.panel)) {
    result.0.size == game.tangle.socket_count(pencil.panel)
      and every at, socket in result.0 { socket.place == at }
  }

  var sockets = List<Socket>(), chars = List<u8>()
  for place in 0..game.tangle.socket_count(pencil.panel) {
    invariant if is_filled(game, pencil, place) {
      sockets.size == place and every at, socket in sockets { socket.place == at }
    }

    invariant sockets.size == chars.size and are_in_order(sockets, place)
    invariant every at, socket in sockets {
      socket.panel == pencil.panel and pencil.char_at(game, socket) == chars[at]
    }

    socket = Socket { panel: pencil.panel, place }
    chars.push(pencil.char_at(game, socket) else continue)
    sockets.push(socket)
  }

  (sockets, chars)
}

// How many cables of a bundle haven't been traced or combed.
pub fn hidden_count(game: Game, from: Panel, to: Panel) -> Int {
  known = game.shown.count(
    link => link.socket.panel == to and game.tangle.letters[link.cable].panel == from
  )
  Int(game.tangle.bundles[from][to]) - known
}

// Whether this cable is still hidden, and might come out in this panel.
pub fn might_reach(game: Game, cable: Int, to: Panel) -> Bool {
  game.link_at(:left(cable)) is none
    and hidden_count(game, game.tangle.letters[cable].panel, to) > 0
}

// Why the pencil's panel is still dark, unless that's only because its word isn't finished, or the
// power is off.
pub fn find_fault(game: Game, pencil: Pencil) -> Fault? {
  claim if result is some(fault) { is_true(fault, game, pencil) }

  // With the power on, a whole word that won't light always gets a reason. No word is said to fit
  // unless it does.
  claim every word: Text {
    if game.lit[pencil.panel] is none and pencil.spells(game, pencil.panel, word) {
      (result is not none or game.power == :off or game.accepts(pencil.panel, word))
        and if result is some(:unknown_word(_) | :dead_end(_)) { fits_bundles(game, pencil, word) }
    }
  }

  // With the power off, a whole word has a fault just when it doesn't fit, be it right or wrong.
  claim every word: Text {
    if game.is_unpowered() and pencil.spells(game, pencil.panel, word) {
      (result is none) == (words.built_in.has(word) and fits_bundles(game, pencil, word))
    }
  }

  // No fault is ever found with a right word, or with any of its letters in their places.
  claim every answer: Wiring {
    if game.allows(answer) and is_pencilled_from(game, pencil, answer[pencil.panel].word) {
      result is none
    }
  }

  prove every answer: Wiring {
    if game.allows(answer) and is_pencilled_from(game, pencil, answer[pencil.panel].word) {
      could_hold(game, pencil, answer[pencil.panel])
    }
  } by {
    right_word_is_held(game, pencil, answer)
  }

  panel = pencil.panel
  if game.lit[panel] is not none { return none }
  for place in 0..game.tangle.socket_count(panel) {
    char = pencil.mark_at(game, Socket { panel, place })?.char else continue
    if not has_spare(game, panel, char) { return :no_such_letter(char) }
  }

  if likely_links(game, pencil) is none { return :overfilled }
  word = try pencil.word(game, panel)
  if not words.built_in.has(word) { return :unknown_word(word) }
  if game.power == :off or game.accepts(panel, word) { none } else { :dead_end(word) }
}

// Whether a word that has a bundle to this panel has this letter, on a cable that's still hidden.
fn has_spare(game: Game, to: Panel, char: u8) -> Bool {
  any cable in 0..game.tangle.letters.size {
    game.tangle.carries(cable, char)
      and game.tangle.bundles[game.tangle.letters[cable].panel][to] > 0
      and game.link_at(:left(cable)) is none
  }
}

pub fn explain(fault: Fault, game: Game, panel: Panel) -> Text {
  match fault {
    :no_such_letter(char) =>
      "There’s no spare {Char(char)} in the words that feed panel {panel + 1}."
    :overfilled => "Those letters don’t fit the bundles. {needs(game, panel)}"
    :unknown_word(word) => "{word} fits the bundles, but it isn’t in the word list."
    :dead_end(word) =>
      "{word} fits here, but the letters that it leaves can’t fill the other panels."
  }
}

pub fn describe_trace(game: Game, link: Link) -> Text {
  letter = game.tangle.letters[link.cable]
  ordinal = ["first", "second", "third", "fourth", "fifth"][link.socket.place]
  source = "{Char(letter.char)} of {game.tangle.left_word(letter.panel)}"
  "The {source} is the {ordinal} letter of panel {link.socket.panel + 1}."
}

// A sentence such as "Panel 1 needs 2 letters from CHEF and 1 from WEEP."
pub fn needs(game: Game, to: Panel) -> Text {
  var parts = List<Text>()
  is_begun = game.shown.any(link => link.socket.panel == to)
  for from in 0..panel_count {
    count = hidden_count(game, from, to)
    if count == 0 { continue }
    amount = if parts.is_empty() { count.with_noun("letter", "letters") } else { "{count}" }
    parts.push("{amount} from {game.tangle.left_word(from)}")
  }

  // With the power off, such a panel stays dark.
  if parts.is_empty() { return "Every cable to panel {to + 1} has been traced." }
  "Panel {to + 1} {if is_begun { "still needs" } else { "needs" }} {listed(parts)}."
}

// Words such as "1, 3 and 4".
pub fn numbers(panels: [Panel]) -> Text { listed(panels.map(panel => "{panel + 1}")) }

fn listed(parts: [Text]) -> Text {
  if parts.size < 2 { return parts.join("") }
  "{parts[..parts.size - 1].join(", ")} and {parts[parts.size - 1]}"
}

// Whether the patch fills the pencil's panel with just what its bundles hold, goes against no cable
// that's been shown, and has each letter that's in the panel. Its word needn't be a real one.
spec fn could_hold(game: Game, pencil: Pencil, patch: Patch) -> Bool {
  fits_panel(game.tangle, pencil.panel, patch)
    and patch.word.size == game.tangle.socket_count(pencil.panel)
    and every place in 0..patch.word.size {
      socket = Socket { panel: pencil.panel, place }
      (pencil.char_at(game, socket) is none or pencil.char_at(game, socket) == patch.word[place])
        and every known in game.shown {
          (known.cable == patch.cables[place]) == (known.socket == socket)
        }
    }
}

spec fn fits_bundles(game: Game, pencil: Pencil, word: Str) -> Bool {
  any patch: Patch { patch.word == word and could_hold(game, pencil, patch) }
}

// Whether each letter that's pencilled in the pencil's panel is this word's letter for its socket.
spec fn is_pencilled_from(game: Game, pencil: Pencil, word: Str) -> Bool {
  every place in 0..word.size {
    mark = pencil.mark_at(game, Socket { panel: pencil.panel, place })
    mark is none or mark?.char == word[place]
  }
}

// What `explain` tells the player about each fault.
spec fn is_true(fault: Fault, game: Game, pencil: Pencil) -> Bool {
  panel = pencil.panel
  game.lit[panel] is none and match fault {
    :no_such_letter(char) => (any place in 0..game.tangle.socket_count(panel) {
      pencil.mark_at(game, Socket { panel, place })?.char == char
    })
      and every cable, letter in game.tangle.letters {
        letter.char != char
          or game.tangle.bundles[letter.panel][panel] == 0
          or any link in game.shown { link.cable == cable }
      }
    :overfilled => every patch: Patch { not could_hold(game, pencil, patch) }
    :unknown_word(word) => pencil.word(game, panel) == word and not words.built_in.has(word)
    :dead_end(word) => game.power != :off
      and pencil.word(game, panel) == word
      and words.built_in.has(word)
      and every answer: Wiring { not game.allows(answer) or answer[panel].word != word }
  }
}
