// Checks the pencilled letters against the bundles. It uses only what the player can see.
import ./game { Game, Link, Socket }
import ./pencil { Pencil }
import ./solver
import ./tangle { Panel, panel_count }
import ./words

pub type Fault =
  | no_such_letter(char: u8)
  | overfilled
  | unknown_word(word: Text)
  | dead_end(word: Text)

// One way for the cables to bring the letters that are in the pencil's panel, if there is one.
pub fn likely_links(game: Game, pencil: Pencil) -> List<Link>? {
  var sockets = List<Socket>(), chars = List<u8>()
  for place in 0..game.tangle.socket_count(pencil.panel) {
    socket = Socket { panel: pencil.panel, place }
    chars.push(pencil.char_at(game, socket) else continue)
    sockets.push(socket)
  }

  choices = solver.routes(game.tangle, pencil.panel, chars)
    .map(route => List.filled_by(route.size, at => Link { cable: route[at], socket: sockets[at] }))
    .filter(links => links.all(link => could_be(game, link)))

  // Where a letter is on the left twice, use the one that was tapped.
  choices.min_by(
    links => links.count(link => pencil.mark_at(game, link.socket)?.tapped != link.cable)
  )
}

fn could_be(game: Game, link: Link) -> Bool {
  game.shown.all(known => (known.cable == link.cable) == (known.socket == link.socket))
}

// How many cables of a bundle haven't been traced or combed.
pub fn hidden_count(game: Game, from: Panel, to: Panel) -> Int {
  known = game.shown.count(
    link => link.socket.panel == to and game.tangle.letters[link.cable].panel == from
  )
  Int(game.tangle.bundles[from][to]) - known
}

// Whether this cable is still hidden, and might come out in this panel.
pub fn might_reach(game: Game, cable: Int, to: Panel) -> Bool {
  game.link_at(:left(cable)) is none
    and hidden_count(game, game.tangle.letters[cable].panel, to) > 0
}

// Why the pencil's panel is still dark, unless that's only because its word isn't finished.
pub fn find_fault(game: Game, pencil: Pencil) -> Fault? {
  panel = pencil.panel
  if game.lit[panel] is not none { return none }
  for place in 0..game.tangle.socket_count(panel) {
    char = pencil.mark_at(game, Socket { panel, place })?.char else continue
    if not any cable in 0..game.tangle.letters.size {
      game.tangle.carries(cable, char) and might_reach(game, cable, panel)
    } {
      return :no_such_letter(char)
    }
  }

  if likely_links(game, pencil) is none { return :overfilled }
  word = try pencil.word(game, panel)
  if words.built_in.has(word) { :dead_end(word) } else { :unknown_word(word) }
}

pub fn explain(fault: Fault, game: Game, panel: Panel) -> Text {
  match fault {
    :no_such_letter(char) =>
      "There’s no spare {Char(char)} in the words that feed panel {panel + 1}."
    :overfilled => "Those letters don’t fit the bundles. {needs(game, panel)}"
    :unknown_word(word) => "{word} fits the bundles, but it isn’t in the word list."
    :dead_end(word) =>
      "{word} fits here, but the letters that it leaves can’t fill the other panels."
  }
}

pub fn describe_trace(game: Game, link: Link) -> Text {
  letter = game.tangle.letters[link.cable]
  ordinal = ["first", "second", "third", "fourth", "fifth"][link.socket.place]
  source = "{Char(letter.char)} of {game.tangle.left_word(letter.panel)}"
  "The {source} is the {ordinal} letter of panel {link.socket.panel + 1}."
}

// A sentence such as "Panel 1 needs 2 letters from CHEF and 1 from WEEP."
pub fn needs(game: Game, to: Panel) -> Text {
  var parts = List<Text>()
  is_begun = game.shown.any(link => link.socket.panel == to)
  for from in 0..panel_count {
    count = hidden_count(game, from, to)
    if count == 0 { continue }
    amount = if parts.is_empty() { count.with_noun("letter", "letters") } else { "{count}" }
    parts.push("{amount} from {game.tangle.left_word(from)}")
  }

  "Panel {to + 1} {if is_begun { "still needs" } else { "needs" }} {listed(parts)}."
}

fn listed(parts: [Text]) -> Text {
  if parts.size < 2 { return parts.join("") }
  "{parts[..parts.size - 1].join(", ")} and {parts[parts.size - 1]}"
}
