// A tangle in play. Most tangles have several answers, so a game hides no single one. It keeps
// every answer that agrees with what the player has seen, and only shows what one of those has.
import json { Json }
import ./solver
import ./tangle { Panel, Tangle, Wiring, answer_uses_every_end, is_answer, panel_count }
import ./words

part promises/game, proofs/game

// The place of one letter on the right.
pub data Socket { panel: Panel, place: Int }
Socket is Json

// A cable, and where it comes out.
pub data Link { cable: Int, socket: Socket }

// A cable can be traced from either end.
pub type End = left(cable: Int) | right(socket: Socket)
End is Json

pub fn Link.has_end(self, end: End) -> Bool {
  match end {
    :left(cable) => @cable == cable
    :right(socket) => @socket == socket
  }
}

// A job's power can only be cut once. It stays off in a job that's won that way.
pub type Power = uncut | off | restored

pub type Game {
  pub readonly tangle: Tangle,
  // The cables that have been traced or combed.
  pub readonly shown: List<Link> = [],
  // The word on each solved panel.
  pub readonly lit: [Text?; panel_count] = [none, none, none, none],
  pub readonly trace_count: Int = 0,
  pub readonly power: Power = :uncut,
  // These are in order of rank, and traces follow the first.
  possible: List<Wiring>,
}
  // Nothing that has been shown contradicts anything else, since one answer agrees with all of it.
  claim @possible.size > 0
  claim every wiring in @possible {
    is_answer(@tangle, words.built_in, wiring) and agrees(wiring, @shown, @lit)
  }
  // No answer is forgotten unless it disagrees with something that has been shown.
  claim every wiring: Wiring {
    if is_answer(@tangle, words.built_in, wiring) and agrees(wiring, @shown, @lit) {
      @possible.has(wiring)
    }
  }
  // No cable is shown twice, or paid for without being shown.
  claim @shown.all_distinct(link => link.cable) and 0 <= @trace_count <= @shown.size
  // With the power off, no panel is lit alone.
  claim @power != :off or every to: Panel { (@lit[to] is none) == (@lit[0] is none) }
  claim every pub method { @follows(old self) }

// Whether this game takes back nothing that the earlier one showed, and refunds no trace. The power
// only goes from uncut to off to restored, and not once a panel has lit.
pub spec fn Game.follows(self, earlier: Game) -> Bool {
  @tangle == earlier.tangle
    and @shown.size >= earlier.shown.size
    and @shown[..earlier.shown.size] == earlier.shown
    and (every to: Panel { earlier.lit[to] is none or @lit[to] == earlier.lit[to] })
    and @trace_count >= earlier.trace_count
    and (@power == earlier.power
      or (@power != :uncut and earlier.power != :restored and earlier.is_all_dark()))
}

spec fn agrees(wiring: Wiring, shown: [Link], lit: [Text?; panel_count]) -> Bool {
  (every link in shown { has_link(wiring, link) })
    and every to: Panel { lit[to] is none or lit[to] == wiring.get(to)?.word }
}

fn has_link(wiring: Wiring, link: Link) -> Bool {
  patch = wiring.get(link.socket.panel) else return false
  patch.cables.get(link.socket.place) == link.cable
}

fn have_same_words(a: Wiring, b: Wiring) -> Bool {
  a.size == b.size and every to in 0..a.size { a[to].word == b[to].word }
}

// Whether this is an answer of built-in words that agrees with all that's been shown.
pub spec fn Game.allows(self, answer: Wiring) -> Bool {
  is_answer(@tangle, words.built_in, answer) and agrees(answer, @shown, @lit)
}

// Whether these words, wired in some way, are an answer that agrees with all that's been shown.
pub spec fn Game.is_open_to(self, answer: Wiring) -> Bool {
  any wiring in @possible { have_same_words(wiring, answer) }
}

// Returns none if the tangle has no answer.
pub fn Game.start(tangle: Tangle) -> Game? {
  claim if result is some(game) {
    game.tangle == tangle
      and game.shown.is_empty()
      and game.trace_count == 0
      and game.power == :uncut
      and every word in game.lit { word is none }
  }

  claim every wiring: Wiring {
    if is_answer(tangle, words.built_in, wiring) { result is not none }
  }

  var possible = solver.solve(tangle, words.built_in)
  if possible.is_empty() { return none }
  possible.sort_by(rank)
  Game { tangle, possible }
}

// The most familiar answers come first. Those with an added word come after all the others, or a
// trace that was saved before it was added might now show another cable.
fn rank(answer: Wiring) -> (Bool, Int) {
  (uses_added_word(answer), answer.count(patch => not words.is_familiar(patch.word)))
}

fn uses_added_word(answer: Wiring) -> Bool { answer.any(patch => words.added.has(patch.word)) }

pub fn Game.link_at(self, end: End) -> Link? { @shown.first_where(link => link.has_end(end)) }

// The letter that's known to arrive at a socket.
pub fn Game.char_at(self, socket: Socket) -> u8? {
  link = try @link_at(:right(socket))
  @tangle.letters[link.cable].char
}

// Whether running each of these cables to its socket goes against no cable that's been shown.
pub fn Game.agrees_with_shown(self, cables: [Int], sockets: [Socket]) -> Bool {
  claim result
    == (cables.size == sockets.size and every at in 0..cables.size {
      every known in @shown { (known.cable == cables[at]) == (known.socket == sockets[at]) }
    })

  cables.size == sockets.size and every at in 0..cables.size {
    @shown.all(known => (known.cable == cables[at]) == (known.socket == sockets[at]))
  }
}

pub fn Game.is_won(self) -> Bool { @lit.all(word => word is not none) }

pub fn Game.is_all_dark(self) -> Bool { @lit.all(word => word is none) }

pub fn Game.can_cut_power(self) -> Bool { @power == :uncut and @is_all_dark() }

// Whether the job is still being worked, with the power off.
pub fn Game.is_unpowered(self) -> Bool { @power == :off and @is_all_dark() }

pub fn Game.cut_power(edit self) {
  spec is_offered = old @power == :uncut and every word in old @lit { word is none }
  claim @power == if is_offered { Power.off } else { old @power }
  claim identical(self, Game { ..old self, power: @power })

  if @can_cut_power() { @power = :off }
}

pub fn Game.restore_power(edit self) {
  claim @power
    == if old @power == :off and not (old self).is_won() { Power.restored } else { old @power }
  claim identical(self, Game { ..old self, power: @power })

  if @is_unpowered() { @power = :restored }
}

// Every word that's in an answer that's still possible, in the order of those answers.
pub fn Game.possible_words(self) -> List<Text> {
  var found = List<Text>()
  for wiring in @possible {
    for patch in wiring {
      if not found.has(patch.word) { found.push(patch.word) }
    }
  }

  found
}

// Shows where a cable runs, for a price. It's free, and does nothing, if that's already known.
pub fn Game.trace(edit self, end: End) {
  claim @tangle == old @tangle and @lit == old @lit and @power == old @power
  claim identical(self, old self)
    or (@trace_count == old @trace_count + 1
      and @shown.size == old @shown.size + 1
      and @shown[..old @shown.size] == old @shown
      and @shown[old @shown.size].has_end(end))
  claim if any link in old @shown { link.has_end(end) } { identical(self, old self) }

  claim @trace_count == old @trace_count + if (old self).hides(end) { 1 } else { 0 }

  // A trace is never refused.
  claim if is_on_board(@tangle, end) {
    any link in @shown { link.has_end(end) }
  }

  if @link_at(end) is not none { return }
  proof answer_uses_every_end(@tangle, words.built_in, @possible[0])
  link = find_link(@possible[0], end) else return
  @show(link)
  @trace_count += 1
}

// Whether a cable ends here, and hasn't been shown.
pub spec fn Game.hides(self, end: End) -> Bool {
  is_on_board(@tangle, end) and every link in @shown { not link.has_end(end) }
}

spec fn is_on_board(tangle: Tangle, end: End) -> Bool {
  match end {
    :left(cable) => 0 <= cable < tangle.letters.size
    :right(socket) => 0 <= socket.place < tangle.socket_count(socket.panel)
  }
}

fn find_link(wiring: Wiring, end: End) -> Link? {
  match end {
    :right(socket) => Link { cable: try wiring[socket.panel].cables.get(socket.place), socket }
    :left(cable) => {
      panel = try wiring.find_where(patch => patch.cables.has(cable))
      Link { cable, socket: Socket { panel, place: try wiring[panel].cables.find(cable) } }
    }
  }
}

fn Game.show(edit self, link: Link) {
  proved require any wiring in @possible { has_link(wiring, link) }
  proved require every known in @shown { known.cable != link.cable }
  claim @shown == old @shown + [link]
  claim @possible == (old @possible).filter(wiring => has_link(wiring, link))
  claim @tangle == old @tangle and @lit == old @lit and @trace_count == old @trace_count
  claim @power == old @power

  @possible.retain(wiring => has_link(wiring, link))
  @shown.push(link)
}

// Whether the panel is dark, the power is on, and some answer that's still possible has this word
// there.
pub fn Game.accepts(self, to: Panel, word: Str) -> Bool {
  claim result
    == (@power != :off
      and @lit[to] is none
      and any answer: Wiring { @allows(answer) and answer[to].word == word })

  @power != :off and @lit[to] is none and @possible.any(wiring => wiring[to].word == word)
}

pub fn Game.plug(edit self, to: Panel, word: Str) {
  claim if (old self).accepts(to, word) { @lit[to] == word } else { identical(self, old self) }

  // Each word of an open answer lights its panel, and combing leaves that answer open.
  // So its four words win, in whatever order they come.
  claim every answer: Wiring {
    if old @power != :off and (old self).is_open_to(answer) and answer[to].word == word {
      @lit[to] == word and @is_open_to(answer)
    }
  }

  claim identical(self, old self) or (old @lit[to] is none and @lit[to] == word)
  claim every other: Panel { other == to or @lit[other] == old @lit[other] }
  claim @shown.size >= old @shown.size and @shown[..old @shown.size] == old @shown
  claim @tangle == old @tangle and @trace_count == old @trace_count and @power == old @power

  if not @accepts(to, word) { return }
  @possible.retain(wiring => wiring[to].word == word)
  @lit[to] = word
  @comb_lit_panels()
}

// Whether these four words would win a job that's being worked with the power off.
pub fn Game.accepts_all(self, guess: [Text; panel_count]) -> Bool {
  claim result
    == (@is_unpowered() and any answer: Wiring { @allows(answer) and has_words(answer, guess) })

  @is_unpowered() and @possible.any(wiring => has_words(wiring, guess))
}

pub fn has_words(wiring: Wiring, guess: [Text; panel_count]) -> Bool {
  wiring.size == panel_count and every to in 0..panel_count { wiring[to].word == guess[to] }
}

pub fn Game.plug_all(edit self, guess: [Text; panel_count]) {
  claim if (old self).accepts_all(guess) {
    every to: Panel { @lit[to] == guess[to] }
  } else {
    identical(self, old self)
  }

  claim @tangle == old @tangle and @trace_count == old @trace_count and @power == old @power

  if not @accepts_all(guess) { return }
  @possible.retain(wiring => has_words(wiring, guess))
  @lit = [guess[0], guess[1], guess[2], guess[3]]
  @comb_lit_panels()
}

fn Game.comb_lit_panels(edit self) {
  claim keeps_answers(old self, self)

  for socket in @lit_sockets() { @comb(socket) }
}

// Whether all that happened is that more cables were shown, and they closed no answer.
spec fn keeps_answers(before: Game, after: Game) -> Bool {
  after.tangle == before.tangle
    and after.lit == before.lit
    and after.trace_count == before.trace_count
    and after.power == before.power
    and after.shown.size >= before.shown.size
    and after.shown[..before.shown.size] == before.shown
    and every answer: Wiring {
      if before.is_open_to(answer) { after.is_open_to(answer) }
    }
}

fn Game.lit_sockets(self) -> List<Socket> {
  var sockets = List<Socket>()
  for panel in 0..panel_count {
    word = @lit[panel] else continue
    for place in 0..word.size { sockets.push(Socket { panel, place }) }
  }

  sockets
}

// Shows a solved socket's cable for nothing. If two cables could bring its letter, and choosing
// either would spoil an answer, it stays in its bundle until a later word settles the matter.
fn Game.comb(edit self, socket: Socket) {
  claim keeps_answers(old self, self)

  if @link_at(:right(socket)) is not none { return }
  for cable in 0..@tangle.letters.size {
    link = Link { cable, socket }
    if spoils_no_answer(@possible, link) {
      @show(link)
      return
    }
  }
}

fn spoils_no_answer(possible: [Wiring], link: Link) -> Bool {
  possible.all(
    answer => possible.any(wiring => has_link(wiring, link) and have_same_words(wiring, answer))
  )
}
