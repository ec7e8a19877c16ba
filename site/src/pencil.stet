// The letters that the player has pencilled in on the right, and the cursor. None of this is
// binding. A word only counts once the game has lit its panel.
import ./game { Game, Link, Socket }
import ./logbook { Move }
import ./saved_letters
import ./tangle { Panel, panel_count }

part promises/pencil, proofs/pencil

// `tapped` is the cable whose letter was tapped, if the letter wasn't typed.
pub data Mark { char: u8, tapped: Int? = none }

// How far the player has got in the chosen panel. The place is past the last socket once a whole
// word has been entered.
type Position =
  | at(place: Int)
  // The last thing that the player did was to enter the traced letter just before this place.
  | after_traced(place: Int)
  // The last word lit before its ending was entered, since those letters were already in place.
  // The player may yet enter them.
  | awaiting(place: Int, ending: List<u8>)

pub type Pencil {
  pub readonly panel: Panel = 0,
  position: Position = :at(0),
  marks: Map<Socket, Mark> = Map(),
}

pub fn Pencil.new() -> Pencil { Pencil {} }

fn Pencil.place(self) -> Int {
  match @position {
    :at(place) | :after_traced(place) | :awaiting(place, _) => place
  }
}

fn Pencil.ending(self) -> [u8] {
  if @position is :awaiting(_, ending) { ending } else { [] }
}

// The pencilled letters as they're saved.
pub fn Pencil.letters(self, game: Game) -> Text {
  saved_letters.encode(all_sockets(game).map(socket => @marks.get(socket)?.char))
}

// Takes up saved letters in place of its own. The cursor stays where it is, and a letter that
// hasn't changed still knows which cable was tapped for it.
pub fn Pencil.load(edit self, game: Game, letters: Str) {
  sockets = all_sockets(game)
  for at, letter in saved_letters.decode(letters, sockets.size) {
    socket = sockets[at]
    match letter {
      none => _ = @marks.swap_remove(socket)
      some(char) => if @marks.get(socket)?.char != char { @marks[socket] = Mark { char } }
    }
  }
}

fn all_sockets(game: Game) -> List<Socket> {
  var sockets = List<Socket>()
  for panel in 0..panel_count {
    for place in 0..game.tangle.socket_count(panel) { sockets.push(Socket { panel, place }) }
  }

  sockets
}

// It starts on the first panel that's dark.
pub fn Pencil.for_game(game: Game) -> Pencil {
  Pencil { panel: game.lit.find_where(word => word is none) else 0 }
}

pub fn Pencil.move_to(edit self, socket: Socket) {
  @panel = socket.panel
  @position = :at(socket.place)
}

// Moves on from a panel that has lit. If the player goes on to type the rest of its word, those
// letters are dropped, and don't spill into the next panel.
pub fn Pencil.leave_lit_panel(edit self, game: Game, was_typing: Bool) {
  word = game.lit[@panel] else return
  ending = word.bytes[@place()..].map(char => char)
  if @next_dark_panel(game, 1) is some(panel) { @move_to(Socket { panel, place: 0 }) }
  if was_typing { @position = :awaiting(@place(), ending) }
}

// After a trace from one of the panel's sockets. If the open ones are all blank or all pencilled,
// the player isn't partway through a word, so they go to its start.
pub fn Pencil.follow_trace(edit self, game: Game) {
  claim identical(@marks, old @marks) and @panel == old @panel

  @interrupt()
  places = @open_places(game)
  is_empty = places.all(place => not @marks.has(Socket { panel: @panel, place }))
  is_full = places.all(place => @marks.has(Socket { panel: @panel, place }))
  if is_empty or is_full { @position = :at(0) }
}

// Whether this letter is the next of the last word's ending.
fn Pencil.awaits(self, char: u8) -> Bool { @ending().first() == char }

// Stops waiting for this letter, if it's the next of the last word's ending.
pub fn Pencil.cross_off_ending(edit self, char: u8) {
  if @awaits(char) { @position = :awaiting(@place(), @ending()[1..]) }
}

// The player has done something other than type, so their next letter doesn't carry on from the
// last.
pub fn Pencil.interrupt(edit self) { @position = :at(@place()) }

// This goes down for a step of 1 and up for -1, and wraps round.
pub fn Pencil.next_dark_panel(self, game: Game, step: Int) -> Panel? {
  for distance in 1..=panel_count {
    panel = (@panel + step * distance).floor_mod(panel_count)
    if game.lit[panel] is none { return panel }
  }

  none
}

pub fn Pencil.change_place(edit self, game: Game, step: Int) {
  from = @cursor(game)?.place else game.tangle.socket_count(@panel)
  places = @open_places(game)
  next = if step > 0 {
    places.first_where(place => place > from)
  } else {
    places.last_where(place => place < from)
  }

  @position = :at(next else from)
}

// The socket that the next letter goes in, unless the word is complete.
pub fn Pencil.cursor(self, game: Game) -> Socket? {
  // It's the first open one that the pencil hasn't passed.
  spec size = game.tangle.socket_count(@panel)
  claim if result is some(socket) {
    socket.panel == @panel
      and max(@place(), 0) <= socket.place < size
      and game.char_at(socket) is none
  }

  claim every place in 0..size {
    if place >= @place() and game.char_at(Socket { panel: @panel, place }) is none {
      result is some(socket) and socket.place <= place
    }
  }

  @first_open_socket(game, @place())
}

// A mark is forgotten once its socket's cable is known.
pub fn Pencil.mark_at(self, game: Game, socket: Socket) -> Mark? {
  if game.char_at(socket) is not none { return none }
  @marks.get(socket)
}

// How many of these cables aren't the one that was tapped for their socket.
pub fn Pencil.untapped_count(self, game: Game, links: [Link]) -> Int {
  links.count(link => @mark_at(game, link.socket)?.tapped != link.cable)
}

pub fn Pencil.char_at(self, game: Game, socket: Socket) -> u8? {
  game.char_at(socket) else @marks.get(socket)?.char
}

// A panel's traced and pencilled letters, if together they fill it.
pub fn Pencil.word(self, game: Game, panel: Panel) -> Text? {
  claim (result is not none) == every place in 0..game.tangle.socket_count(panel) {
    @char_at(game, Socket { panel, place }) is not none
  }

  claim every word: Text {
    if @spells(game, panel, word) { result == word }
  }

  var chars = List<u8>()
  for place in 0..game.tangle.socket_count(panel) {
    invariant chars.size == place
      and every at in 0..place { @char_at(game, Socket { panel, place: at }) == chars[at] }

    chars.push(try @char_at(game, Socket { panel, place }))
  }

  prove every word: Text {
    if @spells(game, panel, word) { word.bytes == chars }
  }

  chars.utf8_lossy()
}

// Whether the panel's sockets show just this word.
pub spec fn Pencil.spells(self, game: Game, panel: Panel, word: Str) -> Bool {
  word.size == game.tangle.socket_count(panel)
    and every place in 0..word.size { @char_at(game, Socket { panel, place }) == word[place] }
}

// The four panels' words, if they're all full.
pub fn Pencil.whole_guess(self, game: Game) -> [Text; panel_count]? {
  [try @word(game, 0), try @word(game, 1), try @word(game, 2), try @word(game, 3)]
}

// A move to try the word in each panel that's full, and then all four together. The game's power
// decides which kind counts. None of them is a trace, so guessing is free.
pub fn Pencil.guesses(self, game: Game) -> List<Move> {
  claim every move in result {
    (move is :plug(panel, word) and @word(game, panel) == word)
      or (move is :plug_all(guess) and @whole_guess(game) == guess)
  }

  claim every guess: [Text; panel_count] {
    if every panel: Panel { @spells(game, panel, guess[panel]) } { result.has(:plug_all(guess)) }
  }

  claim every panel: Panel {
    every word: Text {
      if @spells(game, panel, word) { result.has(:plug(panel, word)) }
    }
  }

  var moves = List<Move>()
  for panel in 0..panel_count {
    if @word(game, panel) is some(word) { moves.push(:plug(panel, word)) }
  }

  if @whole_guess(game) is some(guess) { moves.push(:plug_all(guess)) }
  moves
}

// Some people type a traced letter along with the rest, and some skip it, so both work.
pub fn Pencil.write(edit self, game: Game, mark: Mark) {
  // A letter that's entered at the start of a whole guess is never mixed with what's left of it.
  claim if (old self).is_at_start_of_guess(game) and (old self).takes(game, mark) {
    (old self).cursor(game) is some(first)
      and @marks.get(first) == mark
      and every socket, _ in @marks { socket.panel != @panel or socket == first }
  }

  // Anywhere else in a panel, it replaces just one letter.
  claim if not (old self).is_at_start_of_guess(game) and (old self).takes(game, mark) {
    (old self).cursor(game) is some(chosen) and every socket: Socket {
      @marks.get(socket) == if socket == chosen { some(mark) } else { old @marks.get(socket) }
    }
  }

  // The next letter then falls just after it.
  claim if (old self).takes(game, mark) {
    (old self).cursor(game) is some(chosen)
      and @next_place(game) == chosen.place + 1
      and @ending().is_empty()
  }

  // A letter that matches the traced one that's next is taken as that letter, and erases nothing.
  spec next = Socket { panel: old @panel, place: (old self).next_place(game) }
  claim if old @ending().is_empty() and game.char_at(next) == mark.char {
    identical(@marks, old @marks)
      and @place() == next.place + 1
      and @next_place(game) == @place()
      and @ending().is_empty()
  }

  claim @panel == old @panel
  claim every socket: Socket {
    socket.panel == @panel or @marks.get(socket) == old @marks.get(socket)
  }

  if mark.tapped is none and @awaits(mark.char) { return @cross_off_ending(mark.char) }
  onward = @socket_for(game, mark.char, @next_place(game))
  prove if (old self).takes(game, mark) {
    onward == @cursor(game) and @begins_new_word(game, onward) == @is_at_start_of_guess(game)
  }

  if @begins_new_word(game, onward) { @clear() }

  // A letter that has no socket ahead of it goes round to the start of the panel.
  socket = onward else @socket_for(game, mark.char, 0) else return
  if game.char_at(socket) is none {
    @marks[socket] = mark
    @position = :at(socket.place + 1)
  } else {
    @position = :after_traced(socket.place + 1)
  }
}

// Where the next letter falls in the word. The first open socket stands for the word's start,
// unless the player is partway through entering the traced letters before it.
fn Pencil.next_place(self, game: Game) -> Int {
  if @position is :after_traced(place) { return place }
  is_at_first = every place in 0..@place() {
    game.char_at(Socket { panel: @panel, place }) is not none
  }

  if is_at_first { 0 } else { @place() }
}

// The socket at this place if the letter is traced there, or else the first open one from there on.
fn Pencil.socket_for(self, game: Game, char: u8, from: Int) -> Socket? {
  next = Socket { panel: @panel, place: from }
  if game.char_at(next) == char { next } else { @first_open_socket(game, from) }
}

// In a full panel, a letter begins a new word if it comes after the last socket, or is for the
// first open one. Otherwise a mix of the two words could light.
fn Pencil.begins_new_word(self, game: Game, onward: Socket?) -> Bool {
  (onward is none or onward == @first_open_socket(game, 0)) and @word(game, @panel) is not none
}

// Whether every socket of the panel holds a letter, and the cursor has passed no open one.
spec fn Pencil.is_at_start_of_guess(self, game: Game) -> Bool {
  every place in 0..game.tangle.socket_count(@panel) {
    socket = Socket { panel: @panel, place }
    game.char_at(socket) is not none or (place >= @place() and @marks.has(socket))
  }
}

// Whether the letter is for the cursor's socket, and isn't one that's already in place.
spec fn Pencil.takes(self, game: Game, mark: Mark) -> Bool {
  @cursor(game) is not none
    and (@ending().first() != mark.char or mark.tapped is not none)
    and game.char_at(Socket { panel: @panel, place: @next_place(game) }) != mark.char
}

// Erases the letter under the cursor, or else the one before it.
pub fn Pencil.erase(edit self, game: Game) {
  @interrupt()
  if not (@cursor(game) is some(socket) and @marks.has(socket)) { @change_place(game, -1) }
  if @cursor(game) is some(socket) { _ = @marks.swap_remove(socket) }
}

pub fn Pencil.clear(edit self) {
  panel = @panel
  @marks.retain((socket, _) => socket.panel != panel)
  @position = :at(0)
}

// A socket is open if its cable hasn't been traced or combed.
fn Pencil.open_places(self, game: Game) -> List<Int> {
  places = List.filled_by(game.tangle.socket_count(@panel), place => place)
  places.filter(place => game.char_at(Socket { panel: @panel, place }) is none)
}

fn Pencil.first_open_socket(self, game: Game, from: Int) -> Socket? {
  @open_places(game)
    .first_where(place => place >= from)
    .map(place => Socket { panel: @panel, place })
}
