// What the player is promised of entering a word. Nothing here runs.
part of pencil

// What the player can do to the pencil between letters. `stay` is a click that doesn't move it.
type Route = choose(Socket) | arrow(step: Int) | erase | trace | stay

// A player who goes to the first open socket of an empty panel or a whole guess, and enters a word
// that agrees with its traced letters, is left with just that word, whatever they did before.
pub proof fn whole_word_is_kept(earlier: Pencil, game: Game, route: Route, word: [Mark]) {
  spec start = earlier.after_route(game, route)

  require start.is_ready_for(game, word)

  claim every place in 0..word.size {
    start.after_word(game, word).char_at(game, Socket { panel: start.panel, place })
      == word[place].char
  }

  prove start.position is :at(_)
}

// A player who traces any socket of an empty or full panel, and then enters a word that agrees with
// its traced letters, is left with just that word.
pub proof fn whole_word_is_kept_after_trace(earlier: Pencil, game: Game, word: [Mark]) {
  require earlier.is_empty_or_full(game)
  require word.size == game.tangle.socket_count(earlier.panel)
  require every place in 0..word.size {
    traced = game.char_at(Socket { panel: earlier.panel, place })
    traced is none or traced == word[place].char
  }

  claim every place in 0..word.size {
    earlier.after_route(game, :trace)
        .after_word(game, word)
        .char_at(game, Socket { panel: earlier.panel, place })
      == word[place].char
  }
}

// Whether the panel's open sockets are all blank, or all pencilled.
spec fn Pencil.is_empty_or_full(self, game: Game) -> Bool {
  any is_pencilled: Bool {
    every place in 0..game.tangle.socket_count(@panel) {
      socket = Socket { panel: @panel, place }
      game.char_at(socket) is not none or @marks.has(socket) == is_pencilled
    }
  }
}

// This is only what the player can see: the cursor, the panel's letters, and their own word.
spec fn Pencil.is_ready_for(self, game: Game, word: [Mark]) -> Bool {
  word.size == game.tangle.socket_count(@panel)
    and @cursor(game) is some(first)
    and every place in 0..word.size {
      socket = Socket { panel: @panel, place }
      if game.char_at(socket) is some(traced) {
        word[place].char == traced
      } else {
        place >= first.place and @marks.has(socket) == @marks.has(first)
      }
    }
}

fn Pencil.after_route(take self, game: Game, route: Route) -> Pencil {
  match route {
    :choose(socket) => @move_to(socket)
    :arrow(step) => @change_place(game, step)
    :erase => @erase(game)
    :trace => @follow_trace(game)
    :stay => @interrupt()
  }

  self
}

fn Pencil.after_word(take self, game: Game, word: [Mark]) -> Pencil {
  proved require @has_entered(game, word, 0)
  claim result.panel == old @panel and result.has_entered(game, word, word.size)

  for count, mark in word {
    invariant @panel == old @panel and @has_entered(game, word, count)

    @write(game, mark)
  }

  self
}
