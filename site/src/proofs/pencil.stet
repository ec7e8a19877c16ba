// The step by which the pencil's promises are proved, a letter at a time. Nothing here runs.
part of pencil

// Whether just the first `count` letters of the word have been entered. Any old guess is still
// whole, so long as those were all traced.
spec fn Pencil.has_entered(self, game: Game, word: [Mark], count: Int) -> Bool {
  word.size == game.tangle.socket_count(@panel)
    and @ending().is_empty()
    and @next_place(game) == count
    and (every place in 0..word.size {
      game.char_at(Socket { panel: @panel, place }) is none
        or game.char_at(Socket { panel: @panel, place }) == word[place].char
    })
    and (@is_at_start_of_guess(game) or every place in 0..word.size {
      socket = Socket { panel: @panel, place }
      game.char_at(socket) is not none
        or if place < count { @marks.get(socket) == word[place] } else { not @marks.has(socket) }
    })
}
