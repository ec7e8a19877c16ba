// What the player is promised of four words with the power off. Nothing here runs.
part of fitting

// With the power off, four full panels win just when every word fits and nothing clashes.
pub proof fn loss_is_explained(game: Game, pencil: Pencil, guess: [Text; panel_count]) {
  require game.is_unpowered() and every to: Panel { pencil.word(game, to) == guess[to] }
  claim if review(game, pencil) returns found {
    game.accepts_all(guess) == (found.misfits.is_empty() and found.clash.is_empty())
  }

  spec pencilled = pencilled_words(game, pencil)
  prove every wiring: Wiring {
    (game.allows(wiring) and has_words(wiring, guess))
      == wires_group(game, pencilled, all_panels, wiring)
  } by {
    whole_wiring_is_answer(game, pencilled, wiring)
  }
}
