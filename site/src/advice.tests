import ./helpers { sample_game, socket, type_letters }
import ./pencil { Mark }

fn fault_in(game: Game, letters: Str) -> Fault? {
  var pencil = Pencil()
  type_letters(edit pencil, game, letters)
  find_fault(game, pencil)
}

// The first panel takes two letters from SLIM and two from LOCK.
test "each kind of mistake is told apart" {
  game = sample_game()
  expect fault_in(game, "") is none and fault_in(game, "SLO") is none
  expect fault_in(game, "SH") == :no_such_letter('H')
  expect fault_in(game, "SIM") == :overfilled and fault_in(game, "OO") == :overfilled
  expect fault_in(game, "LMCK") == :unknown_word("LMCK")
  expect fault_in(game, "SILO") == :dead_end("SILO")
}

test "no fault is found with a right word, or with any choice of its letters" {
  game = sample_game()
  (word, chosen) = (each("LICK", "MILK", "COIL"), each(0..16))
  var pencil = Pencil()
  for place in 0..4 {
    if (chosen >> place) % 2 == 0 { continue }
    pencil.move_to(socket(0, place))
    pencil.write(game, Mark { char: word[place] })
  }

  expect find_fault(game, pencil) is none
}

test "a letter that's known to go elsewhere isn't spare" {
  var game = sample_game()
  game.plug(3, "STEM")
  expect fault_in(game, "M") == :no_such_letter('M')
  expect fault_in(game, "I") is none
}

test "a letter isn't said to be missing if it's spare in a word whose bundle is used up" {
  var game = sample_game()
  game.trace(:right(socket(0, 0)))
  game.trace(:right(socket(0, 1)))

  // The C and the O of LOCK fill its bundle to this panel. Its K is still spare.
  expect game.shown.map(link => link.cable) == [6, 5]
  expect fault_in(game, "K") == :overfilled
}

test "a letter that's in two words comes from the one that was tapped, while that fits" {
  game = sample_game()
  var pencil = Pencil()
  pencil.write(game, Mark { char: 'L', tapped: 4 })
  expect likely_links(game, pencil)?.map(link => link.cable) == [4]
  type_letters(edit pencil, game, "CK")
  expect likely_links(game, pencil)?.map(link => link.cable) == [1, 6, 7]
}

test "what a panel needs leaves out its traced cables" {
  var game = sample_game()
  expect needs(game, 0) == "Panel 1 needs 2 letters from SLIM and 2 from LOCK."
  game.trace(:right(socket(0, 2)))
  expect needs(game, 0) == "Panel 1 still needs 1 letter from SLIM and 2 from LOCK."
  expect listed(["A", "B", "C"]) == "A, B and C"
}
