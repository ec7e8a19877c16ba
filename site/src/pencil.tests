import ./helpers { sample_game, socket, type_letters }

fn first_panel(pencil: Pencil, game: Game) -> Text {
  List.filled_by(4, place => "{Char(pencil.char_at(game, socket(0, place)) else '_')}").join("")
}

// Its first panel reads _O__.
fn traced_game() -> Game {
  var game = sample_game()
  game.trace(:right(socket(0, 1)))
  game
}

test "letters fill a panel from the left, and one more begins a new word" {
  game = sample_game()
  var pencil = Pencil()
  type_letters(edit pencil, game, "SIL")
  expect pencil.word(game, 0) is none and pencil.cursor(game) == socket(0, 3)
  type_letters(edit pencil, game, "O")
  expect pencil.word(game, 0) == "SILO" and pencil.cursor(game) is none
  type_letters(edit pencil, game, "M")
  expect first_panel(pencil, game) == "M___"
}

test "a traced letter may be typed or skipped" {
  game = traced_game()
  var pencil = Pencil()
  type_letters(edit pencil, game, each("COIL", "CIL", "MOLSCOIL"))
  expect pencil.word(game, 0) == "COIL"
}

test "erasing goes back past a traced letter, and stops at the start" {
  game = traced_game()
  var pencil = Pencil()
  type_letters(edit pencil, game, "COIL")
  for expected in ["COI_", "CO__", "_O__", "_O__"] {
    pencil.erase(game)
    expect first_panel(pencil, game) == expected
  }
}

test "one letter of a word can be replaced or erased" {
  game = sample_game()
  var pencil = Pencil()
  type_letters(edit pencil, game, "SILO")
  pencil.move_to(socket(0, 1))
  type_letters(edit pencil, game, "O")
  expect first_panel(pencil, game) == "SOLO"
  pencil.erase(game)
  expect first_panel(pencil, game) == "SO_O"
}

test "the first open socket takes the same letter as the traced one, once that's been typed" {
  var game = sample_game(), pencil = Pencil()
  game.trace(:right(socket(0, 0)))
  type_letters(edit pencil, game, "CLOS")
  pencil.move_to(socket(0, 1))
  type_letters(edit pencil, game, "C")
  expect first_panel(pencil, game) == "CLOS"
  type_letters(edit pencil, game, "C")
  expect first_panel(pencil, game) == "CC__"
}

test "a word that was begun at its end keeps those letters" {
  game = sample_game()
  var pencil = Pencil()
  pencil.move_to(socket(0, 2))
  type_letters(edit pencil, game, "CKLI")
  expect pencil.word(game, 0) == "LICK"
}

test "moving between panels wraps round, skips lit ones, and keeps their letters" {
  var game = sample_game(), pencil = Pencil()
  game.plug(1, "LOVE")
  type_letters(edit pencil, game, "LI")
  expect pencil.next_dark_panel(game, 1) == 2
  pencil.move_to(socket(2, 0))
  pencil.clear()
  expect pencil.next_dark_panel(game, -1) == 0
  pencil.move_to(socket(0, 0))
  expect first_panel(pencil, game) == "LI__" and pencil.next_dark_panel(game, -1) == 3
}
