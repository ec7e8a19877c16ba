// Helpers for tests of the rules. Panels and places count from 0 here, as they do in the program.
import ./game { Game, Socket }
import ./pencil { Mark, Pencil }
import ./tangle { Tangle }

// Each right-hand panel takes two letters from the panel opposite, and two from the next one down.
pub fn ring_game(left: [Text; 4]) -> Game {
  tangle = Tangle(left, [[2, 0, 0, 2], [2, 2, 0, 0], [0, 2, 2, 0], [0, 0, 2, 2]])
  Game.start(tangle) else panic("this tangle has no answer")
}

// This has 42 answers, such as LICK LOVE COAT MESH and MILK COVE ECHO SALT.
pub fn sample_game() -> Game { ring_game(["SLIM", "LOCK", "COVE", "HEAT"]) }

// The jobs that have an answer with one of `words.added`.
pub const jobs_with_added_answers: List<Text> = [
  "closet-2", "closet-20", "closet-27", "closet-34", "closet-35", "closet-36", "office-7",
  "office-11", "office-14", "office-17", "office-25", "office-26", "office-28", "office-35",
]

pub fn socket(panel: Int, place: Int) -> Socket { Socket { panel, place } }

pub fn type_letters(edit pencil: Pencil, game: Game, letters: Str) {
  for char in letters.bytes { pencil.write(game, Mark { char }) }
}
