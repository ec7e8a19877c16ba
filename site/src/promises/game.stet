// What the player is promised of any game. Nothing here runs.
part of game

// Any answer that agrees with what's been shown is open, which is all that `plug` asks of it.
pub proof fn every_answer_is_open(game: Game, answer: Wiring) {
  require game.allows(answer)
  claim game.is_open_to(answer)
}

// The words of a game that's won are an answer, which has every cable that was ever shown.
pub proof fn only_an_answer_wins(game: Game) {
  require game.is_won()
  claim any answer in game.possible {
    is_answer(game.tangle, words.built_in, answer)
      and (every link in game.shown { has_link(answer, link) })
      and every to: Panel { game.lit[to] == answer[to].word }
  }
}

// No cable is ever shown at two sockets, no socket with two cables, and no lit word with a letter
// other than the one that its cable was seen to carry.
pub proof fn nothing_shown_conflicts(game: Game, link: Link, other: Link) {
  require game.shown.has(link) and game.shown.has(other)
  claim (link.cable == other.cable) == (link.socket == other.socket)
  claim if game.lit[link.socket.panel] is some(word) {
    0 <= link.socket.place < word.size and game.tangle.carries(link.cable, word[link.socket.place])
  }
}
