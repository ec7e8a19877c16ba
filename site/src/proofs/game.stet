// The steps that proofs about pay and clashes need from a game. Nothing here runs.
part of game

// A game never has more traces than cables.
internal proof fn traces_are_limited(game: Game) {
  claim game.trace_count <= game.tangle.letters.size

  pigeonhole_in_range(game.shown, link => link.cable, 0, game.tangle.letters.size)
}

// There are as many sockets as letters, and each cable that's been shown comes out at one of them.
internal proof fn sockets_are_sound(game: Game) {
  claim game.tangle.letters.size
    == game.tangle.socket_count(0)
      + game.tangle.socket_count(1)
      + game.tangle.socket_count(2)
      + game.tangle.socket_count(3)
  claim every link in game.shown { is_on_board(game.tangle, :right(link.socket)) }

  answer_uses_every_end(game.tangle, words.built_in, game.possible[0])
}
