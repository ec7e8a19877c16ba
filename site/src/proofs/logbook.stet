// The steps by which the logbook's promises are proved, a move at a time. Nothing here runs.
part of logbook

proof fn more_moves_follow(job: Job, moves: [Move], count: Int) {
  require 0 <= count <= moves.size
  claim if played(job, moves) is some(now) {
    played(job, moves[..count]) is some(before) and now.follows(before)
  }

  if count < moves.size { more_moves_follow(job, moves[..moves.size - 1], count) }
}

proof fn words_light(job: Job, moves: [Move], answer: Wiring, more: [Move]) {
  require are_words_of(answer, more)
  claim if played(job, moves) is some(before)
      and played(job, moves + more) is some(now)
      and before.power != :off
      and before.allows(answer) {
    now.is_open_to(answer)
      and now.power != :off
      and every move in more { move is :plug(to, word) and now.lit[to] == word }
  }

  if more.size > 0 {
    words_light(job, moves, answer, more[..more.size - 1])
    prove (moves + more)[..moves.size + more.size - 1] == moves + more[..more.size - 1]
  }
}

proof fn only_hidden_cables_cost(job: Job, moves: [Move]) {
  claim if played(job, moves) is some(game) { game.trace_count == bought_count(job, moves) }

  if moves.size > 0 { only_hidden_cables_cost(job, moves[..moves.size - 1]) }
}
