// What the player is promised of saved games and their pay. Nothing here runs.
part of logbook

// However many moves have been added since, to this job or others, a job still shows each cable and
// lit word that it did, and no trace has been refunded.
pub proof fn nothing_is_taken_back(earlier: Logbook, later: Logbook, job: Job) {
  require later.extends(earlier)
  claim if earlier.game(job) returns before {
    if later.game(job) returns now { now.follows(before) }
  }

  more_moves_follow(job, later.moves_of(job), earlier.moves_of(job).size)
}

// However many moves are added, a job that's won or restored never gains or loses the bonus. And
// a job only has it if, at each earlier point, no panel was lit or it had already been won with the
// power off.
pub proof fn bonus_is_earned_once(earlier: Logbook, later: Logbook, job: Job) {
  require later.extends(earlier)
  claim if earlier.game(job) returns before {
    if later.game(job) returns now {
      (if before.is_won() or before.power == :restored { now.power == before.power })
        and if now.power == :off {
          (every word in before.lit { word is none }) or (before.is_won() and before.power == :off)
        }
    }
  }

  nothing_is_taken_back(earlier, later, job)
}

// Whatever has been saved, with the power on, any answer that agrees with what the job shows wins
// it, once each of its words has been entered. They may come in any order, and more than once.
pub proof fn any_answer_wins(
  earlier: Logbook,
  later: Logbook,
  job: Job,
  answer: Wiring,
  more: [Move],
) {
  require answer.size == panel_count and later.moves_of(job) == earlier.moves_of(job) + more
  require are_words_of(answer, more)
  require every to: Panel { more.has(:plug(to, answer[to].word)) }
  claim if earlier.game(job) returns before {
    if later.game(job) returns now {
      if before.power != :off and before.allows(answer) {
        now.is_won() and every to: Panel { now.lit[to] == answer[to].word }
      }
    }
  }

  words_light(job, earlier.moves_of(job), answer, more)
}

spec fn are_words_of(answer: Wiring, moves: [Move]) -> Bool {
  every move in moves { move is :plug(to, word) and answer.get(to)?.word == word }
}

// With the power off, four words that are recorded win just when they're an answer that agrees with
// the job's traces.
pub proof fn just_an_answer_wins_unpowered(
  earlier: Logbook,
  later: Logbook,
  job: Job,
  guess: [Text; panel_count],
) {
  require later.moves_of(job) == earlier.moves_of(job) + [Move.plug_all(guess)]
  claim if earlier.game(job) returns before {
    if later.game(job) returns now {
      if before.is_unpowered() {
        now.is_won() == any answer: Wiring { before.allows(answer) and has_words(answer, guess) }
      }
    }
  }
}

// A job is charged for each saved trace that showed a hidden cable, and for nothing else.
pub proof fn pay_follows_traces(book: Logbook, job: Job) {
  claim if book.game(job) returns game { game.trace_count == bought_count(job, book.moves_of(job)) }

  only_hidden_cables_cost(job, book.moves_of(job))
}

// How many of the moves traced a cable that was hidden until then.
spec fn bought_count(job: Job, moves: [Move]) -> Int {
  last = moves.last() else return 0
  earlier = moves[..moves.size - 1]
  is_bought = last is :trace(end) and played(job, earlier) is some(game) and game.hides(end)
  bought_count(job, earlier) + if is_bought { 1 } else { 0 }
}
