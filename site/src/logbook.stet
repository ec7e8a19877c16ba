// What's saved: the moves that were made on each job. A game is rebuilt by making them again, so
// nothing that's saved can put it in a state that breaks its rules.
import json { Json }
import ./game { End, Game, Power, has_words, traces_are_limited }
import ./jobs { Job, JobNumber, Room, jobs_in, jobs_per_room }
import ./pay
import ./tangle { Panel, Wiring, panel_count }

pub type Move =
  | trace(end: End)
  | plug(panel: Panel, word: Text)
  | cut_power
  | restore_power
  | plug_all(guess: [Text; panel_count])

Move is Json

// Each field knows a job by its id.
pub type Logbook {
  pub readonly moves: Map<Text, List<Move>> = Map(),
  pub readonly last_job: Text = "",
  // The letters that were last pencilled in with the power off. They aren't binding, as moves are.
  pub readonly pencilled: Map<Text, Text> = Map(),
}
  // A move is never changed or removed once it's been recorded.
  claim every method { @extends(old self) }

pub Logbook is Json { omits_defaults = true }

pub type Progress = untouched | begun | done(trace_count: Int, power: Power)

// A room on the job board. `jobs` has the progress of each of its jobs, in order.
pub data Tally { jobs: List<Progress>, done: Int, earned: Int }

pub fn Logbook.new() -> Logbook { Logbook {} }

pub fn Logbook.restored(
  take moves: Map<Text, List<Move>>,
  last_job: Str,
  take pencilled: Map<Text, Text>,
) -> Logbook {
  Logbook { moves, last_job, pencilled }
}

fn Logbook.moves_of(self, job: Job) -> [Move] { @moves.get(job.id()) else [] }

// Whether each job's moves begin with all those that it had in the earlier book.
pub spec fn Logbook.extends(self, earlier: Logbook) -> Bool {
  every job: Job {
    earlier.moves_of(job).size <= @moves_of(job).size
      and @moves_of(job)[..earlier.moves_of(job).size] == earlier.moves_of(job)
  }
}

// The job's game before any move.
pub fn unplayed(job: Job) -> Game {
  Game.start(job.tangle()) else panic("every job has an answer")
}

fn after(take game: Game, move: Move) -> Game {
  claim result.follows(old game)

  match move {
    :trace(end) => game.trace(end)
    :plug(panel, word) => game.plug(panel, word)
    :cut_power => game.cut_power()
    :restore_power => game.restore_power()
    :plug_all(guess) => game.plug_all(guess)
  }

  game
}

// Returns false if the move makes no difference.
pub fn would_count(game: Game, move: Move) -> Bool {
  claim result == (after(game, move) != game)

  next = after(game, move)
  next.trace_count != game.trace_count or next.lit != game.lit or next.power != game.power
}

// The job's game after these moves. To a proof, it's none if a call on the way doesn't return.
spec fn played(job: Job, moves: [Move]) -> Game? {
  last = moves.last() else return known_start(job)
  known_after(try played(job, moves[..moves.size - 1]), last)
}

fn known_start(job: Job) -> Game? { unplayed(job) }
fn known_after(game: Game, move: Move) -> Game? { after(game, move) }

pub fn Logbook.game(self, job: Job) -> Game {
  claim played(job, @moves_of(job)) == result
  claim result.tangle == job.tangle()

  // Whatever is saved, the pay is never below nothing, or above the fee and any bonus.
  claim 0 <= pay.due(job.room, result.trace_count, :uncut)
    and pay.due(job.room, result.trace_count, result.power) <= pay.due(job.room, 0, result.power)

  var game = unplayed(job)
  for at, move in @moves_of(job) {
    invariant played(job, @moves_of(job)[..at]) == game and game.tangle == job.tangle()

    game = after(game, move)
  }

  proof traces_are_limited(game)
  game
}

// Another tab may have made the same move, so this looks again at whether it counts.
pub fn Logbook.record(edit self, job: Job, move: Move) {
  // The game that's read back is the one that was there, with this move made and no other.
  claim played(job, old @moves_of(job)) is some(before)
    and played(job, @moves_of(job)) == known_after(before, move)
  claim every other: Job {
    other == job or @moves_of(other) == (old self).moves_of(other)
  }

  @last_job = job.id()
  if would_count(@game(job), move) { @moves.get_or_insert(job.id(), []).push(move) }
}

pub fn Logbook.note_opened(edit self, job: Job) {
  claim identical(@moves, old @moves)

  @last_job = job.id()
}

pub fn Logbook.letters_of(self, job: Job) -> Str { @pencilled.get(job.id()) else "" }

pub fn Logbook.set_pencilled(edit self, job: Job, letters: Str) {
  claim identical(@moves, old @moves) and @letters_of(job) == letters
  claim every other: Job {
    other == job or @letters_of(other) == (old self).letters_of(other)
  }

  @last_job = job.id()
  @pencilled[job.id()] = letters
}

// A saved move may no longer count, so this plays the moves rather than count them.
pub fn Logbook.progress(self, job: Job) -> Progress {
  // The board says that a job is done just when the job does, and with the same traces and power.
  claim if @game(job) returns game {
    if game.is_won() {
      result == :done(game.trace_count, game.power)
    } else {
      result is not :done(_, _)
    }
  }

  claim (result == :untouched) == @moves_of(job).is_empty()
  claim if result is :done(trace_count, power) { pay.due(job.room, trace_count, power) >= 0 }

  if @moves_of(job).is_empty() { return :untouched }
  game = @game(job)
  if game.is_won() { :done(game.trace_count, game.power) } else { :begun }
}

// The first job after this one that isn't done, going round all the rooms.
pub fn Logbook.next_job(self, current: Job) -> Job? {
  claim if result is some(next) { @progress(next) is not :done(_, _) }

  all = Room.all.flat_map(room => jobs_in(room))
  at = try all.find(current)
  (all[at + 1..] + all[..at]).first_where(job => @progress(job) is not :done(_, _))
}

pub fn Logbook.tally(self, room: Room) -> Tally {
  claim result.jobs.size == jobs_per_room
  claim every number: JobNumber { result.jobs[number - 1] == @progress(Job { room, number }) }
  claim result.done == result.jobs.count(progress => progress is :done(_, _))
  claim result.earned == result.jobs.sum(progress => match progress {
    :done(trace_count, power) => pay.due(room, trace_count, power)
    else => 0
  })

  claim result.earned >= 0

  var tally = Tally { jobs: [], done: 0, earned: 0 }
  for job in jobs_in(room) {
    progress = @progress(job)
    tally.jobs.push(progress)
    :done(trace_count, power) = progress else continue
    tally.done += 1
    tally.earned += pay.earnings(room, trace_count, power)
  }

  tally
}

// However many moves have been added since, to this job or others, a job still shows each cable and
// lit word that it did, and no trace has been refunded.
pub proof fn nothing_is_taken_back(earlier: Logbook, later: Logbook, job: Job) {
  require later.extends(earlier)
  claim if earlier.game(job) returns before {
    if later.game(job) returns now { now.follows(before) }
  }

  more_moves_follow(job, later.moves_of(job), earlier.moves_of(job).size)
}

proof fn more_moves_follow(job: Job, moves: [Move], count: Int) {
  require 0 <= count <= moves.size
  claim if played(job, moves) is some(now) {
    played(job, moves[..count]) is some(before) and now.follows(before)
  }

  if count < moves.size { more_moves_follow(job, moves[..moves.size - 1], count) }
}

// However many moves are added, a job that's won or restored never gains or loses the bonus. And
// a job only has it if, at each earlier point, no panel was lit or it had already been won with the
// power off.
pub proof fn bonus_is_earned_once(earlier: Logbook, later: Logbook, job: Job) {
  require later.extends(earlier)
  claim if earlier.game(job) returns before {
    if later.game(job) returns now {
      (if before.is_won() or before.power == :restored { now.power == before.power })
        and if now.power == :off {
          (every word in before.lit { word is none }) or (before.is_won() and before.power == :off)
        }
    }
  }

  nothing_is_taken_back(earlier, later, job)
}

// Whatever has been saved, with the power on, any answer that agrees with what the job shows wins
// it, once each of its words has been entered. They may come in any order, and more than once.
pub proof fn any_answer_wins(
  earlier: Logbook,
  later: Logbook,
  job: Job,
  answer: Wiring,
  more: [Move],
) {
  require answer.size == panel_count and later.moves_of(job) == earlier.moves_of(job) + more
  require are_words_of(answer, more)
  require every to: Panel { more.has(:plug(to, answer[to].word)) }
  claim if earlier.game(job) returns before {
    if later.game(job) returns now {
      if before.power != :off and before.allows(answer) {
        now.is_won() and every to: Panel { now.lit[to] == answer[to].word }
      }
    }
  }

  words_light(job, earlier.moves_of(job), answer, more)
}

spec fn are_words_of(answer: Wiring, moves: [Move]) -> Bool {
  every move in moves { move is :plug(to, word) and answer.get(to)?.word == word }
}

proof fn words_light(job: Job, moves: [Move], answer: Wiring, more: [Move]) {
  require are_words_of(answer, more)
  claim if played(job, moves) is some(before)
      and played(job, moves + more) is some(now)
      and before.power != :off
      and before.allows(answer) {
    now.is_open_to(answer)
      and now.power != :off
      and every move in more { move is :plug(to, word) and now.lit[to] == word }
  }

  if more.size > 0 {
    words_light(job, moves, answer, more[..more.size - 1])
    prove (moves + more)[..moves.size + more.size - 1] == moves + more[..more.size - 1]
  }
}

// With the power off, four words that are recorded win just when they're an answer that agrees with
// the job's traces.
pub proof fn just_an_answer_wins_unpowered(
  earlier: Logbook,
  later: Logbook,
  job: Job,
  guess: [Text; panel_count],
) {
  require later.moves_of(job) == earlier.moves_of(job) + [Move.plug_all(guess)]
  claim if earlier.game(job) returns before {
    if later.game(job) returns now {
      if before.is_unpowered() {
        now.is_won() == any answer: Wiring { before.allows(answer) and has_words(answer, guess) }
      }
    }
  }
}

// A job is charged for each saved trace that showed a hidden cable, and for nothing else.
pub proof fn pay_follows_traces(book: Logbook, job: Job) {
  claim if book.game(job) returns game { game.trace_count == bought_count(job, book.moves_of(job)) }

  only_hidden_cables_cost(job, book.moves_of(job))
}

// How many of the moves traced a cable that was hidden until then.
spec fn bought_count(job: Job, moves: [Move]) -> Int {
  last = moves.last() else return 0
  earlier = moves[..moves.size - 1]
  is_bought = last is :trace(end) and played(job, earlier) is some(game) and game.hides(end)
  bought_count(job, earlier) + if is_bought { 1 } else { 0 }
}

proof fn only_hidden_cables_cost(job: Job, moves: [Move]) {
  claim if played(job, moves) is some(game) { game.trace_count == bought_count(job, moves) }

  if moves.size > 0 { only_hidden_cables_cost(job, moves[..moves.size - 1]) }
}
