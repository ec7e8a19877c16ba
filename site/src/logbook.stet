// What's saved: the moves that were made on each job. A game is rebuilt by making them again, so
// nothing that's saved can put it in a state that breaks its rules.
import json { Json }
import ./game { End, Game, Power, has_words, traces_are_limited }
import ./jobs { Job, JobNumber, Room, jobs_in, jobs_per_room }
import ./pay
import ./tangle { Panel, Wiring, panel_count }

part promises/logbook, proofs/logbook

pub type Move =
  | trace(end: End)
  | plug(panel: Panel, word: Text)
  | cut_power
  | restore_power
  | plug_all(guess: [Text; panel_count])

Move is Json

// Each field knows a job by its id.
pub type Logbook {
  pub readonly moves: Map<Text, List<Move>> = Map(),
  pub readonly last_job: Text = "",
  // The letters that were last pencilled in with the power off. They aren't binding, as moves are.
  pub readonly pencilled: Map<Text, Text> = Map(),
}
  // A move is never changed or removed once it's been recorded.
  claim every method { @extends(old self) }

pub Logbook is Json { omits_defaults = true }

pub type Progress = untouched | begun | done(trace_count: Int, power: Power)

// A room on the job board. `jobs` has the progress of each of its jobs, in order.
pub data Tally { jobs: List<Progress>, done: Int, earned: Int }

pub fn Logbook.new() -> Logbook { Logbook {} }

pub fn Logbook.restored(
  take moves: Map<Text, List<Move>>,
  last_job: Str,
  take pencilled: Map<Text, Text>,
) -> Logbook {
  Logbook { moves, last_job, pencilled }
}

fn Logbook.moves_of(self, job: Job) -> [Move] { @moves.get(job.id()) else [] }

// Whether each job's moves begin with all those that it had in the earlier book.
pub spec fn Logbook.extends(self, earlier: Logbook) -> Bool {
  every job: Job {
    earlier.moves_of(job).size <= @moves_of(job).size
      and @moves_of(job)[..earlier.moves_of(job).size] == earlier.moves_of(job)
  }
}

// The job's game before any move.
pub fn unplayed(job: Job) -> Game {
  Game.start(job.tangle()) else panic("every job has an answer")
}

fn after(take game: Game, move: Move) -> Game {
  claim result.follows(old game)

  match move {
    :trace(end) => game.trace(end)
    :plug(panel, word) => game.plug(panel, word)
    :cut_power => game.cut_power()
    :restore_power => game.restore_power()
    :plug_all(guess) => game.plug_all(guess)
  }

  game
}

// Returns false if the move makes no difference.
pub fn would_count(game: Game, move: Move) -> Bool {
  claim result == (after(game, move) != game)

  next = after(game, move)
  next.trace_count != game.trace_count or next.lit != game.lit or next.power != game.power
}

// The job's game after these moves. To a proof, it's none if a call on the way doesn't return.
spec fn played(job: Job, moves: [Move]) -> Game? {
  last = moves.last() else return known_start(job)
  known_after(try played(job, moves[..moves.size - 1]), last)
}

fn known_start(job: Job) -> Game? { unplayed(job) }
fn known_after(game: Game, move: Move) -> Game? { after(game, move) }

pub fn Logbook.game(self, job: Job) -> Game {
  claim played(job, @moves_of(job)) == result
  claim result.tangle == job.tangle()

  // Whatever is saved, the pay is never below nothing, or above the fee and any bonus.
  claim 0 <= pay.due(job.room, result.trace_count, :uncut)
    and pay.due(job.room, result.trace_count, result.power) <= pay.due(job.room, 0, result.power)

  var game = unplayed(job)
  for at, move in @moves_of(job) {
    invariant played(job, @moves_of(job)[..at]) == game and game.tangle == job.tangle()

    game = after(game, move)
  }

  proof traces_are_limited(game)
  game
}

// Another tab may have made the same move, so this looks again at whether it counts.
pub fn Logbook.record(edit self, job: Job, move: Move) {
  // The game that's read back is the one that was there, with this move made and no other.
  claim played(job, old @moves_of(job)) is some(before)
    and played(job, @moves_of(job)) == known_after(before, move)
  claim every other: Job {
    other == job or @moves_of(other) == (old self).moves_of(other)
  }

  @last_job = job.id()
  if would_count(@game(job), move) { @moves.get_or_insert(job.id(), []).push(move) }
}

pub fn Logbook.note_opened(edit self, job: Job) {
  claim identical(@moves, old @moves)

  @last_job = job.id()
}

pub fn Logbook.letters_of(self, job: Job) -> Str { @pencilled.get(job.id()) else "" }

pub fn Logbook.set_pencilled(edit self, job: Job, letters: Str) {
  claim identical(@moves, old @moves) and @letters_of(job) == letters
  claim every other: Job {
    other == job or @letters_of(other) == (old self).letters_of(other)
  }

  @last_job = job.id()
  @pencilled[job.id()] = letters
}

// A saved move may no longer count, so this plays the moves rather than count them.
pub fn Logbook.progress(self, job: Job) -> Progress {
  // The board says that a job is done just when the job does, and with the same traces and power.
  claim if @game(job) returns game {
    if game.is_won() {
      result == :done(game.trace_count, game.power)
    } else {
      result is not :done(_, _)
    }
  }

  claim (result == :untouched) == @moves_of(job).is_empty()
  claim if result is :done(trace_count, power) { pay.due(job.room, trace_count, power) >= 0 }

  if @moves_of(job).is_empty() { return :untouched }
  game = @game(job)
  if game.is_won() { :done(game.trace_count, game.power) } else { :begun }
}

// The first job after this one that isn't done, going round all the rooms.
pub fn Logbook.next_job(self, current: Job) -> Job? {
  claim if result is some(next) { @progress(next) is not :done(_, _) }

  all = Room.all.flat_map(room => jobs_in(room))
  at = try all.find(current)
  (all[at + 1..] + all[..at]).first_where(job => @progress(job) is not :done(_, _))
}

pub fn Logbook.tally(self, room: Room) -> Tally {
  claim result.jobs.size == jobs_per_room
  claim every number: JobNumber { result.jobs[number - 1] == @progress(Job { room, number }) }
  claim result.done == result.jobs.count(progress => progress is :done(_, _))
  claim result.earned == result.jobs.sum(progress => match progress {
    :done(trace_count, power) => pay.due(room, trace_count, power)
    else => 0
  })

  claim result.earned >= 0

  var tally = Tally { jobs: [], done: 0, earned: 0 }
  for job in jobs_in(room) {
    progress = @progress(job)
    tally.jobs.push(progress)
    :done(trace_count, power) = progress else continue
    tally.done += 1
    tally.earned += pay.earnings(room, trace_count, power)
  }

  tally
}
