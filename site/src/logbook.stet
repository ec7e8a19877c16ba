// What's saved: the moves that were made on each job. A game is rebuilt by making them again, so
// nothing that's saved can put it in a state that breaks its rules.
import json { Json }
import ./game { End, Game }
import ./jobs { Job, Room, jobs_in }
import ./pay
import ./tangle { Panel }

pub type Move = trace(end: End) | plug(panel: Panel, word: Text)
Move is Json

// Both fields know a job by its id.
pub data Logbook { moves: Map<Text, List<Move>> = Map(), last_job: Text = "" }
Logbook is Json

pub type Progress = untouched | begun | done(trace_count: Int)

// A room on the job board. `jobs` has the progress of each of its jobs, in order.
pub data Tally { jobs: List<Progress>, done: Int, earned: Int }

// The job's game before any move.
pub fn unplayed(job: Job) -> Game {
  Game.start(job.tangle()) else panic("every job has an answer")
}

fn after(take game: Game, move: Move) -> Game {
  match move {
    :trace(end) => game.trace(end)
    :plug(panel, word) => game.plug(panel, word)
  }

  game
}

// Returns false if the move makes no difference.
pub fn would_count(game: Game, move: Move) -> Bool {
  next = after(game, move)
  next.trace_count != game.trace_count or next.lit != game.lit
}

pub fn Logbook.game(self, job: Job) -> Game {
  var game = unplayed(job)
  for move in @moves.get(job.id()) else [] { game = after(game, move) }
  game
}

// Another tab may have made the same move, so this looks again at whether it counts.
pub fn Logbook.record(edit self, job: Job, move: Move) {
  if would_count(@game(job), move) { @moves.get_or_insert(job.id(), []).push(move) }
}

// A saved move may no longer count, so this plays the moves rather than count them.
pub fn Logbook.progress(self, job: Job) -> Progress {
  if not @moves.has(job.id()) { return :untouched }
  game = @game(job)
  if game.is_won() { :done(game.trace_count) } else { :begun }
}

// The first job after this one that isn't done, going round all the rooms.
pub fn Logbook.next_job(self, current: Job) -> Job? {
  all = Room.all.flat_map(room => jobs_in(room))
  at = try all.find(current)
  (all[at + 1..] + all[..at]).first_where(job => @progress(job) is not :done(_))
}

pub fn Logbook.tally(self, room: Room) -> Tally {
  var tally = Tally { jobs: [], done: 0, earned: 0 }
  for job in jobs_in(room) {
    progress = @progress(job)
    tally.jobs.push(progress)
    :done(trace_count) = progress else continue
    tally.done += 1
    tally.earned += pay.earnings(room, trace_count)
  }

  tally
}
