// What's saved: the moves that were made on each job. A game is rebuilt by making them again, so
// nothing that's saved can put it in a state that breaks its rules.
import json { Json }
import ./game { End, Game }
import ./jobs { Job, Room, jobs_in }
import ./pay
import ./tangle { Panel, panel_count }

pub type Move = trace(end: End) | plug(panel: Panel, word: Text)
Move is Json

// Both fields know a job by its id.
pub data Logbook { moves: Map<Text, List<Move>> = Map(), last_job: Text = "" }
Logbook is Json

pub type Progress = untouched | begun | done(trace_count: Int)

pub data Tally { done: Int = 0, earned: Int = 0 }

// Returns false if the move makes no difference.
fn make(edit game: Game, move: Move) -> Bool {
  before = (game.trace_count, copy game.lit)
  match move {
    :trace(end) => game.trace(end)
    :plug(panel, word) => game.plug(panel, word)
  }

  (game.trace_count, game.lit) != before
}

pub fn would_count(take game: Game, move: Move) -> Bool { make(edit game, move) }

// `game` is the job's game before any move.
pub fn Logbook.replay(self, job: Job, take game: Game) -> Game {
  for move in @moves.get(job.id()) else [] { _ = make(edit game, move) }
  game
}

// Another tab may have made the same move, so this looks again at whether it counts.
pub fn Logbook.record(edit self, job: Job, unplayed: Game, move: Move) {
  if would_count(@replay(job, unplayed), move) { @moves.get_or_insert(job.id(), []).push(move) }
}

// Only moves that count are recorded, so this needn't solve the job.
pub fn Logbook.progress(self, job: Job) -> Progress {
  moves = @moves.get(job.id()) else return :untouched
  trace_count = moves.count(move => move is :trace(_))
  if moves.size - trace_count == panel_count { :done(trace_count) } else { :begun }
}

// The first job after this one that isn't done, going round all the rooms.
pub fn Logbook.next_job(self, current: Job) -> Job? {
  all = Room.all.flat_map(room => jobs_in(room))
  at = try all.find(current)
  (all[at + 1..] + all[..at]).first_where(job => @progress(job) is not :done(_))
}

pub fn Logbook.tally(self, room: Room) -> Tally {
  var tally = Tally {}
  for job in jobs_in(room) {
    :done(trace_count) = @progress(job) else continue
    tally.done += 1
    tally.earned += pay.earnings(room, trace_count)
  }

  tally
}
