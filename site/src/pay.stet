// What a job earns, in dollars and in stars.
import ./jobs { Room }
import ./tangle { panel_count }

pub const trace_price = 10
pub const power_off_bonus = 50

// The fee would pay for tracing every cable, so nobody is ever stuck or in debt.
pub fn fee(room: Room) -> Int { trace_price * panel_count * room.word_size }

// What the player is promised: $10 for each of the job's cables, less $10 for each trace.
pub spec fn due(room: Room, trace_count: Int) -> Int { 10 * (4 * room.word_size - trace_count) }

pub fn earnings(room: Room, trace_count: Int) -> Int {
  claim result == due(room, trace_count)

  fee(room) - trace_price * trace_count
}

expect earnings(:closet, 0) == 120 and earnings(:office, 3) == 130 and earnings(:exchange, 20) == 0

pub const most_stars = 3

pub table stars(trace_count: Int) -> Int {
  0     => 3
  1..=3 => 2
  else  => 1
}

expect [0, 1, 3, 4].map(stars) == [3, 2, 2, 1]
