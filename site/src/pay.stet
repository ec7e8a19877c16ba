// What a job earns, in dollars and in stars.
import ./game { Power }
import ./jobs { Room }
import ./tangle { panel_count }

pub const trace_price = 10
pub const power_off_bonus = 50

// The fee would pay for tracing every cable, so nobody is ever stuck or in debt.
pub fn fee(room: Room) -> Int { trace_price * panel_count * room.word_size }

// What the player is promised: $10 for each of the job's cables, less $10 for each trace, and $50
// more with the power off.
pub spec fn due(room: Room, trace_count: Int, power: Power) -> Int {
  10 * (4 * room.word_size - trace_count) + if power == :off { 50 } else { 0 }
}

pub fn earnings(room: Room, trace_count: Int, power: Power) -> Int {
  claim result == due(room, trace_count, power)

  bonus = if power == :off { power_off_bonus } else { 0 }
  fee(room) - trace_price * trace_count + bonus
}

expect earnings(:closet, 0, :uncut) == 120 and earnings(:office, 3, :uncut) == 130
expect earnings(:exchange, 20, :uncut) == 0
expect earnings(:office, 4, :off) == 170 and earnings(:office, 4, :restored) == 120

pub const most_stars = 3

pub table stars(trace_count: Int) -> Int {
  0     => 3
  1..=3 => 2
  else  => 1
}

expect [0, 1, 3, 4].map(stars) == [3, 2, 2, 1]
