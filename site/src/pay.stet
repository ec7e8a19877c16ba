// What a job earns, in dollars.
import ./jobs { Room }
import ./tangle { panel_count }

pub const trace_price = 10

// The fee would pay for tracing every cable, so nobody is ever stuck or in debt.
pub fn fee(room: Room) -> Int { trace_price * panel_count * room.word_size }

pub fn earnings(room: Room, trace_count: Int) -> Int { fee(room) - trace_price * trace_count }

expect earnings(:closet, 0) == 120 and earnings(:office, 3) == 130 and earnings(:exchange, 20) == 0
