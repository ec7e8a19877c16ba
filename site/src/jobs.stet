// The tangles that can be played. Each line of a room's file is one job: its four words, and then
// a row of digits for each of them, with the sizes of its bundles to panels 1 to 4.
import ./tangle { Tangle, panel_count }

pub const jobs_per_room = 40

pub table Room | title: Str | word_size: Int {
  closet       | "Closet"   | 3
  office       | "Office"   | 4
  exchange     | "Exchange" | 5
}

pub type JobNumber = Int where 1 <= it <= jobs_per_room

pub data Job { room: Room, number: JobNumber }

const closet_lines: Str = embed "jobs/closet.txt"
const office_lines: Str = embed "jobs/office.txt"
const exchange_lines: Str = embed "jobs/exchange.txt"

pub fn Job.tangle(self) -> Tangle {
  // The fee relies on this to cover every cable.
  claim result.letters.size == panel_count * @room.word_size

  lines = match @room {
    :closet => closet_lines
    :office => office_lines
    :exchange => exchange_lines
  }

  tangle = read_line(lines.lines()[@number - 1])
  if tangle.letters.size != panel_count * @room.word_size {
    panic("a job's words are the wrong size")
  }

  tangle
}

pub fn Job.title(self) -> Text { "{@room.title} {@number}" }

// Each job's cables are knotted in their own way, by this.
pub fn Job.seed(self) -> Int { @number * 10 + @room.word_size }

// The name that links and saved games know a job by, such as "office-12".
pub fn Job.id(self) -> Text { "{@room.name}-{@number}" }

pub fn Job.from_id(id: Str) -> Job? {
  (room, some(number)) = id.cut('-') else return none
  Job { room: try Room.from_name(room), number: try JobNumber.of(try number.to_int()) }
}

pub fn jobs_in(room: Room) -> List<Job> {
  List.filled_by(jobs_per_room, index => Job { room, number: index + 1 })
}

fn read_line(line: Str) -> Tangle {
  parts = line.words().list()
  var bundles = [[u8(0); panel_count]; panel_count]
  for from in 0..panel_count {
    for to in 0..panel_count { bundles[from][to] = parts[panel_count + from][to] - '0' }
  }

  Tangle([parts[0], parts[1], parts[2], parts[3]], bundles)
}

pub fn write_line(tangle: Tangle) -> Text {
  left = List.filled_by(panel_count, from => tangle.left_word(from))
  rows = tangle.bundles.map(row => row.map(size => "{size}").join(""))
  (left + rows).join(" ")
}
