// Keeps the logbook in the browser's storage, and notices when what's there is damaged.
import storage
import ./jobs { Job }
import ./logbook { Logbook, Move }
import ./salvage
import ./workbench

const storage_key = "logbook"
const backup_key = "logbook.unread"

// The saved text, if it was damaged at the last check.
var damaged_text = read_damaged_text()
pub var shows_damage = @damaged_text is not none

live slot = storage.slot(
  storage_key,
  Logbook(),
  from_text: salvage.read,
  on.outside_change: follow_other_tab(),
)

pub live book = @slot.value

// These three are all that can save, and each does it by one of the logbook's methods.
pub fn save_move(job: Job, move: Move) { save(book => book.record(job, move)) }
pub fn save_opened(job: Job) { save(book => book.note_opened(job)) }
pub fn save_letters(job: Job, letters: Str) { save(book => book.set_pencilled(job, letters)) }

pub fn dismiss_damage() { @shows_damage = false }

// Saving replaces a damaged text with what was salvaged from it, so the text is copied first. A
// slot makes its own copy only if `from_text` returns none, which `salvage.read` never does.
fn save(change: pure fn(edit Logbook)) {
  check_for_damage()
  if @damaged_text is some(text) { _ = Storage.set(:local, backup_key, text) }
  @slot.change(change)
}

fn follow_other_tab() {
  check_for_damage()
  workbench.catch_up()
}

// A notice that's been dismissed only comes back for a different damaged text.
fn check_for_damage() {
  found = read_damaged_text()
  if found is not none and found != @damaged_text { @shows_damage = true }
  @damaged_text = found
}

fn read_damaged_text() -> Text? {
  text = try Storage.get(:local, storage_key)
  if salvage.is_whole(text) { none } else { text }
}
