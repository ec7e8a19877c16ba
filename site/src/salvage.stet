// What counts as damage to a saved logbook, and what can still be read of one that's damaged.
// A text is damaged if it doesn't decode exactly, or holds anything that `known_part` leaves out.
import json { RawJson }
import ./jobs { Job, Room, jobs_in }
import ./logbook { Logbook, Move }
import ./saved_letters
import ./tangle { panel_count }
import ./words

// Whether every part of the text can be read.
pub fn is_whole(text: Str) -> Bool {
  book = json.decode_strict<Logbook>(text) catch _ { return false }
  known_part(book) == book
}

pub fn read(text: Str) -> Logbook? { known_part(decode_what_is_left(text)) }

// The logbook without any job that the page doesn't know, any letter that couldn't have been typed,
// or a job's moves from the first with a word that isn't in the list.
fn known_part(book: Logbook) -> Logbook {
  var moves = Map<Text, List<Move>>()
  for id, all in book.moves {
    if job_saved_as(id) is none { continue }
    count = all.find_where(has_unknown_word) else all.size
    if count > 0 or all.is_empty() { moves[id] = all[..count] }
  }

  var pencilled = Map<Text, Text>()
  for id, text in book.pencilled {
    job = job_saved_as(id) else continue
    letters = saved_letters.decode(text, panel_count * job.room.word_size)
    pencilled[id] = saved_letters.encode(letters)
  }

  Logbook.restored(moves, job_saved_as(book.last_job)?.id() else "", pencilled)
}

// A link may say "closet-02", but moves under that name would never be found.
fn job_saved_as(id: Str) -> Job? {
  job = try Job.from_id(id)
  if job.id() == id { job } else { none }
}

fn has_unknown_word(move: Move) -> Bool {
  match move {
    :plug(_, word) => not words.built_in.has(word)
    :plug_all(guess) => not guess.all(word => words.built_in.has(word))
    :trace(_) | :cut_power | :restore_power => false
  }
}

// Each job keeps its moves up to the first that can't be read. Any later ones would be played on a
// different game, and might show other cables than they did.
fn decode_what_is_left(text: Str) -> Logbook {
  if json.try_decode<Logbook>(text) is some(whole) { return whole }
  fields = members(text, ["moves", "last_job", "pencilled"])
  ids = Room.all.flat_map(room => jobs_in(room)).map(job => job.id())
  var moves = Map<Text, List<Move>>()
  for id, list in members(fields.get("moves") else "", ids) {
    readable = leading_moves(list)
    if not readable.is_empty() { moves[id] = readable }
  }

  var pencilled = Map<Text, Text>()
  for id, value in members(fields.get("pencilled") else "", ids) {
    if leading_value<Text>(value, '"') is some((letters, _)) { pencilled[id] = letters }
  }

  last_job = leading_value<Text>(fields.get("last_job") else "", '"')
  Logbook.restored(moves, if last_job is some((id, _)) { id } else { "" }, pencilled)
}

// The text of each of an object's values. If the object isn't JSON, these names are searched for,
// and each value has all that follows it too.
fn members(text: Str, names: [Text]) -> Map<Text, Text> {
  var found = Map<Text, Text>()
  if json.try_decode<Map<Text, RawJson>>(text) is some(object) {
    for name, value in object { found[name] = value.text() }
  } else {
    for name in names {
      if text.cut_text("\"{name}\":") is (_, some(rest)) { found[name] = rest }
    }
  }

  found
}

fn leading_moves(list: Str) -> List<Move> {
  var moves = List<Move>()
  var rest = list.trim().strip_prefix("[") else return []
  while leading_move(rest) is some((move, size)) {
    moves.push(move)
    rest = rest[size..].trim().strip_prefix(",") else break
  }

  moves
}

// A move that holds nothing is saved as a string, and any other as an object.
fn leading_move(text: Str) -> (Move, Int)? {
  leading_value<Move>(text, if text.trim().starts_with("\"") { '"' } else { '}' })
}

// The value that the text begins with, and its size. `closer` is the last byte of any such value.
fn leading_value<T: json.Json>(text: Str, closer: u8) -> (T, Int)? {
  for size in 1..=text.size {
    if text[size - 1] == closer and json.try_decode<T>(text[..size]) is some(value) {
      return (value, size)
    }
  }

  none
}
