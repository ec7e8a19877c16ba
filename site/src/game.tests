import codec
import sha256
import ./helpers { jobs_with_added_answers, ring_game, sample_game, socket }
import ./jobs { Job, Room, jobs_in, jobs_per_room }
import ./logbook

fn play(edit game: Game, answer: Str) {
  for to, word in answer.words().list() { game.plug(to, word) }
}

test "each of a tangle's answers wins" {
  var game = sample_game()
  play(edit game, each("LICK LOVE COAT MESH", "MILK COVE ECHO SALT", "SICK COOL HAVE MELT"))
  expect game.is_won() and game.shown.size == 16 and game.trace_count == 0
}

test "a word that's in no answer changes nothing" {
  var game = sample_game()

  // These aren't a word, overfill a bundle, leave no words for the rest, and are too short.
  game.plug(0, each("LMCK", "SLIM", "SILO", "ILK"))
  expect game == sample_game()
}

test "a tangle with no answer can't be started" {
  left: [Text; 4] = ["PALM", "SHED", "CHEF", "JOLT"]
  expect Game.start(Tangle(left, sample_game().tangle.bundles)) is none
}

test "a lit panel keeps its word" {
  var game = sample_game()
  game.plug(0, "LICK")
  game.plug(0, "MILK")
  expect game.lit[0] == "LICK"
}

test "a trace follows the answer that the player has begun" {
  var first = sample_game(), second = sample_game()
  first.plug(0, "LICK")
  second.plug(0, "MILK")

  // Cable 3 carries the M of SLIM, which MILK has used, and LICK leaves for the last panel.
  first.trace(:left(3))
  second.trace(:left(3))
  expect first.link_at(:left(3))?.socket.panel == 3 and first.trace_count == 1
  expect second.link_at(:left(3))?.socket == socket(0, 0) and second.trace_count == 0
}

test "an answer that goes against a traced cable doesn't win" {
  var game = sample_game()
  game.trace(:right(socket(0, 0)))
  expect game.char_at(socket(0, 0)) == 'C'
  game.plug(0, "MILK")
  expect game.lit[0] is none
  play(edit game, "COIL LOCK HAVE STEM")
  expect game.is_won()
}

test "tracing a cable again is free, from either end" {
  var game = sample_game()
  game.trace(:left(2))
  link = game.shown[0]
  game.trace(each(End.left(2), End.right(link.socket)))
  expect game.trace_count == 1 and game.shown == [link]
}

test "an end that doesn't exist can't be traced" {
  var game = sample_game()
  game.trace(each(End.left(-1), End.left(16), End.right(socket(0, 4))))
  expect game == sample_game()
}

test "combing waits rather than spoil an answer" {
  set_time_limit(120s)

  // HOED could take its D from DOME and its E from SHED, or the other way round.
  var game = ring_game(["CENT", "SALE", "DOME", "SHED"])
  game.plug(2, "HOED")
  expect game.lit[2] == "HOED" and game.shown.size == 2
  play(edit game, each("CASE MELD HOED NEST", "SECT MEAL HOED SEND"))
  expect game.is_won() and game.shown.size == 16
}

fn unpowered_game() -> Game {
  var game = sample_game()
  game.cut_power()
  game
}

test "with the power off, only a whole answer lights" {
  var game = unpowered_game()
  play(edit game, "LICK LOVE COAT MESH")

  // Each of these words is in some answer.
  game.plug_all(["MILK", "LOVE", "COAT", "MESH"])
  expect game == unpowered_game()
  game.plug_all(each(["LICK", "LOVE", "COAT", "MESH"], ["MILK", "COVE", "ECHO", "SALT"]))
  expect game.is_won() and game.shown.size == 16 and game.trace_count == 0
  game.restore_power()
  expect game.power == :off
}

test "with the power off, an answer that goes against a traced cable doesn't win" {
  var game = unpowered_game()
  game.trace(:right(socket(0, 0)))
  game.plug_all(["MILK", "COVE", "ECHO", "SALT"])
  expect game.is_all_dark()
  game.plug_all(["COIL", "LOCK", "HAVE", "STEM"])
  expect game.is_won() and game.trace_count == 1
}

test "the power can be cut once, and only before a panel lights" {
  var lit = sample_game(), restored = unpowered_game()
  lit.plug(0, "LICK")
  lit.cut_power()
  restored.restore_power()
  restored.cut_power()
  expect lit.power == :uncut and restored.power == :restored
  play(edit restored, "LICK LOVE COAT MESH")
  expect restored.is_won()
}

type Step =
  | trace_left(cable: u8)
  | trace_right(panel: Panel, place: u8)
  | plug(panel: Panel, answer: u8)

const sample = sample_game()

test "any play can be finished, and shows each cable once with its own letter" (steps: List<Step>) {
  var game = copy sample
  for step in steps {
    match step {
      :trace_left(cable) => expect_trace(edit game, :left(cable % 16))
      :trace_right(panel, place) => expect_trace(edit game, :right(socket(panel, place % 4)))
      :plug(panel, answer) =>
        game.plug(panel, sample.possible[answer % sample.possible.size][panel].word)
    }
  }

  seen = copy game.shown
  for to in 0..4 { game.plug(to, copy game.possible[0][to].word) }
  expect game.is_won() and game.shown[..seen.size] == seen
  expect game.shown.map(link => link.cable).sorted() == List.filled_by(16, cable => cable)
  for link in game.shown {
    word = game.lit[link.socket.panel] else ""
    expect word[link.socket.place] == "SLIMLOCKCOVEHEAT"[link.cable]
  }
}

fn expect_trace(edit game: Game, end: End) {
  expected = game.trace_count + if game.link_at(end) is none { 1 } else { 0 }

  // Saved games rely on a trace following the first answer that's left, in the order of the start.
  followed = sample.possible.first_where(wiring => is_still_possible(wiring, game))
    else panic("no answer is left")
  game.trace(end)
  link = game.link_at(end) else panic("the trace was refused")
  expect followed[link.socket.panel].cables[link.socket.place] == link.cable
  expect game.trace_count == expected
}

fn is_still_possible(wiring: Wiring, game: Game) -> Bool {
  game.shown.all(link => wiring[link.socket.panel].cables[link.socket.place] == link.cable)
    and every to in 0..4 { game.lit[to] is none or game.lit[to] == wiring[to].word }
}

// A saved game is only its moves, so what they show depends on the job, the word lists and the
// order of the answers. Each line here is what one job has shown to players. If one no longer
// matches, undo the change. Rewriting the line would change games that people have saved.
const released_jobs: Str = embed "golden/jobs.txt"

// The jobs that gained answers from the added words have a second line here, with all their
// answers. They must still match their first line, for the answers that they had before.
const jobs_since_added_words: Str = embed "golden/added.txt"

test "every job has the answers and shows the cables that saved games rely on" {
  set_time_limit(3m)

  lines = released_jobs.lines()
  expect lines.size == Room.all.size * jobs_per_room
  room = each(Room.closet, Room.office, Room.exchange)
  for job in jobs_in(room) {
    released = lines[Int(room) * jobs_per_room + job.number - 1]
    if jobs_with_added_answers.find(job.id()) is some(at) {
      expect fingerprint(job, omits_added: true) == released
      expect fingerprint(job) == jobs_since_added_words.lines()[at]
    } else {
      expect fingerprint(job) == released
    }
  }
}

// The job's id, a hash of its tangle, its answers in order and what they show, and their words.
// Answers that are omitted are still in the game that's played.
fn fingerprint(job: Job, omits_added: Bool = false) -> Text {
  unplayed = logbook.unplayed(job)
  var answers = List<Text>()
  var facts: List<Text> = [jobs.write_line(unplayed.tangle), trace_all(unplayed)]
  listed = if omits_added { without_added_answers(unplayed) } else { unplayed }
  for wiring in listed.possible {
    answer = wiring.map(patch => patch.word).join(" ")
    cables = wiring.flat_map(patch => patch.cables).map(cable => "{cable}").join(" ")
    facts.push("{answer} {cables}")
    if answers.has(answer) { continue }
    answers.push(answer)
    for to in 0..4 {
      var game = copy unplayed
      game.plug(to, wiring[to].word)
      facts.push(trace_all(game))
    }
  }

  hash = codec.hex(sha256.sha256(facts.join("\n")))
  "{job.id()} {hash[..12]} {listed.possible_words().join(" ")}"
}

// An unplayed game as it was before the words were added.
fn without_added_answers(game: Game) -> Game {
  Game { ..game, possible: game.possible.filter(answer => not uses_added_word(answer)) }
}

// Lists every cable in the order that it's shown, tracing from each side in turn.
fn trace_all(take game: Game) -> Text {
  size = game.tangle.socket_count(0)
  for at in 0..4 * size {
    game.trace(:right(socket(3 - at / size, at % size)))
    game.trace(:left(at))
  }

  game.shown.map(link => "{link.cable}>{link.socket.panel}.{link.socket.place}").join(",")
}

// A cable that's been shown is in every answer that's left, so these decide where the rest go.
type Position = ([Text?; panel_count], List<Wiring>, List<Wiring>)

// The fingerprints try a few orders of moves. This tries every move from every position.
test "any moves that were saved before the words were added show the cables that they did" {
  set_time_limit(3m)

  id = jobs_with_added_answers[each(0..jobs_with_added_answers.size)]
  job = Job.from_id(id) else panic("{id} isn't a job")
  unplayed = logbook.unplayed(job)
  var waiting: List<(Game, Game)> = [(without_added_answers(unplayed), unplayed)]
  var seen = Set<Position>()
  while waiting.pop() is some((then, now)) {
    for (next_then, next_now) in after_each_move(then, now) {
      expect next_now.shown == next_then.shown and next_now.lit == next_then.lit
      expect next_now.trace_count == next_then.trace_count
      position = (next_now.lit, next_then.possible, next_now.possible)
      if seen.has(position) { continue }
      seen.add(position)
      waiting.push((next_then, next_now))
    }
  }
}

// Both games after each trace, each word that lights in the first, and each of its answers entered
// with the power off.
fn after_each_move(then: Game, now: Game) -> List<(Game, Game)> {
  var pairs = List<(Game, Game)>()
  size = then.tangle.socket_count(0)
  for at in 0..panel_count * size {
    for end in [End.left(at), End.right(socket(at / size, at % size))] {
      if then.link_at(end) is none { pairs.push((traced(then, end), traced(now, end))) }
    }
  }

  for to in 0..panel_count {
    for word in then.possible_words() {
      if then.accepts(to, word) { pairs.push((lit(then, to, word), lit(now, to, word))) }
    }
  }

  if then.can_cut_power() {
    for answer in Set.of(then.possible.map(wiring => wiring.map(patch => patch.word))) {
      pairs.push((won_unpowered(then, answer), won_unpowered(now, answer)))
    }
  }

  pairs
}

fn traced(take game: Game, end: End) -> Game {
  game.trace(end)
  game
}

fn lit(take game: Game, to: Panel, word: Str) -> Game {
  game.plug(to, word)
  game
}

fn won_unpowered(take game: Game, answer: [Text]) -> Game {
  game.cut_power()
  game.plug_all([answer[0], answer[1], answer[2], answer[3]])
  game
}
