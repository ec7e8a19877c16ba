import ./solver
import ./words

// This is BUD BAY FRY LAD. Its answers include DAY FLY RUB BAD, and DAY FLY RUB DAB.
const job = Job { room: :closet, number: 1 }

test "only moves that count are recorded, and a job is done at its fourth word" {
  var book = Logbook {}
  book.record(job, :plug(0, "LAB"))
  expect book.progress(job) == :untouched

  for _ in 0..2 {
    book.record(job, :plug(0, "DAY"))
    book.record(job, :trace(:left(7)))
    book.record(job, :plug(1, "FLY"))
    book.record(job, :plug(2, "RUB"))
  }

  expect book.progress(job) == :begun and book.moves["closet-1"].size == 4
  game = book.game(job)
  expect game.lit == ["DAY", "FLY", "RUB", none] and game.trace_count == 1

  for word in ["DAB", "BAD"] { book.record(job, :plug(3, word)) }
  expect book.progress(job) == :done(1, :uncut) and book.game(job).lit[3] == "DAB"
  expect book.progress(Job { room: :closet, number: 2 }) == :untouched
}

test "with the power off, no word is recorded until four of them win" {
  var book = Logbook {}
  book.record(job, :plug_all(["DAY", "FLY", "RUB", "BAD"]))
  book.record(job, :restore_power)
  expect book.progress(job) == :untouched

  for _ in 0..2 {
    book.record(job, :cut_power)
    book.record(job, :plug(0, "DAY"))
    book.record(job, :plug_all(["BAD", "FLY", "RUB", "DAB"]))
  }

  expect book.progress(job) == :begun
  book.record(job, :plug_all(["DAY", "FLY", "RUB", "BAD"]))
  book.record(job, :restore_power)
  expect book.progress(job) == :done(0, :off) and book.tally(:closet).earned == 170
  expect json.encode(book.moves_of(job)) == `["cut_power",{"plug_all":["DAY","FLY","RUB","BAD"]}]`
}

fn win(edit book: Logbook, won: Job) {
  answer = solver.solve(won.tangle(), words.built_in)[0]
  for to in 0..4 { book.record(won, :plug(to, answer[to].word)) }
}

test "the next job skips those that are done, and goes on into the next room" {
  set_time_limit(2m)

  var book = Logbook {}
  win(edit book, Job { room: :office, number: 8 })

  // Four saved words don't make a job done, unless they light its panels.
  book.moves["office-9"] = [:plug(0, "A"), :plug(1, "B"), :plug(2, "C"), :plug(3, "D")]
  expect book.next_job(Job { room: :office, number: 7 })?.id() == "office-9"
  expect book.next_job(Job { room: :office, number: 40 })?.id() == "exchange-1"
  expect book.next_job(Job { room: :exchange, number: 40 })?.id() == "closet-1"

  for room in Room.all {
    for other in jobs_in(room) { win(edit book, other) }
  }

  expect book.next_job(job) is none
  expect Room.all.map(room => book.tally(room).earned) == [4800, 6400, 8000]
}
