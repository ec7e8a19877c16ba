import ./helpers { sample_game }

const job = Job { room: :office, number: 7 }

test "only moves that count are recorded, and a job is done at its fourth word" {
  unplayed = sample_game()
  var book = Logbook {}
  book.record(job, unplayed, :plug(0, "SILO"))
  expect book.progress(job) == :untouched

  for _ in 0..2 {
    book.record(job, unplayed, :plug(0, "MILK"))
    book.record(job, unplayed, :trace(:left(0)))
    book.record(job, unplayed, :plug(1, "COVE"))
    book.record(job, unplayed, :plug(2, "ECHO"))
  }

  expect book.progress(job) == :begun
  game = book.replay(job, unplayed)
  expect game.lit == ["MILK", "COVE", "ECHO", none] and game.trace_count == 1

  for word in ["LAST", "SALT"] { book.record(job, unplayed, :plug(3, word)) }
  expect book.progress(job) == :done(1)
  expect book.progress(Job { room: :office, number: 8 }) == :untouched
}

test "the next job skips those that are done, and goes on into the next room" {
  finished: List<Move> = [:plug(0, "A"), :plug(1, "B"), :plug(2, "C"), :plug(3, "D")]
  var book = Logbook {}
  book.moves["office-8"] = finished
  expect book.next_job(job)?.id() == "office-9"
  expect book.next_job(Job { room: :office, number: 40 })?.id() == "exchange-1"
  expect book.next_job(Job { room: :exchange, number: 40 })?.id() == "closet-1"

  for room in Room.all {
    for other in jobs_in(room) { book.moves[other.id()] = finished }
  }

  expect book.next_job(job) is none
}
