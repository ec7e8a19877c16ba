import ./helpers { sample_game }

const job = Job { room: :office, number: 7 }

test "only moves that count are recorded, and a job is done at its fourth word" {
  unplayed = sample_game()
  var book = Logbook {}
  book.record(job, unplayed, :plug(0, "SILO"))
  expect book.progress(job) == :untouched

  for _ in 0..2 {
    book.record(job, unplayed, :plug(0, "MILK"))
    book.record(job, unplayed, :trace(:left(0)))
    book.record(job, unplayed, :plug(1, "COVE"))
    book.record(job, unplayed, :plug(2, "ECHO"))
  }

  expect book.progress(job) == :begun
  game = book.replay(job, unplayed)
  expect game.lit == ["MILK", "COVE", "ECHO", none] and game.trace_count == 1

  for word in ["LAST", "SALT"] { book.record(job, unplayed, :plug(3, word)) }
  expect book.progress(job) == :done(1)
  expect book.progress(Job { room: :office, number: 8 }) == :untouched
}
