import ./dealer
import ./helpers { jobs_with_added_answers }
import ./logbook
import ./solver
import ./words

test "every job is fair but for the added words, and has bundles that carry all its letters" {
  set_time_limit(3m)

  earlier_words = words.built_in.filter(word => not words.added.has(word))
  for job in jobs_in(each(Room.closet, Room.office, Room.exchange)) {
    tangle = job.tangle()
    if jobs_with_added_answers.has(job.id()) {
      expect dealer.is_fair(tangle, accepted: earlier_words)
    } else {
      expect dealer.is_fair(tangle)
    }

    for panel in 0..4 {
      expect tangle.left_word(panel).size == job.room.word_size
      expect tangle.socket_count(panel) == job.room.word_size
    }
  }
}

test "every answer to every job wins from any first panel, and each panel is combed as it lights" {
  set_time_limit(3m)

  for job in jobs_in(each(Room.closet, Room.office, Room.exchange)) {
    unplayed = logbook.unplayed(job)
    for answer in solver.solve(job.tangle(), words.built_in) {
      for first in 0..4 {
        var game = copy unplayed
        for turn in 0..4 {
          to = (first + turn) % 4
          game.plug(to, answer[to].word)
          expect game.shown.size == (turn + 1) * job.room.word_size
        }

        expect game.is_won()
      }
    }
  }
}

test "a row of digits is one left-hand panel's bundles" {
  line = "RAM SON YAM BID 0012 1200 2100 0021"
  tangle = read_line(line)
  expect tangle.left_word(1) == "SON" and tangle.bundles[0] == [0, 0, 1, 2]
  expect write_line(tangle) == line
}

test "a job is found again by its id" (job: Job) { expect Job.from_id(job.id()) == job }

test "an id that names no job is refused" {
  expect Job.from_id(each("", "office", "office-0", "office-41", "attic-1", "office-1-2")) is none
}
