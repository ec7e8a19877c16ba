// Which saved texts count as damaged.
import json
import ./pencil { Mark, Pencil }
import ./solver

// This has every field and every kind of move, as the page writes them.
const sample = `{"moves":{"closet-1":[{"plug":[0,"DAY"]},{"trace":{"left":7}}],"closet-20":["cut_power",{"plug_all":["SUM","ARK","SAY","VET"]}],"office-1":["cut_power",{"trace":{"right":{"panel":2,"place":0}}},"restore_power"]},"last_job":"office-1","pencilled":{"closet-20":"SUMARKSAYVET","office-1":"CHEWDE.........."}}`

fn saved_again(text: Str) -> Text {
  json.encode(read(text) else panic("salvage gives a logbook"))
}

test "a stray character anywhere in a save is noticed, and is gone once it's saved again" {
  expect is_whole(sample) and saved_again(sample) == sample

  // No name, number, word or pencilled letter in the sample stays one with any of these in it.
  (stray, replaced) = (each("z", "?", "é"), each(0, 1))
  texts = List.filled_by(
    sample.size + 1 - replaced,
    at => "{sample[..at]}{stray}{sample[at + replaced..]}",
  )
  expect texts.first_where(is_whole) == none
  expect texts.map(saved_again).first_where(text => not is_whole(text) or text.contains(stray))
    == none
}

test "if a lost or changed character isn't noticed, all that's left is read" {
  stray = each("", "0", "2", "A", ".")
  for at in 0..sample.size {
    damaged = sample[..at] + stray + sample[at + 1..]
    if is_whole(damaged) { expect saved_again(damaged) == damaged }
  }
}

test "what's under an unknown name is lost, and the rest is kept" {
  (known, with_unknown) = each(
    (`"last_job"`, `"notes":{"moves":{"closet-2":["cut_power"]}},"last_job"`),
    (`"closet-1":`, `"closet-41":["cut_power"],"closet-1":`),
    (`"closet-1":`, `"closet-02":["cut_power"],"closet-1":`),
    (`"pencilled":{`, `"pencilled":{"attic-1":"SUM.........",`),
    (`"place":0`, `"place":0,"row":1`),
  )
  damaged = sample.replace(known, with_unknown)
  expect not is_whole(damaged) and saved_again(damaged) == sample
}

test "a null, a repeated name, an unknown last job or too few letters is damage" {
  damaged = each(
    `{"moves":null}`,
    `{"moves":{"closet-1":null}}`,
    `{"moves":{"closet-1":["cut_power"],"closet-1":["cut_power"]}}`,
    `{"last_job":"closet-0"}`,
    `{"pencilled":{"closet-20":"SM........."}}`,
  )
  expect not is_whole(damaged) and is_whole(saved_again(damaged))
}

test "a save with nothing in it is whole, as any release wrote it" {
  expect is_whole(each("\{}", `{"moves":{},"last_job":""}`, `{"moves":{"closet-1":[]}}`))
}

test "every job's letters and winning words are saved whole, with the power on or off" {
  set_time_limit(2m)

  is_power_off = each(false, true)
  var book = Logbook()
  for job in Room.all.flat_map(room => jobs_in(room)) {
    var pencil = Pencil()
    pencil.write(logbook.unplayed(job), Mark { char: 'Z' })
    book.set_pencilled(job, pencil.letters(logbook.unplayed(job)))
    if is_power_off { book.record(job, :cut_power) }
    answer = solver.solve(job.tangle(), words.built_in).last() else panic("a job has an answer")
    guess = [answer[0].word, answer[1].word, answer[2].word, answer[3].word]
    for to in 0..4 { book.record(job, :plug(to, guess[to])) }
    book.record(job, :plug_all(guess))
    expect book.progress(job) is :done(_, _)
  }

  expect is_whole(json.encode(book)) and read(json.encode(book)) == book
}
