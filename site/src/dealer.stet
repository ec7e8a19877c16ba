// Deals the tangles in jobs/. Most random ones have no answer or an unfair one, so dealing is too
// slow for the page, and is done beforehand. README.md has the command.
import random { Rng }
import ./jobs { Job, Room }
import ./solver
import ./tangle { Patch, Tangle, Wiring, panel_count }
import ./words

const most_patches = 80

// Each left-hand panel is tied into bundles of these sizes. Two that go to the same panel become
// one, and `bundle_count` is how many the whole tangle ends up with.
type Style { sizes: List<u8>, bundle_count: Int }

// A room's later jobs have more bundles, and so each bundle says less.
table style_of(room: Room, number: Int) -> Style {
  :closet   | 1..=16  => Style { sizes: [2, 1], bundle_count: 8 }
  :closet   | 17..=30 => Style { sizes: [1, 1, 1], bundle_count: 10 }
  :closet   | _       => Style { sizes: [1, 1, 1], bundle_count: 12 }
  :office   | 1..=16  => Style { sizes: [2, 2], bundle_count: 8 }
  :office   | 17..=30 => Style { sizes: [2, 1, 1], bundle_count: 10 }
  :office   | _       => Style { sizes: [2, 1, 1], bundle_count: 11 }
  :exchange | 1..=24  => Style { sizes: [3, 2], bundle_count: 8 }
  :exchange | _       => Style { sizes: [3, 1, 1], bundle_count: 10 }
}

// Returns a line for the job. The densest style can take minutes with an unlucky seed.
pub fn deal(job: Job, seed: Int = 0) -> Text {
  var rng = random.stream(job.room.word_size + 10 * seed, job.number)
  pool = words.everyday.filter(word => word.size == job.room.word_size)
  style = style_of(job.room, job.number)
  loop {
    left = rng.sample(pool, panel_count)
    tangle = Tangle([left[0], left[1], left[2], left[3]], tie(edit rng, style))
    if is_fair(tangle) { return jobs.write_line(tangle) }
  }
}

fn tie(edit rng: Rng, style: Style) -> [[u8; panel_count]; panel_count] {
  loop {
    var bundles = [[u8(0); panel_count]; panel_count], targets = [0, 1, 2, 3]
    for size in style.sizes {
      rng.shuffle(edit targets)
      for from, to in targets { bundles[from][to] += size }
    }

    count = bundles.sum(row => row.count(size => size > 0))
    if count == style.bundle_count and is_well_mixed(bundles) { return bundles }
  }
}

// Every word is split up, and the tangle doesn't fall apart into two smaller ones.
fn is_well_mixed(bundles: [[u8; panel_count]; panel_count]) -> Bool {
  reaches = bundles.map(row => row.map(size => size > 0))
  bundles.all(row => row.all(size => size <= 3))
    and reaches.all(row => row.count(is_reached => is_reached) >= 2)
    and reaches.all(
      row => row.count(is_reached => is_reached) > 2 or reaches.count(other => other == row) == 1
    )
}

pub fn is_fair(tangle: Tangle, accepted: [Text] = words.built_in) -> Bool {
  // These quick tests rule out most tangles. One where too many words fit leaves little to deduce.
  pool = spelled_from(tangle, words.everyday)
  if any to in 0..panel_count { solver.patches(tangle, to, pool).size > most_patches } {
    return false
  }

  if solver.solve(tangle, pool).is_empty() { return false }

  answers = solver.solve(tangle, spelled_from(tangle, accepted))
  answers.all(answer => is_fresh(tangle, answer))
    and has_no_trap(answers)
    and combs_at_once(tangle, answers)
}

// Leaving out the words that need a letter which isn't there only saves time.
fn spelled_from(tangle: Tangle, pool: [Text]) -> List<Text> {
  var is_there = [false; 256]
  for letter in tangle.letters { is_there[letter.char] = true }
  pool.filter(word => word.bytes.all(char => is_there[char]))
}

// Whether the answer has four different words, none of which is on the left.
fn is_fresh(tangle: Tangle, answer: Wiring) -> Bool {
  var seen = Set<Text>()
  for panel, patch in answer {
    seen.add(patch.word)
    seen.add(tangle.left_word(panel))
  }

  seen.size == 2 * panel_count
}

// Whatever words the player lights, the remaining panels can be finished with familiar ones.
fn has_no_trap(answers: [Wiring]) -> Bool {
  answers.all(answer => every to in 0..panel_count {
    answers.any(
      other => words.is_familiar(other[to].word)
        and other[to].cables.sorted() == answer[to].cables.sorted()
    )
  })
}

// A panel's word always takes the same letters from each bundle, so combing never has to wait.
fn combs_at_once(tangle: Tangle, answers: [Wiring]) -> Bool {
  answers.all(a => answers.all(b => every to in 0..panel_count {
    a[to].word != b[to].word or letters_taken(tangle, a[to]) == letters_taken(tangle, b[to])
  }))
}

fn letters_taken(tangle: Tangle, patch: Patch) -> List<(Int, u8)> {
  patch.cables.map(cable => (Int(tangle.letters[cable].panel), tangle.letters[cable].char)).sorted()
}
