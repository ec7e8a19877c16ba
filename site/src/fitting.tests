import sim
import ./helpers { socket }
import ./jobs { Job }
import ./logbook { unplayed }

const office_1 = Job { room: :office, number: 1 }

// A dash is a panel that isn't full.
fn draft_of(text: Str) -> Draft {
  var draft: Draft = [none, none, none, none]
  for to, word in text.words().list() {
    if word != "-" { draft[to] = word }
  }

  draft
}

test "a word fits if it's in the list and keeps to the bundles and traces, answer or not" {
  var game = unplayed(office_1)
  expect fits(game, draft_of("CHEW"), 0) and fits(game, draft_of("PHEW"), 0)
  expect not fits(game, draft_of("CHEF"), 0) and not fits(game, draft_of("HECW"), 0)
  game.trace(:right(socket(0, 0)))
  expect fits(game, draft_of("CHEW"), 0) and not fits(game, draft_of("PHEW"), 0)
}

test "a word doesn't fit if it needs a cable that's traced to another panel" {
  var game = unplayed(office_1)
  game.trace(:right(socket(1, 3)))
  expect not fits(game, draft_of("PHEW"), 0)
}

test "the clash has the fewest panels, and then the lowest" {
  closet = unplayed(Job { room: :closet, number: 1 })
  (first, third) = (unplayed(office_1), unplayed(Job { room: :office, number: 3 }))
  expect find_clash(closet, draft_of("BAD FLY RUB DAB")) == [0, 3]
  expect find_clash(closet, draft_of("BAD FLY RUB DAY")) is none
  expect find_clash(third, draft_of("CASE - NONE -")) is none
  expect find_clash(third, draft_of("CASE - NONE PILE")) == [0, 2, 3]
  expect find_clash(first, draft_of("PHEW DEEP FERN -")) == [0, 1]
  expect find_clash(first, draft_of("PHEW - FERN -")) == [0, 2]
}

test "a word that doesn't fit is in no clash, and hides none" {
  game = unplayed(office_1)
  expect find_clash(game, draft_of("HECW DEEP FERN WILD")) is none
  expect find_clash(game, draft_of("PHEW PEDE FERN -")) == [0, 2]
}

// The slow model tries each cable in each of these sockets in turn. `used` are those so far.
fn can_fill(game: Game, draft: Draft, sockets: [Socket], used: [Int]) -> Bool {
  next = sockets.get(used.size) else return true
  for cable, letter in game.tangle.letters {
    sent = used[used.size - next.place..].count(
      other => game.tangle.letters[other].panel == letter.panel
    )
    if used.has(cable) or letter.char != (draft[next.panel] else "")[next.place] { continue }
    if sent == game.tangle.bundles[letter.panel][next.panel] { continue }
    if game.shown.any(link => (link.cable == cable) != (link.socket == next)) { continue }
    if can_fill(game, draft, sockets, used + [cable]) { return true }
  }

  false
}

fn go_together(game: Game, draft: Draft, panels: [Int]) -> Bool {
  size = game.tangle.socket_count(0)
  sockets = panels.flat_map(panel => List.filled_by(size, place => socket(panel, place)))
  panels.all(to => draft[to] is some(word) and words.built_in.has(word))
    and can_fill(game, draft, sockets, [])
}

type Cables = List<u8> where it.size <= 3

test "fits, clashes and wins agree with trying every cable in every socket" (
  job: Job,
  traced: Cables,
) {
  set_time_limit(2m)

  var game = unplayed(job)
  choices =
    List.filled_by(4, to => solver.patches(game.tangle, to, words.built_in).map(it => it.word))
  answer = sim.one_of(solver.solve(game.tangle, words.built_in))
  game.cut_power()
  for cable in traced { game.trace(:left(cable % game.tangle.letters.size)) }
  for _ in 0..5 {
    var draft = draft_of("")
    for to in 0..4 {
      draft[to] = match Sim.below(8) {
        0 => none
        1 => game.tangle.left_word(to)
        2..=4 => sim.one_of(choices[to])
        else => answer[to].word
      }
    }

    fitting = [0, 1, 2, 3].filter(to => go_together(game, draft, [to]))
    expect [0, 1, 2, 3].filter(to => fits(game, draft, to)) == fitting
    clash = List
      .filled_by(16, bits => fitting.filter(to => (bits >> to) % 2 == 1))
      .filter(panels => not go_together(game, draft, panels))
      .min_by(panels => (panels.size, panels))
    expect find_clash(game, draft)?.map(to => Int(to)) == clash
    whole = draft.map(word => word else "")
    expect game.accepts_all([whole[0], whole[1], whole[2], whole[3]])
      == (fitting.size == 4 and clash is none)
  }
}
