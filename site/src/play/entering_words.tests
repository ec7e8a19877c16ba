// Entering a word, in an empty panel or over letters that are already there.
import sim
import test_tabs { BrowserTab, css, open_tab }
import ../game { Game, Socket }
import ../jobs { Job }
import ../logbook
import ../page_helpers {
  click_socket, is_lit, open_office, press_letter, press_socket, read_meter, read_panel, trace_end,
  trace_socket, type_word,
}
import ../tangle { Panel }

with test_tabs

test "a right word lights its panel, and typing goes on in the next one" {
  tab = open_office()
  type_word(tab, "chewde")
  expect tab.count(css(".lit")) == 1 and tab.count(css("#panel-1.lit")) == 1
  expect read_panel(tab, 1) == "CHEW" and read_panel(tab, 2) == "DE.."
  expect tab.is_visible("C of CHEF, goes to panel 1")
  expect tab.has_text(css(".advice small"), "1 of 4 panels lit.")
}

test "a word can be tapped in, and erased" {
  tab = open_office()
  for cable in [4, 5, 13] { tab.click(css("#letter-{cable}")) }
  expect read_panel(tab, 1) == "CHE." and tab.count(css("#letter-13.taken")) == 1
  tab.click("Erase")
  expect read_panel(tab, 1) == "CH.." and tab.texts(css(".taken")) == ["C", "H"]
}

test "a lit panel can't be typed over, and its letters can't be tapped in again" {
  tab = open_office()
  type_word(tab, "chew")
  tab.click("Panel 1, letter 1: C")
  tab.click("W of WEEP, goes to panel 1")
  type_word(tab, "d")
  expect read_panel(tab, 1) == "CHEW" and read_panel(tab, 2) == "D..."
}

// This is BUD BAY FRY LAD, and its first panel can be BAD, DAB or DAY.
fn open_closet() -> BrowserTab { open_tab("/?job=closet-1") }

test "a word that's typed over an old guess lights its panel, and its answer wins" {
  tab = open_closet()
  type_word(tab, "lab")
  tab.press("down")
  tab.press("up")
  type_word(tab, "day")
  expect read_panel(tab, 1) == "DAY" and is_lit(tab, 1) and read_panel(tab, 2) == "..."
  type_word(tab, "flyburdab")
  expect tab.count(css(".board.won")) == 1 and read_meter(tab) == ["0", "$120"]
}

test "choosing a panel erases nothing, and the first letter that's tapped begins a new word" {
  tab = open_closet()
  type_word(tab, "lab")
  click_socket(tab, 1, 1)
  expect read_panel(tab, 1) == "LAB"
  tab.click("D of LAD")
  expect read_panel(tab, 1) == "D.." and not is_lit(tab, 1)
  tab.click("A of LAD")
  tab.click("Y of BAY")
  expect read_panel(tab, 1) == "DAY" and is_lit(tab, 1)
}

test "a new word begins where the cursor moved on to an old guess by itself" {
  tab = open_tab("/?job=closet-3")
  click_socket(tab, 2, 1)
  type_word(tab, "bar")
  expect not is_lit(tab, 2)
  click_socket(tab, 1, 1)
  type_word(tab, "act")
  expect is_lit(tab, 1) and tab.is_focused("Panel 2, letter 1: B")
  type_word(tab, "era")
  expect read_panel(tab, 2) == "ERA" and is_lit(tab, 2) and read_panel(tab, 3) == "..."
}

test "a new word begins after a traced first letter, which stays" {
  tab = open_office()
  trace_end(tab, "Panel 1, letter 1: blank")
  type_word(tab, "chef")
  expect read_panel(tab, 1) == "CHEF" and not is_lit(tab, 1)
  click_socket(tab, 1, 2)
  type_word(tab, "h")
  expect read_panel(tab, 1) == "CH.."
  type_word(tab, "ew")
  expect read_panel(tab, 1) == "CHEW" and is_lit(tab, 1) and read_meter(tab) == ["1", "$150"]
}

test "a new word's traced first letter may be typed, and other panels keep their letters" {
  tab = open_office()
  trace_end(tab, "Panel 1, letter 1: blank")
  type_word(tab, "chef")
  tab.press("down")
  type_word(tab, "de")
  tab.press("up")
  type_word(tab, "ch")
  expect read_panel(tab, 1) == "CH.." and read_panel(tab, 2) == "DE.."
}

test "a letter in a later socket replaces just that letter" {
  tab = open_closet()
  type_word(tab, "bay")
  expect not is_lit(tab, 1)
  click_socket(tab, 1, 3)
  type_word(tab, "d")
  expect read_panel(tab, 1) == "BAD" and is_lit(tab, 1)
}

test "a panel that's partly filled keeps its letters, and lights once they make a right word" {
  tab = open_office()
  click_socket(tab, 1, 3)
  type_word(tab, "ew")
  click_socket(tab, 1, 1)
  type_word(tab, "ch")
  expect read_panel(tab, 1) == "CHEW" and is_lit(tab, 1)
}

// The ways back to the start of a panel whose guess has just been typed.
type Route = straight_on | down_and_up | left_arrows | backspaces | first_socket | first_open_socket

data Entry { route: Route, is_tapped: Bool, skips_traced: Bool, is_misspelled: Bool }

test "any word over any whole guess is judged alone, and stays in its panel" (
  job: Job,
  panel: Panel,
  entry: Entry,
) {
  set_time_limit(3m)

  tab = open_tab("/?job={job.id()}")
  var game = logbook.unplayed(job)
  var open = List<Int>()
  (number, size) = (panel + 1, job.room.word_size)
  always_open = Sim.below(size)
  for place in 0..size {
    if place == always_open or Sim.below(3) > 0 {
      open.push(place)
    } else {
      game.trace(:right(Socket { panel, place }))
      trace_socket(tab, number, place + 1)
    }
  }

  // Every panel gets a wrong guess. This one's is a letter away from a right word, so that a mix
  // of the guess and the new word is often right.
  stray = "QZXJVK".bytes.first_where(char => game.tangle.letters.all(letter => letter.char != char))
    else panic("{job.id()} has every awkward letter")
  filler = "{Char(stray)}".repeat(size)
  others = [1, 2, 3, 4].filter(other => other != number)
  for other in others {
    press_socket(tab, other, 1)
    type_word(tab, filler)
  }

  right_words = game.possible_words().filter(word => lights(game, panel, word))
  var guess = sim.one_of(right_words).into_bytes(), word = sim.one_of(right_words).into_bytes()
  guess[sim.one_of(open)] = stray
  if entry.is_misspelled { word.swap(sim.one_of(open), sim.one_of(open)) }
  press_socket(tab, number, 1)
  type_word(tab, guess.utf8_lossy())

  go_back(tab, entry.route, number, open)
  if entry.route == :backspaces {
    for place in open { guess[place] = '.' }
  }

  expect read_panel(tab, number) == guess.utf8_lossy() and not is_lit(tab, number)

  // If a letter repeats, the page can't tell skipping a traced one from typing it.
  skips_traced = entry.skips_traced and Set.of(word).size == size
  for place in 0..size {
    if skips_traced and not open.has(place) { continue }
    if entry.is_tapped {
      cable = game.link_at(:right(Socket { panel, place }))?.cable
        else game.tangle.letters.find_where(letter => letter.char == word[place])
        else panic("every letter of a right word is on the left")
      press_letter(tab, cable)
    } else {
      tab.press("{Char(word[place])}")
    }

    // Traced letters at the start erase nothing, unless they're typed on from the guess's end.
    is_begun = place >= open[0] or entry.route == :straight_on
    so_far =
      List.filled_by(size, at => if at > place and open.has(at) { u8('.') } else { word[at] })
    expect read_panel(tab, number) == (if is_begun { so_far } else { guess }).utf8_lossy()
  }

  expect is_lit(tab, number) == right_words.has(word.utf8_lossy())
  for other in others { expect read_panel(tab, other) == filler }

  // Nothing is left over from a word that was entered in full, so any letter begins the next one.
  if is_lit(tab, number) and not skips_traced {
    next = "{Char(word[min(open[open.size - 1] + 1, size - 1)])}"
    tab.press(next)
    expect tab.texts(css(".chosen .socket")).join("") == next
  }
}

fn lights(take game: Game, panel: Panel, word: Str) -> Bool {
  game.plug(panel, word)
  game.lit[panel] is not none
}

fn go_back(tab: BrowserTab, route: Route, number: Int, open: [Int]) {
  match route {
    :straight_on => {}
    :down_and_up => for key in ["down", "up"] { tab.press(key) }
    :left_arrows => for _ in 0..5 { tab.press("left") }
    :backspaces => for _ in open { tab.press("backspace") }
    :first_socket => press_socket(tab, number, 1)
    :first_open_socket => press_socket(tab, number, open[0] + 1)
  }
}
