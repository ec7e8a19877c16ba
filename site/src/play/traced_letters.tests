// Entering a word whose panel has traced letters, at its start, in its middle or as its ending.
import sim
import test_tabs { BrowserTab, css, open_tab, wait }
import ../jobs { Job }
import ../keys
import ../page_helpers {
  click_socket, is_lit, open_office, press_socket, read_meter, read_panel, trace_end, trace_socket,
  type_word,
}

with test_tabs

// Panel 1's C is traced, and it holds CHEF where CHEW is right.
fn guess_chef() -> BrowserTab {
  tab = open_office()
  trace_end(tab, "Panel 1, letter 1: blank")
  type_word(tab, "chef")
  expect read_panel(tab, 1) == "CHEF" and not is_lit(tab, 1)
  tab
}

test "after a guess is erased, its traced first letter may be typed or skipped" {
  tab = guess_chef()
  for _ in 0..3 { tab.press("backspace") }
  expect read_panel(tab, 1) == "C..."
  type_word(tab, each("chew", "hew"))
  expect read_panel(tab, 1) == "CHEW" and is_lit(tab, 1) and read_panel(tab, 2) == "...."
  expect read_meter(tab) == ["1", "$150"]
}

test "after the Erase button, a traced first letter may be tapped" {
  tab = guess_chef()
  for _ in 0..3 { tab.click("Erase") }
  tab.click("C of CHEF, goes to panel 1")
  expect read_panel(tab, 1) == "C..."
  for cable in [5, 13, 12] { tab.click(css("#letter-{cable}")) }
  expect read_panel(tab, 1) == "CHEW" and is_lit(tab, 1)
}

test "after Left, the traced first letter erases nothing, and a second one begins a new word" {
  tab = guess_chef()
  for _ in 0..3 { tab.press("left") }
  type_word(tab, "c")
  expect read_panel(tab, 1) == "CHEF"
  type_word(tab, "c")
  expect read_panel(tab, 1) == "CC.."
}

test "a click on the first blank goes to the start of the word" {
  tab = open_office()
  trace_end(tab, "Panel 1, letter 1: blank")
  tab.press("down")
  click_socket(tab, 1, 2)
  type_word(tab, "chew")
  expect read_panel(tab, 1) == "CHEW" and is_lit(tab, 1)
}

test "a click on the first blank goes to the start of the word, even if the cursor is already there" {
  tab = open_office()
  trace_end(tab, "Panel 1, letter 1: blank")
  type_word(tab, "c")
  click_socket(tab, 1, 2)
  type_word(tab, "chew")
  expect read_panel(tab, 1) == "CHEW" and is_lit(tab, 1)
}

test "tracing the letter before the cursor, in this tab or another, goes to the start of the word" {
  tab = open_office()
  type_word(tab, "p")
  trace_end(each(tab, open_office()), "C of CHEF")
  wait(1s)
  expect read_panel(tab, 1) == "C..."
  type_word(tab, "chew")
  expect read_panel(tab, 1) == "CHEW" and is_lit(tab, 1)
}

test "after a guess is erased, two traced letters may be typed" {
  tab = open_tab("/?job=exchange-1")
  trace_end(tab, "Panel 2, letter 1: blank")
  trace_end(tab, "Panel 2, letter 2: blank")
  expect read_panel(tab, 2) == "FO..."
  type_word(tab, "focal")
  expect read_panel(tab, 2) == "FOCAL" and not is_lit(tab, 2)
  for _ in 0..3 { tab.press("backspace") }
  type_word(tab, "focus")
  expect read_panel(tab, 2) == "FOCUS" and is_lit(tab, 2) and read_panel(tab, 3) == "....."
  expect read_meter(tab) == ["2", "$180"]
}

test "a traced letter that's doubled has to be entered" {
  tab = open_office()
  trace_end(tab, "Panel 2, letter 2: blank")
  click_socket(tab, 2, 1)
  type_word(tab, "dep")
  expect read_panel(tab, 2) == "DEP."
  tab.press("escape")
  type_word(tab, "deep")
  expect read_panel(tab, 2) == "DEEP" and is_lit(tab, 2)
}

test "of two traced letters, both or the second may be skipped, but not just the first" {
  tab = open_tab("/?job=exchange-1")
  trace_end(tab, "Panel 2, letter 1: blank")
  trace_end(tab, "Panel 2, letter 2: blank")
  (typed, shown) = each(("cus", "FOCUS"), ("fcus", "FOCUS"), ("ocu", "FOOCU"))
  type_word(tab, typed)
  expect read_panel(tab, 2) == shown
}

test "a later socket takes the same letter as the traced one before it" {
  tab = open_office()
  trace_end(tab, "Panel 2, letter 2: blank")
  click_socket(tab, 2, 1)
  type_word(tab, "dezz")
  for _ in 0..2 { tab.press("backspace") }
  type_word(tab, "ep")
  expect read_panel(tab, 2) == "DEEP" and is_lit(tab, 2)
}

test "a move in another tab doesn't interrupt a word's traced letters" {
  (tab, other) = (guess_chef(), open_office())
  tab.press("escape")
  type_word(tab, "c")
  trace_end(other, "F of CHEF")
  wait(1s)
  type_word(tab, "c")
  expect read_panel(tab, 3) == "F..." and read_panel(tab, 1) == "CC.."
}

test "however the player wanders to the first open socket, the panel holds the word they enter" (
  job: Job,
) {
  set_time_limit(3m)

  tab = open_tab("/?job={job.id()}")
  size = job.room.word_size
  for letter in 1..=Sim.below(size) { trace_socket(tab, 1, letter) }

  if Sim.below(2) == 0 {
    type_word(tab, "Q".repeat(size - tab.count(css(".socket.known"))))
  }

  for _ in 0..Sim.below(6) { _ = wander(tab, size) }
  while not (wander(tab, size) and is_at_start(tab)) {}

  // The word often repeats a traced letter, since that's when a lost place shows.
  panel = chosen_panel(tab)
  before = List.filled_by(4, index => read_panel(tab, index + 1))
  letters = tab.texts(css(".chosen .socket.known")) + ["Q"]
  var word = ""
  for place in 0..size {
    is_traced = tab.count(css("#socket-{panel}-{place + 1}.known")) == 1
    word.add(if is_traced { "{Char(before[panel - 1][place])}" } else { sim.one_of(letters) })
  }

  type_word(tab, word)
  for number in 1..=4 {
    expect read_panel(tab, number) == if number == panel { word } else { before[number - 1] }
  }
}

// Does one thing at random, and returns whether it was something other than typing.
fn wander(tab: BrowserTab, size: Int) -> Bool {
  panel = chosen_panel(tab)
  match Sim.below(6) {
    0 | 1 => {
      type_word(tab, tab.texts(css(".chosen .socket.known")).first() else "Q")
      return false
    }
    2 => press_socket(tab, panel, Sim.below(size) + 1)
    3 => tab.press_in("Erase", "enter")
    else => tab.press(sim.one_of(keys.commands).keys)
  }

  true
}

fn chosen_panel(tab: BrowserTab) -> Int {
  [1, 2, 3, 4].first_where(number => tab.count(css("#panel-{number}.chosen")) == 1)
    else panic("no panel is chosen")
}

// Whether the page shows the cursor on the first open socket of an empty panel or a whole guess.
fn is_at_start(tab: BrowserTab) -> Bool {
  open = tab.texts(css(".chosen .socket:not(.known)"))
  tab.count(css(".chosen .cursor")) == 1
    and tab.count(css(".chosen .socket:not(.known) ~ .cursor")) == 0
    and open.all(text => text.is_empty() == open[0].is_empty())
}

test "the traced end of a word doesn't spill into the next panel" {
  tab = open_office()
  trace_end(tab, "Panel 1, letter 4: blank")
  tab.click("Panel 1, letter 1: blank")
  type_word(tab, each("chewde", "chede"))
  expect read_panel(tab, 1) == "CHEW" and read_panel(tab, 2) == "DE.."
}

// CHEW lights without its traced W being typed, and the cursor moves on to a guess in panel 2.
fn skip_an_ending() -> BrowserTab {
  tab = open_office()
  click_socket(tab, 2, 1)
  type_word(tab, "peed")
  trace_end(tab, "Panel 1, letter 4: blank")
  click_socket(tab, 1, 1)
  type_word(tab, "che")
  expect is_lit(tab, 1) and read_panel(tab, 2) == "PEED"
  tab
}

test "a new word can begin with the letter that was skipped at the end of the last one" {
  tab = skip_an_ending()
  click_socket(tab, 2, 1)
  type_word(tab, "weep")
  expect read_panel(tab, 2) == "WEEP"
}

test "an ending that's been tapped isn't waited for again" {
  tab = skip_an_ending()
  tab.click("W of WEEP, goes to panel 1")
  expect read_panel(tab, 2) == "PEED"
  type_word(tab, "weep")
  expect read_panel(tab, 2) == "WEEP"
}

test "after any command or any click on the right, the next letter is written" {
  tab = skip_an_ending()
  commands = keys.commands
  at = each(0..commands.size + 4)
  if at < commands.size {
    tab.press(commands[at].keys)
  } else {
    click_socket(tab, at - commands.size + 1, 1)
  }

  type_word(tab, "w")
  expect tab.texts(css(".panel:not(.lit) .socket")).count(text => text == "W") == 1
}
