// Using the probe, what a trace costs, and where it leaves the cursor.
import sim
import test_tabs { BrowserTab, css, open_tab }
import ../jobs { Job }
import ../page_helpers {
  advice_line, click_socket, is_lit, is_probing, lit_panels, open_office, press_socket, read_board,
  read_meter, read_panel, return_to_window, trace_end, trace_socket, type_word,
}
import ../tangle { Panel }

with test_tabs

test "a cable can be traced from either end, for ten dollars" {
  tab = open_office()
  expect read_meter(tab) == ["0", "$160"]
  trace_end(tab, "F of CHEF")
  expect advice_line(tab) == "The F of CHEF is the first letter of panel 3."
  trace_end(tab, "Panel 4, letter 2: blank")
  expect advice_line(tab) == "The I of RIND is the second letter of panel 4."
  expect read_panel(tab, 3) == "F..." and read_panel(tab, 4) == ".I.."
  expect read_meter(tab) == ["2", "$140"] and tab.count(css(".traced")) == 2

  // The traced cable has left the bundle's own strands, and the tag still counts it.
  expect tab.count(css(".bundle.from-1.to-2 .wire")) == 1
  expect tab.texts(css(".tag.from-1.to-2")) == ["2"]
}

test "a trace is described until the player edits or chooses another panel" {
  tab = open_tab("/?job=closet-20")
  described = "The U of USE is the second letter of panel 1."
  trace_end(tab, "U of USE")
  expect advice_line(tab) == described
  (key, said) = each(
    ("left", described),
    ("right", described),
    ("down", "Panel 2 needs 1 letter from SKY and 2 from ARM."),
    ("backspace", "Panel 1 still needs 1 letter from SKY and 1 from ARM."),
    ("escape", "Panel 1 still needs 1 letter from SKY and 1 from ARM."),
  )
  tab.press(key)
  expect advice_line(tab) == said
}

test "a trace is still described after clicks on a lit panel, but not after one on a dark panel" {
  tab = open_tab("/?job=closet-20")
  click_socket(tab, 2, 1)
  type_word(tab, "ray")
  expect lit_panels(tab) == [2]
  trace_end(tab, "U of USE")
  for target in ["#panel-2 .name", "#socket-2-1"] {
    tab.click(css(target))
    expect tab.count(css("#panel-3.chosen")) == 1
    expect advice_line(tab) == "The U of USE is the second letter of panel 1."
  }

  tab.click(css("#panel-4 .name"))
  expect advice_line(tab) == "Panel 4 needs 2 letters from VAT and 1 from USE."
}

test "a cable that's already known costs nothing, and the probe waits for another" {
  tab = open_office()
  type_word(tab, "chew")
  trace_end(tab, "C of CHEF, goes to panel 1")
  expect read_meter(tab) == ["0", "$160"] and is_probing(tab)
}

test "the probe can be put down without paying" {
  tab = open_office()
  type_word(tab, "c")
  tab.click("Trace a cable · $10")
  each(tab.click("Trace a cable · $10"), tab.press("escape"))
  tab.click("H of CHEF")
  expect read_meter(tab) == ["0", "$160"] and read_panel(tab, 1) == "CH.."
}

test "a click is free once the player has gone back to typing or erasing" {
  tab = open_office()
  is_erasing = each(false, true)
  if is_erasing { type_word(tab, "ch") }
  tab.click("Trace a cable · $10")
  if is_erasing {
    each(tab.press("backspace"), tab.press("shift+backspace"), tab.click("Erase"))
  } else {
    tab.press("c")
  }

  tab.click(css("#socket-2-1"))
  expect read_panel(tab, 1) == "C..." and read_panel(tab, 2) == "...."
  expect tab.count(css("#panel-2.chosen")) == 1 and read_meter(tab) == ["0", "$160"]
}

test "a cable can be traced from the keyboard" {
  tab = open_office()
  for key in ["/", "down", "right", "right", "right", "enter"] { tab.press(key) }
  expect read_panel(tab, 2) == "...P" and read_meter(tab) == ["1", "$150"]
}

test "a trace replaces a wrong letter, and lights the panel if that completes its word" {
  tab = open_office()
  type_word(tab, "phew")
  trace_end(tab, "Panel 1, letter 1: P")
  expect read_panel(tab, 1) == "CHEW" and tab.count(css("#panel-1.lit")) == 1
}

test "tracing every cable solves the job, and earns nothing" {
  tab = open_office()
  for cable in 0..16 { trace_end(tab, css("#letter-{cable}")) }
  expect tab.count(css(".lit")) == 4 and read_meter(tab) == ["16", "$0"]
}

fn cursor_id(tab: BrowserTab) -> Text? {
  if tab.count(css(".cursor")) == 0 { none } else { tab.attribute(css(".cursor"), "id") }
}

test "a word that's typed after a trace in a whole guess is judged alone" {
  tab = open_tab("/?job=closet-1")
  type_word(tab, "bay")
  trace_end(tab, css("#socket-1-2"))
  expect read_panel(tab, 1) == "BAY" and cursor_id(tab) == "socket-1-1"
  type_word(tab, "day")
  expect read_panel(tab, 1) == "DAY" and is_lit(tab, 1) and read_panel(tab, 2) == "..."
  expect read_meter(tab) == ["1", "$110"]
}

test "after a trace in an empty panel, the word is typed from its start" {
  tab = open_office()
  trace_end(tab, css("#socket-1-2"))
  expect read_panel(tab, 1) == ".H.." and cursor_id(tab) == "socket-1-1"
  type_word(tab, each("chew", "cew"))
  expect read_panel(tab, 1) == "CHEW" and is_lit(tab, 1) and read_panel(tab, 2) == "...."
  expect read_meter(tab) == ["1", "$150"]
}

test "a second Enter after a trace leaves the cursor at the start" {
  tab = open_office()
  for key in ["right", "/", "enter", "enter"] { tab.press(key) }
  type_word(tab, "chew")
  expect read_panel(tab, 1) == "CHEW" and is_lit(tab, 1) and read_panel(tab, 2) == "...."
  expect read_meter(tab) == ["1", "$150"]
}

test "after a trace in a partly filled panel, the cursor is just after the traced socket" {
  tab = open_office()
  type_word(tab, "ch")
  trace_end(tab, css("#socket-1-3"))
  expect read_panel(tab, 1) == "CHE." and cursor_id(tab) == "socket-1-4"
  type_word(tab, each("w", "ew"))
  expect read_panel(tab, 1) == "CHEW" and is_lit(tab, 1)
}

test "a trace from the left doesn't send the cursor anywhere" {
  tab = open_office()
  for _ in 0..3 { tab.press("right") }
  trace_end(tab, each("H of CHEF", "F of CHEF"))
  expect read_meter(tab) == ["1", "$150"] and cursor_id(tab) == "socket-1-4"
}

test "a click, a double click or a touch traces as Enter does" {
  set_time_limit(2m)

  tab = open_office()
  (typed, cursor) = each(("", "socket-1-1"), ("zzzz", "socket-1-1"), ("z", "socket-1-4"))
  type_word(tab, "{typed}/")
  socket = css("#socket-1-3")
  each(tab.click(socket), tab.double_click(socket), tab.tap(socket))
  expect cursor_id(tab) == cursor
  return_to_window(tab)
  for key in ["enter", "space"] { tab.press(key) }
  expect cursor_id(tab) == cursor and read_meter(tab) == ["1", "$150"]
  expect advice_line(tab) == "The E of WEEP is the third letter of panel 1."
}

type Filling = empty | full | any_sockets

const pressing_keys: List<Text> = ["enter", "space"]

test "after any trace in an empty or full panel, the panel holds the word that's entered" (
  job: Job,
  panel: Panel,
  filling: Filling,
) {
  set_time_limit(3m)

  tab = open_tab("/?job={job.id()}")
  (number, size) = (panel + 1, job.room.word_size)
  letters = List.filled_by(size, place => place + 1)
  traced = sim.one_of(letters)
  var open = letters.filter(letter => letter != traced)
  if Sim.below(2) == 0 {
    trace_socket(tab, number, open.remove(Sim.below(open.size)), key: sim.one_of(pressing_keys))
  }

  // The panel is pencilled with a letter that isn't on the left, so that it stays dark.
  on_left = tab.texts(css(".letter"))
  stray = ["Q", "Z", "X", "J"].first_where(letter => not on_left.has(letter))
    else panic("{job.id()} has every awkward letter")
  pencilled = match filling {
    :empty => []
    :full => open + [traced]
    :any_sockets => (open + [traced]).filter(_ => Sim.below(2) == 0)
  }

  for letter in pencilled { press_socket(tab, number, letter, key: stray) }
  trace_socket(tab, number, traced, key: sim.one_of(pressing_keys))
  shown = read_panel(tab, number)
  expect open.all(letter => shown[letter - 1] == if pencilled.has(letter) { stray[0] } else { '.' })

  is_at_start = [0, open.size].has(open.count(letter => pencilled.has(letter)))
  cursor = open.first_where(letter => is_at_start or letter > traced)
  expect cursor_id(tab) == cursor.map(letter => "socket-{number}-{letter}")

  before = read_board(tab)
  return_to_window(tab)
  tab.press(sim.one_of(pressing_keys))
  expect read_board(tab) == before
  if not is_at_start { return }

  // The word often repeats the traced letter, since that's when a lost place shows.
  var word = shown.into_bytes()
  for letter in open {
    word[letter - 1] = sim.one_of([word[traced - 1], sim.one_of(on_left)[0]])
  }

  type_word(tab, word.utf8_lossy())
  for other in 1..=4 {
    expect read_panel(tab, other)
      == if other == number { word.utf8_lossy() } else { ".".repeat(size) }
  }
}
