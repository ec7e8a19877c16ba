// A panel's first open socket is the start of its word, even behind traced letters.
import test_tabs { BrowserTab, css, open_tab, wait }
import ./page_helpers {
  click_socket, is_lit, open_office, read_meter, read_panel, trace_end, type_word,
}

with test_tabs

// Panel 1's C is traced, and it holds CHEF where CHEW is right.
fn guess_chef() -> BrowserTab {
  tab = open_office()
  trace_end(tab, "Panel 1, letter 1: blank")
  type_word(tab, "chef")
  expect read_panel(tab, 1) == "CHEF" and not is_lit(tab, 1)
  tab
}

test "after a guess is erased, its traced first letter may be typed or skipped" {
  tab = guess_chef()
  for _ in 0..3 { tab.press("backspace") }
  expect read_panel(tab, 1) == "C..."
  type_word(tab, each("chew", "hew"))
  expect read_panel(tab, 1) == "CHEW" and is_lit(tab, 1) and read_panel(tab, 2) == "...."
  expect read_meter(tab) == ["1", "$150"]
}

test "after the Erase button, a traced first letter may be tapped" {
  tab = guess_chef()
  for _ in 0..3 { tab.click("Erase") }
  tab.click("C of CHEF, goes to panel 1")
  expect read_panel(tab, 1) == "C..."
  for cable in [5, 13, 12] { tab.click(css("#letter-{cable}")) }
  expect read_panel(tab, 1) == "CHEW" and is_lit(tab, 1)
}

test "after Left, the traced first letter erases nothing, and a second one begins a new word" {
  tab = guess_chef()
  for _ in 0..3 { tab.press("left") }
  type_word(tab, "c")
  expect read_panel(tab, 1) == "CHEF"
  type_word(tab, "c")
  expect read_panel(tab, 1) == "CC.."
}

test "a click on the first blank goes to the start of the word" {
  tab = open_office()
  trace_end(tab, "Panel 1, letter 1: blank")
  tab.press("down")
  click_socket(tab, 1, 2)
  type_word(tab, "chew")
  expect read_panel(tab, 1) == "CHEW" and is_lit(tab, 1)
}

test "so does a click that finds the cursor there already" {
  tab = open_office()
  trace_end(tab, "Panel 1, letter 1: blank")
  type_word(tab, "c")
  click_socket(tab, 1, 2)
  type_word(tab, "chew")
  expect read_panel(tab, 1) == "CHEW" and is_lit(tab, 1)
}

test "so does a trace of the letter before the cursor, in this tab or another" {
  tab = open_office()
  type_word(tab, "p")
  trace_end(each(tab, open_office()), "C of CHEF")
  wait(1s)
  expect read_panel(tab, 1) == "C..."
  type_word(tab, "chew")
  expect read_panel(tab, 1) == "CHEW" and is_lit(tab, 1)
}

test "after a guess is erased, two traced letters may be typed" {
  tab = open_tab("/?job=exchange-1")
  trace_end(tab, "Panel 2, letter 1: blank")
  trace_end(tab, "Panel 2, letter 2: blank")
  expect read_panel(tab, 2) == "FO..."
  type_word(tab, "focal")
  expect read_panel(tab, 2) == "FOCAL" and not is_lit(tab, 2)
  for _ in 0..3 { tab.press("backspace") }
  type_word(tab, "focus")
  expect read_panel(tab, 2) == "FOCUS" and is_lit(tab, 2) and read_panel(tab, 3) == "....."
  expect read_meter(tab) == ["2", "$180"]
}

test "a traced letter that's doubled has to be entered" {
  tab = open_office()
  trace_end(tab, "Panel 2, letter 2: blank")
  click_socket(tab, 2, 1)
  type_word(tab, "dep")
  expect read_panel(tab, 2) == "DEP."
  tab.press("escape")
  type_word(tab, "deep")
  expect read_panel(tab, 2) == "DEEP" and is_lit(tab, 2)
}

test "a later socket takes the same letter as the traced one before it" {
  tab = open_office()
  trace_end(tab, "Panel 2, letter 2: blank")
  click_socket(tab, 2, 1)
  type_word(tab, "dezz")
  for _ in 0..2 { tab.press("backspace") }
  type_word(tab, "ep")
  expect read_panel(tab, 2) == "DEEP" and is_lit(tab, 2)
}

test "a move in another tab doesn't interrupt a word's traced letters" {
  (tab, other) = (guess_chef(), open_office())
  tab.press("escape")
  type_word(tab, "c")
  trace_end(other, "F of CHEF")
  wait(1s)
  type_word(tab, "c")
  expect read_panel(tab, 3) == "F..." and read_panel(tab, 1) == "CC.."
}
