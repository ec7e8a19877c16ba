// Entering a word in a panel that already holds letters.
import test_tabs { BrowserTab, css, open_tab }
import ./page_helpers { open_office, read_meter, read_panel, trace_end, type_word }

with test_tabs

// This is BUD BAY FRY LAD, and its first panel can be BAD, DAB or DAY.
fn open_closet() -> BrowserTab { open_tab("/?job=closet-1") }

fn click_socket(tab: BrowserTab, panel: Int, letter: Int) {
  tab.click(css("#socket-{panel}-{letter}"))
}

fn is_lit(tab: BrowserTab, panel: Int) -> Bool { tab.count(css("#panel-{panel}.lit")) == 1 }

test "a word that's typed over an old guess lights its panel, and its answer wins" {
  tab = open_closet()
  type_word(tab, "lab")
  tab.press("down")
  tab.press("up")
  type_word(tab, "day")
  expect read_panel(tab, 1) == "DAY" and is_lit(tab, 1) and read_panel(tab, 2) == "..."
  type_word(tab, "flyburdab")
  expect tab.count(css(".board.won")) == 1 and read_meter(tab) == ["0", "$120"]
}

test "choosing a panel erases nothing, and the first letter that's tapped begins a new word" {
  tab = open_closet()
  type_word(tab, "lab")
  click_socket(tab, 1, 1)
  expect read_panel(tab, 1) == "LAB"
  tab.click("D of LAD")
  expect read_panel(tab, 1) == "D.." and not is_lit(tab, 1)
  tab.click("A of LAD")
  tab.click("Y of BAY")
  expect read_panel(tab, 1) == "DAY" and is_lit(tab, 1)
}

test "a new word begins where the cursor moved on to an old guess by itself" {
  tab = open_tab("/?job=closet-3")
  click_socket(tab, 2, 1)
  type_word(tab, "bar")
  expect not is_lit(tab, 2)
  click_socket(tab, 1, 1)
  type_word(tab, "act")
  expect is_lit(tab, 1) and tab.is_focused("Panel 2, letter 1: B")
  type_word(tab, "era")
  expect read_panel(tab, 2) == "ERA" and is_lit(tab, 2) and read_panel(tab, 3) == "..."
}

test "a new word begins after a traced first letter, which stays" {
  tab = open_office()
  trace_end(tab, "Panel 1, letter 1: blank")
  type_word(tab, "chef")
  expect read_panel(tab, 1) == "CHEF" and not is_lit(tab, 1)
  click_socket(tab, 1, 2)
  type_word(tab, "h")
  expect read_panel(tab, 1) == "CH.."
  type_word(tab, "ew")
  expect read_panel(tab, 1) == "CHEW" and is_lit(tab, 1) and read_meter(tab) == ["1", "$150"]
}

test "a new word's traced first letter may be typed, and other panels keep their letters" {
  tab = open_office()
  trace_end(tab, "Panel 1, letter 1: blank")
  type_word(tab, "chef")
  tab.press("down")
  type_word(tab, "de")
  tab.press("up")
  type_word(tab, "ch")
  expect read_panel(tab, 1) == "CH.." and read_panel(tab, 2) == "DE.."
}

test "a letter in a later socket replaces just that letter" {
  tab = open_closet()
  type_word(tab, "bay")
  expect not is_lit(tab, 1)
  click_socket(tab, 1, 3)
  type_word(tab, "d")
  expect read_panel(tab, 1) == "BAD" and is_lit(tab, 1)
}

test "a panel that's partly filled keeps its letters, and lights once they make a right word" {
  tab = open_office()
  click_socket(tab, 1, 3)
  type_word(tab, "ew")
  click_socket(tab, 1, 1)
  type_word(tab, "ch")
  expect read_panel(tab, 1) == "CHEW" and is_lit(tab, 1)
}
