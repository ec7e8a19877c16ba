// Helpers for tests that drive the page. A panel's `number` and a socket's `letter` count from 1
// here, as the page shows them. A `cable` counts from 0, as it does in the program.
import test_tabs { BrowserTab, css, open_blank_tab, open_tab }

// This is RIND CHEF WELD WEEP, and its only answer is CHEW DEEP FERN WILD.
pub fn open_office() -> BrowserTab { open_tab("/?job=office-1") }

// Opens the page in a browser that holds this saved text.
pub fn open_saved(saved: Str) -> BrowserTab {
  tab = open_blank_tab()
  tab.store(:local, "logbook", saved)
  tab.visit("/")
  tab
}

pub fn type_word(tab: BrowserTab, word: Str) {
  for char in word.chars { tab.press("{char}") }
}

pub fn click_socket(tab: BrowserTab, number: Int, letter: Int) {
  tab.click(css("#socket-{number}-{letter}"))
}

// These two run the same handlers as a click, which would move the test to Chromium and slow it
// down.
pub fn press_socket(tab: BrowserTab, number: Int, letter: Int, key: Str = "enter") {
  tab.press_in(css("#socket-{number}-{letter}"), key)
}

pub fn press_letter(tab: BrowserTab, cable: Int) { tab.press_in(css("#letter-{cable}"), "enter") }

pub fn is_lit(tab: BrowserTab, number: Int) -> Bool { tab.count(css("#panel-{number}.lit")) == 1 }

// A right-hand panel's letters, with a dot for each blank.
pub fn read_panel(tab: BrowserTab, number: Int) -> Text {
  tab.texts(css("#panel-{number} .socket"))
    .map(text => if text.is_empty() { "." } else { text })
    .join("")
}

pub fn advice_line(tab: BrowserTab) -> Text { tab.texts(css(".advice p")).join("") }

pub fn shows_notice(tab: BrowserTab) -> Bool {
  tab.is_visible("Some saved progress couldn’t be read.")
}

pub fn is_probing(tab: BrowserTab) -> Bool { tab.count(css(".board.probing")) == 1 }

// Traces by mouse, from either end.
pub fn trace_end(tab: BrowserTab, target: Str) {
  tab.click("Trace a cable · $10")
  tab.click(target)
}

// These two trace by keyboard.
pub fn trace_socket(tab: BrowserTab, number: Int, letter: Int, key: Str = "enter") {
  tab.press("/")
  press_socket(tab, number, letter, key: key)
}

pub fn trace_letter(tab: BrowserTab, cable: Int) {
  tab.press("/")
  press_letter(tab, cable)
}

// The number of traces, and the pay.
pub fn read_meter(tab: BrowserTab) -> List<Text> { tab.texts(css(".meter dd")) }

// The panels' letters, the meter, the chosen panel, and the cursor's socket if there is one.
pub fn read_board(tab: BrowserTab) -> List<Text> {
  cursor = if tab.count(css(".cursor")) == 1 { tab.name_of(css(".cursor")) } else { "no cursor" }
  List.filled_by(4, index => read_panel(tab, index + 1))
    + read_meter(tab)
    + [tab.name_of(css(".chosen")), cursor]
}

// A browser tells the focused element again when its window comes back to the front.
pub fn return_to_window(tab: BrowserTab) {
  if tab.count(css(".socket:focus")) == 1 { tab.fire_event(css(".socket:focus"), "focus") }
}

pub fn cut_power(tab: BrowserTab) { tab.press_in("Cut the power", "enter") }

pub fn restore_power(tab: BrowserTab) {
  tab.press_in("Restore the power", "enter")
  tab.press_in("Restore it", "enter")
}

pub fn open_unpowered(id: Str) -> BrowserTab {
  tab = open_tab("/?job={id}")
  cut_power(tab)
  tab
}

pub fn is_unpowered(tab: BrowserTab) -> Bool { tab.count(css(".board.unpowered")) == 1 }

// Types each word from its panel's first socket. A dash leaves a panel alone.
pub fn enter_words(tab: BrowserTab, words: Str) {
  for index, word in words.words().list() {
    if word == "-" { continue }
    press_socket(tab, index + 1, 1)
    type_word(tab, word)
  }
}

pub fn read_panels(tab: BrowserTab) -> Text {
  List.filled_by(4, index => read_panel(tab, index + 1)).join(" ")
}

pub fn lit_panels(tab: BrowserTab) -> List<Int> {
  List.filled_by(4, index => index + 1).filter(number => is_lit(tab, number))
}

// A character for each panel: + if its word fits, ! if it also clashes, x if it doesn't fit, or a
// dot.
pub fn read_verdicts(tab: BrowserTab) -> Text {
  List
    .filled_by(4, index => {
      [fits, clash, misfit] = [".fits", ".clash-tag", ".misfit"].map(
        mark => tab.count(css("#panel-{index + 1} {mark}"))
      ) else panic("there are three")
      match (fits, clash, misfit) {
        (0, 0, 0) => "."
        (1, 0, 0) => "+"
        (1, 1, 0) => "!"
        (0, 0, 1) => "x"
        else => "?"
      }
    })
    .join("")
}
