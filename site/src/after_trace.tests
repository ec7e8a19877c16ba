// Where a trace leaves the cursor.
import test_tabs { BrowserTab, css, open_tab }
import ./page_helpers { is_lit, open_office, read_meter, read_panel, trace_end, type_word }

with test_tabs

fn cursor_id(tab: BrowserTab) -> Text? {
  if tab.count(css(".cursor")) == 0 { none } else { tab.attribute(css(".cursor"), "id") }
}

test "a word that's typed after a trace in a whole guess is judged alone" {
  tab = open_tab("/?job=closet-1")
  type_word(tab, "bay")
  trace_end(tab, css("#socket-1-2"))
  expect read_panel(tab, 1) == "BAY" and cursor_id(tab) == "socket-1-1"
  type_word(tab, "day")
  expect read_panel(tab, 1) == "DAY" and is_lit(tab, 1) and read_panel(tab, 2) == "..."
  expect read_meter(tab) == ["1", "$110"]
}

test "after a trace in an empty panel, the word is typed from its start" {
  tab = open_office()
  trace_end(tab, css("#socket-1-2"))
  expect read_panel(tab, 1) == ".H.." and cursor_id(tab) == "socket-1-1"
  type_word(tab, each("chew", "cew"))
  expect read_panel(tab, 1) == "CHEW" and is_lit(tab, 1) and read_panel(tab, 2) == "...."
  expect read_meter(tab) == ["1", "$150"]
}

test "a second Enter after a trace leaves the cursor at the start" {
  tab = open_office()
  for key in ["right", "/", "enter", "enter"] { tab.press(key) }
  type_word(tab, "chew")
  expect read_panel(tab, 1) == "CHEW" and is_lit(tab, 1) and read_panel(tab, 2) == "...."
  expect read_meter(tab) == ["1", "$150"]
}

test "after a trace in a partly filled panel, the cursor is just after the traced socket" {
  tab = open_office()
  type_word(tab, "ch")
  trace_end(tab, css("#socket-1-3"))
  expect read_panel(tab, 1) == "CHE." and cursor_id(tab) == "socket-1-4"
  type_word(tab, each("w", "ew"))
  expect read_panel(tab, 1) == "CHEW" and is_lit(tab, 1)
}
