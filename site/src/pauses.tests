// What a player does between one letter and the next, without meaning to change anything.
import test_tabs { BrowserTab, css, open_tab }
import ./page_helpers { is_lit, read_panel, type_word }

with test_tabs

// A browser tells the focused element again when its window comes back to the front.
fn return_to_window(tab: BrowserTab) {
  if tab.count(css(".socket:focus")) == 1 { tab.fire_event(css(".socket:focus"), "focus") }
}

test "after a wrong guess and Enter, Space or a look at another window, a new word begins" {
  tab = open_tab("/?job=closet-1")
  type_word(tab, "bay")
  each(tab.press("enter"), tab.press("space"), return_to_window(tab))
  type_word(tab, "day")
  expect read_panel(tab, 1) == "DAY" and is_lit(tab, 1) and read_panel(tab, 2) == "..."
}
