import test_tabs { css }
import ./page_helpers { open_office, read_panel, type_word }

with test_tabs

test "the help gives the price of a trace and the keys, and play goes on after it" {
  tab = open_office()
  tab.click("How to play")
  expect tab.has_text(css("dialog"), "It takes $10 off your pay.")
  tab.click("Keys")
  expect tab.is_visible("Erase a letter")
  tab.click("Close")
  type_word(tab, "ch")
  expect read_panel(tab, 1) == "CH.."
}
