import test_tabs { css }
import ./page_helpers { open_office, read_panel, type_word }

with test_tabs

test "the help gives the price of a trace, the new-word rule and the keys, and play goes on" {
  tab = open_office()
  tab.click("How to play")
  expect tab.has_text(css("dialog"), "It takes $10 off your pay.")
  expect tab.has_text(css("dialog"), "first untraced socket clears your old guess")
  tab.click("Keys")
  expect tab.is_visible("Erase a letter")
  tab.click("Close")
  type_word(tab, "ch")
  expect read_panel(tab, 1) == "CH.."
}

test "the help explains working with the power off" {
  tab = open_office()
  tab.click("How to play")
  for words in [
    "Cut the power for $50 more",
    "all four words",
    "Words clash if",
    "restore the power",
  ] {
    expect tab.has_text(css("dialog"), words)
  }
}
