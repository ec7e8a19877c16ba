// Clicks and taps on the letters on the left, and the keys that come after them.
import test_tabs { css, open_tab }
import ./page_helpers { open_unpowered, read_meter, read_panel, read_verdicts, trace_end }

with test_tabs

test "Enter and Space leave alone a word that was tapped in, and a letter that was traced" {
  tab = open_unpowered("closet-20")
  for letter in ["S of SKY", "U of USE", "M of ARM"] { tab.click(letter) }
  for key in ["enter", "space"] { tab.press(key) }
  expect read_panel(tab, 1) == "SUM" and read_verdicts(tab) == "+..."
  trace_end(tab, "U of USE, pencilled in panel 1")
  tab.press("enter")
  expect read_panel(tab, 1) == "SUM" and read_meter(tab) == ["1", "$160"]
}

test "Enter and Space press a letter that's reached by Tab" {
  tab = open_tab("/?job=closet-20")
  for _ in 0..10 {
    if not tab.is_focused("S of SKY") { tab.press("tab") }
  }

  tab.press(each("enter", "space"))
  expect read_panel(tab, 1) == "S.." and tab.is_focused(css("#letter-3"))
}
