import test_tabs
import ./page_helpers { open_office, read_panel }

with test_tabs

test "Backspace erases while Shift is held" {
  tab = open_office()
  tab.key_down("shift")
  for key in ["C", "H", "backspace"] { tab.press(key) }
  expect read_panel(tab, 1) == "C..."
}
