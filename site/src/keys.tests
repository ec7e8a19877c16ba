import test_tabs { open_tab }
import ./page_helpers { advice_line, open_office, read_board, read_panel, type_word }

with test_tabs

test "Backspace erases while Shift is held" {
  tab = open_office()
  tab.key_down("shift")
  for key in ["C", "H", "backspace"] { tab.press(key) }
  expect read_panel(tab, 1) == "C..."
}

test "every editing key does the same for someone who's holding Shift" {
  (plain, shifted) = (open_office(), open_tab("/?job=office-1", browser: "other"))

  // With Shift, the probe's key types another character, "?".
  named_keys = commands.filter(it => it.id != :probe)
  command = named_keys[each(0..named_keys.size)]
  for tab in [plain, shifted] { type_word(tab, "ch") }
  plain.press(command.keys)
  shifted.press("shift+{command.keys}")
  expect read_board(shifted) == read_board(plain) and advice_line(shifted) == advice_line(plain)
}
