import test_tabs { BrowserTab, css, open_tab }
import ./page_helpers {
  advice_line, is_probing, is_unpowered, open_office, open_unpowered, read_board, read_panel,
  type_word,
}

with test_tabs

test "Backspace erases while Shift is held" {
  tab = open_office()
  tab.key_down("shift")
  for key in ["C", "H", "backspace"] { tab.press(key) }
  expect read_panel(tab, 1) == "C..."
}

test "every editing key does the same for someone who's holding Shift" {
  (plain, shifted) = (open_office(), open_tab("/?job=office-1", browser: "other"))

  // With Shift, the probe's key types another character, "?".
  named_keys = commands.filter(it => it.id != :probe)
  command = named_keys[each(0..named_keys.size)]
  for tab in [plain, shifted] { type_word(tab, "ch") }
  plain.press(command.keys)
  shifted.press("shift+{command.keys}")
  expect read_board(shifted) == read_board(plain) and advice_line(shifted) == advice_line(plain)
}

fn hold(tab: BrowserTab, key: Str, repeats: Int) {
  tab.key_down(key)
  for _ in 0..repeats { tab.key_repeat(key) }
  tab.key_up(key)
}

test "a held Escape closes a dialog or puts down the probe, and only the next press clears the word" {
  tab = open_unpowered("closet-20")
  type_word(tab, "sum")
  tab.click(each("How to play", "Closet 20", "Restore the power", "Trace a cable · $10"))
  expect (tab.count(css("dialog")), is_probing(tab)) is (1, false) | (0, true)
  hold(tab, "escape", 3)
  expect tab.count(css("dialog")) == 0 and not is_probing(tab) and read_panel(tab, 1) == "SUM"
  tab.press("escape")
  expect read_panel(tab, 1) == "..." and is_unpowered(tab)
}

test "a held Backspace empties the panel" {
  tab = open_unpowered("closet-20")
  type_word(tab, "sum")
  hold(tab, "backspace", 2)
  expect read_panel(tab, 1) == "..."
}

test "however long it's held, Escape is one press, and each repeat of another editing key is one more" {
  (held, pressed) = (open_office(), open_tab("/?job=office-1", browser: "other"))
  named_keys = commands.filter(it => it.id != :probe)
  (key, repeats) = (named_keys[each(0..named_keys.size)].keys, each(1, 6))
  (typed, has_shift) = (each("ph", "phew/"), each(false, true))
  dialog = if key == "escape" { each("", "How to play", "Office 1") } else { "" }
  for tab in [held, pressed] {
    type_word(tab, typed)
    if dialog != "" { tab.click(dialog) }
    if has_shift { tab.key_down("shift") }
  }

  hold(held, key, repeats)
  for _ in 0..if key == "escape" { 1 } else { 1 + repeats } { pressed.press(key) }
  expect held.screen() == pressed.screen() and read_board(held) == read_board(pressed)
}

test "the arrows, Backspace and Escape edit the panels, and the browser keeps its own keys" {
  tab = open_office()
  for key in ["up", "w", "i", "l", "backspace", "left", "left", "m", "ctrl+r", "7"] {
    tab.press(key)
  }

  expect read_panel(tab, 4) == "MI.." and tab.is_focused("Panel 4, letter 2: I")
  tab.press("escape")
  expect read_panel(tab, 4) == "...."
}
