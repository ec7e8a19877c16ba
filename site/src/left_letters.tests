// Clicks and taps on the letters on the left, and the keys that come after them.
import test_tabs { css, open_tab, role, wait }
import ./page_helpers {
  cut_power, is_probing, open_office, open_unpowered, read_board, read_meter, read_panel,
  read_verdicts, trace_end, type_word,
}

with test_tabs

test "Enter and Space leave alone a word that was tapped in, and a letter that was traced" {
  tab = open_unpowered("closet-20")
  for letter in ["S of SKY", "U of USE", "M of ARM"] { tab.click(letter) }
  for key in ["enter", "space"] { tab.press(key) }
  expect read_panel(tab, 1) == "SUM" and read_verdicts(tab) == "+..."
  trace_end(tab, "U of USE, pencilled in panel 1")
  tab.press("enter")
  expect read_panel(tab, 1) == "SUM" and read_meter(tab) == ["1", "$160"]
}

test "Enter and Space press a letter that's reached by Tab" {
  tab = open_tab("/?job=closet-20")
  for _ in 0..10 {
    if not tab.is_focused("S of SKY") { tab.press("tab") }
  }

  tab.press(each("enter", "space"))
  expect read_panel(tab, 1) == "S.." and tab.is_focused(css("#letter-3"))
}

test "after any click or tap on the left, Enter and Space do nothing, whatever had the focus" {
  set_time_limit(3m)

  tab = open_office()
  if each(true, false) { cut_power(tab) }
  type_word(tab, "phew")
  is_tapped = each(true, false)

  // Each letter is written and then traced, and once it's known, is pressed in both ways again.
  controls = [
    css("#letter-0"), css("#letter-9"), css("#socket-1-1"), css(".probe"), role(:button, "Erase"),
  ]
  for cable, focused in controls {
    letter = css("#letter-{cable}")
    for takes_probe in [false, true, false, true] {
      wait(1s)
      if takes_probe != is_probing(tab) { tab.press("/") }
      tab.focus(focused)
      if is_tapped { tab.tap(letter) } else { tab.click(letter) }
      before = (read_board(tab), is_probing(tab))
      for key in ["enter", "space"] {
        tab.press(key)
        expect (read_board(tab), is_probing(tab)) == before
      }
    }
  }
}

test "after a click on a letter, Tab goes on from it, and / then Enter traces" {
  tab = open_tab("/?job=closet-20")
  tab.click("S of SKY")
  for key in ["tab", "enter"] { tab.press(key) }
  expect read_panel(tab, 1) == "SK."
  tab.click("U of USE")
  for key in ["/", "enter"] { tab.press(key) }
  expect read_meter(tab) == ["1", "$110"]
}
