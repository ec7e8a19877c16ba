// Cutting the power, winning without it, and restoring it.
import test_tabs { css, open_blank_tab, wait }
import ./page_helpers {
  cut_power, enter_words, is_unpowered, lit_panels, open_office, open_unpowered, read_board,
  read_meter, read_panel, read_panels, restore_power, trace_socket, type_word,
}

with test_tabs

test "cutting the power keeps the traces and the pencilled letters, and typing goes on" {
  tab = open_office()
  trace_socket(tab, 3, 1)
  enter_words(tab, "phew de")
  expect not is_unpowered(tab)
  cut_power(tab)
  expect is_unpowered(tab) and tab.is_focused("Panel 2, letter 3: blank")
  type_word(tab, "e")
  expect read_panels(tab) == "PHEW DEE. F... ...." and not tab.is_visible("Cut the power")
}

test "the power can't be cut once a panel has lit" {
  tab = open_office()
  expect tab.is_visible("Cut the power")
  type_word(tab, "chew")
  expect not tab.is_visible("Cut the power") and not tab.is_visible("Restore the power")
}

test "a right word stays dark and chosen, and the next letter begins a new one" {
  tab = open_unpowered("office-1")
  type_word(tab, "chew")
  expect lit_panels(tab) == [] and tab.count(css(".combed")) == 0
  expect tab.count(css("#panel-1.chosen")) == 1 and tab.count(css(".cursor")) == 0
  type_word(tab, "p")
  expect read_panels(tab) == "P... .... .... ...."
}

test "a whole answer lights and combs every panel, whether a letter or a trace completes it" {
  tab = open_unpowered("office-1")
  enter_words(tab, "chew deep fern wil")
  expect lit_panels(tab) == []
  each(type_word(tab, "d"), trace_socket(tab, 4, 4))
  expect lit_panels(tab) == [1, 2, 3, 4] and tab.count(css(".combed")) == 16
  expect not is_unpowered(tab) and not tab.is_visible("Restore the power")
}

test "a panel that's fully traced stays dark" {
  tab = open_unpowered("office-1")
  for letter in 1..=4 { trace_socket(tab, 1, letter) }
  expect tab.texts(css(".advice small")) == ["Every cable to panel 1 has been traced."]
  type_word(tab, "phew")
  expect read_panels(tab) == "CHEW .... .... ...." and lit_panels(tab) == []
  tab.reload()
  expect read_panel(tab, 1) == "CHEW" and lit_panels(tab) == []
  enter_words(tab, "- deep fern wild")
  expect lit_panels(tab) == [1, 2, 3, 4] and tab.count(css(".earned")) == 1
}

test "restoring the power asks first, and then judges the panels from 1 to 4" {
  tab = open_unpowered("closet-1")
  enter_words(tab, "bad fly - dab")
  before = read_board(tab)
  tab.press_in("Restore the power", "enter")
  each(tab.press_in("Keep it off", "enter"), tab.press("escape"))
  expect is_unpowered(tab) and read_board(tab) == before and lit_panels(tab) == []
  restore_power(tab)
  expect not is_unpowered(tab) and lit_panels(tab) == [1, 2] and read_panel(tab, 4) == "DAB"
  expect read_meter(tab) == ["0", "$120"]
}

test "the power can't be cut again once it's been restored" {
  tab = open_unpowered("office-1")
  restore_power(tab)
  expect not tab.is_visible("Cut the power") and tab.is_focused("Panel 1, letter 1: blank")
  tab.reload()
  expect not tab.is_visible("Cut the power") and not is_unpowered(tab)
  type_word(tab, "chew")
  expect lit_panels(tab) == [1]
}

test "a double click cuts the power, and doesn't go on to ask about restoring it" {
  tab = open_office()
  tab.double_click("Cut the power")
  expect is_unpowered(tab) and tab.count(css("dialog")) == 0
}

test "the power can be cut and restored by touch, on a small phone" {
  set_time_limit(2m)

  tab = open_blank_tab()
  tab.add_touch_screen()
  tab.visit("/?job=exchange-30")
  tab.resize(360, 740)
  wait(100ms)
  for label in ["Cut the power", "Restore the power", "Restore it"] {
    button = tab.bounding_box(label)
    expect button.x >= 0.0
      and button.x + button.width <= 360.0
      and button.y + button.height <= 740.0
    expect not tab.overflows_horizontally(css("html"))
    expect is_unpowered(tab) == (label != "Cut the power")
    tab.tap(label)
    wait(1s)
  }

  expect not is_unpowered(tab) and tab.count(css(".power")) == 0
}

test "a long reason doesn't move the board while the power switch shows" {
  set_time_limit(2m)

  tab = open_office()
  tab.resize(1280, 800)
  wait(100ms)
  before = tab.bounding_box(css(".board"))
  type_word(tab, "chef")
  expect tab.bounding_box(css(".board")) == before
}
