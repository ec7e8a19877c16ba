import test_tabs { css, open_tab, wait }
import ./page_helpers { advice_line, open_office, read_panel, trace_end, type_word }

with test_tabs

test "the board shows the left-hand words, and the size of every bundle" {
  tab = open_office()
  expect tab.texts(css(".letter")).join("") == "RINDCHEFWELDWEEP"
  expect tab.count(css(".socket")) == 16
  expect tab.texts(css("#panel-1 .share")) == ["2 from CHEF", "2 from WEEP"]
  expect tab.count(css(".bundle.from-1.to-0 .wire")) == 2
  expect tab.count(css(".bundle")) == 8
}

test "choosing a panel picks out the letters and bundles that feed it" {
  tab = open_office()
  expect tab.texts(css(".offered")).join("") == "CHEFWEEP"
  tab.click("Panel 3, letter 1: blank")
  expect tab.texts(css(".offered")).join("") == "RINDCHEF"
  expect tab.texts(css(".sends")) == ["sends 2 to panel 3", "sends 2 to panel 3"]
  expect advice_line(tab) == "Panel 3 needs 2 letters from RIND and 2 from CHEF."
  expect tab.count(css(".bundle.aside")) == 6 and tab.count(css(".bundle.aside.to-2")) == 0
}

test "a right word lights its panel, and typing goes on in the next one" {
  tab = open_office()
  type_word(tab, "chewde")
  expect tab.count(css(".lit")) == 1 and tab.count(css("#panel-1.lit")) == 1
  expect read_panel(tab, 1) == "CHEW" and read_panel(tab, 2) == "DE.."
  expect tab.is_visible("C of CHEF, goes to panel 1")
  expect tab.has_text(css(".advice small"), "1 of 4 panels lit.")
}

test "a word can be tapped in, and erased" {
  tab = open_office()
  for cable in [4, 5, 13] { tab.click(css("#letter-{cable}")) }
  expect read_panel(tab, 1) == "CHE." and tab.count(css("#letter-13.taken")) == 1
  tab.click("Erase")
  expect read_panel(tab, 1) == "CH.." and tab.texts(css(".taken")) == ["C", "H"]
}

test "letters on the right have their source's color, and those on the left their panel's number" {
  tab = open_office()
  type_word(tab, "pc")
  expect tab.texts(css(".socket.from-3")) == ["P"] and tab.texts(css(".socket.from-1")) == ["C"]
  trace_end(tab, "I of RIND")
  expect tab.texts(css("#letter-1 small")) == ["4"] and tab.texts(css(".socket.from-0")) == ["I"]
}

test "a wrong word stays dark, and the page says why" {
  tab = open_office()
  type_word(tab, "chef")
  expect advice_line(tab).starts_with("Those letters don’t fit the bundles.")
  type_word(tab, "pech")
  expect advice_line(tab) == "PECH fits the bundles, but it isn’t in the word list."
  type_word(tab, "phew")
  expect advice_line(tab).starts_with("PHEW fits here, but the letters that it leaves")
  type_word(tab, "z")
  expect advice_line(tab) == "There’s no spare Z in the words that feed panel 1."
  expect tab.count(css(".lit")) == 0 and tab.count(css("#panel-1.faulty")) == 1
}

test "the arrows, Backspace and Escape edit the panels, and the browser keeps its own keys" {
  tab = open_office()
  for key in ["up", "w", "i", "l", "backspace", "left", "left", "m", "ctrl+r", "7"] {
    tab.press(key)
  }

  expect read_panel(tab, 4) == "MI.." and tab.is_focused("Panel 4, letter 2: I")
  tab.press("escape")
  expect read_panel(tab, 4) == "...."
}

test "a lit panel can't be typed over, and its letters can't be tapped in again" {
  tab = open_office()
  type_word(tab, "chew")
  tab.click("Panel 1, letter 1: C")
  tab.click("W of WEEP, goes to panel 1")
  type_word(tab, "d")
  expect read_panel(tab, 1) == "CHEW" and read_panel(tab, 2) == "D..."
}

test "uneven bundles are shown the right way round" {
  // FUSSY sends 3 letters to panel 1 and 2 to panel 2, and THIRD sends 2 to panel 1 and 3 to
  // panel 4.
  tab = open_tab("/?job=exchange-1")
  expect tab.texts(css("#panel-1 .share")) == ["3 from FUSSY", "2 from THIRD"]
  expect tab.texts(css("#panel-4 .share")) == ["3 from THIRD", "2 from GREAT"]
  expect tab.texts(css(".sends")) == ["sends 3 to panel 1", "sends 2 to panel 1"]
  expect tab.texts(css(".tag.from-0.to-1")) == ["2"] and tab.texts(css(".tag.from-2.to-3")) == ["3"]
  expect tab.count(css(".bundle.from-0.to-0 .wire")) == 3
  trace_end(tab, "Y of FUSSY")
  expect tab.texts(css(".sends")) == ["sends 2 more to panel 1", "sends 2 to panel 1"]
}

test "the largest job fits a small phone, with every letter inside its panel" {
  set_time_limit(2m)

  tab = open_tab("/?job=exchange-30")
  tab.resize(340, 700)
  wait(100ms)
  expect not tab.overflows_horizontally(css("html"))
  panel = tab.bounding_box(css(".panel.left.from-0"))
  last = tab.bounding_box(css("#letter-4"))
  expect last.x + last.width <= panel.x + panel.width
}

test "no run of clicks and keys breaks the page" {
  set_time_limit(2m)

  tab = open_tab(each("/", "/?job=office-2"))
  tab.run_random_steps(80)
  expect tab.count(css(".panel")) == 8
}
