import test_tabs { css, wait }
import ./page_helpers {
  advice_line, is_probing, open_office, read_meter, read_panel, trace_end, type_word,
}

with test_tabs

test "a cable can be traced from either end, for ten dollars" {
  tab = open_office()
  expect read_meter(tab) == ["0", "$160"]
  trace_end(tab, "F of CHEF")
  expect advice_line(tab) == "The F of CHEF is the first letter of panel 3."
  trace_end(tab, "Panel 4, letter 2: blank")
  expect advice_line(tab) == "The I of RIND is the second letter of panel 4."
  expect read_panel(tab, 3) == "F..." and read_panel(tab, 4) == ".I.."
  expect read_meter(tab) == ["2", "$140"] and tab.count(css(".traced")) == 2

  // The traced cable has left the bundle's own strands, and the tag still counts it.
  expect tab.count(css(".bundle.from-1.to-2 .wire")) == 1
  expect tab.texts(css(".tag.from-1.to-2")) == ["2"]
}

test "a double click pays for one trace" {
  tab = open_office()
  tab.click("Trace a cable · $10")
  tab.double_click(css("#socket-2-1"))
  expect read_meter(tab) == ["1", "$150"]
}

test "a cable that's already known costs nothing, and the probe waits for another" {
  tab = open_office()
  type_word(tab, "chew")
  trace_end(tab, "C of CHEF, goes to panel 1")
  expect read_meter(tab) == ["0", "$160"] and is_probing(tab)
}

test "the probe can be put down without paying" {
  tab = open_office()
  type_word(tab, "c")
  tab.click("Trace a cable · $10")
  each(tab.click("Trace a cable · $10"), tab.press("escape"))
  tab.click("H of CHEF")
  expect read_meter(tab) == ["0", "$160"] and read_panel(tab, 1) == "CH.."
}

test "a click is free once the player has gone back to typing or erasing" {
  tab = open_office()
  is_erasing = each(false, true)
  if is_erasing { type_word(tab, "ch") }
  tab.click("Trace a cable · $10")
  if is_erasing {
    each(tab.press("backspace"), tab.press("shift+backspace"), tab.click("Erase"))
  } else {
    tab.press("c")
  }

  tab.click(css("#socket-2-1"))
  expect read_panel(tab, 1) == "C..." and read_panel(tab, 2) == "...."
  expect tab.count(css("#panel-2.chosen")) == 1 and read_meter(tab) == ["0", "$160"]
}

test "a cable can be traced from the keyboard" {
  tab = open_office()
  for key in ["/", "down", "right", "right", "right", "enter"] { tab.press(key) }
  expect read_panel(tab, 2) == "...P" and read_meter(tab) == ["1", "$150"]
}

test "a trace replaces a wrong letter, and lights the panel if that completes its word" {
  tab = open_office()
  type_word(tab, "phew")
  trace_end(tab, "Panel 1, letter 1: P")
  expect read_panel(tab, 1) == "CHEW" and tab.count(css("#panel-1.lit")) == 1
}

test "the traced end of a word doesn't spill into the next panel" {
  tab = open_office()
  trace_end(tab, "Panel 1, letter 4: blank")
  tab.click("Panel 1, letter 1: blank")
  type_word(tab, each("chewde", "chede"))
  expect read_panel(tab, 1) == "CHEW" and read_panel(tab, 2) == "DE.."
}

test "tracing every cable solves the job, and earns nothing" {
  tab = open_office()
  for cable in 0..16 { trace_end(tab, css("#letter-{cable}")) }
  expect tab.count(css(".lit")) == 4 and read_meter(tab) == ["16", "$0"]
}

test "a long reason doesn't move the board while the power switch shows" {
  set_time_limit(2m)

  tab = open_office()
  tab.resize(1280, 800)
  wait(100ms)
  before = tab.bounding_box(css(".board"))
  type_word(tab, "chef")
  expect tab.bounding_box(css(".board")) == before
}
