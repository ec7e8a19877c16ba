import test_tabs { css, open_tab, role, wait }
import ./page_helpers {
  advice_line, is_lit, lit_panels, open_office, open_saved, read_meter, read_panel, shows_notice,
  trace_end, type_word,
}

with test_tabs

test "the job board counts the jobs that are done, and what they paid" {
  tab = open_office()
  trace_end(tab, "F of CHEF")
  type_word(tab, "chewdeepfernwild")
  tab.click("Next job")
  type_word(tab, "slidblurcoldflip")
  tab.click("Next job")
  trace_end(tab, "H of HELP")
  tab.click("Office 3")
  expect tab.texts(css(".tally")) == ["Words of 4 letters. 2 of 40 done, and $310 earned."]
  for label in ["Office 1, 2 stars", "Office 2, 3 stars", "Office 3, begun", "Office 40"] {
    expect tab.is_visible(label)
  }

  tab.click(role(:tab, "Closet"))
  expect tab.texts(css(".tally")) == ["Words of 3 letters. 0 of 40 done, and $0 earned."]
}

// WELD is in the word list, and cable 77 is a number, so neither move is dropped as damage.
test "a job whose saved word no longer lights is only begun, until it's won again" {
  tab = open_saved(
    `{"moves":{"office-1":[{"trace":{"left":77}},{"plug":[0,"CHEW"]},{"plug":[1,"DEEP"]},{"plug":[2,"FERN"]},{"plug":[3,"WELD"]}]},"last_job":"office-1"}`
  )
  expect lit_panels(tab) == [1, 2, 3] and read_panel(tab, 4) == "...."
  expect read_meter(tab) == ["0", "$160"] and not shows_notice(tab)
  tab.click("Office 1")
  expect tab.is_visible("Office 1, begun")
  expect tab.texts(css(".tally")) == ["Words of 4 letters. 0 of 40 done, and $0 earned."]

  tab.click("Office 1, begun")
  type_word(tab, "wild")
  expect advice_line(tab) == "Untangled with no traces. You earned $160."
  tab.click("Office 1")
  expect tab.is_visible("Office 1, 3 stars")
  expect tab.texts(css(".tally")) == ["Words of 4 letters. 1 of 40 done, and $160 earned."]
}

test "the board charges only for the saved traces that the job charges for" {
  traces = `{"trace":{"left":0}},`.repeat(20) + `{"trace":{"left":99}}`
  tab = open_office()
  tab.store(:local, "logbook", `{"moves":{"office-1":[` + traces + "]}}")
  type_word(tab, "chewdeepfernwild")
  expect advice_line(tab) == "Untangled with 1 trace. You earned $150."
  tab.click("Office 1")
  expect tab.is_visible("Office 1, 2 stars")
  expect tab.texts(css(".tally")) == ["Words of 4 letters. 1 of 40 done, and $150 earned."]
}

test "changing jobs leaves the pencil and the probe behind, and keeps the progress" {
  tab = open_office()
  type_word(tab, "chewde")
  tab.click("Trace a cable · $10")
  tab.click("Office 1")
  tab.click(role(:tab, "Exchange"))
  tab.click("Exchange 2")
  expect tab.texts(css(".letter")).join("") == "WOMENVENUEAVOIDEARTH"
  expect read_panel(tab, 2) == "....." and read_meter(tab) == ["0", "$200"]
  expect advice_line(tab) == "Panel 1 needs 2 letters from WOMEN and 3 from AVOID."

  tab.click("Exchange 2")
  tab.click(role(:tab, "Office"))
  tab.click("Office 1, begun")
  wait(100ms)
  expect read_panel(tab, 1) == "CHEW" and tab.count(css(".combed.aside")) == 4
}

test "keys that are pressed in the job board don't reach the panels" {
  tab = open_office()
  type_word(tab, "ch")
  tab.click("Office 1")
  for key in ["e", "backspace", "escape"] { tab.press(key) }
  expect tab.count(css("dialog")) == 0 and read_panel(tab, 1) == "CH.."
}

test "picking the job that's already open keeps its pencilled letters" {
  tab = open_tab("/?job=office-1")
  for key in ["c", "h", "down", "d", "e"] { tab.press(key) }
  tab.click("Office 1")
  tab.click(css(".job[aria-current=true]"))
  expect tab.count(css("dialog")) == 0
  expect read_panel(tab, 1) == "CH.." and read_panel(tab, 2) == "DE.."
  type_word(tab, "ep")
  expect is_lit(tab, 2)
}
