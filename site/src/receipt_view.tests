import test_tabs { css, open_tab, wait }
import ./page_helpers { advice_line, open_office, read_meter, read_panel, trace_end, type_word }

with test_tabs

test "the receipt gives the traces, the pay and the stars" {
  tab = open_office()
  trace_end(tab, "F of CHEF")
  trace_end(tab, "P of WEEP")
  type_word(tab, "chewdeepfernwild")
  expect advice_line(tab) == "Untangled with 2 traces. You earned $140."
  expect tab.is_visible("No other words would have worked.") and tab.count(css(".earned")) == 2
  expect tab.count(css(".combed")) == 16 and tab.count(css(".bundle")) == 0
}

test "any of a job's answers wins, and the receipt lists the others' words" {
  tab = open_tab("/?job=closet-2")
  (first, other) = each(("bat", "TAB"), ("tab", "BAT"))
  type_word(tab, "{first}wethumhit")
  expect advice_line(tab) == "Untangled with no traces. You earned $120."
  expect tab.is_visible("Other answers use {other}, TUB, MET, HAW, BUT.")
  expect tab.count(css(".earned")) == 3
}

test "a long list of other words is cut short" {
  words: List<Text> = ["A", "B", "C", "D", "E", "F", "G", "H"]
  expect describe_other_words(words) == "Other answers use A, B, C, D, E, F and 2 more."
}

test "nothing changes a job that's done, and the next one starts afresh" {
  tab = open_office()
  type_word(tab, "chewdeepfernwildab/")
  for key in ["backspace", "up", "left", "escape", "enter"] { tab.press(key) }
  expect read_panel(tab, 4) == "WILD" and read_meter(tab) == ["0", "$160"]
  tab.click("Next job")
  expect tab.address() == "/?job=office-2" and tab.count(css(".lit")) == 0
  expect advice_line(tab) == "Panel 1 needs 2 letters from SOLD and 2 from BIRD."
  type_word(tab, "s")
  expect read_panel(tab, 1) == "S..." and read_panel(tab, 4) == "...."
}

test "a challenge has the result and a link, but none of the words" {
  tab = open_office()
  type_word(tab, "chewdeepfernwild")
  tab.click("Challenge a friend")
  wait(1s)
  copied = tab.copied() else ""
  expect copied.starts_with(
    "I untangled Office 1 in the Tangled Patch Room with no traces. Your turn: http"
  )
  expect copied.ends_with("/?job=office-1")
}
