import test_tabs { css, open_tab, wait }
import ./page_helpers { advice_line, lit_panels, trace_end, type_word }

with test_tabs

test "the example in README.md goes as it says" {
  tab = open_tab("/?job=closet-20")
  expect tab.texts(css(".letter")).join("") == "VATSKYUSEARM"
  expect advice_line(tab) == "Panel 1 needs 1 letter from SKY, 1 from USE and 1 from ARM."
  type_word(tab, "sea")
  expect advice_line(tab)
    == "SEA fits here, but the letters that it leaves can’t fill the other panels."
  trace_end(tab, "U of USE")
  expect advice_line(tab) == "The U of USE is the second letter of panel 1."
  type_word(tab, "sum")
  expect lit_panels(tab) == [1] and tab.count(css(".combed")) == 3
  expect tab.count(css("#panel-2.chosen")) == 1
  type_word(tab, "rayaskvet")
  expect advice_line(tab) == "Untangled with 1 trace. You earned $110."
}

test "the largest job fits a small phone, with every letter inside its panel" {
  set_time_limit(2m)

  tab = open_tab("/?job=exchange-30")
  tab.resize(340, 700)
  wait(100ms)
  expect not tab.overflows_horizontally(css("html"))
  panel = tab.bounding_box(css(".panel.left.from-0"))
  last = tab.bounding_box(css("#letter-4"))
  expect last.x + last.width <= panel.x + panel.width
}

test "no run of clicks and keys breaks the page" {
  set_time_limit(2m)

  tab = open_tab(each("/", "/?job=office-2"))
  tab.run_random_steps(80)
  expect tab.count(css(".panel")) == 8
}
