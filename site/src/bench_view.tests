import test_tabs { css, wait }
import ./page_helpers { advice_line, open_office, type_word }

with test_tabs

test "a wrong word stays dark, and the page says why" {
  tab = open_office()
  type_word(tab, "chef")
  expect advice_line(tab).starts_with("Those letters don’t fit the bundles.")
  type_word(tab, "pech")
  expect advice_line(tab) == "PECH fits the bundles, but it isn’t in the word list."
  type_word(tab, "phew")
  expect advice_line(tab).starts_with("PHEW fits here, but the letters that it leaves")
  type_word(tab, "z")
  expect advice_line(tab) == "There’s no spare Z in the words that feed panel 1."
  expect tab.count(css(".lit")) == 0 and tab.count(css("#panel-1.faulty")) == 1
}

test "a long reason doesn't move the board while the power switch shows" {
  set_time_limit(2m)

  tab = open_office()
  tab.resize(1280, 800)
  wait(100ms)
  before = tab.bounding_box(css(".board"))
  type_word(tab, "chef")
  expect tab.bounding_box(css(".board")) == before
}
