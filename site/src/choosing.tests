// Choosing a panel by a click or a tap outside its sockets.
import test_tabs { css, open_tab }
import ./page_helpers {
  advice_line, click_socket, enter_words, lit_panels, open_unpowered, read_board, read_meter,
  read_panels, read_verdicts, type_word,
}

with test_tabs

test "a click on a panel's cross, number or bundle size chooses it for the next word" {
  tab = open_unpowered("closet-20")
  enter_words(tab, "sux ray")
  tab.click(css("#panel-1 {each(".misfit", ".name", ".share.from-1")}"))
  expect tab.count(css("#panel-1.chosen")) == 1 and read_panels(tab) == "SUX RAY ... ..."
  expect advice_line(tab) == "There’s no spare X in the words that feed panel 1."
  type_word(tab, "sum")
  expect read_panels(tab) == "SUM RAY ... ..." and read_verdicts(tab) == "++.."
  tab.reload()
  expect read_panels(tab) == "SUM RAY ... ..." and read_verdicts(tab) == "++.."
}

test "choosing a panel keeps the probe in hand, and a lit panel can't be chosen" {
  tab = open_tab("/?job=closet-20")
  tab.click(css("#panel-2 .name"))
  type_word(tab, "ray")
  expect lit_panels(tab) == [2] and read_panels(tab) == "... RAY ... ..."

  tab.click("Trace a cable · $10")
  tab.click(css("#panel-4 .name"))
  expect tab.count(css(".probing #panel-4.chosen")) == 1 and read_meter(tab) == ["0", "$120"]

  before = read_board(tab)
  tab.click(css("#panel-2 .name"))
  expect read_board(tab) == before and tab.count(css(".board.probing")) == 1

  each(click_socket(tab, 4, 1), tab.press("enter"))
  expect read_panels(tab) == "... RAY ... V.." and read_meter(tab) == ["1", "$110"]
}
