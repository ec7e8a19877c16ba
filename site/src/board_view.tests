import test_tabs { css, open_tab }
import ./page_helpers { advice_line, open_office, trace_end, type_word }

with test_tabs

test "the board shows the left-hand words, and the size of every bundle" {
  tab = open_office()
  expect tab.texts(css(".letter")).join("") == "RINDCHEFWELDWEEP"
  expect tab.count(css(".socket")) == 16
  expect tab.texts(css("#panel-1 .share")) == ["2 from CHEF", "2 from WEEP"]
  expect tab.count(css(".bundle.from-1.to-0 .wire")) == 2
  expect tab.count(css(".bundle")) == 8
}

test "choosing a panel picks out the letters and bundles that feed it" {
  tab = open_office()
  expect tab.texts(css(".offered")).join("") == "CHEFWEEP"
  tab.click("Panel 3, letter 1: blank")
  expect tab.texts(css(".offered")).join("") == "RINDCHEF"
  expect tab.texts(css(".sends")) == ["sends 2 to panel 3", "sends 2 to panel 3"]
  expect advice_line(tab) == "Panel 3 needs 2 letters from RIND and 2 from CHEF."
  expect tab.count(css(".bundle.aside")) == 6 and tab.count(css(".bundle.aside.to-2")) == 0
}

test "letters on the right have their source's color, and those on the left their panel's number" {
  tab = open_office()
  type_word(tab, "pc")
  expect tab.texts(css(".socket.from-3")) == ["P"] and tab.texts(css(".socket.from-1")) == ["C"]
  trace_end(tab, "I of RIND")
  expect tab.texts(css("#letter-1 small")) == ["4"] and tab.texts(css(".socket.from-0")) == ["I"]
}

test "uneven bundles are shown the right way round" {
  // FUSSY sends 3 letters to panel 1 and 2 to panel 2, and THIRD sends 2 to panel 1 and 3 to
  // panel 4.
  tab = open_tab("/?job=exchange-1")
  expect tab.texts(css("#panel-1 .share")) == ["3 from FUSSY", "2 from THIRD"]
  expect tab.texts(css("#panel-4 .share")) == ["3 from THIRD", "2 from GREAT"]
  expect tab.texts(css(".sends")) == ["sends 3 to panel 1", "sends 2 to panel 1"]
  expect tab.texts(css(".tag.from-0.to-1")) == ["2"] and tab.texts(css(".tag.from-2.to-3")) == ["3"]
  expect tab.count(css(".bundle.from-0.to-0 .wire")) == 3
  trace_end(tab, "Y of FUSSY")
  expect tab.texts(css(".sends")) == ["sends 2 more to panel 1", "sends 2 to panel 1"]
}
