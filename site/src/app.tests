import test_tabs { css, open_tab }

with test_tabs

test "the board shows the left-hand words, and the size of every bundle" {
  tab = open_tab("/")
  expect tab.texts(css(".letter")).join("") == "RINDCHEFWELDWEEP"
  expect tab.count(css(".socket")) == 16
  expect tab.texts(css("#panel-1 .share")) == ["2 from CHEF", "2 from WEEP"]
  expect tab.count(css(".bundle.from-1.to-0 .wire")) == 2
  expect tab.count(css(".bundle")) == 8
}
