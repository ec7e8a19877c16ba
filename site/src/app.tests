import test_tabs { css, open_tab, wait }

with test_tabs

test "the largest job fits a small phone, with every letter inside its panel" {
  set_time_limit(2m)

  tab = open_tab("/?job=exchange-30")
  tab.resize(340, 700)
  wait(100ms)
  expect not tab.overflows_horizontally(css("html"))
  panel = tab.bounding_box(css(".panel.left.from-0"))
  last = tab.bounding_box(css("#letter-4"))
  expect last.x + last.width <= panel.x + panel.width
}

test "no run of clicks and keys breaks the page" {
  set_time_limit(2m)

  tab = open_tab(each("/", "/?job=office-2"))
  tab.run_random_steps(80)
  expect tab.count(css(".panel")) == 8
}
