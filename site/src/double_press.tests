// A double click or tap that traces.
import test_tabs { BrowserTab, css, open_blank_tab, open_tab, wait }
import ./page_helpers {
  advice_line, cut_power, lit_panels, read_meter, read_panel, read_panels, read_verdicts, type_word,
}

with test_tabs

fn double_tap(tab: BrowserTab, target: Str) {
  tab.tap(target)
  wait(150ms)
  tab.tap(target)
}

test "a double click or tap that traces from the left keeps the word, and says what it found" {
  set_time_limit(2m)

  tab = open_blank_tab()
  is_phone = each(false, true)
  if is_phone {
    tab.add_touch_screen()
    tab.resize(390, 800)
  }

  tab.visit("/?job=closet-20")
  cut_power(tab)
  type_word(tab, "sum/")
  if is_phone { double_tap(tab, css("#letter-6")) } else { tab.double_click(css("#letter-6")) }
  expect read_panel(tab, 1) == "SUM" and read_verdicts(tab) == "+..."
  expect advice_line(tab) == "The U of USE is the second letter of panel 1."
  expect read_meter(tab) == ["1", "$160"]
  tab.reload()
  expect read_panel(tab, 1) == "SUM"
}

test "a word can be entered whole after its first letter is traced from the left" {
  tab = open_tab("/?job=closet-20")
  tab.click("Trace a cable · $10")
  if each(true, false) {
    tab.double_click("S of SKY")
    type_word(tab, "sum")
  } else {
    tab.click("S of SKY")
    wait(1s)
    for letter in ["S of SKY, goes to panel 1", "U of USE", "M of ARM"] { tab.click(letter) }
  }

  expect lit_panels(tab) == [1] and read_panels(tab) == "SUM ... ... ..."
  expect read_meter(tab) == ["1", "$110"]
}
