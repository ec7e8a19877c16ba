// A double click or tap that traces.
import test_tabs { BrowserTab, css, open_blank_tab, open_tab, wait }
import ./page_helpers {
  advice_line, cut_power, lit_panels, read_board, read_meter, read_panel, read_panels,
  read_verdicts, trace_end, type_word,
}

with test_tabs

fn double_tap(tab: BrowserTab, target: Str) {
  tab.tap(target)
  wait(150ms)
  tab.tap(target)
}

test "a double click or tap that traces from the left keeps the word, and says what it found" {
  set_time_limit(2m)

  tab = open_blank_tab()
  is_phone = each(false, true)
  if is_phone {
    tab.add_touch_screen()
    tab.resize(390, 800)
  }

  tab.visit("/?job=closet-20")
  cut_power(tab)
  type_word(tab, "sum/")
  if is_phone { double_tap(tab, css("#letter-6")) } else { tab.double_click(css("#letter-6")) }
  expect read_panel(tab, 1) == "SUM" and read_verdicts(tab) == "+..."
  expect advice_line(tab) == "The U of USE is the second letter of panel 1."
  expect read_meter(tab) == ["1", "$160"]
  tab.reload()
  expect read_panel(tab, 1) == "SUM"
}

test "a word can be entered whole after its first letter is traced from the left" {
  tab = open_tab("/?job=closet-20")
  tab.click("Trace a cable · $10")
  if each(true, false) {
    tab.double_click("S of SKY")
    type_word(tab, "sum")
  } else {
    tab.click("S of SKY")
    wait(1s)
    for letter in ["S of SKY, goes to panel 1", "U of USE", "M of ARM"] { tab.click(letter) }
  }

  expect lit_panels(tab) == [1] and read_panels(tab) == "SUM ... ... ..."
  expect read_meter(tab) == ["1", "$110"]
}

test "from either end and over any guess, a double click that traces does what a single one does" {
  set_time_limit(2m)

  expect_same_as_one_click((tab, end) => tab.double_click(end))
}

test "two or three quick clicks that trace do what one does, though the browser counts them apart" {
  count = each(2, 3)
  expect_same_as_one_click(
    (tab, end) => for _ in 0..count {
      tab.click(end)
      wait(400ms)
    }
  )
}

// In Closet 20, these letters go to each socket of panel 1, but for the V, which goes to panel 4.
const ends: List<Text> = [
  "#letter-3", "#letter-6", "#letter-11", "#letter-0", "#socket-1-1", "#socket-1-2", "#socket-1-3",
]

fn expect_same_as_one_click(press: fn(BrowserTab, Str)) {
  end = css(ends[each(0..ends.size)])
  (typed, is_power_off) = each(("", false), ("z", true), ("sux", false), ("sum", true))
  (single, double) = (open_tab("/?job=closet-20"), open_tab("/?job=closet-20", browser: "other"))
  for tab in [single, double] {
    if is_power_off { cut_power(tab) }
    type_word(tab, "{typed}/")
  }

  single.click(end)
  press(double, end)

  // The keys bring out any difference in the focus, or in how much of a word has been entered.
  for keys in ["", "enter", "s u"] {
    for key in keys.words() {
      for tab in [single, double] { tab.press(key) }
    }

    expect read_board(double) == read_board(single) and advice_line(double) == advice_line(single)
    expect double.stored(:local, "logbook") == single.stored(:local, "logbook")
  }
}

test "a later press of the traced letter writes it, and so does a quick press of another" {
  tab = open_tab("/?job=closet-20")
  tab.press("/")
  tab.click(css("#letter-6"))
  (pause, letter, panel) = each((600ms, "#letter-6", "UU."), (0ms, "#letter-3", "SU."))
  wait(pause)
  tab.click(css(letter))
  expect read_panel(tab, 1) == panel
}

test "a quick press of the traced cable's other end isn't a double press" {
  tab = open_tab("/?job=closet-20")
  trace_end(tab, css("#socket-1-2"))
  tab.click(css("#letter-6"))
  expect read_panel(tab, 1) == "UU." and read_meter(tab) == ["1", "$110"]
}

test "a double click that doesn't trace writes its letter twice" {
  tab = open_tab("/?job=closet-20")
  tab.double_click(css("#letter-3"))
  expect read_panel(tab, 1) == "SS."
}
