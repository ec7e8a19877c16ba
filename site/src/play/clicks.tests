// Clicks and taps on a panel or on a letter on the left, and the keys that come after them.
import test_tabs { BrowserTab, css, open_tab, role, wait }
import ../page_helpers {
  advice_line, click_socket, cut_power, enter_words, is_lit, is_probing, lit_panels, open_office,
  open_unpowered, press_socket, read_board, read_meter, read_panel, read_panels, read_verdicts,
  trace_end, trace_socket, type_word,
}

with test_tabs

test "a click on a panel's cross, number or bundle size chooses it for the next word" {
  tab = open_unpowered("closet-20")
  enter_words(tab, "sux ray")
  tab.click(css("#panel-1 {each(".misfit", ".name", ".share.from-1")}"))
  expect tab.count(css("#panel-1.chosen")) == 1 and read_panels(tab) == "SUX RAY ... ..."
  expect advice_line(tab) == "There’s no spare X in the words that feed panel 1."
  type_word(tab, "sum")
  expect read_panels(tab) == "SUM RAY ... ..." and read_verdicts(tab) == "++.."
  tab.reload()
  expect read_panels(tab) == "SUM RAY ... ..." and read_verdicts(tab) == "++.."
}

test "choosing a panel keeps the probe in hand, and a lit panel can't be chosen" {
  tab = open_tab("/?job=closet-20")
  tab.click(css("#panel-2 .name"))
  type_word(tab, "ray")
  expect lit_panels(tab) == [2] and read_panels(tab) == "... RAY ... ..."

  tab.click("Trace a cable · $10")
  tab.click(css("#panel-4 .name"))
  expect is_probing(tab) and tab.count(css("#panel-4.chosen")) == 1
  expect read_meter(tab) == ["0", "$120"]

  before = read_board(tab)
  tab.click(css("#panel-2 .name"))
  expect read_board(tab) == before and is_probing(tab)

  each(click_socket(tab, 4, 1), tab.press("enter"))
  expect read_panels(tab) == "... RAY ... V.." and read_meter(tab) == ["1", "$110"]
}

test "a click anywhere outside a panel's sockets goes to the start of its word, and does no more" {
  set_time_limit(3m)

  tab = open_office()
  if each(true, false) { cut_power(tab) }
  trace_socket(tab, 3, 1)

  // Panel 1 is full and dark, panel 2 lights if the power is on, and panel 3 is partly filled.
  enter_words(tab, "phew deep")
  press_socket(tab, 3, 2)
  type_word(tab, "e")
  has_probe = each(true, false)
  if has_probe { tab.press("/") }
  (letters, meter) = (read_panels(tab), read_meter(tab))
  for number in 1..=4 {
    panel = css("#panel-{number}")
    for (x, y) in points_outside_sockets(tab, number) {
      // The cursor starts partway through a word, in this panel or another.
      for key in ["down", "right"] { tab.press(key) }
      before = read_board(tab)
      tab.point_at(panel, x, y)
      tab.pointer_down()
      tab.pointer_up()
      expect read_panels(tab) == letters and read_meter(tab) == meter
      expect is_probing(tab) == has_probe
      expect tab.is_focused(css(".cursor"))
      if is_lit(tab, number) {
        expect read_board(tab) == before
      } else {
        start = if number == 3 { 2 } else { 1 }
        expect tab.count(css(".chosen #socket-{number}-{start}.cursor")) == 1
      }
    }
  }
}

// These are along the panel's header, down its sides, along its foot, and between two sockets.
fn points_outside_sockets(tab: BrowserTab, number: Int) -> List<(F64, F64)> {
  wait(1s)
  panel = tab.bounding_box(css("#panel-{number}"))
  shares = [
    (0.1, 0.15), (0.2, 0.15), (0.6, 0.15), (0.9, 0.15), (0.025, 0.6), (0.5, 0.6), (0.975, 0.6),
    (0.3, 0.92),
  ]
  shares.map(((across, down)) => (panel.width * across, panel.height * down))
}

test "a press on a socket that slips off it leaves the cursor on that socket" {
  tab = open_office()
  tab.hover(css("#socket-2-3"))
  tab.pointer_down()
  tab.point_at(css("#panel-2"), 40.0, 10.0)
  tab.pointer_up()
  expect tab.count(css("#socket-2-3.cursor")) == 1
}

test "Enter and Space leave alone a word that was tapped in, and a letter that was traced" {
  tab = open_unpowered("closet-20")
  for letter in ["S of SKY", "U of USE", "M of ARM"] { tab.click(letter) }
  for key in ["enter", "space"] { tab.press(key) }
  expect read_panel(tab, 1) == "SUM" and read_verdicts(tab) == "+..."
  trace_end(tab, "U of USE, pencilled in panel 1")
  tab.press("enter")
  expect read_panel(tab, 1) == "SUM" and read_meter(tab) == ["1", "$160"]
}

test "Enter and Space press a letter that's reached by Tab" {
  tab = open_tab("/?job=closet-20")
  for _ in 0..10 {
    if not tab.is_focused("S of SKY") { tab.press("tab") }
  }

  tab.press(each("enter", "space"))
  expect read_panel(tab, 1) == "S.." and tab.is_focused(css("#letter-3"))
}

test "after any click or tap on the left, Enter and Space do nothing, whatever had the focus" {
  set_time_limit(3m)

  tab = open_office()
  if each(true, false) { cut_power(tab) }
  type_word(tab, "phew")
  is_tapped = each(true, false)

  // Each letter is written and then traced, and once it's known, is pressed in both ways again.
  controls = [
    css("#letter-0"), css("#letter-9"), css("#socket-1-1"), css(".probe"), role(:button, "Erase"),
  ]
  for cable, focused in controls {
    letter = css("#letter-{cable}")
    for takes_probe in [false, true, false, true] {
      wait(1s)
      if takes_probe != is_probing(tab) { tab.press("/") }
      tab.focus(focused)
      if is_tapped { tab.tap(letter) } else { tab.click(letter) }
      before = (read_board(tab), is_probing(tab))
      for key in ["enter", "space"] {
        tab.press(key)
        expect (read_board(tab), is_probing(tab)) == before
      }
    }
  }
}

test "after a click on a letter, Tab goes on from it, and / then Enter traces" {
  tab = open_tab("/?job=closet-20")
  tab.click("S of SKY")
  for key in ["tab", "enter"] { tab.press(key) }
  expect read_panel(tab, 1) == "SK."
  tab.click("U of USE")
  for key in ["/", "enter"] { tab.press(key) }
  expect read_meter(tab) == ["1", "$110"]
}

// Stet drops a click on a control that the first half of a double click has uncovered.
test "a double click that closes a dialog doesn't press the letter beneath, and nor does Enter" {
  set_time_limit(2m)

  tab = open_unpowered("closet-20")
  type_word(tab, "sum")
  letter = tab.bounding_box(css("#letter-0"))
  tab.click(each("How to play", "Closet 20"))
  wait(1s)
  dialog = tab.bounding_box(css("dialog"))
  tab.point_at(css("dialog"), letter.x + 20.0 - dialog.x, letter.y + 20.0 - dialog.y)
  tab.double_click(css("dialog"))
  tab.press("enter")
  expect tab.count(css("dialog")) == 0 and read_panel(tab, 1) == "SUM"
}
