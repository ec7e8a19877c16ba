// Choosing a panel by a click or a tap outside its sockets.
import test_tabs { BrowserTab, css, open_tab, wait }
import ./page_helpers {
  advice_line, click_socket, cut_power, enter_words, is_lit, is_probing, lit_panels, open_office,
  open_unpowered, press_socket, read_board, read_meter, read_panels, read_verdicts, trace_socket,
  type_word,
}

with test_tabs

test "a click on a panel's cross, number or bundle size chooses it for the next word" {
  tab = open_unpowered("closet-20")
  enter_words(tab, "sux ray")
  tab.click(css("#panel-1 {each(".misfit", ".name", ".share.from-1")}"))
  expect tab.count(css("#panel-1.chosen")) == 1 and read_panels(tab) == "SUX RAY ... ..."
  expect advice_line(tab) == "There’s no spare X in the words that feed panel 1."
  type_word(tab, "sum")
  expect read_panels(tab) == "SUM RAY ... ..." and read_verdicts(tab) == "++.."
  tab.reload()
  expect read_panels(tab) == "SUM RAY ... ..." and read_verdicts(tab) == "++.."
}

test "choosing a panel keeps the probe in hand, and a lit panel can't be chosen" {
  tab = open_tab("/?job=closet-20")
  tab.click(css("#panel-2 .name"))
  type_word(tab, "ray")
  expect lit_panels(tab) == [2] and read_panels(tab) == "... RAY ... ..."

  tab.click("Trace a cable · $10")
  tab.click(css("#panel-4 .name"))
  expect is_probing(tab) and tab.count(css("#panel-4.chosen")) == 1
  expect read_meter(tab) == ["0", "$120"]

  before = read_board(tab)
  tab.click(css("#panel-2 .name"))
  expect read_board(tab) == before and is_probing(tab)

  each(click_socket(tab, 4, 1), tab.press("enter"))
  expect read_panels(tab) == "... RAY ... V.." and read_meter(tab) == ["1", "$110"]
}

test "a click anywhere outside a panel's sockets goes to the start of its word, and does no more" {
  set_time_limit(3m)

  tab = open_office()
  if each(true, false) { cut_power(tab) }
  trace_socket(tab, 3, 1)

  // Panel 1 is full and dark, panel 2 lights if the power is on, and panel 3 is partly filled.
  enter_words(tab, "phew deep")
  press_socket(tab, 3, 2)
  type_word(tab, "e")
  has_probe = each(true, false)
  if has_probe { tab.press("/") }
  (letters, meter) = (read_panels(tab), read_meter(tab))
  for number in 1..=4 {
    panel = css("#panel-{number}")
    for (x, y) in points_outside_sockets(tab, number) {
      // The cursor starts partway through a word, in this panel or another.
      for key in ["down", "right"] { tab.press(key) }
      before = read_board(tab)
      tab.point_at(panel, x, y)
      tab.pointer_down()
      tab.pointer_up()
      expect read_panels(tab) == letters and read_meter(tab) == meter
      expect is_probing(tab) == has_probe
      expect tab.is_focused(css(".cursor"))
      if is_lit(tab, number) {
        expect read_board(tab) == before
      } else {
        start = if number == 3 { 2 } else { 1 }
        expect tab.count(css(".chosen #socket-{number}-{start}.cursor")) == 1
      }
    }
  }
}

// These are along the panel's header, down its sides, along its foot, and between two sockets.
fn points_outside_sockets(tab: BrowserTab, number: Int) -> List<(F64, F64)> {
  wait(1s)
  panel = tab.bounding_box(css("#panel-{number}"))
  shares = [
    (0.1, 0.15), (0.2, 0.15), (0.6, 0.15), (0.9, 0.15), (0.025, 0.6), (0.5, 0.6), (0.975, 0.6),
    (0.3, 0.92),
  ]
  shares.map(((across, down)) => (panel.width * across, panel.height * down))
}

test "a press on a socket that slips off it leaves the cursor on that socket" {
  tab = open_office()
  tab.hover(css("#socket-2-3"))
  tab.pointer_down()
  tab.point_at(css("#panel-2"), 40.0, 10.0)
  tab.pointer_up()
  expect tab.count(css("#socket-2-3.cursor")) == 1
}
