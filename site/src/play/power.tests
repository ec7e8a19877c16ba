// Cutting the power, winning without it, restoring it, and what each of those pays.
import test_tabs { css, open_blank_tab, open_tab, wait }
import ../page_helpers {
  advice_line, cut_power, enter_words, is_probing, is_unpowered, lit_panels, open_office,
  open_unpowered, read_board, read_meter, read_panel, read_panels, restore_power, trace_socket,
  type_word,
}

with test_tabs

test "cutting the power keeps the traces and the pencilled letters, and typing goes on" {
  tab = open_office()
  trace_socket(tab, 3, 1)
  enter_words(tab, "phew de")
  expect not is_unpowered(tab)
  cut_power(tab)
  expect is_unpowered(tab) and tab.is_focused("Panel 2, letter 3: blank")
  type_word(tab, "e")
  expect read_panels(tab) == "PHEW DEE. F... ...." and not tab.is_visible("Cut the power")
}

test "the power can't be cut once a panel has lit" {
  tab = open_office()
  expect tab.is_visible("Cut the power")
  type_word(tab, "chew")
  expect not tab.is_visible("Cut the power") and not tab.is_visible("Restore the power")
}

test "a right word stays dark and chosen, and the next letter begins a new one" {
  tab = open_unpowered("office-1")
  type_word(tab, "chew")
  expect lit_panels(tab) == [] and tab.count(css(".combed")) == 0
  expect tab.count(css("#panel-1.chosen")) == 1 and tab.count(css(".cursor")) == 0
  type_word(tab, "p")
  expect read_panels(tab) == "P... .... .... ...."
}

test "a whole answer lights and combs every panel, whether a letter or a trace completes it" {
  tab = open_unpowered("office-1")
  enter_words(tab, "chew deep fern wil")
  expect lit_panels(tab) == []
  each(type_word(tab, "d"), trace_socket(tab, 4, 4))
  expect lit_panels(tab) == [1, 2, 3, 4] and tab.count(css(".combed")) == 16
  expect not is_unpowered(tab) and not tab.is_visible("Restore the power")
}

test "a panel that's fully traced stays dark" {
  tab = open_unpowered("office-1")
  for letter in 1..=4 { trace_socket(tab, 1, letter) }
  expect tab.texts(css(".advice small")) == ["Every cable to panel 1 has been traced."]
  type_word(tab, "phew")
  expect read_panels(tab) == "CHEW .... .... ...." and lit_panels(tab) == []
  tab.reload()
  expect read_panel(tab, 1) == "CHEW" and lit_panels(tab) == []
  enter_words(tab, "- deep fern wild")
  expect lit_panels(tab) == [1, 2, 3, 4] and tab.count(css(".earned")) == 1
}

test "restoring the power asks first, and then judges the panels from 1 to 4" {
  tab = open_unpowered("closet-1")
  enter_words(tab, "bad fly - dab")
  before = read_board(tab)
  tab.press_in("Restore the power", "enter")
  each(tab.press_in("Keep it off", "enter"), tab.press("escape"))
  expect is_unpowered(tab) and read_board(tab) == before and lit_panels(tab) == []
  restore_power(tab)
  expect not is_unpowered(tab) and lit_panels(tab) == [1, 2] and read_panel(tab, 4) == "DAB"
  expect read_meter(tab) == ["0", "$120"]
}

test "cutting or restoring the power puts the probe down, and declining to restore it doesn't" {
  tab = open_tab("/?job=closet-20")
  type_word(tab, "su/")
  expect is_probing(tab)
  cut_power(tab)
  expect not is_probing(tab) and read_meter(tab) == ["0", "$170"]

  tab.press("/")
  tab.click("Restore the power")
  tab.press("escape")
  expect tab.count(css("dialog")) == 0 and is_probing(tab) and is_unpowered(tab)

  restore_power(tab)
  expect not is_probing(tab)
  tab.click("M of ARM")
  expect read_panel(tab, 1) == "SUM" and lit_panels(tab) == [1] and read_meter(tab) == ["0", "$120"]
}

test "the power can't be cut again once it's been restored" {
  tab = open_unpowered("office-1")
  restore_power(tab)
  expect not tab.is_visible("Cut the power") and tab.is_focused("Panel 1, letter 1: blank")
  tab.reload()
  expect not tab.is_visible("Cut the power") and not is_unpowered(tab)
  type_word(tab, "chew")
  expect lit_panels(tab) == [1]
}

test "a double click cuts the power, and doesn't go on to ask about restoring it" {
  tab = open_office()
  tab.double_click("Cut the power")
  expect is_unpowered(tab) and tab.count(css("dialog")) == 0
}

test "the power can be cut and restored by touch, on a small phone" {
  set_time_limit(2m)

  tab = open_blank_tab()
  tab.add_touch_screen()
  tab.visit("/?job=exchange-30")
  tab.resize(360, 740)
  wait(100ms)
  for label in ["Cut the power", "Restore the power", "Restore it"] {
    button = tab.bounding_box(label)
    expect button.x >= 0.0
      and button.x + button.width <= 360.0
      and button.y + button.height <= 740.0
    expect not tab.overflows_horizontally(css("html"))
    expect is_unpowered(tab) == (label != "Cut the power")
    tab.tap(label)
    wait(1s)
  }

  expect not is_unpowered(tab) and tab.count(css(".power")) == 0
}

test "a win with the power off adds $50 everywhere, and the next job has its power cut" {
  tab = open_unpowered("office-1")
  expect read_meter(tab) == ["0", "$210"]
  enter_words(tab, "chew deep fern wild")
  if each(false, true) { tab.reload() }
  expect advice_line(tab) == "Untangled with the power off and no traces. You earned $210."
  expect read_meter(tab) == ["0", "$210"] and tab.count(css(".earned")) == 3
  tab.click("Office 1")
  expect tab.texts(css(".tally")) == ["Words of 4 letters. 1 of 40 done, and $210 earned."]
  expect tab.has_text("Office 1, 3 stars, won with the power off", "power off")
  tab.click("Close")
  tab.click("Next job")
  expect tab.address() == "/?job=office-2"
    and is_unpowered(tab)
    and read_meter(tab) == ["0", "$210"]
}

test "the bonus is the same in every room" {
  tab = open_unpowered("closet-1")
  enter_words(tab, "bad fly rub day")
  expect advice_line(tab).ends_with("You earned $170.")
}

test "traces cost as usual with the power off, and a challenge says how the job was won" {
  tab = open_unpowered("office-1")
  for letter in 1..=4 { trace_socket(tab, 1, letter) }
  expect read_meter(tab) == ["4", "$170"]
  enter_words(tab, "- deep fern wild")
  expect advice_line(tab) == "Untangled with the power off and 4 traces. You earned $170."
  tab.click("Challenge a friend")
  wait(1s)
  expect (tab.copied() else "").starts_with(
    "I untangled Office 1 in the Tangled Patch Room with the power off and 4 traces. Your turn: "
  )
}

test "a job whose power was restored is an ordinary one, and so is the next" {
  tab = open_unpowered("office-1")
  enter_words(tab, "chew deep fern")
  restore_power(tab)
  type_word(tab, "wild")
  expect advice_line(tab) == "Untangled with no traces. You earned $160."
  tab.click("Next job")
  expect tab.is_visible("Cut the power") and read_meter(tab) == ["0", "$160"]
  tab.click("Office 2")
  expect tab.is_visible("Office 1, 3 stars") and tab.count(css(".power-off")) == 0
  expect tab.texts(css(".tally")) == ["Words of 4 letters. 1 of 40 done, and $160 earned."]
}

test "the next job keeps its power if a panel has lit there, or the power has been restored" {
  tab = open_unpowered("office-2")
  restore_power(tab)
  if each(false, true) {
    tab.store(:local, "logbook", `{"moves":{"office-2":[{"plug":[0,"SLID"]}]}}`)
  }

  tab.visit("/?job=office-1")
  cut_power(tab)
  enter_words(tab, "chew deep fern wild")
  tab.click("Next job")
  expect tab.address() == "/?job=office-2" and not is_unpowered(tab)
  expect read_meter(tab) == ["0", "$160"]
}

test "a job that's picked from the board keeps its power" {
  tab = open_unpowered("office-1")
  enter_words(tab, "chew deep fern wild")
  tab.click("Office 1")
  tab.click("Office 2")
  expect tab.is_visible("Cut the power") and not is_unpowered(tab)
}
