// With the power off, a job's pencilled letters are saved.
import test_tabs { BrowserTab, css, open_tab, wait }
import ../page_helpers {
  advice_line, cut_power, enter_words, is_unpowered, lit_panels, open_office, open_unpowered,
  read_meter, read_panels, restore_power, trace_socket, type_word,
}

with test_tabs

test "the power and the letters outlast a reload and a visit to another job" {
  tab = open_unpowered("office-1")
  enter_words(tab, "chew de")
  tab.reload()
  expect read_panels(tab) == "CHEW DE.. .... ...."
  tab.click("Office 1")
  tab.click("Closet")
  tab.click("Closet 1")
  expect not is_unpowered(tab) and read_panels(tab) == "... ... ... ..."
  tab.click("Closet 1")
  tab.click("Office")
  tab.click("Office 1, begun")
  expect is_unpowered(tab) and read_panels(tab) == "CHEW DE.. .... ...." and lit_panels(tab) == []
}

test "letters from before the cut are saved, and so is erasing them" {
  tab = open_office()
  enter_words(tab, "phew de")
  cut_power(tab)
  (key, left) = each(("down", "DE.."), ("backspace", "D..."), ("escape", "...."))
  tab.press(key)
  tab.reload()
  expect read_panels(tab) == "PHEW {left} .... ...."
}

test "once the power is restored, the letters stay until a reload" {
  tab = open_unpowered("office-1")
  enter_words(tab, "chew de")
  restore_power(tab)
  expect read_panels(tab) == "CHEW DE.. .... ...."
  tab.reload()
  expect read_panels(tab) == "CHEW .... .... ...."
}

test "the next job keeps the letters that it had with the power off" {
  tab = open_unpowered("office-2")
  type_word(tab, "sl")
  tab.visit("/?job=office-1")
  cut_power(tab)
  enter_words(tab, "chew deep fern wild")
  tab.click("Next job")
  expect is_unpowered(tab) and read_panels(tab) == "SL.. .... .... ...."
}

test "two tabs share their letters, and are paid once" {
  (first, second) = (open_office(), open_office())
  cut_power(first)
  enter_words(first, "chew deep")
  wait(1s)
  expect is_unpowered(second) and read_panels(second) == "CHEW DEEP .... ...."
  enter_words(second, "- - fern wild")
  wait(1s)
  for tab in [first, second] { expect advice_line(tab).ends_with("You earned $210.") }
  expect (first.stored(:local, "logbook") else "").split_text("plug_all").list().size == 2
}

// Plays in another browser from this tab's logbook, and saves the result without telling this tab.
fn play_unheard(tab: BrowserTab, play: fn(BrowserTab)) {
  other = open_tab("/?job=office-1", browser: "other")
  other.store(:local, "logbook", tab.stored(:local, "logbook"))
  play(other)
  tab.store(:local, "logbook", other.stored(:local, "logbook"), is_heard: false)
}

test "if two tabs differ on the letters, the last to save them wins" {
  tab = open_unpowered("office-1")
  type_word(tab, "ch")
  play_unheard(tab, other => enter_words(other, "- deep"))

  // A trace doesn't save any letters.
  (keys, expected) = each(("e", "CHE. .... .... ...."), ("up / enter", "CH.. DEEP .... W..."))
  for key in keys.words() { tab.press(key) }
  expect read_panels(tab) == expected
  tab.reload()
  expect read_panels(tab) == expected
}

test "keys that change no letter don't save over another tab's letters" {
  tab = open_unpowered("office-1")
  type_word(tab, "ch")
  play_unheard(tab, other => enter_words(other, "- deep"))
  for key in ["down", "/", "escape", "escape", "backspace"] { tab.press(key) }
  tab.reload()
  expect read_panels(tab) == "CH.. DEEP .... ...."
}

test "a tab that hasn't heard of a cut lights nothing, and takes up the saved letters" {
  tab = open_office()
  play_unheard(tab, other => {
    cut_power(other)
    enter_words(other, "- de")
  })

  type_word(tab, "chew")
  expect is_unpowered(tab) and lit_panels(tab) == [] and read_panels(tab) == ".... DE.. .... ...."
}

test "a tab that hasn't heard of a trace keeps its letters when it cuts the power" {
  tab = open_office()
  type_word(tab, "ch")
  play_unheard(tab, other => trace_socket(other, 3, 1))
  cut_power(tab)
  expect read_panels(tab) == "CH.. .... F... ...." and read_meter(tab) == ["1", "$200"]
}

test "a tab that hasn't heard of a lit panel can't cut the power" {
  tab = open_office()
  play_unheard(tab, other => type_word(other, "chew"))
  cut_power(tab)
  expect not is_unpowered(tab) and read_meter(tab) == ["0", "$160"]
  expect lit_panels(tab) == [1] and tab.count(css("#panel-2.chosen")) == 1
}

test "a tab that hasn't heard that the power is back wins no bonus" {
  tab = open_unpowered("office-1")
  enter_words(tab, "chew deep fern wil")
  play_unheard(tab, other => restore_power(other))
  type_word(tab, "d")
  expect advice_line(tab) == "Untangled with no traces. You earned $160."
}

test "a job that another tab wins while this one asks to restore the power keeps its bonus" {
  tab = open_unpowered("office-1")
  tab.press_in("Restore the power", "enter")
  play_unheard(tab, other => enter_words(other, "chew deep fern wild"))
  tab.press_in("Restore it", "enter")
  expect advice_line(tab).ends_with("You earned $210.")
}

test "a job can be won with the power off when nothing can be saved" {
  tab = open_office()
  tab.set_storage_full(true)
  cut_power(tab)
  enter_words(tab, "chew deep")
  trace_socket(tab, 3, 1)
  enter_words(tab, "- - fern wild")
  expect advice_line(tab).ends_with("You earned $200.")
}
