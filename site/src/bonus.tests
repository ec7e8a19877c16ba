// The pay for a job that's won with the power off, and the job that follows it.
import test_tabs { css, wait }
import ./page_helpers {
  advice_line, cut_power, enter_words, is_unpowered, lit_panels, open_saved, open_unpowered,
  read_meter, read_panel, restore_power, shows_notice, trace_socket, type_word,
}

with test_tabs

test "a win with the power off adds $50 everywhere, and the next job has its power cut" {
  tab = open_unpowered("office-1")
  expect read_meter(tab) == ["0", "$210"]
  enter_words(tab, "chew deep fern wild")
  if each(false, true) { tab.reload() }
  expect advice_line(tab) == "Untangled with the power off and no traces. You earned $210."
  expect read_meter(tab) == ["0", "$210"] and tab.count(css(".earned")) == 3
  tab.click("Office 1")
  expect tab.texts(css(".tally")) == ["Words of 4 letters. 1 of 40 done, and $210 earned."]
  expect tab.has_text("Office 1, 3 stars, won with the power off", "power off")
  tab.click("Close")
  tab.click("Next job")
  expect tab.address() == "/?job=office-2"
    and is_unpowered(tab)
    and read_meter(tab) == ["0", "$210"]
}

test "the bonus is the same in every room" {
  tab = open_unpowered("closet-1")
  enter_words(tab, "bad fly rub day")
  expect advice_line(tab).ends_with("You earned $170.")
}

test "traces cost as usual with the power off, and a challenge says how the job was won" {
  tab = open_unpowered("office-1")
  for letter in 1..=4 { trace_socket(tab, 1, letter) }
  expect read_meter(tab) == ["4", "$170"]
  enter_words(tab, "- deep fern wild")
  expect advice_line(tab) == "Untangled with the power off and 4 traces. You earned $170."
  tab.click("Challenge a friend")
  wait(1s)
  expect (tab.copied() else "").starts_with(
    "I untangled Office 1 in the Tangled Patch Room with the power off and 4 traces. Your turn: "
  )
}

test "a job whose power was restored is an ordinary one, and so is the next" {
  tab = open_unpowered("office-1")
  enter_words(tab, "chew deep fern")
  restore_power(tab)
  type_word(tab, "wild")
  expect advice_line(tab) == "Untangled with no traces. You earned $160."
  tab.click("Next job")
  expect tab.is_visible("Cut the power") and read_meter(tab) == ["0", "$160"]
  tab.click("Office 2")
  expect tab.is_visible("Office 1, 3 stars") and tab.count(css(".power-off")) == 0
  expect tab.texts(css(".tally")) == ["Words of 4 letters. 1 of 40 done, and $160 earned."]
}

test "the next job keeps its power if a panel has lit there, or the power has been restored" {
  tab = open_unpowered("office-2")
  restore_power(tab)
  if each(false, true) {
    tab.store(:local, "logbook", `{"moves":{"office-2":[{"plug":[0,"SLID"]}]}}`)
  }

  tab.visit("/?job=office-1")
  cut_power(tab)
  enter_words(tab, "chew deep fern wild")
  tab.click("Next job")
  expect tab.address() == "/?job=office-2" and not is_unpowered(tab)
  expect read_meter(tab) == ["0", "$160"]
}

test "a job that's picked from the board keeps its power" {
  tab = open_unpowered("office-1")
  enter_words(tab, "chew deep fern wild")
  tab.click("Office 1")
  tab.click("Office 2")
  expect tab.is_visible("Cut the power") and not is_unpowered(tab)
}

test "a game that an earlier release saved has its power on, and may have it cut" {
  tab = open_saved(
    `{"moves":{"closet-1":[{"plug":[0,"DAY"]}],"office-1":[{"trace":{"right":{"panel":0,"place":0}}}]},"last_job":"office-1"}`
  )
  expect not shows_notice(tab) and not is_unpowered(tab)
  expect read_panel(tab, 1) == "C..." and read_meter(tab) == ["1", "$150"]
  cut_power(tab)
  expect read_panel(tab, 1) == "C..." and read_meter(tab) == ["1", "$200"]
  tab.visit("/?job=closet-1")
  expect read_panel(tab, 1) == "DAY" and lit_panels(tab) == [1]
  expect not tab.is_visible("Cut the power")
}
