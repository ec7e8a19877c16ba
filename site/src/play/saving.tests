// What outlasts a reload, what two tabs share, and saves from earlier releases.
import test_tabs { css, open_tab, wait }
import ../page_helpers {
  advice_line, cut_power, is_unpowered, lit_panels, open_office, open_saved, read_meter, read_panel,
  read_panels, shows_notice, trace_end, type_word,
}

with test_tabs

test "a reload keeps the lit panels, and doesn't refund a trace" {
  tab = open_office()
  type_word(tab, "chew")
  trace_end(tab, "F of CHEF")
  tab.reload()
  expect read_panel(tab, 1) == "CHEW" and read_panel(tab, 3) == "F..."
  expect read_meter(tab) == ["1", "$150"] and tab.count(css("#panel-2.chosen")) == 1
}

// A trace and the word that it completes are saved one after the other, so one can be lost.
test "a panel whose cables are all traced lights when its job opens" {
  traces = [0, 1, 2, 3].map(place => `{"trace":{"right":{"panel":0,"place":` + "{place}}}}")
  tab = open_tab("/?job=office-2")
  tab.store(:local, "logbook", `{"moves":{"office-1":[` + traces.join(",") + "]}}")
  if each(true, false) {
    tab.visit("/?job=office-1")
  } else {
    tab.click("Office 2")
    tab.click("Office 1, begun")
  }

  expect advice_line(tab) == "Panel 2 needs 2 letters from WELD and 2 from WEEP."
  expect tab.count(css("#panel-1.lit")) == 1 and read_meter(tab) == ["4", "$120"]
}

test "the page opens at the job in its link, or else the last one played, or else the first" {
  tab = open_tab(each("/", "/?job=attic-99"))
  expect tab.texts(css(".letter")).join("") == "BUDBAYFRYLAD"
  tab.visit("/?job=office-1")
  type_word(tab, "chew")
  tab.visit("/")
  expect read_panel(tab, 1) == "CHEW"
}

test "a link may pad a job's number, and its moves are saved under the usual name" {
  tab = open_tab("/?job=closet-02")
  type_word(tab, "bat")
  expect tab.is_visible("Closet 2") and lit_panels(tab) == [1]
  expect tab.stored(:local, "logbook")
    == `{"moves":{"closet-2":[{"plug":[0,"BAT"]}]},"last_job":"closet-2"}`
  tab.visit("/")
  expect read_panel(tab, 1) == "BAT" and lit_panels(tab) == [1] and not shows_notice(tab)
}

test "a job that was only opened is the one that the page comes back to" {
  tab = open_office()
  tab.click("Office 1")
  tab.click("Office 2")
  tab.visit("/")
  expect tab.texts(css(".letter")).join("") == "SOLDBIRDFULLCLIP"
}

test "two tabs play the same game" {
  (first, second) = (open_office(), open_office())
  type_word(second, "ch")
  type_word(first, "chew")
  wait(1s)
  type_word(second, "deep")
  trace_end(second, "F of CHEF")
  wait(1s)
  for tab in [first, second] {
    expect read_panel(tab, 2) == "DEEP" and read_panel(tab, 3) == "F..."
    expect read_meter(tab) == ["1", "$150"] and tab.count(css("#panel-3.chosen")) == 1
  }
}

test "a tab that hasn't heard of another's trace doesn't pay for it again" {
  tab = open_office()
  other = open_tab("/?job=office-1", browser: "other")
  trace_end(other, "F of CHEF")
  tab.store(:local, "logbook", other.stored(:local, "logbook"), is_heard: false)
  trace_end(tab, "Panel 3, letter 1: blank")
  expect read_meter(tab) == ["1", "$150"] and read_panel(tab, 3) == "F..."
}

test "the game can be played when nothing can be saved" {
  tab = open_office()
  tab.set_storage_full(true)
  type_word(tab, "chewdeep")
  trace_end(tab, "F of CHEF")
  expect tab.count(css(".lit")) == 2 and read_meter(tab) == ["1", "$150"]
}

// Closet 1 has eight answers, and its third panel could as well be BUR, and its fourth DAB.
test "a game that an earlier release saved shows the same words and cables" {
  moves = `{"plug":[0,"DAY"]},{"trace":{"left":7}},{"trace":{"right":{"panel":3,"place":0}}}`
  tab = open_saved(`{"last_job":"closet-1","moves":{"closet-1":[` + moves + "]}}")
  expect [1, 2, 3, 4].map(number => read_panel(tab, number)) == ["DAY", "...", "R..", "B.."]
  expect tab.is_visible("B of BAY, goes to panel 4") and tab.is_visible("A of LAD, goes to panel 1")
  expect read_meter(tab) == ["2", "$100"]
}

test "a game that an earlier release saved has its power on, and may have it cut" {
  tab = open_saved(
    `{"moves":{"closet-1":[{"plug":[0,"DAY"]}],"office-1":[{"trace":{"right":{"panel":0,"place":0}}}]},"last_job":"office-1"}`
  )
  expect not shows_notice(tab) and not is_unpowered(tab)
  expect read_panel(tab, 1) == "C..." and read_meter(tab) == ["1", "$150"]
  cut_power(tab)
  expect read_panel(tab, 1) == "C..." and read_meter(tab) == ["1", "$200"]
  tab.visit("/?job=closet-1")
  expect read_panel(tab, 1) == "DAY" and lit_panels(tab) == [1]
  expect not tab.is_visible("Cut the power")
}

// The first two moves leave FAME BALE. With LAMA in the list they also leave BEEF LAMA, which is
// just as familiar, and would take the B of BEAM to another panel.
test "a game that was saved before the words were added shows what it did" {
  begun = `{"last_job":"office-7","moves":{"office-7":[{"trace":{"left":6}},{"plug":[3,"TREE"]},{"trace":{"left":0}}`
  tab = open_saved(begun + "]}}")
  expect read_panels(tab) == ".... BA.. .... TREE" and read_meter(tab) == ["2", "$140"]

  done = open_saved(begun + `,{"plug":[0,"FAME"]},{"plug":[1,"BALE"]},{"plug":[2,"YOGA"]}]}}`)
  expect read_panels(done) == "FAME BALE YOGA TREE" and lit_panels(done) == [1, 2, 3, 4]
  expect advice_line(done) == "Untangled with 2 traces. You earned $140."
}

test "saved letters that have become an answer win as the job opens" {
  tab = open_saved(
    `{"moves":{"closet-20":["cut_power"]},"last_job":"closet-20","pencilled":{"closet-20":"SUMARKSAYVET"}}`
  )
  expect advice_line(tab) == "Untangled with the power off and no traces. You earned $170."
}
