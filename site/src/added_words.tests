// The words that joined the list after the jobs were dealt, and after games had been saved.
import test_tabs { BrowserTab, open_blank_tab }
import ./page_helpers { advice_line, lit_panels, read_meter, read_panels }

with test_tabs

fn open_saved(saved: Str) -> BrowserTab {
  tab = open_blank_tab()
  tab.store(:local, "logbook", saved)
  tab.visit("/")
  tab
}

// The first two moves leave FAME BALE. With LAMA in the list they also leave BEEF LAMA, which is
// just as familiar, and would take the B of BEAM to another panel.
test "a game that was saved before the words were added shows what it did" {
  begun = `{"last_job":"office-7","moves":{"office-7":[{"trace":{"left":6}},{"plug":[3,"TREE"]},{"trace":{"left":0}}`
  tab = open_saved(begun + "]}}")
  expect read_panels(tab) == ".... BA.. .... TREE" and read_meter(tab) == ["2", "$140"]

  done = open_saved(begun + `,{"plug":[0,"FAME"]},{"plug":[1,"BALE"]},{"plug":[2,"YOGA"]}]}}`)
  expect read_panels(done) == "FAME BALE YOGA TREE" and lit_panels(done) == [1, 2, 3, 4]
  expect advice_line(done) == "Untangled with 2 traces. You earned $140."
}
