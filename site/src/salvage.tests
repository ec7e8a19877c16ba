import test_tabs { BrowserTab, css, open_blank_tab }
import ./page_helpers { is_lit, read_meter, read_panel, type_word }

with test_tabs

const damaged_book = `{"moves":{"closet-1":[{"plug":[0,"DAY"]}],"office-1":[{"trace":{"right":{"panel":0,"place":0}}},{"bogus":1},{"plug":[1,"DEEP"]}]},"last_job":"office-1"}`

fn open_with(saved: Str) -> BrowserTab {
  tab = open_blank_tab()
  tab.store(:local, "logbook", saved)
  tab.visit("/")
  tab
}

fn shows_notice(tab: BrowserTab) -> Bool { tab.is_visible("Some saved progress couldn’t be read.") }

test "an unreadable move costs only its own job its moves from there on" {
  tab = open_with(damaged_book)
  expect tab.is_visible("Office 1") and shows_notice(tab)
  expect read_panel(tab, 1) == "C..." and tab.count(css(".lit")) == 0
  expect read_meter(tab) == ["1", "$150"]
  type_word(tab, "chew")
  tab.reload()
  expect read_panel(tab, 1) == "CHEW" and is_lit(tab, 1) and not is_lit(tab, 2)
  expect read_meter(tab) == ["1", "$150"] and not shows_notice(tab)
  expect tab.stored(:local, "logbook.unread") == damaged_book
  tab.visit("/?job=closet-1")
  expect read_panel(tab, 1) == "DAY" and is_lit(tab, 1)
}

test "if nothing can be read, every job starts afresh, and the page says so" {
  saved = each(`{"moves":`, `{"moves":7}`, "[]", "")
  tab = open_with(saved)
  expect tab.is_visible("Closet 1") and shows_notice(tab)
  expect read_panel(tab, 1) == "..." and read_meter(tab) == ["0", "$120"]
  tab.reload()
  expect shows_notice(tab)
  type_word(tab, "day")
  tab.reload()
  expect is_lit(tab, 1) and not shows_notice(tab) and tab.stored(:local, "logbook.unread") == saved
}
