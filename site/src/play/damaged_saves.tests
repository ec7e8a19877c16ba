// What the page does with a save that can't be read whole.
import sim
import test_tabs { css }
import ../page_helpers {
  advice_line, enter_words, is_lit, is_unpowered, lit_panels, open_saved, press_socket, read_meter,
  read_panel, read_panels, shows_notice, trace_letter, type_word,
}

with test_tabs

const damaged_book = `{"moves":{"closet-1":[{"plug":[0,"DAY"]}],"office-1":[{"trace":{"right":{"panel":0,"place":0}}},{"bogus":1},{"plug":[1,"DEEP"]}]},"last_job":"office-1"}`

test "an unreadable move costs only its own job its moves from there on" {
  tab = open_saved(damaged_book)
  expect tab.is_visible("Office 1") and shows_notice(tab)
  expect read_panel(tab, 1) == "C..." and tab.count(css(".lit")) == 0
  expect read_meter(tab) == ["1", "$150"]
  type_word(tab, "chew")
  tab.reload()
  expect read_panel(tab, 1) == "CHEW" and is_lit(tab, 1) and not is_lit(tab, 2)
  expect read_meter(tab) == ["1", "$150"] and not shows_notice(tab)
  expect tab.stored(:local, "logbook.unread") == damaged_book
  tab.visit("/?job=closet-1")
  expect read_panel(tab, 1) == "DAY" and is_lit(tab, 1)
}

test "if nothing can be read, every job starts afresh, and the page says so" {
  saved = each("\{", `{"moves":`, `{"moves":7}`, `{"moves":{"office-1":7}}`, "[]", "")
  tab = open_saved(saved)
  expect tab.is_visible("Closet 1") and shows_notice(tab)
  expect read_panel(tab, 1) == "..." and read_meter(tab) == ["0", "$120"]
  tab.reload()
  expect shows_notice(tab)
  type_word(tab, "day")
  tab.reload()
  expect is_lit(tab, 1) and not shows_notice(tab) and tab.stored(:local, "logbook.unread") == saved
}

test "a logbook that's cut short keeps the moves that are whole" {
  tab = open_saved(damaged_book.cut_text("bogus").0)
  expect shows_notice(tab) and read_panel(tab, 1) == "DAY"
  tab.click("Closet 1")
  tab.click("Closet 2")
  tab.visit("/?job=office-1")
  expect read_panel(tab, 1) == "C..." and read_meter(tab) == ["1", "$150"]
}

test "the notice stays until it's dismissed, even if a move is saved as the page opens" {
  traces = [0, 1, 2].map(place => `{"trace":{"right":{"panel":0,"place":` + "{place}}}}")
  tab = open_saved(`{ "moves" : { "closet-1" : [ ` + traces.join(" , ") + ", 7 ] } }")
  expect is_lit(tab, 1) and shows_notice(tab)
  tab.click("Dismiss")
  expect not shows_notice(tab)
}

test "damage that comes during play leaves the other jobs alone" {
  tab = open_saved(`{"last_job":"office-1"}`)
  type_word(tab, "chew")
  tab.store(:local, "logbook", damaged_book)
  expect is_lit(tab, 1) and shows_notice(tab)
  tab.visit("/?job=closet-1")
  expect read_panel(tab, 1) == "DAY"
}

test "a salvaged game can be played when nothing can be saved" {
  tab = open_saved(damaged_book)
  tab.set_storage_full(true)
  tab.click("Dismiss")
  type_word(tab, "chewdeep")
  expect tab.count(css(".lit")) == 2 and read_meter(tab) == ["1", "$150"] and not shows_notice(tab)
  expect tab.stored(:local, "logbook") == damaged_book
}

// Some jobs' moves, as the page saves them. They're in the job board's order, which salvage
// follows.
const sample_jobs: List<(Text, List<Text>)> = [
  ("closet-1", [`{"plug":[0,"DAY"]}`, `{"trace":{"left":7}}`, `{"plug":[1,"FLY"]}`]),
  ("closet-2", [`"cut_power"`, `{"plug_all":["BAT","WET","HUM","HIT"]}`]),
  ("closet-10", [`{"trace":{"right":{"panel":3,"place":0}}}`, `{"trace":{"left":0}}`]),
  ("office-1", [`{"trace":{"left":7}}`, `{"plug":[0,"CHEW"]}`, `{"plug":[1,"DEEP"]}`]),
  ("office-2", [`"cut_power"`, `{"trace":{"left":0}}`, `"restore_power"`]),
]

const unreadable_moves: List<Text> = [
  // These are JSON, but not moves.
  `{"bogus":1}`,
  `"bogus"`,
  "null",
  "7",
  `{"plug":[4,"DAY"]}`,
  `{"plug":[0]}`,
  `{"trace":{"left":1.5}}`,
  `{"a":1,"a":2}`,
  `{"office-1":[{"trace":{"left":1}}],"last_job":"office-2"}`,
  // These have a word that isn't in the list.
  `{"plug":[0,"DxY"]}`,
  `{"plug":[0,"DYA"]}`,
  `{"plug_all":["BAT","WET","HUM",""]}`,
  // These aren't even JSON.
  `{"plug":[0,DAY]}`,
  `{"plug":[0,"DAY]}`,
  `{"trace":{"left":1x}}`,
  `{"trace":{"le`,
  `"cut_pow`,
  "é",
  "]}",
]

fn book_text(jobs: [(Text, List<Text>)]) -> Text {
  members = jobs
    .filter(((_, moves)) => not moves.is_empty())
    .map(((id, moves)) => "\"{id}\":[{moves.join(",")}]")
  `{"moves":{` + members.join(",") + `},"last_job":"office-3"}`
}

type Arrival = before_opening | heard | unheard

test "whichever move is unreadable, the next save has all but that job's moves from there on" (
  arrival: Arrival,
) {
  set_time_limit(3m)

  var damaged = copy sample_jobs, kept = copy sample_jobs
  job = Sim.below(sample_jobs.size)
  at = Sim.below(sample_jobs[job].1.size + 1)
  damaged[job].1.insert(at, sim.one_of(unreadable_moves))
  kept[job].1.truncate(at)

  tab = open_saved(if arrival == :before_opening { book_text(damaged) } else { book_text([]) })
  tab.store(:local, "logbook", book_text(damaged), is_heard: arrival == :heard)
  was_told = shows_notice(tab)
  trace_letter(tab, 0)
  kept.push(("office-3", [`{"trace":{"left":0}}`]))
  expect tab.stored(:local, "logbook") == book_text(kept)
  expect tab.stored(:local, "logbook.unread") == book_text(damaged)
  expect was_told == (arrival != :unheard) and shows_notice(tab)
}

const unpowered_book = `{"moves":{"office-1":["cut_power"],"office-2":["cut_power"]},"last_job":"office-1","pencilled":{"office-2":"SL..............","office-1":"CHEWDE.........."}}`

test "damage elsewhere leaves a job its power off and its letters" {
  (whole, damaged) = each(
    (`"SL.............."`, "7"),
    (`"SL.............."`, `"SL`),
    (`"office-2":["cut_power"]`, `"office-2":[cut]`),
  )
  tab = open_saved(unpowered_book.replace(whole, damaged))
  expect shows_notice(tab) and read_meter(tab) == ["0", "$210"]
  expect read_panel(tab, 1) == "CHEW" and read_panel(tab, 2) == "DE.." and not is_lit(tab, 1)
}

test "a saved letter that couldn't have been typed is a blank" {
  tab = open_saved(unpowered_book.replace("CHEWDE..........", each("Cé7DE", "C<.wDE..........XYZ")))
  expect read_panel(tab, 1) == "C..." and read_panel(tab, 2) == "DE.." and shows_notice(tab)
}

test "new damage brings the notice back, and each damaged text is kept aside at the next save" {
  first =
    `{"moves":{"closet-20":["cut_power"]},"last_job":"closet-20","pencilled":{"closet-20":"SuMRA"}}`
  tab = open_saved(first)
  expect read_panels(tab) == "S.M RA. ... ..." and shows_notice(tab)
  tab.click("Dismiss")
  enter_words(tab, "- ray")
  expect (tab.stored(:local, "logbook") else "").contains(`{"closet-20":"S.MRAY......"}`)
  expect tab.stored(:local, "logbook.unread") == first and not shows_notice(tab)

  second = `{"moves":{"closet-20":["cut_power",7]},"last_job":"closet-20","pencilled":{"closet-20":"SUM........."}}`
  tab.store(:local, "logbook", second)
  expect read_panels(tab) == "SUM ... ... ..." and shows_notice(tab)
  press_socket(tab, 3, 1)
  expect tab.stored(:local, "logbook.unread") == first
  type_word(tab, "a")
  expect tab.stored(:local, "logbook.unread") == second
}

const won_book = `{"moves":{"closet-1":[{"plug":[0,"DAY"]}],"closet-20":[{"plug":[0,"SUM"]},{"plug":[1,"RAY"]},{"plug":[2,"ASK"]},{"plug":[3,"VET"]}]},"last_job":"closet-20"}`

test "an undamaged save opens with no notice" {
  tab = open_saved(won_book)
  expect advice_line(tab).ends_with("You earned $120.") and not shows_notice(tab)
  tab.visit("/?job=closet-1")
  expect read_panel(tab, 1) == "DAY" and is_lit(tab, 1) and not shows_notice(tab)
}

test "an unknown field, job or word is damage, and the rest of the save is kept" {
  (whole, damaged, closet_20, lit, closet_1) = each(
    (`"moves"`, `"mxves"`, "... ... ... ...", 0, "..."),
    (`"closet-20":`, `"clxset-20":`, "... ... ... ...", 0, "DAY"),
    (`"ASK"`, `"AxK"`, "SUM RAY ... ...", 2, "DAY"),
  )
  saved = won_book.replace(whole, damaged)
  tab = open_saved(saved)
  expect shows_notice(tab) and tab.is_visible("Closet 20")
  expect read_panels(tab) == closet_20 and lit_panels(tab).size == lit
  type_word(tab, "/")
  tab.press("enter")
  expect tab.stored(:local, "logbook.unread") == saved
  tab.reload()
  expect not shows_notice(tab) and read_meter(tab) == ["1", "$110"]
  tab.visit("/?job=closet-1")
  expect read_panel(tab, 1) == closet_1
}

test "letters under an unknown name are lost, and the power stays off once that's dismissed" {
  saved = `{"moves":{"closet-20":["cut_power"]},"last_job":"closet-20","pxncilled":{"closet-20":"SUM........."}}`
  tab = open_saved(saved)
  expect shows_notice(tab) and is_unpowered(tab)
  expect read_panels(tab) == "... ... ... ..." and read_meter(tab) == ["0", "$170"]
  tab.click("Dismiss")
  expect not shows_notice(tab) and is_unpowered(tab)

  mended = open_saved(saved.replace("pxncilled", "pencilled"))
  expect read_panel(mended, 1) == "SUM" and not shows_notice(mended)
}
