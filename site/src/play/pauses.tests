// What a player does between one letter and the next, without meaning to change anything.
import sim
import test_tabs { BrowserTab, css, open_tab }
import ../jobs { Job }
import ../keys
import ../page_helpers { is_lit, read_board, read_meter, read_panel, return_to_window, type_word }

with test_tabs

test "after a wrong guess and Enter, Space or a look at another window, a new word begins" {
  tab = open_tab("/?job=closet-1")
  type_word(tab, "bay")
  each(tab.press("enter"), tab.press("space"), return_to_window(tab))
  type_word(tab, "day")
  expect read_panel(tab, 1) == "DAY" and is_lit(tab, 1) and read_panel(tab, 2) == "..."
}

test "a word can be entered after the probe was picked up and put down at the end of a guess" {
  tab = open_tab("/?job=closet-1")
  type_word(tab, "bay/")
  expect read_panel(tab, 1) == "BAY" and tab.is_focused("Panel 1, letter 1: B")
  type_word(tab, each("/day", "day"))
  expect read_panel(tab, 1) == "DAY" and is_lit(tab, 1) and read_meter(tab) == ["0", "$120"]
}

type Step = letter | fill_panel | command | trace
type Steps = List<Step> where it.size <= 6

type Pause = enter | space | other_window | help | job_board | job_board_and_tile

test "wherever the keys have led, a pause leaves the letters and the cursor as they were" (
  job: Job,
  steps: Steps,
  pause: Pause,
) {
  set_time_limit(3m)

  tab = open_tab("/?job={job.id()}")
  for step in steps {
    match step {
      :letter => tab.press(sim.one_of(tab.texts(css(".chosen .socket.known")) + ["Q"]))
      :fill_panel => while tab.count(css(".cursor")) == 1 { tab.press("z") }
      :command => tab.press(sim.one_of(keys.commands.filter(it => it.id != :probe)).keys)
      :trace => trace_at_cursor(tab)
    }
  }

  before = read_board(tab)
  match pause {
    :enter => tab.press("enter")
    :space => tab.press("space")
    :other_window => return_to_window(tab)
    :help => look_at_dialog(tab, "How to play")
    :job_board => look_at_dialog(tab, job.title())
    :job_board_and_tile => {
      tab.press_in(job.title(), "enter")
      tab.press_in(css(".job[aria-current=true]"), "enter")
    }
  }

  expect tab.count(css("dialog")) == 0 and read_board(tab) == before
}

fn look_at_dialog(tab: BrowserTab, button: Str) {
  tab.press_in(button, "enter")
  expect tab.count(css("dialog")) == 1
  if Sim.below(2) == 0 { tab.press("escape") } else { tab.press_in("Close", "enter") }
}

// As the help says, Enter picks a cable once the probe is in hand.
fn trace_at_cursor(tab: BrowserTab) {
  count = read_meter(tab)[0].to_int() else panic("the meter shows no count")
  for key in ["/", "enter"] { tab.press(key) }
  expect read_meter(tab)[0] == "{count + 1}"
}
