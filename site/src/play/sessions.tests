// The brief's rules, tried on whole sessions of keys, taps, traces, reloads and two tabs. They're
// judged by what the page shows, against a plain list of the job's answers.
import sim
import test_tabs { BrowserTab, css, open_tab }
import ../jobs { Job }
import ../page_helpers {
  advice_line, is_lit, is_probing, press_letter, press_socket, read_meter, shows_notice,
  trace_letter, trace_socket,
}
import ../solver
import ../tangle { Tangle, Wiring }
import ../words

with test_tabs

// One thing that the board shows for certain. Panels and places count from 0.
type Fact =
  | goes_to(cable: Int, panel: Int)
  | arrives(panel: Int, place: Int, char: u8, from: Int)
  | lit(panel: Int, word: Text)

fn read_facts(tab: BrowserTab, size: Int) -> List<Fact> {
  var facts = List<Fact>()
  for cable, text in tab.texts(css(".letter")) {
    if text[1..].trim().to_int() is some(number) { facts.push(:goes_to(cable, number - 1)) }
  }

  letters = tab.texts(css(".socket"))
  for panel in 0..4 {
    if not facts.any(fact => fact is :goes_to(_, to) and to == panel) { continue }
    for place in 0..size {
      class = tab.attribute(css("#socket-{panel + 1}-{place + 1}"), "class") else ""
      if not class.contains("known") { continue }
      from = [0, 1, 2, 3].first_where(from => class.contains("from-{from}")) else -1
      facts.push(:arrives(panel, place, letters[panel * size + place][0], from))
    }

    if is_lit(tab, panel + 1) {
      facts.push(:lit(panel, letters[panel * size..(panel + 1) * size].join("")))
    }
  }

  facts
}

fn is_true_of(fact: Fact, tangle: Tangle, answer: Wiring) -> Bool {
  match fact {
    :goes_to(cable, panel) => answer[panel].cables.has(cable)
    :arrives(panel, place, char, from) => answer[panel].word[place] == char
      and tangle.letters[answer[panel].cables[place]].panel == from
    :lit(panel, word) => answer[panel].word == word
  }
}

type Session {
  job: Job,
  tabs: List<BrowserTab>,
  // What each tab showed when it was last read.
  seen: List<List<Fact>> = [[], []],
  // The answers that agree with all that either tab has ever shown.
  answers: List<Wiring>,
  trace_count: Int = 0,
}

// No tab takes back what it showed, and one answer agrees with all of it.
fn Session.look(edit self, at: Int) {
  facts = read_facts(@tabs[at], @job.room.word_size)
  expect @seen[at].filter(fact => not facts.has(fact)) == []
  tangle = @job.tangle()
  @answers.retain(answer => facts.all(fact => is_true_of(fact, tangle, answer)))
  expect not @answers.is_empty()
  @seen[at] = facts
}

// Simulated tabs of one browser hear each other at once. So these are in two, and what one saves
// is copied to the other, which may then go on playing without having heard of it.
fn Session.share(self, from: Int, is_heard: Bool) {
  (source, other) = (@tabs[from], @tabs[1 - from])

  // A browser says nothing of a save that changes nothing.
  other.store(:local, "logbook", none, is_heard: false)
  other.store(:local, "logbook", source.stored(:local, "logbook"), is_heard: is_heard)
  source.store(:local, "logbook", other.stored(:local, "logbook"), is_heard: false)
}

fn Session.end_turn(edit self, at: Int) {
  @share(at, is_heard: Sim.below(2) == 0)
  @look(at)
  @look(1 - at)
}

fn Session.has_seen(self, matches: fn(Fact) -> Bool) -> Bool {
  @seen.any(facts => facts.any(fact => matches(fact)))
}

fn Session.trace(edit self, at: Int) {
  (tab, size) = (@tabs[at], @job.room.word_size)
  end = Sim.below(4 * size)
  is_known = if Sim.below(2) == 0 {
    trace_letter(tab, end)
    @has_seen(fact => fact is :goes_to(cable, _) and cable == end)
  } else {
    trace_socket(tab, end / size + 1, end % size + 1)
    @has_seen(fact => fact is :arrives(panel, place, _, _) and panel * size + place == end)
  }

  // The probe waits for another cable, if this one was known.
  if is_probing(tab) { tab.press("/") }
  if not is_known { @trace_count += 1 }
}

// Types or taps the answer's word into its panel, unless that's lit.
fn Session.enter(self, at: Int, answer: Wiring, panel: Int) {
  tab = @tabs[at]
  if is_lit(tab, panel + 1) { return }
  press_socket(tab, panel + 1, 1)
  tab.press("escape")
  is_tapped = Sim.below(2) == 0
  for place, cable in answer[panel].cables {
    // A twin of a traced letter may be wired elsewhere, and a tap on that would do nothing.
    if is_tapped and not @has_seen(fact => fact is :goes_to(known, _) and known == cable) {
      press_letter(tab, cable)
    } else {
      tab.press("{Char(answer[panel].word[place])}")
    }
  }
}

type Step = trace | right_word | any_answers_word | stray_keys | reload | visit_another_job | hear
type Steps = List<(Bool, Step)> where it.size <= 8

test "in any session, nothing shown is contradicted, and any answer that's left wins" (
  job: Job,
  steps: Steps,
) {
  set_time_limit(3m)

  address = "/?job={job.id()}"
  all_answers = solver.solve(job.tangle(), words.built_in)
  var session = Session {
    job,
    tabs: [open_tab(address), open_tab(address, browser: "other")],
    answers: all_answers,
  }

  for (is_second, step) in steps {
    at = if is_second { 1 } else { 0 }
    tab = session.tabs[at]
    match step {
      :trace => session.trace(at)
      :right_word => session.enter(at, sim.one_of(session.answers), Sim.below(4))
      :any_answers_word => session.enter(at, sim.one_of(all_answers), Sim.below(4))
      :stray_keys => for _ in 0..4 { tab.press(sim.one_of(["q", "e", "s", "down", "backspace"])) }
      :reload => tab.reload()
      :visit_another_job => {
        tab.visit("/?job={job.room.name}-{job.number % 40 + 1}")
        trace_socket(tab, 1, 1)
        tab.visit(address)
      }
      :hear => session.share(1 - at, is_heard: true)
    }

    session.end_turn(at)
  }

  answer = sim.one_of(session.answers)
  first = Sim.below(4)
  for turn in 0..4 {
    at = Sim.below(2)
    session.enter(at, answer, (first + turn) % 4)
    session.end_turn(at)
  }

  for at in 0..2 { session.share(at, is_heard: true) }
  pay = 40 * job.room.word_size - 10 * session.trace_count
  stars = if session.trace_count == 0 {
    "3 stars"
  } else if session.trace_count < 4 {
    "2 stars"
  } else {
    "1 star"
  }

  for at, tab in copy session.tabs {
    session.look(at)
    expect not shows_notice(tab)
    expect tab.texts(css(".lit .socket")).join("") == answer.map(patch => patch.word).join("")
    expect read_meter(tab) == ["{session.trace_count}", "${pay}"]
    expect advice_line(tab).ends_with("You earned ${pay}.")
  }

  tab = session.tabs[0]
  tab.press_in(job.title(), "enter")
  expect tab.is_visible("{job.title()}, {stars}")
  expect tab.texts(css(".tally"))[0].ends_with(" 1 of 40 done, and ${pay} earned.")
}
