// The rules that must hold with the power off, tried on whole sessions in drawn jobs.
import sim
import test_tabs { BrowserTab, css, open_tab }
import ../jobs { Job }
import ../page_helpers {
  advice_line, cut_power, enter_words, lit_panels, press_socket, read_meter, read_panels,
  read_verdicts, shows_notice, trace_socket, type_word,
}
import ../solver
import ../tangle { Tangle }
import ../words

with test_tabs

fn read_words(tab: BrowserTab) -> List<Text> {
  read_panels(tab).words().list().map(word => "{word}")
}

// The letters that carry a panel's number spell each fitting word, and fill its bundles. The marks
// of a clash or of another panel are only those of traces.
fn expect_true_marks(tab: BrowserTab, tangle: Tangle) {
  (verdicts, spelled, letters) = (read_verdicts(tab), read_words(tab), tab.texts(css(".letter")))
  marks = tab.texts(css(".used"))
  for to in 0..4 {
    if verdicts.has('!') or verdicts[to] != '+' {
      expect not marks.has("{to + 1}")
      continue
    }

    cables = List
      .filled_by(letters.size, cable => cable)
      .filter(cable => letters[cable].ends_with("{to + 1}"))
    expect cables.map(cable => letters[cable][0]).sorted() == spelled[to].bytes.sorted()
    for from in 0..4 {
      expect tangle.count_from(from, cables) == tangle.bundles[from][to]
    }
  }
}

type Step = trace | fitting_word | answers_word | stray_keys | reload
type Steps = List<Step> where it.size <= 6

test "with the power off, only a whole answer lights, and four other words show what's wrong" (
  job: Job,
  steps: Steps,
) {
  set_time_limit(3m)

  tangle = job.tangle()
  var answers = solver.solve(tangle, words.built_in), trace_count = 0
  tab = open_tab("/?job={job.id()}")
  cut_power(tab)

  // Starting from a word of some answer in three panels makes wins and clashes likely.
  enter_words(tab, [0, 1, 2].map(to => sim.one_of(answers)[to].word).join(" "))
  for step in steps {
    (to, before) = (Sim.below(4), read_panels(tab))
    match step {
      :trace => {
        place = Sim.below(job.room.word_size)
        socket = css("#socket-{to + 1}-{place + 1}")
        if (tab.attribute(socket, "class") else "").contains("known") { continue }
        earlier = shown_cables(tab, tangle)
        trace_socket(tab, to + 1, place + 1)
        trace_count += 1

        // That's one cable, unless the trace has won the job and combed the rest.
        found = shown_cables(tab, tangle).filter(cable => not earlier.has(cable))
        answers.retain(answer => found.has(answer[to].cables[place]))
      }
      :fitting_word => retype(tab, to, sim.one_of(solver.patches(tangle, to, words.built_in)).word)
      :answers_word => retype(tab, to, sim.one_of(answers)[to].word)
      :stray_keys => for _ in 0..3 { tab.press(sim.one_of(["q", "e", "s", "down", "backspace"])) }
      :reload => {
        tab.reload()
        expect read_panels(tab) == before
      }
    }

    spelled = read_words(tab)
    is_answer = answers.any(answer => answer.map(patch => patch.word) == spelled)
    expect lit_panels(tab).size == if is_answer { 4 } else { 0 }
    if is_answer { break }
    verdicts = read_verdicts(tab)
    for panel in 0..4 { expect (verdicts[panel] == '.') == spelled[panel].has('.') }
    expect verdicts != "++++" and not advice_line(tab).contains("can’t fill")
    expect tab.count(css(".faulty .fits, .chosen:not(.faulty) .misfit")) == 0
    expect_true_marks(tab, tangle)
  }

  answer = sim.one_of(answers)
  for to in 0..4 { retype(tab, to, answer[to].word) }
  expect lit_panels(tab).size == 4 and not shows_notice(tab)
  expect read_meter(tab) == ["{trace_count}", "${40 * job.room.word_size - 10 * trace_count + 50}"]
}

fn shown_cables(tab: BrowserTab, tangle: Tangle) -> List<Int> {
  List
    .filled_by(tangle.letters.size, cable => cable)
    .filter(cable => tab.count(css("#cable-{cable}")) == 1)
}

fn retype(tab: BrowserTab, to: Int, word: Str) {
  press_socket(tab, to + 1, 1)
  tab.press("escape")
  type_word(tab, word)
}

test "a word that's in no answer looks just like one that is" (job: Job) {
  set_time_limit(3m)

  (tangle, to) = (job.tangle(), Sim.below(4))
  answers = solver.solve(tangle, words.built_in)
  dead_ends = solver.patches(tangle, to, words.built_in)
    .filter(patch => answers.all(answer => answer[to].word != patch.word))
  if dead_ends.is_empty() { return }
  seen = [sim.one_of(answers)[to].word, sim.one_of(dead_ends).word].map(word => {
    tab = open_tab("/?job={job.id()}", browser: word)
    cut_power(tab)
    retype(tab, to, word)
    saved = (tab.stored(:local, "logbook") else "").replace(word, "WORD")
    panel = css("#panel-{to + 1}")
    [saved, tab.name_of(panel), tab.attribute(panel, "class") else "", read_verdicts(tab)]
      + tab.texts(css(".bench, .meter, .sends, .cursor, .combed"))
  })

  expect seen[0] == seen[1]
}
