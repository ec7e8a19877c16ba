// The words that joined the list after the jobs were dealt, and after games had been saved.
import test_tabs { css, open_tab }
import ../page_helpers {
  advice_line, cut_power, enter_words, lit_panels, open_unpowered, read_panel, read_panels,
  read_verdicts, trace_socket,
}

with test_tabs

test "a word lights if its answer needs an added one" {
  tab = open_tab("/?job=closet-20")
  enter_words(tab, "- - say")
  expect lit_panels(tab) == [3]
  enter_words(tab, "- ark")
  enter_words(tab, "sum - - vet")
  expect advice_line(tab) == "Untangled with no traces. You earned $120."
  expect tab.is_visible("Other answers use RAY, ASK.") and tab.count(css(".earned")) == 3
}

test "the earlier answer still wins, and its receipt lists the new one's words" {
  tab = open_tab("/?job=closet-20")
  enter_words(tab, "- kra")
  expect advice_line(tab) == "KRA fits the bundles, but it isn’t in the word list."
  enter_words(tab, "sum ray ask vet")
  expect lit_panels(tab) == [1, 2, 3, 4] and tab.is_visible("Other answers use ARK, SAY.")
}

test "with the power off, an added word fits, clashes and wins" {
  tab = open_unpowered("closet-20")
  enter_words(tab, "sum ark ask vet")
  expect read_verdicts(tab) == "+!!+" and advice_line(tab) == "Panels 2 and 3 clash."
  enter_words(tab, "- - say")
  expect advice_line(tab) == "Untangled with the power off and no traces. You earned $170."
}

test "answers with added words win, with the power on or off" {
  set_time_limit(2m)

  (id, answer) = each(
    ("closet-2", "TUB HIT MET HAW"),
    ("closet-34", "RAY CAW HIT JUG"),
    ("closet-35", "WIT VET ABS NUN"),
    ("office-7", "BEEF LAMA YOGA TREE"),
    ("office-11", "AWOL RIPS GREW FAKE"),
    ("office-14", "RIPS PEAS WITH IDLY"),
    ("office-26", "BUCK DINT BENT HONK"),
    ("office-28", "DIPS HOAR HAIR BONE"),
    ("office-35", "CASE FAME BONG TERM"),
  )
  tab = if each(true, false) { open_tab("/?job={id}") } else { open_unpowered(id) }
  enter_words(tab, answer.lower_ascii())
  expect lit_panels(tab) == [1, 2, 3, 4] and read_panels(tab) == answer
}

test "an added word that's in no answer is a dead end, and has a tick with the power off" {
  (id, entry, word, verdicts) =
    each(("closet-9", "- abs", "ABS", ".+.."), ("exchange-32", "- - - lamas", "LAMAS", "...+"))
  tab = open_tab("/?job={id}")
  enter_words(tab, entry)
  expect lit_panels(tab) == []
  expect advice_line(tab)
    == "{word} fits here, but the letters that it leaves can’t fill the other panels."
  cut_power(tab)
  expect read_verdicts(tab) == verdicts
}

test "an answer with an added word wins after a trace that it agrees with" {
  tab = open_tab("/?job=closet-36")
  trace_socket(tab, 2, 3)
  expect read_panel(tab, 2) == "..K"
  enter_words(tab, "- ark")
  expect lit_panels(tab) == [2]
  enter_words(tab, "lay - toy lot")
  expect advice_line(tab) == "Untangled with 1 trace. You earned $110."
  expect tab.count(css(".earned")) == 2
}
