// What the page says of the player's words while the power is off.
import test_tabs { BrowserTab, css, wait }
import ../page_helpers {
  advice_line, enter_words, lit_panels, open_office, open_unpowered, press_letter, press_socket,
  read_panel, read_verdicts, trace_socket, type_word,
}

with test_tabs

test "a word that's in no answer is said to fit, just as a right one is" {
  tab = open_unpowered("office-1")
  type_word(tab, "chew")
  said = tab.texts(css(".advice"))
  expect advice_line(tab) == "The word in panel 1 fits." and read_verdicts(tab) == "+..."
  type_word(tab, "phew")
  expect read_panel(tab, 1) == "PHEW" and tab.texts(css(".advice")) == said
  expect read_verdicts(tab) == "+..." and tab.count(css(".faulty")) == 0
  expect tab.name_of(css("#panel-1")) == "Panel 1, fits"
}

test "a word that doesn't fit has its usual reason, and keeps its cross when it's left" {
  tab = open_unpowered("office-1")
  type_word(tab, "chef")
  expect advice_line(tab).starts_with("Those letters don’t fit the bundles.")
  expect read_verdicts(tab) == "x..."
  type_word(tab, "hecw")
  expect advice_line(tab) == "HECW fits the bundles, but it isn’t in the word list."
  enter_words(tab, "- deep fern wild")
  expect read_verdicts(tab) == "x+++" and tab.name_of(css("#panel-1")) == "Panel 1, doesn’t fit"
  expect tab.is_visible("The word in panel 1 doesn’t fit. Choose that panel to see why.")
}

test "four words that are each in some answer may clash" {
  tab = open_unpowered("closet-1")
  enter_words(tab, "bad fly rub dab")
  expect advice_line(tab) == "Panels 1 and 4 clash." and read_verdicts(tab) == "!++!"
  expect lit_panels(tab) == [] and tab.name_of(css("#panel-4")) == "Panel 4, fits, but clashes"
  enter_words(tab, "- - - day")
  expect lit_panels(tab) == [1, 2, 3, 4] and read_verdicts(tab) == "...."
}

test "three words may clash though no two of them do" {
  tab = open_unpowered("office-3")
  enter_words(tab, "case - none")
  expect advice_line(tab) == "The word in panel 3 fits." and read_verdicts(tab) == "+.+."
  enter_words(tab, "- - - pile")
  expect advice_line(tab) == "Panels 1, 3 and 4 clash." and read_verdicts(tab) == "!.!!"
}

test "the lowest clash is named, after a fault in the chosen panel or a message about tracing" {
  tab = open_unpowered("office-1")
  enter_words(tab, "phew deep fern")
  expect advice_line(tab) == "Panels 1 and 2 clash."
  enter_words(tab, "- - - z")
  expect advice_line(tab) == "There’s no spare Z in the words that feed panel 4."
  tab.press("/")
  expect advice_line(tab).starts_with("Pick a letter")
  press_socket(tab, 4, 1)
  expect advice_line(tab) == "The W of WELD is the first letter of panel 4."
  expect read_verdicts(tab) == "!!+."
  tab.press("up")
  expect advice_line(tab) == "Panels 1 and 2 clash."
}

// For each letter on the left, the number of the panel that it's marked for, or a dot.
fn read_marks(tab: BrowserTab) -> Text {
  List.filled_by(16, cable => tab.texts(css("#letter-{cable} .used")).first() else ".").join("")
}

// Office 1's letters are RIND CHEF WELD WEEP.
test "the letters that fitting words use are marked, until there's a clash" {
  tab = open_unpowered("office-1")
  enter_words(tab, "chew deep fern wil")

  // Either E of WEEP could go to either panel.
  expect read_marks(tab) is "3.3.1133.2.21122" | "3.3.1133.2.21212"
  expect tab.is_visible("C of CHEF, pencilled in panel 1") and tab.count(css(".letter small")) == 0
  enter_words(tab, "hecw")
  expect read_marks(tab).starts_with("3.3...33.2.2.")
  enter_words(tab, "phew")
  expect read_marks(tab) == ".".repeat(16)
}

test "a traced letter keeps its own mark" {
  tab = open_unpowered("office-1")
  trace_socket(tab, 3, 1)
  type_word(tab, "fern")
  expect read_marks(tab) == "3.3...3........." and tab.texts(css("#letter-7 small")) == ["3"]
}

test "the marks follow the letters that were tapped, and a marked letter can still be tapped" {
  tab = open_unpowered("office-1")
  for cable in [4, 5, 14, 12] { press_letter(tab, cable) }
  expect read_marks(tab) == "....11......1.1."
  press_socket(tab, 2, 1)
  press_letter(tab, 14)
  expect read_panel(tab, 2) == "E..." and tab.count(css("#letter-14.taken")) == 1
}

test "the marks still follow the taps after another tab saves, but not after a reload" {
  tab = open_unpowered("office-1")
  for cable in [4, 5, 14, 12] { tab.click(css("#letter-{cable}")) }
  expect read_marks(tab) == "....11......1.1."
  enter_words(open_office(), "- de")
  wait(1s)
  expect read_panel(tab, 2) == "DE.." and read_marks(tab) == "....11......1.1."
  tab.reload()
  expect read_marks(tab) == "....11......11.."
}

test "the chosen panel's letters are picked out where the marks have left room for them" {
  tab = open_unpowered("office-1")
  enter_words(tab, "chew dee")
  expect tab.count(css(".taken")) == 3 and tab.count(css(".taken .used")) == 0
  type_word(tab, "p")
  for panel in 1..=2 {
    press_socket(tab, panel, 1)
    expect tab.texts(css(".taken .used")).join("") == "{panel}".repeat(4)
  }
}

test "a tick and three bundles fit the smallest panel on a phone" {
  set_time_limit(2m)

  tab = open_unpowered("closet-17")
  tab.resize(360, 740)
  enter_words(tab, "- hug")
  (panel, shares) = (tab.bounding_box(css("#panel-2")), tab.bounding_boxes(css("#panel-2 .share")))
  expect read_verdicts(tab) == ".+.." and shares[2].x + shares[2].width <= panel.x + panel.width
}
