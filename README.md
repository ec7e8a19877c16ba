# The Tangled Patch Room

This is a word puzzle for the browser. Four words go into a tangle of cables, and you work out the
four words that come out, while paying to trace as few cables as you can.

Each puzzle is a **job**. It has four **panels** on the left, which hold known words, and four on the
right, which have a blank **socket** for each letter. Every letter on the left travels down one cable
to a socket. The cables are tied into **bundles**, so all that you can see is how many letters go
from each panel to each other panel. An **answer** is any four words from the game's list that fit
the bundles, and most jobs have several.

The letters that you enter are only **pencilled** in, and guessing is free. When a panel holds a word
of an answer, it **lights** for good, and its cables are **combed**, which pulls them straight and
shows where they run. If you're stuck, pick up the **probe** and press either end of a cable to
**trace** it, which shows where that one runs for $10 of your pay. For a harder job and a bonus, you
can **cut the power**, so that nothing lights until all four words are right.

## Play a job

The game is written in Stet, and serving it needs Node 22.15 or later. Run this in the project's folder:

    stet run --watch

1. Open <http://127.0.0.1:8080/?job=closet-20>. The words on the left are VAT, SKY, USE and ARM, and
   the page says "Panel 1 needs 1 letter from SKY, 1 from USE and 1 from ARM."
2. Type SEA. The panel stays dark, and the page says "SEA fits here, but the letters that it leaves
   can’t fill the other panels."
3. Press "Trace a cable" to pick up the probe, and click the U of USE. The page says "The U of USE is
   the second letter of panel 1."
4. Type SUM. Panel 1 lights, its cables are combed, and the cursor moves on to panel 2.
5. Type RAY, ASK and VET. The page says "Untangled with 1 trace. You earned $110."

## What's proved, and what's only tested

Stet's compiler proves these things for every input:

- **The puzzle is fair,** whatever the tangle and whatever you do. It keeps the first three rules under
  "What must always hold". Any hidden cable can be traced, and only a hidden one is charged for.
- **A word comes out as you entered it,** if you go to the first untraced socket of an empty or full
  panel, the word agrees with the traced letters, and nothing is traced or lit partway through. A letter
  that's written in that socket of a full panel clears the old guess, and any other changes just its own
  socket. Neither changes another panel.
- **The reason that's chosen for a dark panel is true.** No fault is found with a right word or with
  its letters in their places, and with the power on, a whole word that won't light always has a reason.
- **With the power off, what's found about your words is true.** A word is passed just when it's in the
  list and fits the bundles and traces. If some such words can't all have their own cables at once, the
  fewest are named, and otherwise cables are found for them all. None of that depends on the answers,
  and it keeps rule 5. The power can only be cut once, while no panel is lit, and none then lights alone.
- **A saved game is played back as it was recorded,** even if its record was edited by hand. Recording
  changes no other job, takes nothing back and refunds no trace. The pay is as the rules give it, and the
  bonus keeps rule 6. The list of jobs agrees with each job and adds up their pay, and "Next job" never
  offers one that's done.
- **The code that answers keys and clicks charges and records fairly.** A trace is only recorded when you press
  a cable's end with the probe in hand, and typing or erasing puts the probe down in a job that isn't
  won. After each letter, every full panel is tried, and a word that lights is recorded. Choosing a
  panel outside its sockets changes no letter, records nothing and keeps the probe. "Restore the power"
  only acts once you've agreed, and only three small functions can save.

The proofs are about one word list and one set of jobs. They trust the browser to keep what's saved,
and those about keys and clicks rest on Stet's model of a page, which is experimental. That a job has
an answer, and has as many cables as its pay covers, is checked whenever the job is read.

Everything else is only tested, and that includes these things:

- Tests alone check which code a key or a click calls, where the cursor goes, skipping traced letters,
  typing on past a word's end, and that one press buys one trace.
- They check what the page draws and says, the stars, and which job is next. With the power off, they
  check which letters on the left are marked as used, and that the marks and the advice give nothing away.
- They check that the game on the page is the saved one, that the three functions that save do nothing
  else, and that nothing else restores the power. Writing and reading the browser's storage, two tabs,
  and damaged or older saves are all only tested.
- They check that the panels are also tried after a trace, after a change in another tab and when a job
  opens, and that in all 120 jobs a panel's cables are all combed as soon as it lights.
- They check that the proofs mean the right thing by an answer, and by words that fit together, by
  comparing those with trying every cable.
- They check that every job has an answer in everyday words. If you trace nothing, whatever you light
  can be finished with such words or those with an S added, apart from the exception under "Limits".

Many tests play random sessions, in Stet's simulated browser or in Chromium. No other browser has
been tried.

    stet prove          # proves the claims
    stet test           # runs the tests, which takes about a quarter of an hour
    stet test --scripts # also checks high contrast and wide taps, which needs Python 3.10 and Chromium
    stet release        # writes the site to site/dist

## What must always hold

The game hides no single answer. It finds them all, keeps those that agree with what you've seen, and
takes whatever it shows next from one of those.

1. The letters on the right are exactly those on the left, counting repeats.
2. Any answer that agrees with the cables you've seen and the words you've lit wins, and nothing else
   does. With the power on, its words light in whatever order you enter them, and no other word lights.
3. Nothing that's shown is ever contradicted. No traced or combed cable and no lit word changes, and
   there's always an answer that agrees with all of them.
4. With the power off, only a trace or a win tells you anything that you couldn't work out from the
   bundles, your traces and whether your own words are in the list.
5. With the power off, four full panels that don't win always show why.
6. The bonus is paid once, and only if no panel lit before the win. Once a job is won or its power is
   restored, nothing adds the bonus or takes it away.
7. Choosing a panel, a double click that traces, and closing a dialog never change your pencilled
   letters, except in the socket that's traced.
8. An undamaged save opens with no notice, and shows the cables, lit words and pay that it did, even if
   words have since been added to the list.
9. If any part of a save can't be read, you're told.

## The other rules

### Jobs and pay

There are 120 jobs, in three rooms with words of three, four and five letters. You pick one on the
**job board**, or by a link such as `?job=office-12`. A job pays $10 for each of its cables, less $10
for each trace, so it never pays less than nothing. A combed cable counts as traced, free of charge.
No traces earns three stars, up to three earns two, and more earns one.

The list has about 7,600 words. ABS, ARK, ARKS, AWOL, BONG, BONGS, CAW, CAWS, DINT, DINTS, HAW, HAWS,
HOAR, IDLY, LAMA and LAMAS were added after the jobs were dealt, and count like any others. They give
more answers to Closet 2, 20, 27, 34, 35 and 36, and Office 7, 11, 14, 17, 25, 26, 28 and 35. In
Closet 2, 27 and 36, such an answer may repeat a word that's on the left. A trace only follows an
answer with an added word when no other is left.

### Entering a word

Choose a panel on the right, and type a word or tap its letters on the left. A socket is **open** if
its cable hasn't been traced or combed.

- A panel's first open socket is the start of its word. You're at the start after Escape, and whenever
  a click, an arrow key, Backspace, Erase or a trace leaves the cursor there, or you pick up or put
  down the probe there.
- In a full dark panel, a letter in the first open socket begins a new word, and so does one that's
  typed on past the end. The panel's other pencilled letters go at once, before anything is judged.
  Traced letters and other panels stay as they are, and moving through a panel erases nothing.
- You may enter traced letters or skip them. A letter that matches the traced one that's next is taken
  as that letter, and erases nothing. Entering the whole word from its start is the sure way.
- A word's **ending** is its last letters, if they were already in place, so that it lights before you
  enter them. Typing the ending anyway, or tapping the letters that are wired to it, doesn't spill
  into the next panel.
- A trace erases nothing. One from the left doesn't move the cursor. One from a socket takes you to the
  start of the word, if the panel stays dark and its open sockets are all blank or all pencilled.
- The page says why the chosen panel is dark, unless it's asking for a trace or describing one. A letter
  may be on no hidden cable of the words that feed the panel, the letters may not fit the bundles, the
  word may not be in the list, or it may be a **dead end**, which no answer that's left has there.

### Clicks, taps and keys

- A click or tap on a dark panel, outside its sockets, puts you at the start of its word. It traces
  nothing, and you keep the probe if it's in hand. On a lit panel it changes nothing.
- After a click or tap on a letter on the left, or after typing a wrong word, Enter and Space do
  nothing. They do press a letter that you reach by Tab.
- `/` picks up the probe, and Enter then traces the cursor's socket. Past the end of a word, `/` first
  moves the cursor to the first open socket.
- A double click or tap that traces does just what a single one does. A press is double if it's on the
  letter or socket that was just traced, within half a second of the last click or tap there.
- Escape acts once for each press, however long it's held, while Backspace and the arrows repeat. All
  of those work as usual while Shift is held.
- In a high-contrast theme the board keeps its own colors, and the rest of the page takes the theme's.

### With the power off

"Cut the power" is offered in a job that has no lit panel, and has never had its power cut. Traces and
pencilled letters stay. No panel then lights alone, even if it's fully traced, and every whole word
leaves the cursor as a wrong one does. Once the four words are an answer, they all light.

- A word **fits** if it's in the list, and can be wired into its panel within the bundles and traces.
  Each full panel gets a tick or a cross. A word that doesn't fit gets the usual reason, and no word is
  called a dead end.
- Words **clash** if each fits, but they can't all have their own cables at once. The page names the
  fewest panels that clash, and on a tie the lowest numbers. A fault in the chosen panel or a message
  about tracing comes first, but the panels that clash are marked on the board even then.
- While nothing clashes, each letter on the left that a fitting word uses is marked with its panel's
  number in a white disc, unless it's traced. It can still be tapped. Where there's a choice of cables,
  the marks follow the letters that you tapped as far as they can.
- "Restore the power" asks first, and makes the job an ordinary one for good, with no bonus. Its full
  panels are then judged from 1 to 4.
- A win adds the bonus of $50, and the stars are as usual. "Next job" then cuts the power in the job
  that it opens, if that's offered there. Picking a job from the job board never does.

### Saving

A job is saved in the browser as its **moves**, which are its traces, the words that lit, and cutting
or restoring the power. With the power off, the pencilled letters are saved too, as the power is cut
and whenever they change. A tab takes up the letters that another saves, so the last to save wins.

If a save is damaged, the page keeps what it can, even if the text is no longer JSON, and shows a notice.

- A move that can't be read, or that has a word that isn't in the list, costs its own job that move and
  the later ones. So a job that loses its restoring has the power off again.
- A field or a job that the page doesn't know is damage, and what's under that name is lost. A null, a
  repeated name and an unknown last job are damage too.
- Saved letters are damaged unless there's one capital or dot for each socket. Any other character is
  taken as a blank, and letters that can't be read at all cost only their own job's letters.
- If nothing can be read, all jobs start afresh.
- The next save, such as a move or a job that's picked, keeps the damaged text in the browser's storage
  as `logbook.unread`.

## Limits

Some limits come from the puzzle and its words:

- The list was written for this game, and leaves out some real words.
- A trace may leave only a rarer word. It can in Closet 1, 3, 5, 9, 10 and 31, Office 4, 7, 18, 24, 25
  and 32, and Exchange 36. In Closet 9, tracing panel 4's T and lighting BAY leaves TUN.
- In the jobs that the added words gave more answers, lighting a word may leave only a rarer one even
  with no trace, unless your lit words are all in one earlier answer. In Closet 20, SAY leaves ARK.
- A trace ignores pencilled words, and may rule out an answer that they were part of.
- What you learn before cutting the power is yours to keep, such as that a word is a dead end.

Some come from the page not knowing what you mean:

- A letter in a later socket than the first open one replaces just that letter.
- A partly filled panel keeps its letters, and lights as soon as they make a right word. A trace from
  one of its sockets leaves the cursor just after that socket. To enter a whole word there, clear it
  with Escape first.
- A traced letter can't be skipped if the next letter that you enter is the same. With its first E
  traced, EEL has to be entered in full, and so does DEEP, where DEP doesn't work.
- Of traced letters that are side by side, you can't skip one and then enter the next. With F and O
  traced, FOCUS, FCUS and CUS work, but OCUS doesn't.
- A skipped ending is still waited for. To type that same letter next, click the new word's first socket
  or press Left first.
- Tapping another copy of an ending's letter begins the next word.
- An Escape that's already held may close a dialog that's then opened by mouse.

The rest are about saving:

- With the power on, pencilled letters aren't saved. They go when you reload or open another job.
- The latest moves may be lost if the browser is killed, if its storage is full, or if two tabs save
  within a few milliseconds. A cable that was traced and lost may then come out somewhere else. The
  page only warns of full storage.
- Damage may go unnoticed if what's left can be read, as when SUM becomes SUN. A saved move that can be
  read but does nothing, such as a trace of a cable that doesn't exist, brings no notice.
- The notice of damage may return on later visits until a move is saved.

## The code

| In site/src | What's there |
|-|-|
| tangle, solver, game | These say what an answer is, find them all, and keep track of a job in play. |
| pencil, probe | These hold the pencilled letters, the cursor, and the state of the probe. |
| advice, fitting | These give the reason for a dark panel, and say which words fit and clash. |
| logbook, saved_letters, pay | These say what's saved, the form of saved letters, and what a job earns. |
| salvage | This says what counts as damage, and reads what's left of a damaged save. |
| words, jobs, dealer | These have the word lists, the jobs, and the code that dealt them. |
| layout, curves, screen | These place the panels, shape the cables, and follow the window and the combing. |
| workbench, keys | These have the open job, all that the player can do to it, and the keys for that. |
| saving | This keeps the logbook in the browser's storage, and raises the notice of damage. |
| double_press | This has the button at each end of a cable, which ignores the rest of a double press. |
| app, and each `_view` | These are the markup. Its styles are in site/style.css and site/styles. |
| promises/ | These are the proved promises to the player that no one function or type can state. |
| proofs/ | These are the lemmas, which are only steps towards a promise or a claim. |
| play/ | These tests play the page, and are filed by the rules that they check. |
| golden/ | These files pin what each job has shown to players. |

Every other claim is on its own function or type, and those about the whole page are in app.stet. Each
file in promises/ and proofs/ is a part of the module that it's named for. A module's own tests are
beside it, and tests share helpers.tests and page_helpers.tests. At the top of the project, test/ has
the scripts that drive Chromium, saved/ records the types that are saved, and proofs/found has the
prover's saved searches.

The page uses Stet's look, icons, dialogs, tabs, toasts and shortcuts. It leaves widgets/tooltips,
since every control has its words beside it or in the help, and a phone has no hover. The notice of
a damaged save is the look's alert and not a toast, which would sit over the tools until dismissed.

### Before you change a job or a word

**Changing a job, the words that its answers use, or their order would change people's saved games,**
since their moves are played again when a job opens, and for the job board. site/src/golden/jobs.txt
pins all that, as added.txt beside it does for the answers with added words, and a test fails if any of
it changes. Most words are in no job's answer, and can be put in words/other.txt or removed. If one
does fail that test, don't rewrite the line. Its answers have to come after all of today's, as `rank`
in game.stet does for the words in words/added.txt. Even then it could change what's combed, which
game.tests checks for those words.

For a new job, the first command here deals a line for a file in site/src/jobs. If it takes too long,
try another seed. The second prints the job's line for golden/jobs.txt.

    stet eval site/src/dealer.stet --for 5m 'deal(Job { room: :office, number: 12 }, seed: 1)'
    stet eval site/src/game.tests 'fingerprint(Job { room: :office, number: 12 })'
