# The Tangled Patch Room

A word puzzle. Four words go into a tangle of cables, and you work out the four that come out. Each
letter travels down one cable, but the cables are tied into bundles, so all that you can see is how
many letters go from each panel to each other panel.

- Choose a panel on the right, and type a word or tap its letters on the left. Guessing is free.
- If the word is part of an answer, the panel lights up and its cables comb themselves straight.
  If it isn't, the page says why.
- When you're stuck, trace one cable from either end. That takes $10 off the job's pay. No traces
  earns three stars, and up to three earns two.
- For a harder job and $50 more, cut the power. Then only the whole answer lights.

There are 120 jobs, in three rooms with words of three, four and five letters, and a link such as
`?job=office-12` opens one. Lit words, traces and the power are saved in the browser.

In a high-contrast theme the board keeps its own colors, and the rest of the page takes the theme's.

It's written in Stet, whose pages are experimental. This one has only been tried in Chromium.

    stet run --watch    # serves it at http://127.0.0.1:8080, and needs Node 22.15 or later
    stet test           # runs the tests
    stet test --scripts # also checks high contrast and wide taps, which needs Python 3.10 and Chromium
    stet prove          # proves the claims
    stet release        # writes the site to site/dist

## Limits

- **A trace may leave only a rarer word.** It can in Closet 1, 3, 5, 9, 10 and 31, Office 4, 7, 18,
  24, 25 and 32, and Exchange 36.
- **Where an added word is in an answer, lighting a word may leave only a rarer one,** even with no
  trace. In Closet 20, SAY leaves ARK. "The word list" names those jobs.
- **With the power on, pencilled letters aren't saved.** They go when you reload or open another job.
- **A killed browser or full storage may lose the latest moves.**
- **What you learn before cutting the power is yours to keep,** such as that a word is a dead end.
- **After a word lights, tapping another copy of its traced ending's letter begins the next word.**
- **A trace ignores pencilled words,** and may rule out an answer that they were part of.
- **Damage to a save may go unnoticed if what's left can be read,** as when SUM becomes SUN.
- **The notice of damage may return until a move is saved.**
- **A saved move that can be read but does nothing brings no notice.**
- **An Escape that's already held may close a dialog that's then opened by mouse.**

"Changing a guess" and "Traced letters" give the limits on entering a word.

## Clicks, taps and keys

- **A click or tap on a dark panel, outside its sockets, chooses it** and puts you at the start of its
  word. It erases nothing. With the probe in hand it traces nothing, and you keep the probe. On a lit
  panel it changes nothing.
- **After a click or tap on a letter on the left, Enter and Space do nothing.** They press a letter
  that you reach by Tab, and `/` then Enter traces.
- **A double click or tap that traces does just what a single one does.** A press counts as double if
  it's on the letter or socket that was just traced, within half a second of the last click or tap there.
- **Escape acts once for each press,** however long it's held. Backspace and the arrows repeat.

This must always hold:

- Choosing a panel, a double click that traces, and closing a dialog never change your pencilled
  letters, except in the socket that's traced.

## Changing a guess

A socket is open if its cable hasn't been traced or combed. When every socket of a dark panel holds
a letter, a letter that's written in its first open socket begins a new word, however the cursor got
there. The panel's other pencilled letters go at once, before anything is judged. Traced letters
stay. Other panels keep their letters, and choosing a panel or moving through it erases nothing.

That has two limits:

- A letter in a later socket replaces just that letter.
- A panel that's only partly filled keeps its letters, and lights as soon as they make a right word.

Once you've typed a wrong word, your next letter begins a new one. Enter and Space change nothing
there, and `/` moves the cursor to the first open socket, for Enter to trace. Backspace, the arrows
and Escape work as usual while Shift is held.

## Traced letters

When a click, an arrow key, Backspace, Erase or a trace leaves the cursor on a panel's first open
socket, you're at the start of the word, as you are after Escape. Picking up or putting down the
probe there does the same. You may type or tap the traced letters, or skip them. A letter that
matches the traced letter that's next is taken as that letter, and erases nothing.

If you trace from a socket and its panel stays dark, you're at the start of the word, so long as the
sockets that are still open are all blank or all pencilled. The limit is a partly filled panel, where
the cursor stays just after the traced socket. To enter a whole word there, clear it with Escape
first. A trace erases nothing, and one from the left doesn't send the cursor anywhere.

**Entering the whole word from its start is the sure way.** The page can't always tell whether a
traced letter is being entered or skipped, so skipping has three limits:

- A traced letter can't be skipped if the next letter that you enter is the same. With its first E
  traced, EEL has to be entered in full, and so does DEEP, where DEP doesn't work.
- Of traced letters that are side by side, you can't skip one and then enter the next. With F and O
  traced, FOCUS, FCUS and CUS work, but OCUS doesn't.
- A skipped ending is still waited for. A word can light before its ending is typed, if that was
  already in place. Typing the ending anyway, or tapping the letters that are wired to it, doesn't
  spill into the next panel. So if you skip it, and want to type that same letter next, click the
  new word's first socket or press Left first.

## With the power off

"Cut the power" is offered in a job that has no lit panel, and has never had its power cut. Traces
and pencilled letters stay. No panel then lights alone, even if it's fully traced, and every whole
word leaves the cursor as a wrong one does. Once the four words are an answer, they all light.

- **A word fits** if it's in the list, and can be wired into its panel within the bundles and traces.
  Each full panel has a tick or a cross. A word that doesn't fit gets the usual reason, and nothing is
  said of whether a word that fits is in an answer.
- **Words clash** if each fits, but they can't all have their own cables at once. The page names the
  fewest panels that clash, and on a tie the lowest numbers. A fault in the chosen panel or a message
  about tracing comes first, but the panels that clash are marked on the board even then.
- **While nothing clashes,** each letter on the left that a fitting word uses has its panel's number
  in a white disc, unless it's traced. It can still be tapped. Where there's a choice of cables, the marks
  follow the letters that you tapped as far as they can, and say nothing about the answer.
- **The power and the pencilled letters are saved.** A tab takes up the letters that another saves,
  so the last to save wins. Cutting the power saves them too, and moving the cursor doesn't.
- **"Restore the power"** asks first, and makes the job an ordinary one for good, with no bonus. Its
  full panels are then judged from 1 to 4.
- **A win adds $50,** and the stars are as usual. "Next job" then cuts the power in the job that it
  opens, if that's offered there. Picking a job from the job board never does.

These must always hold:

- With the power off, only a trace or a win tells you anything that you couldn't work out from the
  bundles, your traces and whether your own words are in the list.
- With the power off, any answer that agrees with your traces wins, and nothing else does. Four full
  panels that don't win always show a word that doesn't fit, or a true clash.
- The bonus is paid once, and only if no panel lit before the win.

## The word list

The list has about 7,600 words, and was written for this game, so it leaves out some real ones.
These were added after the jobs were dealt: ABS, ARK, ARKS, AWOL, BONG, BONGS, CAW, CAWS, DINT, DINTS,
HAW, HAWS, HOAR, IDLY, LAMA and LAMAS. They count like any other word, with the power on or off.

They give more answers to Closet 2, 20, 27, 34, 35 and 36, and Office 7, 11, 14, 17, 25, 26, 28 and
35. In Closet 2, 27 and 36, such an answer may repeat a word that's on the left.

These must always hold:

- An answer that uses an added word wins like any other, and every earlier answer still wins.
- A game that was saved before a word was added shows the same cables, lit words and pay. So a trace
  only follows an answer with an added word when no other answer is left.

## Damaged saves

A saved move that can't be read costs its own job that move and the later ones. The job's earlier
moves and every other job are kept, even if the text is no longer JSON. If nothing can be read, all
jobs start afresh. Either way, the page says that some saved progress couldn't be read.

A move with a word that isn't in the list can't be read. A save is also damaged if it names a field
or a job that the page doesn't know. What's under that name is lost, and the rest is kept.

Cutting and restoring the power are moves, so a job that loses its restoring has the power off again.
Saved letters that can't be read cost only their own job's letters. They're damaged unless there's
one capital or dot for each socket, and any other character is taken as a blank.

The next save, which is a move or a job that's picked, keeps the old text aside in the browser's
storage as `logbook.unread`. Once a move is saved, later visits don't repeat the notice.

These must always hold:

- Every undamaged save opens as before, with no notice.
- If any part of a save can't be read, you're told.

## The rules that it keeps

Most tangles have several answers, so the game doesn't hide just one. It finds them all, and keeps
those that agree with what you've seen. Whatever it shows next comes from one of those.

### Proved of the game

These hold for any tangle and any sequence of moves:

- **The letters on the right are exactly those on the left, counting repeats,** in every answer.
- **Any answer wins.** If four built-in words fit every bundle, every cable that you've seen and
  any panel that's already lit, then with the power on each of them lights its panel, in whatever
  order you enter them. Combing one panel never spoils that answer for the others.
- **Only an answer wins.** A panel lights only if its word is part of such an answer.
- **A trace never contradicts anything shown earlier.** No cable that's been shown and no lit word
  ever changes, and there's always an answer that agrees with all of them.
- **Any hidden cable can be traced.** That shows one cable and counts as one trace. Asking for a
  known cable counts as none.

A lit panel is final. Its combed cables count as traced, free of charge, so a later trace has to
agree with them.

### Proved of entering a word

- **A new word isn't mixed with an old guess.** A letter that's written in the first open socket of a
  full panel clears that panel's other pencilled letters. One that's written in any other socket
  changes just that socket. Neither changes another panel.
- **A whole word comes out as it was entered.** Start at the first open socket of an empty or full
  panel, and enter a whole word that agrees with its traced letters. The panel then holds just that
  word, so long as nothing is traced or lit partway through. You may get to that socket by choosing
  it, by an arrow key, by erasing, or by tracing one of the panel's sockets.

That's proved of the code that holds the letters. The keys, clicks and traces that drive it are only
tested, and so is beginning a new word by typing on past the end of a wrong one.

### Proved of the reason for a dark panel

- **The reason is true.** A letter that's "not spare" is on no hidden cable of a word that feeds the
  panel. Letters that "don't fit the bundles" can't be wired in, whatever fills the blanks. A word
  that "isn't in the list" does fit, and isn't in it. One that "can't fill the other panels" fits,
  is in the list, and is in that panel in no answer that's left.
- **No fault is found with a right word,** or with any of its letters in their places.
- **A whole word that won't light always gets a reason,** with the power on.

That's proved of which reason is chosen. Its wording is only tested. The page gives it for the chosen
panel alone, and not while it's asking for a trace or describing one.

### Proved with the power off

- **The power can be cut once,** and only while no panel is lit. No panel then lights alone.
- **Four words win just when they're an answer** that agrees with your traces.
- **A full panel is said to fit just when its word does,** whether or not that's in an answer. Its
  word gets a reason just when it doesn't fit, and the reason is never that it's a dead end.
- **A clash is true, and is named whenever there is one.** No other has fewer panels, or as many and
  lower ones.
- **Four full panels that don't win have a word that doesn't fit, or a clash.**
- **While nothing clashes, the words that fit can all be wired at once,** and such a wiring is found.
  Turning it into the marks on the left is only tested.
- **Fits and clashes give nothing away.** They depend only on your words, the bundles, your traces
  and the word list. That the advice gives nothing away is only tested. Where there's a choice of
  letters to mark, no proof says that the choice ignores the answers.

### Proved of saved games and pay

These hold for any saved moves that can be read, even ones that were edited by hand. Writing them to
the browser's storage and reading them back is only tested, and a damaged save can lose moves.

- **A move that's recorded is played back as that move,** and changes no other job.
- **Nothing is taken back.** Recording never changes or removes a move. However many are added, the
  job still shows each cable and lit word that it did, and no trace is refunded.
- **Any answer that agrees with what the saved job shows wins it,** once its four words have been
  recorded: in any order with the power on, and together with it off.
- **The job board agrees with the job.** It counts a job as done just when that job's moves light
  all four panels, and with the same traces and the same power. A room's earnings are the sum of the
  pay for those jobs. "Next job" never offers one that's done.
- **The pay is $10 for each of the job's cables, less $10 for each saved trace that showed a hidden
  one,** and $50 more with the power off. Nothing else costs anything, and the pay is never below
  nothing.
- **A job has the bonus only if no panel lit before the win.** Once it's been won or had its power
  restored, no move adds the bonus or takes it away.

### Proved of the handlers

A handler is the code that answers a key or a click.

- **Only three small functions can save.** They record a move, note which job is open, and note the
  pencilled letters.
- **"Restore the power" only acts once you've been asked, and have agreed.** No proof says that
  nothing else restores it.
- **Guessing is free.** A trace is only recorded with the probe in hand, by pressing a cable's end.
  That one press buys just one trace is only tested.
- **Choosing a panel outside its sockets changes no pencilled letter,** records no move, and leaves
  the probe as it was. That it goes to the start of the word is only tested.
- **Typing a letter or erasing puts the probe down,** in a job that isn't yet won. Tapping a letter
  with the probe in hand traces it.
- **Every full panel is tried.** After each letter that you enter, the word in each full panel is
  tried, and so are all four together. Any word that lights is recorded for the open job.

### Where the proofs stop

- No claim says which handler a key or a click calls, what moves the cursor, when else the probe is
  picked up or put down, or which figures are drawn. Nor does one say that the game on the page is the
  saved one, that the three functions that save do nothing else, or that the panels are tried after a
  trace, after a move in another tab, or when a job opens. All of that is tested.
- The claims about handlers rest on Stet's model of a page, which is experimental.
- The proofs are about one word list and one set of jobs. Tests guard against a change to those.
- They trust the browser to keep what's saved. It can lose a move if its storage is full, if it's
  killed, or if two tabs save within a few milliseconds, and a cable that was traced and lost may
  come out somewhere else. Of those, the page only warns of full storage.
- Two things are **checked at run time,** whenever a job is read: that it has an answer, and that it
  has as many cables as its fee pays for. The tests try both on all 120 jobs.

### Only tested

- What the proofs call an answer is what the puzzle means by one. It's compared with trying every
  order of the cables, on small tangles.
- Every job has an answer in everyday words. If you trace nothing, then whatever you light, the rest
  can be finished with everyday words or those with an S added. In the jobs that gained answers, that
  only holds while your lit words are all in one earlier answer. A trace and then a lit word can
  leave only a rarer one: in Closet 9, tracing panel 4's T and lighting BAY leaves TUN.
- In every job, a panel's cables are all combed as soon as it lights.
- A whole word that's entered over a wrong guess is judged as it would be in an empty panel, and
  none of it spills into another. That's tried on drawn jobs, traces, guesses and routes back.
- After a random run of keys, clicks and traces that ends at the start of a word, the page shows
  the word that's entered.
- After a random run of keys and traces, the letters and the cursor stay as they are if you press
  Enter or Space, visit another window, or look at the help or the job board.
- In drawn sessions of keys, taps, traces, reloads and two tabs, which may not have heard of each
  other's moves, nothing that's shown is contradicted, any answer that's left wins, and the meter,
  the receipt and the job board give the pay for the traces that were made.
- A trace from a socket erases nothing, and leaves the cursor where "Traced letters" says, which
  Enter, Space and another window don't change. That's tried on drawn jobs, panels and sockets.
- In drawn sessions with the power off, just a whole answer lights, each full panel has a tick or a
  cross, the marks spell the words that fit, a reload keeps the letters, and the pay has the bonus. A
  word that's in no answer gets the same advice and tick as one that is. Fits, clashes and wins are
  also compared with trying every cable in every socket.
- Saving the pencilled letters, two tabs that differ on them or on the power, and when "Next job"
  cuts the power.
- All of "Damaged saves", with several kinds of unreadable move in drawn places, which come before
  the page opens or while it's open. A stray character is tried at every place in one save, and every
  job's own save is read back whole.
- All of "Clicks, taps and keys". Clicks are tried all round each panel, a double press is compared
  with a single one from both ends, and a held key with one that's pressed. test/fingertip.py checks
  that a wide finger on a panel's number isn't taken for one on a socket.
- In light and dark high-contrast themes, the board looks as it ordinarily does. test/high_contrast.py
  compares pictures, with Chromium's emulation of forced colors.
- A right word is never left dark with the power on, nor a whole answer with it off. The page tests
  check that after each event, as far as their time allows.
- Each job has the answers that it was released with, in the same order, and shows the same cables
  for them. Its only other answers use an added word.
- The added words are in the list, and change nothing that an earlier saved game shows. In the jobs
  that gained answers, that's tried for every move from every position.
- The rest of the page: where the cursor is, typing on past the end of a panel, skipping traced
  letters and endings, what a panel is said to need, the drawing, the stars, and which job is next.

## The code

| In site/src | What's there |
|-|-|
| tangle, solver, game, letters_kept | The puzzle's rules, and their proofs |
| pencil, advice, pay, logbook | Typing, the reasons for a dark panel, the score, and what's saved |
| fitting | Which words fit and which clash, with the power off |
| salvage | Reading what's left of a damaged logbook |
| proofs, golden | The lemmas for advice and fitting, and what each job has shown to players |
| words, jobs, dealer | The word lists, the jobs, and the code that dealt them |
| layout, curves | Where the panels are, and the cables' shapes |
| workbench, screen, keys, double_press | The page's state and its handlers |
| app, and each `_view` | The markup. Its styles are in site/style.css and site/styles |

To deal a line for a file in site/src/jobs, run this. If it takes too long, try another seed.

    stet eval site/src/dealer.stet --for 5m 'deal(Job { room: :office, number: 12 }, seed: 1)'

A saved game is its moves, which are played again when the job opens, and for the job board. So
changing a job, the words that its answers use, or their order would change what those moves showed.
site/src/golden/jobs.txt pins all that, as added.txt beside it does for the answers with added words,
and a test fails if any of it changes. Most words are in no job's answer, and can be put in
words/other.txt or removed. If one does fail that test, don't rewrite the line, or saved games will
change. Its answers have to come after all of today's, as `rank` in game.stet does for the words in
words/added.txt. Even then it could change what's combed, which game.tests checks for those words.
For a new job, add the line that this prints:

    stet eval site/src/game.tests 'fingerprint(Job { room: :office, number: 12 })'

The page uses Stet's look, icons, dialogs, tabs, toasts and shortcuts. It leaves widgets/tooltips,
since every control has its words beside it or in the help, and a phone has no hover. The notice of
a damaged save is the look's alert and not a toast, which would sit over the tools until dismissed.
