# Reviews

## 2027-01-09, of 2054a50

### Bug: a double click that traces from the left erases the chosen panel's word

- **Input.** In a fresh Closet 20, cut the power and type SUM in panel 1, which gets a tick. Press
  "Trace a cable", and double-click the U of USE. A double tap on a phone does the same.
- **Right answer.** One trace, with SUM and its tick still there, and "The U of USE is the second
  letter of panel 1." README.md says "A trace erases nothing, and one from the left doesn't send the
  cursor anywhere." That's what a single click gives, and a double click on the cable's other end
  also keeps the word.
- **What it did.** It charged for one trace, and panel 1 became U, U and a blank, with the cursor on
  the blank. In place of the trace that was paid for, the page said "There's no spare U in the words
  that feed panel 1." The loss is saved, so a reload doesn't bring SUM back.
- It happens when the cable goes to the chosen panel. With the power on and that panel empty, the
  same double click leaves the same stray U and complaint. No money or lit word is lost.

### For the owner to decide

README.md gives the first three as limits. Each was seen on the page.

1. **Should more real words count?** SKA would win Closet 20 (SUM, RAY, SKA, VET), but it "isn't in
   the word list". Nor is LOO in Closet 25 (HAW, LOO, CUT, YUP), where HAW is then called a dead end,
   as SAY was before ARK was added. Others that would complete an answer are ALT, MAG and MEG
   (Closet 27), RAD (Closet 7), NAN (Closet 15), META (Office 7), MARL and NORI (Office 20), and WORT
   (Office 39). These were picked by hand, so there will be more.
2. **Should a player be able to take back a lit word?** An everyday word can leave only a rare one,
   with no trace. In Closet 2, TUB lights, and then only HAW finishes the job. Someone who doesn't know
   it has to guess or give up a star. All 14 jobs with added words have such a word.
3. **Should a partly filled panel light in the middle of a new word?** In Closet 3, pencil AT in
   panel 1's last two sockets, choose its first, and type ERA. EAT lights for good, and RA spills
   into panel 2.
4. **Should Enter do nothing after a word is tapped in?** It presses the last letter again. In
   Closet 20 with the power off, tap S, U and M and press Enter, and SUM becomes a lone M. Enter is
   harmless after a word that's typed.

### What was tried, with nothing else found

- A separate solver worked out all 120 jobs, and every position that traces and lit words can reach
  in them. No lit panel is left uncombed, and README.md's lists of jobs hold.
- 250 random sessions in Chromium, over all the jobs, were compared with that solver. They had right
  and wrong words, traces from both ends, reloads, and the power on, off and restored. Lit panels,
  traced cables, ticks, clashes and pay all agreed.
- Double clicks on the power switch, Erase, "Next job" and the job board; two tabs; the Back button;
  odd `?job=` links; and a phone held both ways.
- Full storage, which is warned of, and whose moves are saved once there's room.
- A save with 119 jobs done and every cable traced: whole, cut short, and damaged in one job or in
  all. It opened in 0.2 s, or 2 s with every job damaged. Also empty and hand-edited saves.
- Two slips in a scratch copy, which `stet prove` let through: restoring the power from "Dismiss"
  without asking, and choosing the marked letters by the answers. The program does neither.

## 2027-01-09, a second review, of 60eee93

The program is as it was above, so that bug and those questions still stand. The two bugs here are
small, and both need a damaged save. Each was seen in Chromium, in the site that `stet release` writes.

### Bug: one damaged letter in a save can lose all progress, with no notice

- **Input.** Win Closet 20 with SUM, RAY, ASK and VET. In the browser's storage, change `"moves"` to
  `"mxves"` in `logbook`, and reload.
- **Right answer.** "Some saved progress couldn't be read." README.md says "If nothing can be read,
  all jobs start afresh. Either way, the page says" so, and that the next save keeps the old text as
  `logbook.unread`. Both happen if `"plug"` is changed to `"plxg"` instead.
- **What it did.** Every job was fresh, and the job board said "0 of 40 done, and $0 earned", with no
  notice. The next move wrote no `logbook.unread`, though the old text was left in `logbook.replaced`.
- Three smaller losses are just as silent. Damage to a job's name, as in `"clxset-20"`, loses that
  job. Damage to a lit word, as in `"SxM"`, darkens its panel and undoes the win. Damage to
  `"pencilled"` loses the saved letters.

### Bug: the notice of a damaged save comes back after the job is picked

- **Input.** Win Closet 20 as above, change the last `"plug"` in `logbook` to `"plxg"`, and reload.
  Dismiss the notice, pick Closet 20 on the job board, and reload again.
- **Right answer.** No notice. README.md says that after "a move or a job that's picked", "later
  visits then don't repeat the notice". That's so if Closet 21 is picked instead.
- **What it did.** It wrote `logbook.unread`, but showed the notice again, on each of two more visits.
  It happens when the job that's picked is the one that was last played. Nothing more is lost.

### For the owner to decide

Each was seen in Closet 20. README.md names the last as a limit.

1. **Should a click on a panel's number or cross choose the panel?** Only its sockets do. Cut the
   power, and enter SUX in panel 1 and RAY in panel 2. The page says "The word in panel 1 doesn't fit.
   Choose that panel to see why." Click or tap panel 1's cross, and panel 2 stays chosen. Type SUM,
   and it replaces RAY, which a reload doesn't bring back.
2. **Should Escape act only once while it's held?** Cut the power, type SUM, and open the help. Hold
   Escape until the key repeats. It closes the help and then clears SUM, and that's saved. It does
   the same from the job board, from "Restore the power?", and with the probe in hand.
3. **Should a trace favor the words that the player has pencilled?** Cut the power, and enter SUM, ARK
   and SAY, which are three words of an answer. Trace panel 2's first socket. It shows the R of RAY,
   so ARK becomes RRK and that answer is closed. The rules allow this, but the player has paid $10 to
   make right words wrong.
4. **May a crash lose a finished job?** With Chromium killed 2 or 20 seconds after a win, the job
   came back with only its first word lit, and no notice. After 70 seconds the win was kept.

### What was tried, with nothing else found

- A save of three jobs, with each character in turn removed or changed, which is 642 saves. Damage
  inside one job's moves never cost another job.
- 40 random runs of keys, each sent one at a time and then all at once to a slowed browser. Both
  ways gave the same letters, cursor and save.
- 33 random sessions with the animations on, which changed job and window size while cables were
  being combed. There was no error, each cable that was shown joined the right letter and socket,
  and a reload drew the same cables.
- All 120 boards at a desktop's and a phone's size, for hidden bundle sizes and labels that overflow,
  and one board at 15 sizes. At 320 pixels wide and under, the tools make the page scroll sideways.
- Keys while a dialog is open, taps on its backdrop with the probe in hand, and double taps that
  close one. None wrote a letter, bought a trace or restored the power. A double tap on a job can
  move the cursor to the socket beneath it.
- Other keyboard layouts, storage that's blocked or is cleared from another tab, "Challenge a friend"
  with and without a clipboard, and the help and the job board in light high contrast.
