# Reviews

## 2027-01-09, of 2054a50

### Bug: a double click that traces from the left erases the chosen panel's word

- **Input.** In a fresh Closet 20, cut the power and type SUM in panel 1, which gets a tick. Press
  "Trace a cable", and double-click the U of USE. A double tap on a phone does the same.
- **Right answer.** One trace, with SUM and its tick still there, and "The U of USE is the second
  letter of panel 1." README.md says "A trace erases nothing, and one from the left doesn't send the
  cursor anywhere." That's what a single click gives, and a double click on the cable's other end
  also keeps the word.
- **What it did.** It charged for one trace, and panel 1 became U, U and a blank, with the cursor on
  the blank. In place of the trace that was paid for, the page said "There's no spare U in the words
  that feed panel 1." The loss is saved, so a reload doesn't bring SUM back.
- It happens when the cable goes to the chosen panel. With the power on and that panel empty, the
  same double click leaves the same stray U and complaint. No money or lit word is lost.

### For the owner to decide

README.md gives the first three as limits. Each was seen on the page.

1. **Should more real words count?** SKA would win Closet 20 (SUM, RAY, SKA, VET), but it "isn't in
   the word list". Nor is LOO in Closet 25 (HAW, LOO, CUT, YUP), where HAW is then called a dead end,
   as SAY was before ARK was added. Others that would complete an answer are ALT, MAG and MEG
   (Closet 27), RAD (Closet 7), NAN (Closet 15), META (Office 7), MARL and NORI (Office 20), and WORT
   (Office 39). These were picked by hand, so there will be more.
2. **Should a player be able to take back a lit word?** An everyday word can leave only a rare one,
   with no trace. In Closet 2, TUB lights, and then only HAW finishes the job. Someone who doesn't know
   it has to guess or give up a star. All 14 jobs with added words have such a word.
3. **Should a partly filled panel light in the middle of a new word?** In Closet 3, pencil AT in
   panel 1's last two sockets, choose its first, and type ERA. EAT lights for good, and RA spills
   into panel 2.
4. **Should Enter do nothing after a word is tapped in?** It presses the last letter again. In
   Closet 20 with the power off, tap S, U and M and press Enter, and SUM becomes a lone M. Enter is
   harmless after a word that's typed.

### What was tried, with nothing else found

- A separate solver worked out all 120 jobs, and every position that traces and lit words can reach
  in them. No lit panel is left uncombed, and README.md's lists of jobs hold.
- 250 random sessions in Chromium, over all the jobs, were compared with that solver. They had right
  and wrong words, traces from both ends, reloads, and the power on, off and restored. Lit panels,
  traced cables, ticks, clashes and pay all agreed.
- Double clicks on the power switch, Erase, "Next job" and the job board; two tabs; the Back button;
  odd `?job=` links; and a phone held both ways.
- Full storage, which is warned of, and whose moves are saved once there's room.
- A save with 119 jobs done and every cable traced: whole, cut short, and damaged in one job or in
  all. It opened in 0.2 s, or 2 s with every job damaged. Also empty and hand-edited saves.
- Two slips in a scratch copy, which `stet prove` let through: restoring the power from "Dismiss"
  without asking, and choosing the marked letters by the answers. The program does neither.
