# Reviews

## 2027-01-09, at 1f754a5

One small bug. I found no wrong roll, total, tick or finish, and no panic.

**What I tried.**

- In Chromium, on 41 sheets of all three levels: a solver of my own read each drawn sheet and found
  just one answer. About 4,900 random presses of ink, pencil, Rub out and Fill in, with Undo, Redo
  and a reload, matched a model of my own. Hints then finished each sheet, with the right score and
  count of hints. The slowest sheet opened in 0.4 s.
- Hints alone on sheets 1 to 2,000 of each level, four ways: from no pencil marks or from random
  right ones, with or without Fill in on every frame, and with Pencil it in at random steps. Every
  sheet was solved, and every step was true and said something new. The longest hint had 16 steps,
  on Flood 1927.
- The ticket's seven cases, two tabs, Forward during Start over's question, double taps, full
  storage, a save cut short, German and French keys, and a window of 360 by 640.

### Bug

1. **After Start over, an open hint goes on reasoning from the pencil marks that were rubbed out.**
   - Input: on a fresh Splash 1, pencil only a miss in the second box of Lou's frame 1, and press
     `H`. Press Start over, "Rub it all out", and then "Show me how".
   - Right: the hint closes, as it does when Start over rubs out any ink, or else says something
     that's true of the blank sheet. README.md has a hint start from your pencil marks, and stay
     open only "while you pencil".
   - Seen: beside a sheet with no pencil marks, it says "This comes from your pencil marks. With the
     marks that the frame has, they leave nothing else", and offers a miss. The dry 7 leaves room
     for four marks. The miss is the true roll, so only the reason is false.

### For the owner to decide

Each was seen, and may be what you want.

- **Penciling can make an open hint's words false too.** In the bug's input, skip Start over and
  change the penciled miss to a 1, or Undo it. The hint still says that your pencil marks leave
  nothing but a miss. You asked for a hint to stay open while you pencil.
- **A penciled strike stops Fill in from saying that marks don't fit.** In Ned's frame 5 on Splash
  1, 8 and 9 beside 3 and 4 get the message. With a strike penciled beside the 8 and 9, Fill in
  silently leaves just the strike, and keeps the 3 and 4, which can't follow it. It then looks as if
  the strike had been worked out. In Ned's frame 10, "3", "4 or a spare", "a spare" becomes 3, 4 and
  a spare, which can't be bowled, with no message.
- **Penciling a spare's true number of pins can cost the true first roll.** Lou's frame 8 on Splash
  1 is 3 and then 7. Pencil 2 and 3, and then 7, and Fill in silently takes out the 3. With just 3
  and 7 penciled, a hint says that the second box leaves out the true roll. It doesn't add the
  advice on spares that it gives for ink.
- **A hint's words for a penciled tenth frame can be too little to check it by.** On Flood 3, one
  said that there are "just 2 ways to make 85", though the facts that it printed allow more. The
  rest was in the pencil marks. That was 8 of some 16,000 sums, from random right pencil marks.
- **A save that can't be read blanks every sheet, with no message.** I cut three characters off the
  saved work. The old text is kept in the browser, but the page has no way back to it.
- **Start over can't be undone after a reload,** though its message says only "Undo brings your work
  back". Undo also stops at 1,000 steps, which README.md doesn't say.
- **Pencil marks are about 5 pixels high** in a filled-in tenth frame of Flood, at 360 by 640.

## 2027-01-09, at 672116d

A second look, where the review above didn't go. One bug, in a hint's explanation. I found no wrong
roll, no work lost without a warning, and no panic. The code hasn't changed since that review.

**What I tried.**

- Whether each hint's conclusion follows from what it prints, as well as being true. That was on
  2,000 sheets of each level, half of them spread up to 999,999. Hints solved them all, every
  sentence was true, and every "just N ways" was right.
- In Chromium, 4,000 random actions, of which 385 changed the sheet, went Back or Forward, or resized
  the window, with hints open or not. Each sheet came back as it was left.
- A tab that was frozen, or restored by Back, while another wrote on its sheet. Neither lost work.
  With storage blocked or full, the page says that it couldn't save. With 500 sheets saved, a key
  took at most 0.3 s.
- Every stage of every hint on nine sheets, in windows from 360 by 640 to 2560 by 640, including
  those at the layouts' edges. The marks, the button and the selected box were always in sight.
- Fifteen odd addresses, the number pad, keys after a dialog or a message closes, and dark mode.

### Bug

1. **A hint can announce how a frame's pins split, from facts that allow other splits.**
   - Input: on a fresh Flood 1, press `H` 57 times, which reaches step 2 of the 19th hint. Roy's
     frames 3 and 4 are blank, and there are no pencil marks.
   - Right: the hint gives the reason for the split, since SPEC.md has hints "unfold the bonus
     arithmetic behind each deduction". Frame 3 scored 13, so frame 4 either starts with 3 or has 3
     pins in all. It has 6, so it's 3 then 3.
   - Seen: both steps say that frame 4 "either has 3 to 9 pins in all, starts with 0 to 3 and has 0
     to 6 for its second roll, or is a spare and starts with 3". Step 2 adds that it's open and
     scored 6, and ends "So Roy's frame 4 is 3 then 3." But a miss then 6, 1 then 5, and 2 then 4
     fit those words just as well. The roll is true, but the player has to go back to step 1's
     tiles and work out the missing reason alone.
   - It's common. Pressing only `H` on sheets 1 to 1,000 meets such a step on 183 of Flood, 45 of
     Spill and 13 of Splash. Others are Flood 13's 13th hint, Spill 13's 23rd and Splash 155's 16th.
     README.md allows for words that say too little only in a penciled tenth frame.

### For the owner to decide

- **The sheet can hardly be read in a dark high-contrast theme.** With Chromium emulating forced
  colors, the paper turns black, while the dry marks, totals and names stay nearly black.
- **`H`, `P`, `F` and `X` do nothing on a Russian keyboard layout.** Their buttons are the only way.
- **Windows smaller than README.md's 360 by 640 are cramped.** On a small phone on its side, 667 by
  375, a hint shows about one line of its working at a time, and covers most of the selected box. At
  320 wide, the Hint button runs off the edge.
- **Finished sheets are never cleared from storage.** A Flood sheet that's solved after Fill in on
  every frame takes 9.5 KB, so about 550 of them fill it, and then no new work is saved.
