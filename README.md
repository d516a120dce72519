# The Soggy Bowling Sheet

A logic puzzle. A cola has washed most of the rolls off a bowling team's score sheet, and you get
every one of them back from what stayed dry: a few marks, some running totals, and the pin
machine's count of the team's pins in each frame. Strikes and spares borrow from later rolls, so
later frames explain earlier ones.

Pick a wet box and write in it with the keypad or the keyboard (`0`–`9`, `X`, `/`, the arrows). `P`
switches to pencil, for candidates, and `F` pencils in all that a frame's marks allow. Totals and
counts are ticked or crossed as you go, lost totals fill themselves in, and the paper dries. `H`
gives a hint, which first says where to look, then unfolds the arithmetic a sum at a time, and only
then offers to write the marks. You can pencil in an earlier step, and finish by yourself.

There are three levels: Splash has two bowlers, Spill three and Flood four. Sheets are numbered and
the same for everybody, so an address such as `/?sheet=spill-12` can be shared. Your work is kept
in the browser.

It's written in Stet, whose pages are experimental. It has only been tried in Chromium, and not
with a screen reader. It needs Node 22.15 or later, and Chromium for a few tests.

    stet run --watch       # serves it at http://127.0.0.1:8080
    stet prove             # proves the claims
    stet test --scripts    # runs the tests
    stet release           # writes the site to site/dist

## The rules that it keeps

**Proved,** for every sheet and whatever you've written on it:

- Each bowler's game is ten legal frames, with the last frame's extra rolls, and each frame scores
  what the rule book says. Every total, count and mark that's left on a sheet agrees with those
  games.
- There's one answer. No other legal games agree with what's left, down to how each frame's pins
  split between its rolls. That you can reach it without guessing is only tested.
- Nothing that you write changes the dry marks, the surviving totals or the counts. Pencil marks
  never affect ticks, crosses, totals or the finish.
- A sheet is finished exactly when every box shows the answer. Inking each lost roll in its box
  always finishes it, with a spare as a slash or as its number of pins. It's never finished while a
  lost roll has no ink.
- While your ink is right, nothing is in red, and the totals that fill themselves in are the true
  ones. Once a bowler's line is filled with legal frames, none of its totals is missing.
- A tick means that the count, or the points since the last total that survived, add up however the
  empty boxes are legally filled. That's proved only while no frame on the sheet is illegal.
- A full sheet is either finished or has something in red.
- A hint points out wrong ink exactly when some box shows a mark that differs from the answer, and
  it blames such a box, with your own ink in it. A spare that's inked as a number counts as wrong
  until the roll before it is written. Ink that's hidden because its frame is over doesn't count.
- With no wrong ink, a hint blames pencil marks exactly when they leave out some box's true roll,
  and it blames such a box. It never blames one in which no ball was rolled.
- Any other hint offers at least one mark, whatever you've penciled. Each is the true one, and goes
  in an empty box. The reasons that it gives are only tested.
- A hint that relies on pencil marks is out of date whenever they allow a way to bowl a frame that
  they ruled out when it opened. Penciling a blank box, or taking out some of a box's marks but not
  all, never makes it so. That the page then closes it is only tested.
- Fill in and Pencil it in never change ink, add to a box that has pencil marks, or empty one. While
  your ink and pencil marks are right, neither leaves a true roll out of a box. Fill in changes only
  its own frame, and Pencil it in only the frames that the hint has drawn conclusions about so far.
- Fill in goes only by the ways to bowl its frame that fit the frame's dry marks, ink and pencil
  marks. A blank box gets just the rolls that those ways have there. A box with pencil marks loses
  the others, unless that would empty it. Pencil marks don't say that a ball was rolled, so those in
  a second box never rule out a strike that ends the frame.
- Fill in refuses exactly when no way fits, and then changes nothing. It blames the pencil marks
  exactly when the dry marks and ink alone could be bowled. It never refuses while your ink and
  pencil marks are right.
- Start over only goes ahead after you've answered yes to a question. What it asks, which sheet it
  clears, and that nothing else wipes your work aren't proved.

**Where the proofs stop.** Apart from the one on Start over, they're about the code in rules/, and
not the page. They don't show that the page gives that code the open sheet and your marks, that it
shows the answers and messages rightly, or that nothing crashes or hangs. They also trust the game's
own code for which frames are legal, the mark for each roll, and how many pins fell in a frame.

**Checked as each sheet is dealt:** more than half of its boxes and totals are erased. If not, it's
dealt again.

**Only tested:**

- Which symbol stands for which roll, what the machine counts, and that no legal frame is refused.
- That dealing ends, and that a numbered sheet stays the same. 53 sheets of each level are pinned
  whole, from 1 to 999,999, and so is the form of saved work.
- That there's always a hint until the sheet is solved, and that hints alone solve it, even from
  wrong ink and pencil marks. Most take one step, but on 450 Flood sheets the longest took 15.
- That the pencil marks blamed are the first in reading order, and just which marks Pencil it in
  writes.
- That each step of a hint says something that your marks don't, and that a hint which doesn't say
  it relies on pencil marks follows from the ink alone.
- A hint's words and printed sums. A reader that shares no words or sums with the hints holds each
  step's sentences, tiles and bonus rules against the real games, on fixed and generated sheets.
- That each conclusion and mark of a hint follows from what it has printed and the marks on the
  sheet, counting pencil marks only if it says that it relies on them. The same reader follows each
  hint from those alone, and each sentence has to allow just the frames that it has left.
- That ticks and crosses appear as you go, and a lost total as soon as the frames before or after it
  give it. So are the sums and bonus arrows beside the sheet.
- That an illegal frame doesn't change how the rest of its line is judged.
- All that the page draws and does, including the keys, addresses, saving, Undo and the count of
  hints. What a hint keeps in sight is measured in Chromium, for hints of up to 13 marks. Pencil
  marks can let one sum settle that many, and no sum on 2,000 Flood sheets reaches more. From ink
  alone, the most that 600 sheets of each level gave was eight.
- That the drawn writing stands out by 3 to 1 in dark and light forced colors. That's measured in
  the pixels of Chromium's two emulated themes, and hasn't been tried with a real one.

## Pencil marks

- They're the rolls that you still think possible in a box, if a ball was rolled there. A box with
  none rules nothing out. Marks under ink, or in a box that your ink has closed, don't count.
- Penciling in a box rubs out its ink. Ink only hides the pencil marks under it.
- A penciled number is kept as it's typed, like ink. It reads, and is drawn, as a spare only while
  it clears the pins that a dry or inked roll before it left. Either key then takes that spare out.
- **Fill in** (`F`) works on the selected box's frame, in pencil or ink mode, and goes by that
  frame's dry marks, ink and pencil marks together. Each empty box with no pencil marks gets just
  those that the frame's other boxes, earlier or later, leave room for. A box that has some loses
  the rest, gains none, and is never emptied. One press does it all, and nothing is trimmed until
  then. It never looks at totals, counts or the answer, and isn't counted as a hint.
- Pencil marks don't tell Fill in that a ball was rolled. So those in a second box leave room for a
  strike that ends the frame, and those in frame 10's third box for an open frame. If no ball could
  then be rolled in their box, they stay as they are, with no message.
- If the frame's dry marks and ink can't be bowled, Fill in changes nothing, and a message says so.
  If they can, but its pencil marks can't go with them or with each other, it changes nothing, and a
  message says that the pencil marks don't fit, without saying which.
- **A hint checks them** after the ink. It blames the first box, in reading order, whose pencil
  marks leave out its true roll, and offers to rub them out. It doesn't say which roll is missing,
  and never blames a box in which no ball was rolled. It closes when that box's pencil marks change.
  If they have no spare, and have a number that would get the advice on spares in ink, it adds that
  advice, whatever the true roll is.
- **Any other hint starts from them** and your ink together, and no step finds only what they
  already show. A step may still find how a frame's boxes go together, such as that they have 7 pins
  in all, which pencil marks can't show. If they and the frame's marks settle a box, there's no sum.
- A hint says that it relies on them if its sums would conclude anything less from the ink alone.
  Otherwise it leaves them out of its working. Its words for a penciled tenth frame can say less
  than the marks do, but they keep all that its sums have found.
- A hint that says it relies on them closes as soon as any box allows a roll that its pencil marks
  ruled out when the hint opened, whether by a new mark, Rub out, Undo or another tab. That goes by
  the box's own marks, even if the roll couldn't be bowled there. Other penciling leaves it open.
- **Pencil it in** is offered by each step before a hint's last, when it would change something. In
  the frames that the steps so far drew conclusions about, each empty box that they narrowed gets
  the marks that are still possible. As with Fill in, a box that has some gains none, and is never
  emptied. The hint stays at that step, and `H` never pencils.
- Neither button writes ink. Each is one Undo, or none if it changed nothing.
- Ticks, crosses, totals and the finish go by ink alone.

## Where the brief was silent

- The machine's count for frame 10 includes the extra rolls. No count is ever erased.
- A strike is written in a frame's first box. If it's erased, so is the empty box beside it, which
  would give it away.
- Totals are erased too, but you only have to recover the rolls.
- A hint's words for a frame allow just the ways to bowl it that are still possible, as in "either
  has 3 pins in all, or starts with 3". So the next step can be checked from them. Only for a
  penciled tenth frame may that take the pencil marks too.
- In any window from 360 by 640 up, "Write it in" comes with all of its marks in sight, and each
  step opens at its beginning with the selected box in sight. Working that doesn't fit scrolls by
  itself, and says "More below" until you reach its end.
- In a high-contrast theme the sheet, the keypad and the example take that theme's colors. Dry marks
  and pencil marks have the color of its text, and ink that of its links. What's wrong is still red.
- Opening a hint counts in the results, unless it's the one that was last opened on that sheet and
  the ink reads as it did then. The same sums and marks are the same hint, whichever of their frames
  it points to first, and whatever you've penciled since. If your penciling lets it skip a sum, it's
  a new hint. One that blames pencil marks is the same only while those marks are. Each tab
  remembers this until it's reloaded.
- One press of a key never takes a hint more than one stage on, however long it's held. That goes
  for `H`, and for Enter on the hint's button. A held key also fills in, or switches the pencil or a
  candidate, just once. The arrows, Undo and Redo repeat. `F`, `H`, `P` and `X` work with Shift too.
- Ink is kept as it's typed. A number reads as a spare for as long as it clears the pins that the
  roll before it left. Without that roll it says that pins were left standing, as on a paper
  sheet. If they weren't, a hint calls it wrong, and adds that a ball which cleared them is written
  as a spare.
- Start over asks first, and rubs nothing out until you say yes. Keeping the work has the focus, and
  Escape, Back or a reload keeps it too. No key reaches the sheet meanwhile. A yes clears that sheet
  alone, and closes any hint. It keeps the count of hints, since you've seen them.
- Each sheet has its own Undo, which lasts until the page is closed or reloaded, or another tab
  changes that sheet. It's the only way back from Start over.
- An address can have its level in any mix of capitals. One whose sheet can't be read opens the
  latest sheet, with a message that says so and names it. A reload doesn't repeat the message, and
  an address with no sheet, or an empty one, gets none.
- If saved work can't be read, every sheet starts blank, and a message says so until you close it.
  The old text stays in the browser, but the page can't recover it. A tab that had already read the
  work keeps it, with no message, and saves it again at its next change. Damage that leaves the
  text readable, such as to a sheet's or a field's name, isn't noticed.
- Work is saved under a sheet's number, so a change to how sheets are dealt would put it on the
  wrong sheet. The pinned sheets are there to catch that.

## Limits

- Undo goes back 1,000 steps on each sheet.
- The letter keys, `F`, `H`, `P` and `X`, need a Latin keyboard layout. Their buttons work with any.
- The browser has room for only some hundreds of heavily penciled sheets, and finished ones aren't
  cleared. Once it's full, the page says that it couldn't save.

## The code

It's all in site/src, but for the script in test/ that measures high-contrast themes.

- rules/ has no state or views. Read bowling, sheet, knowledge and puzzle for the promise of one
  answer, then deal, and then pencil, chains, mistakes and hints. audit has the ticks and crosses,
  and fairness proves that they agree with the answers.
- shelf, play, pen and coach hold the state: which sheet is open, the work on it, the selected box
  and the hint.
- views/ draws it. The sheet is SVG, with its handwriting drawn as strokes. skeptic.tests is the
  reader of hints, and has to be taught any new kind of sentence.

It uses Stet's look, icons, dialog, toasts, tooltips, shortcuts and extra/undo. It leaves
extra/data_table and its grid, since the sheet is a drawing that turns on its side for a phone, with
nothing to sort or filter, and the results are a list of up to four names. It leaves tabs and menus
too, since the three levels are links to other addresses.
