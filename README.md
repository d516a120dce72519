# The Soggy Bowling Sheet

This is a logic puzzle for anyone who likes to work things out with small sums. A cola has washed
most of the rolls off a bowling team's score sheet, and you get every one of them back from what
stayed dry: a few marks, some running totals, and the pin machine's count of the team's pins in each
frame. A spare earns 10 plus the next roll, and a strike 10 plus the next two, so later frames
explain earlier ones. Splash sheets have two bowlers, Spill three and Flood four.

## Recover your first rolls

You need Stet, and Node 22.15 or later. Start the page with this command, and then open
http://127.0.0.1:8080/?sheet=splash-1.

    stet run --watch

The sheet begins like this, where `?` is a wet box:

    Frame        1       2
    Lou         7 ?     3 ?
      total      7       ?
    Ned         6 ?     ? ?
      total     20      50
    Team pins   17      20

1. Lou's first frame scored 7, so the roll after the 7 was a miss. That box is already selected, so
   press `0`. Lou's total gets a tick.
2. The team knocked down 17 pins in that frame, which leaves 10 for Ned. Press the down arrow and
   then `/` to write his spare. The 17 gets a tick.
3. Ned's spare scored 20, which is 10 plus a bonus of his next roll. So that roll was a strike.
   Press the right arrow and then `X`. His 20 gets a tick, and the page says "16 frames to go."

Go on in the same way. Pick a wet box with a click or the arrows, and write in it with the keypad or
the keys `0` to `9`, `X` and `/`. `P` switches between ink and pencil, and `F` is Fill in, which
pencils all that a frame allows. `H` gives a hint, which says where to look, unfolds the arithmetic
a sum at a time, and only then offers to write the marks.

## What's proved, and what's only tested

The rules below are listed by subject. Those under **Proved** hold for every sheet and whatever you
have written on it. They cover the one answer, the finish, the ticks, the marks that a hint offers
or blames, and what Fill in does. Those under **Tested** have only been tried on examples. They
cover the reasons that a hint gives, and all that the page draws and does.

Apart from the one on Start over, the proofs stop at the code in site/src/rules. They don't show
that the page gives that code the open sheet and your marks, that it shows the answers and messages
rightly, or that nothing crashes or hangs. They also trust the game's own code for which frames are
legal, which mark stands for each roll, and how many pins the machine counts. Those are only tested.

Stet's pages are experimental. This one has only been tried in Chromium, and not with a screen
reader.

## The rules

### Sheets

**Proved**

- Each bowler's game is ten legal frames, with the last frame's extra rolls, and each frame scores
  what the rule book says. Every total, count and mark that's left agrees with those games.
- There's one answer. No other legal games agree with what's left, down to how each frame's pins
  split between its rolls.

**Checked as each sheet is dealt**

- More than half of its boxes and totals are erased. If not, it's dealt again.

**Tested**

- Dealing ends, and you can reach the answer without guessing. You only have to recover the rolls,
  and not the totals.
- No count is ever erased, and the count for frame 10 includes the extra rolls.
- A strike is written in a frame's first box. If it's erased, so is the empty box beside it, which
  would give it away.
- Each level's sheets are numbered from 1 to 999,999. A sheet is the same for everybody, and must
  never change, since links and saved work go by its number. The tests pin 53 of each level.

### Ink, ticks and the finish

**Proved**

- Nothing that you write changes the dry marks, the surviving totals or the counts. Ticks, crosses,
  totals and the finish go by ink alone, and never by pencil marks.
- While your ink is right, nothing is in red, and the totals that fill themselves in are the true
  ones. Once a bowler's line is filled with legal frames, none of its totals is missing.
- A tick means that the count, or the points since the last total that survived, add up however the
  empty boxes are legally filled. That's proved only while no frame on the sheet is illegal.
- A sheet is finished exactly when every box shows the answer, so never while a lost roll has no
  ink. Inking each lost roll in its box always finishes it, with a spare as a slash or as its number
  of pins. A full sheet that isn't finished has something in red.

**Tested**

- No legal frame is refused, and an illegal one doesn't change how the rest of its line is judged.
- Ticks, crosses, and the sums and bonus arrows beside the sheet appear as you go, and the paper
  dries. A lost total appears as soon as the frames before or after it give it.
- A number is kept as it's typed, in ink or in pencil. It reads, and is drawn, as a spare only while
  it clears the pins that a dry or inked roll before it left. Without that roll, it says that pins
  were left standing, as on a paper sheet.

### Pencil marks

Pencil marks are the rolls that you still think possible in a box, if a ball was rolled there. So
those in a second box leave room for a strike that ends the frame, and those in frame 10's third box
for an open frame. A box with none rules nothing out. Marks under ink, or in a box that your ink has
closed, don't count.

**Proved**

- Fill in and Pencil it in never change ink, add to a box that has pencil marks, or empty one. While
  your ink and pencil marks are right, neither leaves a true roll out of a box.
- Fill in changes only one frame. It goes by the ways to bowl that frame which fit its dry marks,
  ink and pencil marks together, and never by totals, counts or the answer. A blank box gets just
  the rolls that those ways have there, and a box with pencil marks loses the others. If those ways
  roll no ball in a box, its marks stay as they are.
- Fill in refuses exactly when no way fits, and then changes nothing. It blames the pencil marks
  exactly when the dry marks and ink alone could be bowled. It never refuses while your ink and
  pencil marks are right.
- Pencil it in changes only the frames that the hint has drawn conclusions about so far.

**Tested**

- Penciling in a box rubs out its ink, but ink only hides the pencil marks under it. Either its
  number or `/` takes out a penciled number that reads as a spare.
- Fill in works on the selected box's frame, in pencil or ink mode. One press does it all, and
  nothing is trimmed until then. It has a message only when it refuses, which says either that the
  frame can't be bowled or that its pencil marks don't fit, without saying which marks.
- Each step before a hint's last offers Pencil it in, when that would change something. Each empty
  box that the steps so far narrowed gets the marks that are still possible. The hint stays at that
  step, and `H` never pencils.
- Each of the two is one Undo, or none if it changed nothing.

### What a hint says

**Proved**

- A hint points out wrong ink exactly when some box shows a mark that differs from the answer, and
  it blames such a box, with your own ink in it. A spare that's inked as a number counts as wrong
  until the roll before it is written. Ink that's hidden because its frame is over doesn't count.
- With no wrong ink, a hint blames pencil marks exactly when they leave out some box's true roll,
  and it blames such a box. It never blames one in which no ball was rolled.
- Any other hint offers at least one mark, whatever you've penciled. Each is the true one, and goes
  in an empty box.

**Tested**

- There's always a hint until the sheet is solved, and hints alone solve it, even from wrong ink and
  pencil marks.
- The pencil marks that are blamed are the first in reading order. The hint offers to rub them out,
  and doesn't say which roll is missing.
- A blamed number could be meant for a spare if the roll before it isn't written. The hint then adds
  that a ball which cleared the pins is written as a spare, whatever the true roll is. It does so
  for ink, and for pencil marks that have no spare.
- Any other hint starts from your ink and pencil marks together. If they settle a box, there's no
  sum. Otherwise each step finds something that they don't show, if only how a frame's boxes go
  together, such as that they have 7 pins in all.
- A hint says that it relies on pencil marks if its sums would conclude anything less from the ink
  alone. Otherwise it leaves them out of its working, and follows from the ink.
- A hint's sentences, sums and bonus rules are true of the real games. Each conclusion and mark
  follows from what it has printed and the marks on the sheet.
- Its words for a frame allow just the ways to bowl it that are still possible, as in "either has 3
  pins in all, or starts with 3". Only for a penciled tenth frame may that take the pencil marks
  too, and even there the words keep all that the sums have found.

### When a hint closes, and when it counts

**Proved**

- A hint that relies on pencil marks is out of date whenever they allow a way to bowl a frame that
  they ruled out when it opened. Penciling a blank box, or taking out some of a box's marks but not
  all, never makes it so.

**Tested**

- The page closes such a hint as soon as a box's own marks allow a roll that they had ruled out,
  even one that couldn't be bowled there. That may come from a new mark, Rub out, Undo or another
  tab. Other penciling leaves it open.
- A hint that blames pencil marks closes when that box's pencil marks change. Any hint closes when
  the ink reads differently, or another sheet is opened.
- Opening a hint counts in the results, unless it's the one that was last opened on that sheet and
  the ink reads as it did then. Each tab remembers that until it's reloaded. Fill in never counts.
- The same sums and marks are the same hint, whichever of their frames it points to first, and
  whatever you've penciled since. If your penciling lets it skip a sum, it's a new hint. One that
  blames pencil marks is the same only while those marks are.

### Undo and Start over

**Proved**

- Start over only goes ahead after you've answered yes to a question. That nothing else wipes your
  work isn't proved.

**Tested**

- While Start over asks, no key reaches the sheet. Keeping the work has the focus, and Escape, Back
  or a reload keeps it too. A yes clears that sheet alone, and closes any hint. It keeps the count
  of hints, since you've seen them.
- Each sheet has its own Undo, which lasts until the page is closed or reloaded, or another tab
  changes that sheet. It's the only way back from Start over.

### Keys

**Tested**

- One press of `H`, or of Enter on the hint's button, never takes a hint more than one stage on,
  however long it's held. A held key also fills in, or switches the pencil or a pencil mark, just
  once. The arrows, Undo and Redo repeat.
- `F`, `H`, `P` and `X` work with Shift too.

### Addresses

**Tested**

- An address such as `/?sheet=spill-12` can be shared, and can have its level in any mix of
  capitals.
- One whose sheet can't be read opens the latest sheet, with a message that says so and names it. A
  reload doesn't repeat the message, and an address with no sheet, or an empty one, gets none.

### Saved work

**Tested**

- Your work is kept in the browser, in a form that the tests pin.
- If it can't be read, every sheet starts blank, and a message says so until you close it. The old
  text stays in the browser, but the page can't recover it. A tab that had already read the work
  keeps it, with no message, and saves it again at its next change.

### Small windows and high contrast

**Tested**

- In any window from 360 by 640 up, "Write it in" comes with all of its marks in sight, and each
  step opens at its beginning with the selected box in sight. Working that doesn't fit scrolls by
  itself, and says "More below" until you reach its end. That's measured for hints of up to 13
  marks, which is the most that one sum has been found to settle.
- In a high-contrast theme, the sheet, the keypad and the help's example take that theme's colors.
  Dry marks and pencil marks have the color of its text, and ink that of its links. What's wrong is
  still red, and the drawn writing stands out by 3 to 1. That's measured in Chromium's emulated dark
  and light themes, and hasn't been tried with a real one.

## Limits

- Undo goes back 1,000 steps on each sheet.
- The letter keys need a Latin keyboard layout. Their buttons work with any.
- The browser has room for only some hundreds of heavily penciled sheets, and finished ones aren't
  cleared. Once it's full, the page says that it couldn't save.
- Damage that leaves the saved text readable, such as to a sheet's or a field's name, isn't noticed.

## The code

    stet prove             # proves the claims
    stet test --scripts    # runs the tests, of which a few need Chromium
    stet release           # writes the site to site/dist

The code is all in site/src, but for the script in test/ that measures high-contrast themes.

- **rules/** has no state or views. Read bowling, sheet, knowledge and puzzle for the promise of one
  answer, and then deal. notes says how your marks read, pencil what they rule out, and trimming has
  Fill in and Pencil it in. hints builds on chains, and on mistakes, which is the only part of a
  hint that sees the answers. audit has the ticks and crosses, and fairness proves that they agree
  with the answers.
- **The top folder** holds the state. shelf has which sheet is open, play the work on it, pen the
  selected box, coach the hint, and screen the window's size. commands has the keys, and restart has
  Start over.
- **views/** draws the page. The sheet is SVG, with its handwriting drawn as strokes. explain writes
  out a hint's step, and phrases chooses the words for a frame, from the facts in rules/facts.
- **Tests** are beside what they test, and the page's tests of hints are in hinting/. They share the
  helpers in reading, playing, rules/samples and rules/solving. views/skeptic.tests reads a hint as
  a doubting player would. It shares no words or sums with the hints, and has to be taught any new
  kind of sentence.

The page uses Stet's look, icons, dialog, toasts, tooltips, shortcuts and extra/undo. It leaves
extra/data_table and its grid, since the sheet is a drawing that turns on its side for a phone, with
nothing to sort or filter, and the results are a list of up to four names. It leaves tabs and menus
too, since the three levels are links to other addresses.
