# Teeth on Every Sprocket

This is a puzzle in a web page, for anyone who likes to reason with fractions and prime factors. A
tinkerer's machine has shafts on a grid, joined by chains, and all its sprockets have come off their
*seats*. You know a few of the shafts' speeds, called *readings*. Each was taken with a lever up or
down, and the lever moves some chains onto other sprockets. Put the stock of sprockets back so that
every reading comes true, and the machine runs at its true speeds. You never have to guess. There
are four models, of three to eight shafts, with 9,999 machines of each.

## Starting the game

The game is written in Stet, whose pages are experimental, and it has only been tried in Chromium.
Run this in the project's folder, and open <http://127.0.0.1:8080>:

    stet run --watch

The ? key opens the help. `stet release` writes the site to site/dist, ready for a host.

## Solving Whisk No. 1

Your first visit opens Whisk No. 1. Its stock, in the tray, has sprockets of 6, 8, 9, 10, 14, 16 and
18 teeth. The crank turns shaft A at 12 rpm, and the gauges beside B and C give these readings:

| Lever | Chains | B turns at | C turns at |
|-|-|-|-|
| Up (▲) | A1 drives B1, and B3 drives C2. | 28 | 63/4 |
| Down (▼) | A2 drives B1, and B2 drives C1. | 20 | 80/9 |

A chain from twelve teeth to six doubles the speed, so each reading tells you a ratio of teeth.
Press a reading to *pick* it, and the Workings card shows that equation in prime factors. To fit a
sprocket, press it in the tray and then press its seat.

1. **Pick B's 28.** That's 7/3 of the crank's 12, so the workings show A1/B1 = 7/3. The only
   multiple of 7 in the stock is 14, so fit 14 on A1 and 6 on B1.
2. **Press B's 28 again to put it away, and pick B's 20.** The workings show A2/B1 = 5/3. B1 has 6
   teeth, so fit 10 on A2.
3. **Put B's 20 away, and pick B's 28 and then C's 63/4.** With two readings picked, the sprockets
   that they share cancel, which leaves B3/C2 = 9/16. Of 8, 9, 16 and 18, only one pair has that
   ratio, so fit 9 on B3 and 16 on C2.
4. **Pick B's 20 and then C's 80/9.** A third reading starts afresh, so just these two are picked,
   and they give B2/C1 = 4/9. Fit 8 on B2 and 18 on C1.

The page says "Solved! Every reading agrees." On larger machines, notes, pins, the chart and hints
will help.

## The rules

The rules that must always hold are in bold, and come first in each subject. Those about the layout
are for windows at least 360 pixels wide.

### The machine

- **Speeds are exact fractions. The crank turns shaft A at 12 rpm, and a chain multiplies the speed
  by its driving teeth over its driven teeth.**
- **Every shaft has two or three sprockets, and every sprocket in the stock is used once.**
- **A closed circuit of chains agrees on its speeds, or is shown as jammed.**
- **The setter, which makes the puzzles, adds readings until no rescaled or swapped arrangement
  fits.**
- No two sprockets in a stock have the same count of teeth, and each seat belongs to one chain.
- The answer runs in both positions of the lever.
- A jam stops every shaft that's chained to it. It shows as soon as the circuit is full, even if the
  crank doesn't reach it yet.
- The setter goes on until plain deduction finds the answer, which can take more readings than
  uniqueness alone would. It then takes back those that weren't needed, except that a Whisk shows
  all four of its readings, which usually leaves one to spare.
- Two readings can cancel wholly, to 1/1 = 1.
- 135 Whisks repeat an earlier one, as No. 824 repeats No. 200. No other model has a repeat.

### Links and saves

- **A link or a save goes on naming the same puzzle.**
- **A link opens the machine that it names, or says that it didn't.**
- The address names the machine, as in `?machine=loom-7`, so it can be shared. Capitals don't
  matter, so `LOOM-7` opens the same machine, with the same save.
- A name that's no machine opens the last one that was opened in any tab, and the address is put
  right. A notice above the board gives the name as plain text, cut after 40 characters (Unicode
  code points). It's announced to a screen reader, and stays until it's dismissed, another machine
  is opened, or the page is reloaded or left. An address with no name, or an empty one, has no
  notice.
- Your work is saved in the browser. A damaged save opens as an empty machine.
- Opening another machine doesn't keep the focus.

### Moves and pins

- **Short of Start over, a sprocket never leaves its seat while it's pinned, and an empty seat never
  has a pin.**
- **Neither a refused move, nor a drag that begins and ends in the tray, changes your work or what
  Undo and Redo would do.**
- You can fit a sprocket by dragging it to a seat, by choosing the two in either order, or by
  choosing a seat and typing the count. A typed digit from 1 to 5 waits for a second one, and any
  other is a count by itself. A count that isn't in the stock fits nothing.
- A drag from its seat to the tray takes a sprocket off. A drag from the tray back to the tray isn't
  refused and doesn't count as a press, however short it is and wherever it goes in between.
- The chosen seat's Pin button, or the P key, pins or unpins its sprocket as one Undo. Holding P
  down counts as one press.
- A pin is saved with the work, and shows on the board and in the tray, where it covers no count,
  gauge or label. An enlarged font can still put one on a gauge. A pin makes no difference to the
  speeds, the chart, the notes or whether the machine is solved.
- A move is refused if it would take a pinned sprocket off, carry it to another seat or put another
  in its place. Putting it on the seat that it's already on changes nothing, so that isn't refused.
- Each refusal is shown and announced anew, as "The 14 is pinned on A1." If two pins are in the way,
  it names the one on the seat that you aimed at. The message keeps to the top of the window,
  however the page is scrolled, and moves nothing else. It can't be dismissed, but goes when the
  work next changes, and Undo doesn't bring it back.

### Start over

- **Start over clears nothing until you've said yes, and then only the machine that it asked
  about.**
- The question names the machine, and begins with the focus on "Keep my work". That button, Escape
  and leaving the machine all close it and change nothing. Keys don't reach the machine while it's
  open.
- A yes clears the pins too, and puts the focus on Undo. One Undo brings everything back, and Redo
  then clears it again without asking.

### Gauges

- **Every speed that's shown is exact, and none is cut off without a sign.**
- At the usual font size, a gauge lies inside the dark panel, and clear of counts, labels, other
  gauges and the chart.
- A reading is always shown whole, and so is a speed of up to six characters. If your own speed is
  longer and has no room, the gauge has "…" in place of all of it.
- The Notes card gives each longer speed exactly, once you choose any seat on that shaft. Resting
  the pointer on the "…" shows it too, and a screen reader gets it in the row's name.

### Notes and labels

- **No note beside a seat is cut off or left out without a sign.**
- You can note the prime powers that the chosen seat has or lacks, and crosses are notes too. Notes
  never refuse a move. They fade the sprockets that don't match, and outline the label of a seat
  whose sprocket breaks one.
- The Notes card always shows all of the seat's notes, and its row of the chart. Once the seat has a
  note, "That leaves" lists the counts that its notes allow, without those that are on other seats.
- An empty seat with crosses and one to three open counts has those in its label, as "15 or 30". The
  crosses themselves are never written in a label, so a seat with more open counts, or none, has no
  list and no "…" for it.
- A label wraps in its own space to the left of its seat, wholly inside the dark panel, and covers
  no count, gauge or other label.
- If a label still doesn't fit, it keeps the seat's name and shows "…". It drops what the seat
  lacks, from the largest prime down, and then its whole list of open counts. Only if that isn't
  enough, as with an enlarged font, does it drop what the seat has.

### The chart

- **The chart shows only what your own sprockets, notes and crosses say, and gives nothing away.
  Nothing is fitted or crossed off unasked.**
- The chart has a row for each seat and a column for each count. A cell is the first of these that
  applies. It's *fitted* if that sprocket is on that seat, and *crossed* if you crossed it off. It's
  *out* if the seat has another sprocket, the sprocket is on another seat, or the seat's factor
  notes rule it out. Otherwise it's *open*.
- Pressing a cell that isn't fitted adds or removes its cross. An empty seat's button clears its
  crosses or, if it has none, crosses off every count. Each press is one Undo. A cross stays under a
  sprocket that's fitted on it.
- The heading of an empty seat or a loose sprocket is yellow when it has one open cell, and red when
  it has none.
- The chart starts hidden on each machine. From 1270 pixels wide it stands beside the board, which
  turns upright to make room. In a narrower window it goes above the board, and scrolls within
  itself if it has to.
- It's one stop for Tab, and the arrow keys, Home, End, Page Up and Page Down move in it.

### Hints

- **Following hints solves the machine from any sprockets, pins, notes and crosses, and never
  crosses off a true count.**
- A hint says where to look, and then why. It takes one step from your chart, the first of these
  that applies:
  1. A sprocket is wrong. If it's pinned, the button reads "Unpin it", and only then "Take it off".
     Each is one Undo.
  2. A cross or a factor note rules out an empty seat's true count. It's named only in the hint's
     second part, and it alone is rubbed out. A wrong note on a seat that has its right sprocket
     gets no hint.
  3. A seat has one open count.
  4. A count has one open seat.
  5. One equation, with the open cells, settles a seat.
  6. One equation rules out some open cells. "Cross off the rest" crosses off just those, as one
     Undo.
- An equation with too many combinations is passed over. Of the others that would do, a hint takes
  one with the fewest empty seats, counting one as two, and then the one that leaves the fewest
  counts.
- A hint lasts until a sprocket, a note or a cross changes, and Undo doesn't bring it back. Pinning
  or unpinning leaves it showing.
- A double click on a hint's button is two presses.

### Keeping things in view

- In a window at least 600 pixels high, an equation is in view once it's picked or a hint points to
  it, and a hint's words are in view each time it's asked for. The cell that a key moves to is
  wholly in view too, in the chart or on the Notes card.
- Beside the board, the cards stay put when the page scrolls, and a hint floats at their foot. Where
  a hint and the workings don't both fit, the hint has its equation on its own card, and gives way
  to one that's picked.
- A phone that's held sideways leaves little room for the board.

### High contrast

- Cells and gauges take the theme's colors, with a picked reading in its highlight.
- A fitted cell is a disk, a crossed one has a cross, an open one has a frame, and one that's out
  has bare figures. Marked headings stay yellow and red.

## What's proved

The proofs stop short of the page. So it's only tested that a click, a drag or a key makes the right
move, and that the result is drawn and worded rightly. Nor do the proofs rule out stopping with an
error, as an overflow would.

An arrangement *fits* if it uses each sprocket of the stock once, turns with no chain slipping in
both positions of the lever, and gives every reading. A circuit *disagrees* if it has all its
sprockets, and going once round it changes the speed. In the code, those are `Trial.fits` and
`Rig.disagrees`.

- **Exactly one arrangement fits each puzzle,** and only that one counts as solved. Each puzzle is
  checked for this as it's made, and the check is proved.
- **Every shaft has two or three seats, each seat belongs to one chain,** and no two chains join the
  same shafts. That's also checked as each puzzle is made.
- **A circuit is jammed just when it disagrees,** however much of the machine is fitted. Just its
  chains are marked, and the factor that it's said to change the speed by is right. Only a jam stops
  a shaft, and it stops every shaft that's chained to it. Choosing the jam for the status line is
  only tested.
- **While nothing jams, every speed is exact,** and in lowest terms. A reading that's said to agree
  does. One that's said to differ does, and the speed that's given instead is the true one. The
  gauges of a machine that has a jam, and the count of readings that agree, are only tested.
- **The equation for a reading, a pair of readings or a circuit is true of the answer.** Dividing
  out the player's own sprockets doesn't change which counts satisfy it. That an equation is found
  and is short, its prime factors, a circuit's name, and the remarks about multiples are only
  tested.
- **Each cell of the chart is of the kind that the rules say,** from the player's own sprockets and
  notes alone. The headings, the list in a label and "That leaves" are only tested.
- **A hint is right.** What it calls wrong is wrong, the sprocket that it gives belongs on that
  seat, and the cells that it would cross off are open and false. Its equation and its lists of
  counts are true of the answer. Wrong sprockets come first, then wrong notes on empty seats, and
  only then a step that follows from the chart. That a hint is always found, the order of kinds 3 to
  6, and that it rules out all that its equation does are only tested.
- **Following a hint never crosses off a true count, or fits a false one,** whatever work there was
  before. A pin never stops a hint, and a hint unpins only the sprocket that it calls wrong. That
  following it does just what it offers, no less and no more, is only tested.
- **No sprocket is on two seats, or comes from outside the stock.** A move changes only the seat
  that the sprocket goes to and the one that it leaves.
- **No move or hint takes a pinned sprocket off its seat, and an empty seat never has a pin.** A
  move is refused just when a pin is in its way, and then changes no sprocket or pin. The refusal
  names that pin or, of two, the one that was aimed at. What Undo, Redo and another tab do to pins,
  and that a refusal leaves Undo and Redo as they were, are only tested.
- **Start over's clearing runs only after a yes.** That it clears the machine that it asked about,
  and that nothing changes before the yes, are only tested. The proof doesn't cover Redo, which can
  repeat the clearing.
- **A save gives back the same sprockets on the same seats, with the same pins.** Its notes and
  crosses, and its trip to the browser's storage and back, are only tested.
- **Notes on a seat never both claim and deny a factor,** and they allow just the counts that match
  every factor note and aren't crossed off.
- **A label's notes are marked as cut just when one is left out.** What the seat lacks goes first,
  then its whole list of open counts, and last what it has. Sorting the notes into has and lacks,
  and measuring how many fit, are only tested.

## What's only tested

- **A name, such as Loom No. 7, always gives the same puzzle.** site/src/rules/fingerprints.txt
  records the frames, readings, stocks and answers of all 39,996. `stet test` compares about 2,700
  of them, and opens two in the page's own JavaScript. A change that moves only a few puzzles could
  get past that, so slow/every_serial.sh compares them all, which also shows that the setter
  finishes.
- **A brute-force search finds one answer** to each of 16 small puzzles. It shares nothing with the
  deduction.
- **Hints lead to the end.** They're followed from random work on 16 machines, and each is compared
  with a slow model of the six kinds. slow/every_hint.sh follows them from empty on every machine.
- **The page shows and does what the rules say.** The tests include the speeds at which the drawing
  turns, old saves, two tabs at once and small screens. Random moves, drags, pins, Undos and Redos
  are compared with slow models. The usual colors of cells, headings, labels and pins were only
  looked at.
- **The page is marked up for a screen reader.** The notice and each refusal are alerts, each cell
  is named by its seat, count and kind, and a pinned sprocket's name says so. No real screen reader
  has been tried.
- **The page can be read in high contrast.** test/high_contrast.py reads the pixels that Chromium
  paints with forced colors, light and dark. No real contrast theme has been tried.

## Working on the code

These two commands check a change. The tests need Chromium, and the scripts in test/ need Python 3.

    stet prove --thorough
    stet test --thorough --scripts

They leave out the two scripts in slow/. **Run slow/every_serial.sh after any change to the setter,
the clues or the deduction.** It takes about seven minutes, and slow/every_hint.sh takes about ten.

| In site/src | What it has |
|-|-|
| rules/ | The machine, its motion, the clues, the deduction, the setter, the chart and the hints, with no page in them. puzzle.stet is the place to start, and the files that end in _proofs have only lemmas. |
| drawing/ | Where things go on the board, and the outlines of sprockets and chains. |
| play, motor, start_over | The moves, the lever and the crank, and Start over's question. |
| work, journal, progress | The player's work, its history and its save, and what's been solved. |
| hand, carry, study, hints, keyboard, cursor | What's chosen, dragged, picked and hinted at, and the keys. |
| sight, fitting, notation | Keeping things in view, fitting text into its room, and writing arrows and speeds. |
| The other .stet files | The views, each with its own style sheet. app.stet opens a machine, and workshop.stet puts its views together. |
| The .tests files | The tests, by subject. |
| testing/ | The page tests' sample machines, steps, ways to read the screen, and geometry. |

The page uses Stet's look, icons, dialog, tooltips, shortcuts and undo, the drag helper of
extra/sortable, and the cell moves of extra/data_table. It leaves out these parts:

- **`Sortable`** puts a list in order, and the seats aren't one.
- **data_table's table and grid** have columns that are a record's fields, and at least 48 pixels
  wide. The grid also takes typed keys for editing.
- **extra/panes** trades room between its parts, and the chart and the board have none to trade.
- **widgets/tabs** doesn't suit the models, which are links with addresses.
- **widgets/toasts** would sit over the tray and go after a set time. A bad link's notice belongs
  above the board, and a refusal has to go when the work changes.
- **extra/zoomable** takes drags on the board, which move sprockets here. On a phone, the board
  turns upright to fit instead.
