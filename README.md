# Teeth on Every Sprocket

A puzzle in a web page. A tinkerer's machine has shafts on a grid, joined by chains, and all its
sprockets have come off. You know a few shaft speeds, taken with a lever up or down, and the lever
moves some chains onto other sprockets. Put the stock of sprockets back so that every reading comes
true, and the machine runs at its true speeds.

- **Fit a sprocket** by dragging it to a seat, by choosing the two in either order, or by choosing
  a seat and typing its teeth.
- **Pin a sprocket** that you're sure of, with its seat's Pin button or the P key, and no move can
  knock it off.
- **Pick a reading** to see its equation in prime factors. Pick a second, and the sprockets that
  they share cancel.
- **Choose a seat** to note the prime powers that it has or lacks.
- **Open the chart** to see which counts can go on which seats, and to cross off those that can't.
- **Ask for a hint** to be told where to look, and then why. It takes one step from your chart, and
  you never have to guess.

There are four models, of three to eight shafts, with 9,999 machines of each. The address names the
machine, as in `?machine=loom-7`, so it can be shared. Work is saved in the browser.

It's written in Stet, whose pages are experimental. It has only been tried in Chromium.

    stet run --watch        # serves it at http://127.0.0.1:8080
    stet prove --thorough
    stet test --thorough --scripts
    stet release            # writes the site to site/dist

## The rules

1. Speeds are exact fractions. The crank turns shaft A at 12 rpm, and a chain multiplies the speed
   by its driving teeth over its driven teeth.
2. Every shaft has two or three sprockets, and every sprocket in the stock is used once.
3. A closed circuit of chains agrees on its speeds, or is shown as jammed.
4. The setter adds readings until no rescaled or swapped arrangement fits.
5. A link or a save goes on naming the same puzzle.
6. Start over clears nothing until the player has said yes, and then only the machine that it asked
   about.
7. A link opens the machine that it names, or says that it didn't.
8. No note beside a seat is cut off or left out without a sign.
9. The chart shows only what the player's own sprockets, notes and crosses say, and gives nothing
   away. Nothing is fitted or crossed off unasked.
10. Following hints solves the machine from any sprockets, pins, notes and crosses, and never crosses
    off a true count.
11. Short of Start over, a sprocket never leaves its seat while it's pinned.
12. An empty seat never has a pin.
13. A refused move changes nothing in the player's work, or in what Undo and Redo would do.
14. Nor does a drag that begins and ends in the tray.
15. Every speed that's shown is exact, and none is cut off without a sign.

A drag that begins and ends in the tray isn't refused, and doesn't count as a press, however short it
is and wherever it goes in between. A drag from its seat to the tray takes a sprocket off.

A move is refused if it would take a pinned sprocket off, carry it to another seat or put another in
its place.

- A refusal is shown and announced, as "The 14 is pinned on A1." If two pins are in the way, it names
  the one on the seat that was aimed at. The message goes when the work next changes.
- Pinning or unpinning is one Undo. Pins are saved with the work, and Start over clears them.
- A pin shows on the board and in the tray. In any window from 360 pixels wide, it covers no count,
  gauge or label. It makes no difference to the speeds, the chart, the notes or whether the machine is
  solved.

The chart has a row for each seat and a column for each count. A cell is the first of these that
applies: *fitted*, if that sprocket is on that seat; *crossed*, if the player crossed it off; *out*,
if the seat has another sprocket, the sprocket is on another seat, or the seat's factor notes rule it
out; and otherwise *open*.

- Pressing a cell that isn't fitted adds or removes its cross. An empty seat's button clears its
  crosses or, if it has none, crosses off every count. Each press is one Undo.
- The heading of an empty seat or a loose sprocket is highlighted when it has one open cell, and red
  when it has none.
- In high contrast, a fitted cell is a disk, a crossed one has a cross, an open one has a frame and
  one that's out has bare figures, all in the theme's colors. Marked headings stay yellow and red.
  Gauges take the theme's colors, with a picked reading in its highlight.
- The Notes card has the chosen seat's row too. Once the seat has a note, "That leaves" lists the
  counts that its notes allow, without those that are on other seats.

A hint is the first of these that applies. An equation with too many combinations is passed over.

1. A wrong sprocket. If it's pinned, the button reads "Unpin it", and only then "Take it off". Each is
   one Undo.
2. A cross or a factor note that rules out an empty seat's true count. It's named only in the hint's
   second part, and it alone is rubbed out.
3. A seat with one open count.
4. A count with one open seat.
5. One equation that, with the open cells, settles a seat.
6. One equation that rules out some open cells. "Cross off the rest" crosses off just those, as one
   Undo.

The brief and the tickets left these open, or settled them so:

- No two sprockets in a stock have the same count, and each seat belongs to one chain.
- The answer runs in both positions of the lever. A jam stops every shaft that's chained to it, and
  shows as soon as the circuit is full, even if the crank doesn't reach it yet.
- The setter goes on until plain deduction finds the answer, which can take more readings than
  uniqueness alone would. It then takes back those that weren't needed, except that a Whisk shows
  all four of its readings, which usually leaves one to spare.
- Notes are the player's own, and crosses are notes. They fade the sprockets that don't match and
  outline the label of a seat that breaks one, but never refuse a move. A cross stays under a
  sprocket that's fitted on it.
- An empty seat with crosses and one to three open counts has those in its label, as "15 or 30". The
  crosses themselves are never written in a label, so a seat with more open counts, or none, has no
  list and no "…" for it.
- In any window from 360 pixels wide, a seat's label lies wholly inside the dark panel, and covers
  no count, gauge or other label. It has a space of its own to the left of the seat, and wraps there.
  If its notes still don't fit, it keeps the seat's name and what it has, drops what it lacks, from
  the largest prime down, then its whole list of open counts, and shows "…". Only if that isn't
  enough, as with an enlarged font, does it drop what it has. The Notes card always shows everything.
- In any window from 360 pixels wide, at the usual font size, a gauge lies inside the dark panel, and
  clear of counts, labels, pins, other gauges and the chart. A reading is always whole, and no speed
  is rounded or shown in part. If the player's own speed has no room, the gauge has "…" in its place.
  **To get the exact speed, choose any seat on that shaft:** the Notes card gives each of the shaft's
  speeds that's over six characters long, and a shorter one is never left out. Resting the pointer on
  the "…" shows it too, and a screen reader gets it in the row's name.
- The chart starts hidden on each machine. From 1270 pixels wide it stands beside the board, which
  turns upright to make room. In a narrower window it goes above the board, and scrolls within
  itself if it has to. It's one stop for Tab, and the arrow keys, Home, End, Page Up and Page Down
  move in it. In any window from 360 pixels wide and 600 high, the cell that a key moves to is wholly
  in view, in the chart or on the Notes card.
- Of the equations that would do for a hint, it takes one with the fewest empty seats, counting one
  as two, and then the one that leaves the fewest counts. A wrong note on a seat that has its right
  sprocket gets no hint, since it's in nobody's way.
- A typed digit from 1 to 5 waits for a second one, and any other is a count by itself. A count
  that isn't in the stock fits nothing.
- A hint lasts until a sprocket, a note or a cross changes, and Undo doesn't bring it back. Pinning
  or unpinning leaves it showing.
- In any window from 360 pixels wide and 600 high, an equation is in view once it's picked or a hint
  points to it, and a hint's words are in view each time it's asked for. Beside the board, the cards
  stay put when the page scrolls, and a hint floats at their foot. Where a hint and the workings
  don't both fit, the hint has its equation on its own card, and gives way to one that's picked.
- Holding P down counts as one press.
- Putting a pinned sprocket on the seat that it's already on changes nothing, so it isn't refused.
- A refusal's message keeps to the top of the window, however the page is scrolled, and moves nothing
  else. It's announced again for each refusal, and Undo doesn't bring it back.
- Start over asks first, naming the machine, with the focus on "Keep my work". That button, Escape
  and leaving the machine all close the question and change nothing. Keys don't reach the machine
  while it's open. After a yes the focus is on Undo, and one Undo brings everything back.
- Capitals in a model's name don't matter, so `LOOM-7` opens Loom No. 7, with the same save.
- Any other name that's no machine opens the last one played, and the address is put right. A notice
  above the board gives the name as plain text, cut after 40 characters (Unicode code points). It's
  announced to a screen reader, and stays until it's dismissed, another machine is opened or the page
  is reloaded or left. An address with no name, or an empty one, has no notice.
- 135 Whisks repeat an earlier one, as No. 824 repeats No. 200. They stay, since their links matter
  more. No other model has a repeat.
- The gate compares a sample of the puzzles with their record, and slow/every_serial.sh the rest.

## Limits

- A refusal's message stays until the work changes, and can't be dismissed.
- A double click on a hint's button is two presses.
- Redo repeats a Start over without asking.
- A damaged save opens as an empty machine.
- "The last one played" is the last one opened, in any tab.
- A phone held sideways leaves little room for the board, and an enlarged font can put a pin on a
  gauge.
- Opening another machine doesn't keep the focus.
- Two readings can cancel wholly, to 1/1 = 1.

## What's proved

The proofs are about the rules, and stop short of the page. So for every rule here, it's only tested
that a click, a drag or a key makes the right move, and that the result is drawn and worded rightly.
Nor do the proofs rule out stopping with an error, as an overflow would.

An arrangement *fits* if it uses each sprocket of the stock once, turns with no chain slipping in
both positions of the lever, and gives every reading. A circuit *disagrees* if it has all its
sprockets, and going once round it changes the speed. In the code, those are `Trial.fits` and
`Rig.disagrees`.

- **Exactly one arrangement fits each puzzle,** and only that one counts as solved. Each puzzle is
  checked for this as it's made, and the check is proved.
- **Every shaft has two or three seats, each seat belongs to one chain,** and no two chains join the
  same shafts. That's also checked as each puzzle is made.
- **A circuit is jammed just when it disagrees,** however much of the machine is fitted. Just its
  chains are marked, and the factor that it's said to change the speed by is right. Only a jam stops
  a shaft, and it stops every shaft that's chained to it. Choosing the jam for the status line is
  only tested.
- **While nothing jams, every speed is exact,** and in lowest terms. A reading that's said to agree
  does. One that's said to differ does, and the speed that's given instead is the true one. The
  gauges of a machine that has a jam, and the count of readings that agree, are only tested.
- **The equation for a reading, a pair of readings or a circuit is true of the answer.** Dividing
  out the player's own sprockets doesn't change which counts satisfy it. That an equation is found
  and is short, its prime factors, a circuit's name, and the remarks about multiples are only tested.
- **Each cell of the chart is fitted, crossed, out or open as the rules above say,** from the
  player's own sprockets and notes alone. The headings, the list in a label and "That leaves" are
  only tested.
- **A hint is right.** What it calls wrong is wrong, the sprocket that it gives belongs on that seat,
  and the cells that it would cross off are open and false. Its equation and its lists of counts are
  true of the answer. Wrong sprockets come first, then wrong notes on empty seats, and only then a
  step that follows from the chart. That a hint is always found, the order of kinds 3 to 6, and that
  it rules out all that its equation does are only tested.
- **Following a hint never crosses off a true count, or fits a false one,** whatever work there was
  before. A pin never stops a hint, and a hint unpins only the sprocket that it calls wrong. That
  following it does just what it offers, no less and no more, is only tested.
- **No sprocket is on two seats, or comes from outside the stock.** A move changes only the seat
  that the sprocket goes to and the one that it leaves.
- **No move or hint takes a pinned sprocket off its seat, and an empty seat never has a pin.** A move
  is refused just when a pin is in its way, and then changes no sprocket or pin. The refusal names
  that pin or, of two, the one that was aimed at. What Undo, Redo and another tab do to pins, and
  that a refusal leaves Undo and Redo as they were, are only tested.
- **Start over's clearing runs only after a yes.** That it clears the machine that it asked about,
  and that nothing changes before the yes, are only tested. Redo repeats a Start over that was
  undone without asking again, and clears the pins too.
- **A save gives back the same sprockets on the same seats, with the same pins.** Its notes and
  crosses, and its trip to the browser's storage and back, are only tested.
- **Notes on a seat never both claim and deny a factor,** and they allow just the counts that match
  every factor note and aren't crossed off.
- **A label's notes are marked as cut just when one is left out.** What the seat lacks goes first,
  then its whole list of open counts, and last what it has. Sorting the notes into has and lacks, and
  measuring how many fit, are only tested.

## What's only tested

- That a serial always gives the same puzzle. rules/fingerprints.txt records the frames, readings,
  stocks and answers of all 39,996. `stet test` compares about 2,700 of them, and opens two in the
  page's own JavaScript. **A change that moves only a few puzzles could get past that,** so after
  any change to the setter, the clues or the deduction, run slow/every_serial.sh, which compares
  them all in about seven minutes.
- That the setter finishes, which the same script shows. A brute-force search that shares nothing
  with the deduction confirms that 16 small puzzles each have one answer.
- That hints lead to the end from any sprockets, pins, notes and crosses. They're followed from
  random work on 16 machines, and each is compared with a slow model of the six kinds.
  slow/every_hint.sh follows them from empty on every machine, in about ten minutes.
- All that the page shows and does: gauges, workings, the drawing and the speeds at which it turns,
  dragging, keys, undo, saving, old saves, two tabs at once, small screens, the chart, where labels,
  pins and gauges go, what's kept in view, and links and their notice. Random moves, drags, pins,
  Undos and Redos are compared with slow models. The notice and a refusal are marked as alerts, each
  cell is named by its seat, count and kind, and a pinned sprocket's name says so, but none of that
  has been tried with a real screen reader. The usual colors of cells, headings, labels and pins were
  only looked at.
- High contrast. test/high_contrast.py reads the pixels that Chromium paints with forced colors, light
  and dark, so it needs Python 3. No real contrast theme has been tried.

## The code

| In site/src | What it has |
|-|-|
| rules/ | The machine, its motion, the clues, the deduction, the setter, the chart and the hints, with no page in them. puzzle.stet is the place to start, and the files that end in _proofs have only lemmas |
| drawing/ | Where things go on the board, and the outlines of sprockets and chains |
| play, hand, carry, study, keyboard, cursor, sight, work, progress | The state of a game, what's kept in view, and what's saved |
| The rest | The views, each with its own style sheet. workshop.stet puts them together |

The page uses Stet's look, icons, dialog, tooltips, shortcuts and undo, the drag helper of
extra/sortable, and the cell moves of extra/data_table. It leaves out `Sortable` itself, since seats
aren't a list to put in order; data_table's own table and grid, since their columns are a record's
fields and at least 48 pixels wide, and the grid takes typed keys for editing; extra/panes, since
the chart and the board have no room to trade; widgets/tabs, since the models are links with
addresses; widgets/toasts, since a bad link's notice belongs above the board, a refusal has to go when
the work changes and not after a set time, and a toast would sit over the tray; and extra/zoomable,
since dragging on the board moves sprockets, and on a phone the board turns upright to fit.
