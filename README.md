# Teeth on Every Sprocket

A puzzle in a web page. A tinkerer's machine has shafts on a grid, joined by chains, and all its
sprockets have come off. You know a few shaft speeds, taken with a lever up or down, and the lever
moves some chains onto other sprockets. Put the stock of sprockets back so that every reading comes
true, and the machine runs at its true speeds.

- **Fit a sprocket** by dragging it to a seat, by choosing the two in either order, or by choosing
  a seat and typing its teeth.
- **Pick a reading** to see its equation in prime factors. Pick a second, and the sprockets that
  they share cancel.
- **Choose a seat** to note the prime powers that it has or lacks.
- **Ask for a hint** to be told where to look, and then why. You never have to guess.

There are four models, of three to eight shafts, with 9,999 machines of each. The address names the
machine, as in `?machine=loom-7`, so it can be shared. Work is saved in the browser.

It's written in Stet, whose pages are experimental. It has only been tried in Chromium.

    stet run --watch        # serves it at http://127.0.0.1:8080
    stet prove --thorough
    stet test --thorough --scripts
    stet release            # writes the site to site/dist

## The rules

1. Speeds are exact fractions. The crank turns shaft A at 12 rpm, and a chain multiplies the speed
   by its driving teeth over its driven teeth.
2. Every shaft has two or three sprockets, and every sprocket in the stock is used once.
3. A closed circuit of chains agrees on its speeds, or is shown as jammed.
4. The setter adds readings until no rescaled or swapped arrangement fits.

The brief left these open, and they were decided so:

- No two sprockets in a stock have the same count, and each seat belongs to one chain.
- The answer runs in both positions of the lever. A jam stops every shaft that's chained to it, and
  shows as soon as the circuit is full, even if the crank doesn't reach it yet.
- The setter goes on until plain deduction finds the answer, which can take more readings than
  uniqueness alone would. It then takes back those that weren't needed. A Whisk keeps a spare.
- Notes are the player's own. They fade the sprockets that don't match, but never refuse a move.

## What's proved

An arrangement *fits* if it uses each sprocket of the stock once, can turn with no chain slipping in
both positions of the lever, and gives every reading. That's `Trial.fits`, in riddle.stet.

- **Exactly one arrangement fits each puzzle,** and the game calls the machine solved for that one
  and no other. The setter's proposals are checked on every call, by a check that's proved: the
  deduction never crosses off an arrangement that fits, and the one that's left is run.
- **The equations are true.** The one for any reading, pair of readings or circuit holds for the
  answer. With the player's own sprockets divided out, it holds for just the same ways of filling
  the empty seats.
- **A closed circuit agrees on its speeds or is shown as jammed,** however much of the machine is
  fitted. The circuits that are listed are just those that have all their sprockets and disagree,
  each with its true gain, and the chains that are marked are just theirs. The machine stops
  exactly when one is listed. Wording the status line, and drawing the marks in red, are only tested.
- **A shaft's speed is the exact ratio of its turns to the crank's, times 12,** in lowest terms.
- **A gauge never misleads.** If the fitted chains can turn at all, a gauge that ticks its reading
  is right, and one that shows another speed shows the true one.
- **A hint is right.** The sprocket that it calls wrong is wrong, and the one that it gives belongs
  on that seat, which is empty. Each step on the way is true of the answer, and each list of counts
  has the true one. The steps shown are enough to settle the seat. There's no hint just when the machine is solved.
- **No sprocket is on two seats, or comes from outside the stock.** A move changes only the seat
  that the sprocket goes to and the one that it leaves.
- **A save gives back the same sprockets on the same seats.** Its notes, and writing it as JSON to
  the browser's storage, are only tested.
- **Every shaft has two or three seats, each seat belongs to one chain,** and no two chains join the
  same shafts. That's checked as each machine is made.
- **Notes on a seat never both claim and deny a factor.** Which sprockets they allow is only tested.

The proofs are about calls that return. They don't rule out an overflow, which would stop with an
error and not give a wrong answer.

## What's only tested

- That the setter finishes. slow/every_serial.sh sets all 39,996 puzzles, and isn't run by
  `stet test`. A brute-force search that shares nothing with the deduction confirms that 16 small
  puzzles each have one answer.
- That a hint is always found, and that each of its steps crosses something off.
- All that the page shows and does: gauges, workings, the drawing and the speeds at which it turns,
  dragging, keys, undo, saving, two tabs at once and small screens.

## The code

| In site/src | What it has |
|-|-|
| rules/ | The machine, its motion, the clues, the deduction, the setter and the hints, with no page in them. puzzle.stet is the place to start |
| drawing/ | Where things go on the board, and the outlines of sprockets and chains |
| play, hand, carry, study, keyboard, work, progress | The state of a game, and what's saved |
| The rest | The views, each with its own style sheet. workshop.stet puts them together |

Saved games and links name a puzzle by its model and number, so a change to what the setter draws
changes their puzzles. rules/fingerprints.txt records all 39,996: frame, readings, stock and answer.
`stet test` compares about 2,700 with it, and slow/every_serial.sh compares them all, so run that
after any change to the setter, the clues or the deduction.

The page uses Stet's look, icons, dialog, tooltips, shortcuts and undo, and the drag helper of
extra/sortable. It leaves out `Sortable` itself, since seats aren't a list to put in order;
widgets/tabs, since the models are links with addresses; and extra/zoomable, since dragging on the
board moves sprockets, and on a phone the board turns upright to fit.
