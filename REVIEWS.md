# Reviews

## 2027-01-09, at 6294f25

One small bug, in the layout. I found no wrong speed, equation or hint, and no way to move a pinned
sprocket short of Start over.

### The bug: a long speed runs off the screen, over the chart and under a pin

**Input.** On Orrery No. 6688, fit these, which leaves A1, B1 and F3 empty, and pin the 28 on D1:

    A2=18 B2=8 B3=14 C1=11 C2=24 D1=28 D2=9 E1=35 E2=32 F1=27 F2=22 G1=10 G2=21 G3=16 H1=20 H2=33

D's gauge then says "not 23887872/2282665", and H's "not 23887872/1630475". Those speeds are right.

**The right answer.** README.md says that in any window from 360 pixels wide, a pin covers no gauge.
The owner's earlier tickets ask that the page not slide sideways at 360 pixels, and that an Orrery's
whole chart be in view at 1280 by 800.

**What it did.**

- On a phone 360 pixels wide, G's and H's gauges run off the screen and the page slides sideways by
  14 pixels. H's last digit is cut by the edge. It also slides in a window 621 or 640 pixels wide.
- At 1280 by 800 with the chart open, H's gauge lies 15 pixels over the chart, and hides most of the
  G in the headings of rows G1 and G2.
- There, and with no chart at 621, 640 and 981 pixels, D1's pin lies on the corner of D's gauge, by
  up to 6 by 8 pixels. It hides no digit.

It takes a wrong guess on an Orrery with no jam, and I searched for this one. Of 200 random guesses
with three seats left empty, two made a phone's page slide, and none put a pin on a gauge at 621
pixels.

### For the owner to decide

1. **Should a slip within the tray take a sprocket off?** Fit 14 on A1 of Whisk No. 1. Press the 14
   in the tray, with a mouse or a finger, move 5 pixels and let go. It counts as a drag to the tray,
   and A1 is emptied. A pin stops it, and Undo brings it back.
2. **Should a refusal's message be dismissable?** It goes only when the work changes, as the ticket
   says, and not with Escape. On a phone, with Orrery No. 5 scrolled down by 150 pixels, it lies over
   the Lever, Crank and Chart buttons, and at 290 over A's and E's gauges.
3. **Should a double click on "Unpin it" take the sprocket off?** The hint's button turns into "Take
   it off" in the same place, so the second click does. The sprocket is a wrong one, and two Undos
   bring it back with its pin.
4. **Should Redo repeat a Start over without asking?** Start over, say yes, Undo and then Redo. The
   machine is cleared at once, pins too. Undo brings it back, but not after a reload.
5. **Should a save that can't be read say so?** One that's cut short opens an empty machine without
   a word. I only got one by editing the storage. A full storage does give a warning.
6. **Is "the last one played" the last one opened?** Open Loom No. 7 in one tab and then Lathe No. 3
   in another, and fit a sprocket on the Loom. A bad link then opens the Lathe.

### What I tried

All of it was on the built site, in Chromium.

- **The proved rules,** against a model of my own in exact fractions. On 198 machines, hints led from
  random sprockets, pins, notes and crosses to the answer, in 5,126 steps. Each gauge and the kind of
  status agreed at every step, and each equation held for the answer. A brute-force search found just
  one answer for each of 65 Whisks and Lathes.
- **Serials.** 1,524 have the same stock and readings in the page as in the native code. Of 1,600
  that were opened, the slowest took about half a second. Every Whisk has four readings.
- **Pins,** against dragging, choosing, typing and Backspace, with a number half typed, in the middle
  of a drag, with Caps Lock, and with double clicks.
- **Saves,** with two tabs, a frozen tab, Back to a page that the browser kept, Start over with Undo,
  Redo and a reload, a full storage and damaged saves. Also a dozen odd links.
- **Layout,** with random pins and notes in 3,240 windows from 360 to 1920 pixels wide, the longest
  speeds that I could find on 205 Orreries, an Orrery of 22 seats, and larger fonts. Apart from the
  bug, a 24-pixel font at 1024 pixels puts two of Orrery No. 5's pins on gauges, and on small boards
  an equation's × and ÷ clip the corner of a count.

I didn't try a screen reader or another browser, or run the gate or the scripts in slow/.

## 2027-01-09, at b0d3a16

A second review of the same code, which looked where the first didn't. Two small bugs, both in how
the chart is shown. I found no wrong answer, lost work or panic.

### Bug 1: in high contrast, the chart shows no crosses and marks no headings

**Input.** Turn on forced colors, as a Windows contrast theme does. I used Chromium's emulation of
`forced-colors: active`. On an empty Whisk No. 1, fit 6 on B1, note Has 3 on C1 and open the chart.
Cross off C1's 9, and press the button of A2's row.

**The right answer.** C1's 9 and all of A2's cells have a cross, since the owner's ticket for the
chart says that each kind of cell looks different. By README.md, C1's heading is highlighted, and
A2's is marked as having no open cell.

**What it did.** No cross is drawn, in the chart or on the Notes card. C1's crossed 9 looks just like
its 8, which is out, and A2's row like the out cells of B1's. Only bold figures tell an open cell from
either. C1's and A2's headings look like all the others.

### Bug 2: the arrow keys take the chart's focus behind the tray

**Input.** In a window 700 by 800, open Orrery No. 5 and pick E's reading of 4. Press Chart, then Tab,
and then the Down arrow 20 times.

**The right answer.** The cell that has the focus is in view, since Enter or Space would cross it off.

**What it did.** On rows F3, G1 and H2, the cell is wholly behind the panel that holds the equation
and the tray, and the page doesn't scroll to it. H2 is hidden at 768 by 1024 too, and mostly so at
800 by 700. With no equation picked, no cell was wholly hidden.

### For the owner to decide

1. **Should an equation be brought into view on a low laptop screen?** At 1366 by 650, choose A1 on
   Orrery No. 5 and press H. The hint says "Start from the equation in the workings", and scrolls that
   equation out of sight. Picking a reading doesn't scroll back to it. From 704 pixels high, it stays
   in view.
2. **Should the tray give way on a phone that's held sideways?** At 844 by 340, with a reading picked
   on Orrery No. 5, the tray and the equation take 217 pixels and leave 123 for the board. A swipe up
   that starts on a sprocket doesn't scroll, and fits that sprocket if it ends near a seat.
3. **Should Next machine keep the focus?** Press it with Enter, and nothing has the focus. A second
   Enter does nothing, and Tab starts again from the top of the page.
4. **Should a pair of readings that cancels wholly say so?** On an empty Loom No. 441, pick both of
   F's readings. The workings show 1/1 = 1 and "Your sprockets give 1 too.", with nothing fitted. By
   my model, it's the only such pair in 4,400 machines.

### What I tried

All but the last was on the built site, in Chromium.

- **The workings,** against a model of my own, on 114 machines with random sprockets: 3,162 readings
  and pairs, and 251 circuits. The equations, prime factors, remainders, remarks about multiples, and
  the × and ÷ on the board were all right. They included equations of six seats over six, the longest
  in 3,000 Orreries.
- **The drawing's speeds.** On 32 solved machines, in both positions of the lever, every sprocket
  turned within 0.3% of its true ratio to the crank, and the crank at about 12 rpm.
- **9,300 random clicks, double clicks, drags, keys, resizes and Backs,** on 62 machines. After each,
  the chart's cells and headings, the labels, the faded sprockets and "That leaves" agreed with a
  model that read only the save.
- **Touch:** a canceled drag, a second finger, a long press, and a double tap on Start over where the
  question's own Start over comes up under the finger. That didn't clear the machine.
- **Keys and the browser:** keys with the help open or the focus lost, Back in the middle of a drag,
  solving in two tabs, dark mode, and blocked storage, which gives a warning.
- **Both scripts in slow/,** which pass on all 39,996 machines.

I didn't try a screen reader, a real phone or another browser, or run the gate.
