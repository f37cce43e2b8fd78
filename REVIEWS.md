# Reviews

## 2027-01-09, at 6294f25

One small bug, in the layout. I found no wrong speed, equation or hint, and no way to move a pinned
sprocket short of Start over.

### The bug: a long speed runs off the screen, over the chart and under a pin

**Input.** On Orrery No. 6688, fit these, which leaves A1, B1 and F3 empty, and pin the 28 on D1:

    A2=18 B2=8 B3=14 C1=11 C2=24 D1=28 D2=9 E1=35 E2=32 F1=27 F2=22 G1=10 G2=21 G3=16 H1=20 H2=33

D's gauge then says "not 23887872/2282665", and H's "not 23887872/1630475". Those speeds are right.

**The right answer.** README.md says that in any window from 360 pixels wide, a pin covers no gauge.
The owner's earlier tickets ask that the page not slide sideways at 360 pixels, and that an Orrery's
whole chart be in view at 1280 by 800.

**What it did.**

- On a phone 360 pixels wide, G's and H's gauges run off the screen and the page slides sideways by
  14 pixels. H's last digit is cut by the edge. It also slides in a window 621 or 640 pixels wide.
- At 1280 by 800 with the chart open, H's gauge lies 15 pixels over the chart, and hides most of the
  G in the headings of rows G1 and G2.
- There, and with no chart at 621, 640 and 981 pixels, D1's pin lies on the corner of D's gauge, by
  up to 6 by 8 pixels. It hides no digit.

It takes a wrong guess on an Orrery with no jam, and I searched for this one. Of 200 random guesses
with three seats left empty, two made a phone's page slide, and none put a pin on a gauge at 621
pixels.

### For the owner to decide

1. **Should a slip within the tray take a sprocket off?** Fit 14 on A1 of Whisk No. 1. Press the 14
   in the tray, with a mouse or a finger, move 5 pixels and let go. It counts as a drag to the tray,
   and A1 is emptied. A pin stops it, and Undo brings it back.
2. **Should a refusal's message be dismissable?** It goes only when the work changes, as the ticket
   says, and not with Escape. On a phone, with Orrery No. 5 scrolled down by 150 pixels, it lies over
   the Lever, Crank and Chart buttons, and at 290 over A's and E's gauges.
3. **Should a double click on "Unpin it" take the sprocket off?** The hint's button turns into "Take
   it off" in the same place, so the second click does. The sprocket is a wrong one, and two Undos
   bring it back with its pin.
4. **Should Redo repeat a Start over without asking?** Start over, say yes, Undo and then Redo. The
   machine is cleared at once, pins too. Undo brings it back, but not after a reload.
5. **Should a save that can't be read say so?** One that's cut short opens an empty machine without
   a word. I only got one by editing the storage. A full storage does give a warning.
6. **Is "the last one played" the last one opened?** Open Loom No. 7 in one tab and then Lathe No. 3
   in another, and fit a sprocket on the Loom. A bad link then opens the Lathe.

### What I tried

All of it was on the built site, in Chromium.

- **The proved rules,** against a model of my own in exact fractions. On 198 machines, hints led from
  random sprockets, pins, notes and crosses to the answer, in 5,126 steps. Each gauge and the kind of
  status agreed at every step, and each equation held for the answer. A brute-force search found just
  one answer for each of 65 Whisks and Lathes.
- **Serials.** 1,524 have the same stock and readings in the page as in the native code. Of 1,600
  that were opened, the slowest took about half a second. Every Whisk has four readings.
- **Pins,** against dragging, choosing, typing and Backspace, with a number half typed, in the middle
  of a drag, with Caps Lock, and with double clicks.
- **Saves,** with two tabs, a frozen tab, Back to a page that the browser kept, Start over with Undo,
  Redo and a reload, a full storage and damaged saves. Also a dozen odd links.
- **Layout,** with random pins and notes in 3,240 windows from 360 to 1920 pixels wide, the longest
  speeds that I could find on 205 Orreries, an Orrery of 22 seats, and larger fonts. Apart from the
  bug, a 24-pixel font at 1024 pixels puts two of Orrery No. 5's pins on gauges, and on small boards
  an equation's × and ÷ clip the corner of a count.

I didn't try a screen reader or another browser, or run the gate or the scripts in slow/.
