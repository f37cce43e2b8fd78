// The machines that the page tests use, and how to open one. An arrangement of sprockets is always
// written as "A1=14 B1=6".
import json
import test_tabs { BrowserTab, open_blank_tab }
import ../rules/machine { Teeth }
import ../rules/model { Serial }
import ../rules/puzzle { Puzzle }
import ../rules/setter { set_puzzle }
import ../work { Work }

// A first visit to "/" opens Whisk No. 1, which is this machine:
//
//     lever up:    A1 → B1, B3 → C2      B turns at 28 and C at 63/4
//     lever down:  A2 → B1, B2 → C1      B turns at 20 and C at 80/9
pub const whisk = "whisk-1"

pub const whisk_answer = "A1=14 A2=10 B1=6 B2=8 B3=9 C1=18 C2=16"

// Loom No. 1 has the circuit B–C–F–E, with the chains B2–C1, C2–F1, F2–E3 and E1–B3. A hangs from
// B1, on A2 with the lever up and A1 with it down. D hangs from E2, on D1 and then D2.
pub const loom = "loom-1"

pub const loom_answer =
  "A1=16 A2=25 B1=10 B2=15 B3=30 C1=18 C2=21 D1=24 D2=22 E1=27 E2=12 E3=9 F1=14 F2=8"

// Loom No. 2 has the circuit A–B–E–D, and the lever moves three of its chains.
pub const hopping_loom = "loom-2"

// Orrery No. 5 has the circuits A–B–F–E and B–C–G–F, which share the chain B3–F1, and a third round
// both. The lever moves A2–E1 to A3, and E2–F2 to E3. H hangs from G3, and D from H1.
pub const orrery = "orrery-5"

pub const orrery_answer = "A1=25 A2=11 A3=10 B1=30 B2=12 B3=13 C1=14 C2=21 D1=28 D2=8 E1=33 "
  + "E2=20 E3=22 F1=26 F2=16 F3=24 G1=27 G2=18 G3=9 H1=35 H2=15"

// Opens a machine, with this work as its save. One that's still is shown with reduced motion, so it
// doesn't crank itself when it's solved, and nothing slides while it's being measured.
pub fn open_machine(slug: Str, work: Work? = none, is_still: Bool = false) -> BrowserTab {
  tab = open_blank_tab()
  if is_still { tab.set_reduced_motion(true) }
  if work is some(saved) {
    tab.store(:local, "teeth/{slug}", json.encode(saved.to_saved()))
  }

  tab.visit("/?machine={slug}")
  tab
}

// Work with just these sprockets fitted. Opening it is quicker than fitting a large machine.
pub fn arranged(slug: Str, arrangement: Str, are_pinned: Bool = false) -> Work {
  riddle = puzzle_of(slug).riddle
  names = List.filled_by(riddle.stock.size, seat => riddle.machine.seat_name(seat))
  var work = Work(riddle.stock)
  for (name, count) in pairs_in(arrangement) {
    seat = names.find(name) else panic("{slug} has no seat {name}")
    work.bench.fit(seat, count)
    if are_pinned { work.bench.toggle_pin(seat) }
  }

  work
}

pub fn puzzle_of(slug: Str) -> Puzzle {
  set_puzzle(Serial.from_slug(slug) else panic("{slug} is no machine"))
}

pub fn pairs_in(arrangement: Str) -> List<(Text, Teeth)> {
  arrangement.split(' ').map(pair => {
    (name, digits) = pair.cut('=')
    count = Teeth.of(digits?.to_int() else 0) else panic("a pair is written as A1=14")
    (Text(name), count)
  })
}
