import random
import test_tabs { BrowserTab, css, open_tab, wait }
import ./rules/fraction { Positive }
import ./rules/machine { Machine, Seat, Teeth }
import ./rules/model { Serial }
import ./rules/notes { Mark, Notes, notable_powers }
import ./rules/primes { Power, factors }
import ./rules/setter { set_puzzle }
import ./testing/geometry { expect_labels_in_the_clear, expect_pins_in_the_clear, is_inside }
import ./testing/machines { arranged, open_machine, orrery, orrery_answer, puzzle_of }
import ./testing/steps { card_cell, fit, seat }
import ./work { Work }

with test_tabs

test "on a phone, the notes on a left-hand seat stay inside the panel" {
  set_time_limit(120s)
  tab = open_machine(orrery)
  tab.resize(360, 740)
  fit(tab, "A1=25")
  tab.click(seat("A1"))
  var lacks = List<Text>()
  tab.click("Has 5²")
  for prime in ["2", "3", "7", "11", "13"] {
    tab.click("Lacks {prime}")
    lacks.push(prime)
    wait(100ms)
    expect is_inside(tab.bounding_box(css(".tag")), tab.bounding_box(css(".stage")))
    expect tab.is_visible(css(".tag .name", text: "A1")) and tab.has_text(css(".tag"), "5²")
    expect tab.texts(css(".tag s")) == lacks or tab.has_text(css(".tag"), "…")
  }
}

// What a seat's label reads, without its spaces, if it shows the first so many of its notes.
fn wording(machine: Machine, work: Work, seat: Seat, shown: Size) -> Text {
  (has, lacks) = (work.notes[seat].powers(true), work.notes[seat].powers(false))
  has.first_items(shown).map(power => power.text()).join("·")
    + lacks.first_items(max(0, shown - has.size)).map(power => power.text()).join("")
    + (if shown < has.size + lacks.size { "…" } else { "" })
    + (if work.bench.fitted[seat] is none { "" } else { machine.seat_name(seat) })
}

// How many notes each seat shows. Every seat has to have a label, which reads as it should.
fn notes_shown(tab: BrowserTab, machine: Machine, work: Work) -> List<Size> {
  labels = tab.texts(css(".tag")).map(label => label.replace(" ", ""))
  expect labels.size == work.notes.size
  List<Size>.filled_by(labels.size, seat => {
    wordings = List.filled_by(work.notes[seat].marks.size + 1, shown => {
      wording(machine, work, seat, shown)
    })

    wordings.find(labels[seat]) else panic("{labels[seat]} is none of {wordings.join(" ")}")
  })
}

fn expect_labels_readable(tab: BrowserTab, machine: Machine, work: Work) {
  expect_labels_in_the_clear(tab)
  expect_pins_in_the_clear(tab)
  for seat, shown in notes_shown(tab, machine, work) {
    expect shown >= work.notes[seat].powers(true).size
  }
}

// Fits and pins the answer, and notes on each seat whether it has each prime of the stock.
fn fully_noted_orrery() -> Work {
  var work = arranged(orrery, orrery_answer, are_pinned: true)
  for seat, count in puzzle_of(orrery).answer {
    for prime in [2, 3, 5, 7, 11, 13] {
      had = factors(count).first_where(power => power.prime == prime)
      power = had else Power { prime, exponent: 1 }
      work.notes[seat].toggle_mark(Mark { power, divides: had is not none })
    }
  }

  work
}

test "a note for every prime on every seat hides nothing, and a wide window shows them all" {
  set_time_limit(120s)
  (machine, work) = (puzzle_of(orrery).riddle.machine, fully_noted_orrery())
  tab = open_machine(orrery, work: work, is_still: true)
  for width in [360, 700, 1280] {
    tab.resize(width, 800)
    wait(100ms)
    expect_labels_readable(tab, machine, work)
  }

  expect notes_shown(tab, machine, work).all(shown => shown == 6)
}

// The sprockets are fitted at random, so that readings differ and the gauges are at their largest.
// All of them are pinned.
test "any notes on any machine can be read, or are marked as left out, in a window of any size" {
  set_time_limit(120s)
  serial = Serial.from_slug(each("whisk-1", "lathe-2", "lathe-3", "loom-2", "orrery-5", "orrery-9"))
    else panic("these are machines")
  riddle = set_puzzle(serial).riddle
  var rng = random.new(serial.number), work = Work(riddle.stock)
  for seat, count in rng.sample(riddle.stock, riddle.stock.size) {
    if rng.chance(0.9) { work.bench.fit(seat, count) }
    has_chance = rng.float()
    for power in notable_powers(riddle.stock) {
      work.notes[seat].toggle_mark(Mark { power, divides: rng.chance(has_chance) })
    }
  }

  for seat in 0..riddle.stock.size { work.bench.toggle_pin(seat) }

  // The board is at its smallest at 360, 621 and 981 pixels, and in a window that's low.
  tab = open_machine(serial.slug(), work: work, is_still: true)
  for (width, height) in [
    (360, 640), (620, 900), (621, 375), (981, 700), (1280, 400), (1920, 1080),
  ] {
    tab.resize(width, height)
    wait(100ms)
    expect_labels_readable(tab, riddle.machine, work)
  }

  // Beside the chart, it's at its smallest at 1270.
  tab.click("Chart")
  tab.resize(1270, 600)
  wait(100ms)
  expect_labels_readable(tab, riddle.machine, work)
  chart = tab.bounding_box(css(".chart"))
  expect not tab.bounding_boxes(css(".gauge")).any(gauge => gauge.overlaps(chart))
}

test "where the longest notes don't fit, what a seat lacks is left out, but not from the card" {
  set_time_limit(120s)
  var work = fully_noted_orrery()
  for edit notes in work.notes {
    notes = Notes()
    for (prime, exponent) in [(2, 3), (3, 2), (5, 1), (7, 1), (11, 1), (13, 1)] {
      notes.toggle_mark(Mark { power: Power { prime, exponent }, divides: true })
      if prime <= 5 {
        notes.toggle_mark(Mark { power: Power { prime, exponent: exponent + 1 }, divides: false })
      }
    }
  }

  machine = puzzle_of(orrery).riddle.machine
  tab = open_machine(orrery, work: work, is_still: true)
  tab.resize(621, 800)
  wait(100ms)
  expect_labels_readable(tab, machine, work)
  expect tab.texts(css("[data-seat=B1] .tag")) == ["2³·3²·5·7·11·13 … B1"]
  tab.click(seat("B1"))
  expect tab.texts(css(".marks [aria-pressed=true]")).join(" ") == "2³ 3² 5 7 11 13 2⁴ 3³ 5²"

  // Rubbing notes out makes room for the rest, and so does a wider window.
  for mark in ["Has 11", "Has 13"] { tab.click(mark) }
  expect tab.texts(css("[data-seat=B1] .tag")) == ["2³·3²·5·7 2⁴ 3³ 5² B1"]
  expect tab.count(css(".more")) > 0
  tab.resize(1920, 1080)
  wait(100ms)
  expect tab.count(css(".more")) == 0
}

test "an empty seat's label lists its open counts if it has crosses, and there are one to three" {
  set_time_limit(120s)
  tab = open_tab("/")
  tab.click(seat("A1"))
  tab.click("Cross off every count on A1")
  expect tab.count(css(".tag")) == 0
  for (count, label) in [("18", "18"), ("6", "6 or 18"), ("9", "6, 9 or 18"), ("8", "")] {
    tab.click(card_cell(count))
    expect tab.texts(css(".tag")).join("") == label
  }

  tab.click("Has 3")
  expect tab.texts(css(".tag")) == ["3 6, 9 or 18"]
  tab.press("9")
  expect tab.texts(css(".tag")) == ["3 A1"]
  tab.press("backspace")
  tab.click("Clear the crosses on A1")
  expect tab.texts(css(".tag")) == ["3"]
}

// Every seat of the Orrery is empty, with these marks, and all but these counts crossed off.
fn shortlisted_orrery(kept: [Teeth], marks: [(Positive, Bool)]) -> Work {
  stock = puzzle_of(orrery).riddle.stock
  var work = Work(stock)
  for edit notes in work.notes {
    for count in stock.filter(count => not kept.has(count)) { notes.cross_off(count) }
    for (prime, divides) in marks {
      notes.toggle_mark(Mark { power: Power { prime, exponent: 1 }, divides })
    }
  }

  work
}

test "on a phone, a list on every seat hides nothing" {
  set_time_limit(120s)
  tab = open_machine(
    orrery,
    work: shortlisted_orrery([33, 35], [(2, false), (13, false)]),
    is_still: true,
  )
  tab.resize(360, 740)
  wait(100ms)
  expect_labels_in_the_clear(tab)
  expect tab.texts(css(".tag")) == List.filled(21, "2 13 33 or 35")
}

test "short of room, the list is dropped whole, and only after what the seat lacks" {
  set_time_limit(120s)
  marks: List<(Positive, Bool)> = [
    (2, true), (3, true), (5, false), (7, false), (11, false), (13, false),
  ]
  tab = open_machine(orrery, work: shortlisted_orrery([12, 18, 24], marks), is_still: true)
  fullest_first = [
    "5 7 11 13 12, 18 or 24",
    "5 7 11 12, 18 or 24 …",
    "5 7 12, 18 or 24 …",
    "5 12, 18 or 24 …",
    "12, 18 or 24 …",
    "…",
  ]
  var seen = Set<Text>()

  // Only a window that's narrower than any phone leaves no room for the list.
  for width in [360, 621, 280] {
    tab.resize(width, 740)
    wait(100ms)
    if width >= 360 { expect_labels_in_the_clear(tab) }
    for label in tab.texts(css(".tag")) { seen.add(label.strip_prefix("2·3 ") else label) }
  }

  expect seen.all(label => fullest_first.has(label))
  expect ["5 7 11 13 12, 18 or 24", "12, 18 or 24 …", "…"].all(label => seen.has(label))
}
