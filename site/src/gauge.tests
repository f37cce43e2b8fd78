import random { Rng }
import test_tabs { BrowserTab, css, open_tab, wait }
import ./rules/inspection { inspect }
import ./rules/machine { Lever, shaft_name }
import ./rules/model { Serial }
import ./rules/riddle { Riddle }
import ./rules/setter { set_puzzle }
import ./testing/geometry { expect_gauges_in_the_clear, is_inside, laptop_window }
import ./testing/machines {
  arranged, hopping_loom, loom, loom_answer, open_machine, orrery, orrery_answer, whisk_answer,
}
import ./testing/screen { gauge, status }
import ./testing/steps { fit, pin, seat }
import ./work { Work }

with test_tabs

test "the gauges show the readings for both positions of the lever" {
  tab = open_tab("/")
  expect gauge(tab, "A") == "12rpmcrank"
  expect gauge(tab, "B") == "▲28|▼20" and gauge(tab, "C") == "▲63/4|▼80/9"
  expect status(tab) == "0 of 7 fitted · 0 of 4 readings agree"
}

test "a gauge ticks a speed that agrees, and shows one that doesn't" {
  tab = open_tab("/")
  fit(tab, "A1=14 B1=6 A2=9 B3=10 C2=16")
  expect gauge(tab, "B") == "▲28✓|▼20not18" and gauge(tab, "C") == "▲63/4not35/2|▼80/9"
  expect tab.name_of(css("[data-shaft=B] .differs"))
    == "B reads 20 with the lever down, but yours turns at 18"
  expect tab.name_of(css(".line.agrees")) == "B reads 28 with the lever up, and yours agrees"
  expect tab.texts(css(".line.differs .rpm")) == ["20", "63/4"]
  expect status(tab) == "5 of 7 fitted · 1 of 4 readings agree"
}

test "only the answer is called solved" {
  tab = open_tab("/")
  fit(tab, whisk_answer)
  expect status(tab) == "Solved! Every reading agrees."
  fit(tab, "C1=16")
  expect status(tab) == "7 of 7 fitted · 2 of 4 readings agree"
}

test "a shaft with no reading shows the speed that the player's sprockets give it" {
  tab = open_machine(loom)
  expect gauge(tab, "B") == "▲?|▼96/5"
  fit(tab, "A2=25 B1=10")
  expect gauge(tab, "B") == "▲30|▼96/5"
  tab.click("Lever up")
  expect gauge(tab, "B") == "▲30|▼96/5"
}

test "a row with no reading has its own position's speed, and the lever picks out its rows" {
  tab = open_machine("loom-17")
  fit(tab, "A1=12 A2=28 B1=14 B2=9 B3=7 E1=18")

  // 12 × 28/14 × 9/18 = 12 with the lever up, and 12 × 12/14 × 7/18 = 4 with it down.
  expect gauge(tab, "E") == "▲12✓|▼4"
  expect tab.texts(css(".current i")) == ["▲", "▲", "▲", "▲", "▲"]
  tab.click("Lever up")
  expect gauge(tab, "E") == "▲12✓|▼4"
  expect tab.texts(css(".current i")) == ["▼", "▼", "▼", "▼", "▼"]
}

test "a circuit that disagrees is shown as jammed, until it's mended" {
  set_time_limit(120s)
  tab = open_machine(loom)
  fit(tab, "{loom_answer} F2=24")

  // 15/18 × 21/14 × 24/9 × 27/30 = 3
  expect status(tab) == "Jammed with the lever up: once round B–C–F–E–B multiplies the speed by 3."
  expect tab.count(css(".chain.jammed")) == 4
    and tab.count(css(".jammed[data-seats=F2-E3], .jammed[data-seats=E3-F2]")) == 1
  expect gauge(tab, "A") == "12jammed" and gauge(tab, "B") == "▲jammed|▼96/5jammed"
  expect tab.is_visible("B reads 96/5 with the lever down, but yours is jammed")
  expect tab.count(css(".standing.bad")) == 1
  fit(tab, "F2=8")
  expect tab.count(css(".standing.good:not(.bad)")) == 1 and tab.count(css(".stuck")) == 0
  expect tab.count(css(".chain.jammed")) == 0 and status(tab) == "Solved! Every reading agrees."
}

test "a circuit jams even before the crank reaches it" {
  tab = open_machine(loom)
  fit(tab, "B2=15 B3=30 C1=18 C2=21 E1=27 E3=9 F1=14 F2=24")
  expect tab.count(css(".chain.jammed")) == 4 and gauge(tab, "A") == "12rpmcrank"
}

test "a jam that only the lever would bring is announced, and drawn once it's pulled" {
  tab = open_machine(hopping_loom)
  fit(tab, "A1=14 A2=27 A3=10 B1=7 B3=9 D1=15 D2=18 D3=25 E1=30 E2=24 E3=20")

  // 14/7 × 9/24 × 20/25 × 15/27 = 1/3
  expect status(tab)
    == "Jammed with the lever down: once round A–B–E–D–A multiplies the speed by 1/3."
  expect gauge(tab, "D") == "▲8✓|▼108/5jammed" and tab.count(css(".chain.jammed")) == 0
  tab.click("Crank")
  expect gauge(tab, "A") == "12rpmcrank" and tab.count(css(".straining")) == 0
  tab.click("Lever up")
  expect tab.count(css(".chain.jammed")) == 4
  expect gauge(tab, "A") == "12jammed" and tab.count(css(".straining")) == 1
}

fn red_chains(tab: BrowserTab) -> Text {
  all = ["A1-B1", "A2-E1", "A3-E1", "B2-C1", "B3-F1", "C2-G1", "E2-F2", "E3-F2", "F3-G2"]
  red = all.filter(seats => tab.count(css(".chain.jammed[data-seats={seats}]")) == 1)
  expect tab.count(css(".chain.jammed")) == red.size
  red.join(" ")
}

test "when two circuits jam, both are red, even though the way round both of them agrees" {
  set_time_limit(120s)
  tab = open_machine(orrery, work: arranged(orrery, orrery_answer))
  fit(tab, "A1=21")

  // A1 and C2 have swapped 25 and 21.
  expect red_chains(tab) == "A1-B1 A2-E1 B2-C1 B3-F1 C2-G1 E2-F2 F3-G2"
  expect status(tab)
    == "Jammed with the lever up: once round A–B–F–E–A multiplies the speed by 21/25."
  tab.click("Lever up")
  expect red_chains(tab) == "A1-B1 A3-E1 B2-C1 B3-F1 C2-G1 E3-F2 F3-G2"
  expect status(tab)
    == "Jammed with the lever down: once round A–B–F–E–A multiplies the speed by 21/25."
}

test "an open circuit isn't red beside a jammed one, and a jam is red only in its own position" {
  set_time_limit(120s)
  tab = open_machine(orrery, work: arranged(orrery, orrery_answer))
  tab.click(seat("A1"))
  tab.click("Take 25 off")
  tab.press("escape")
  fit(tab, "C2=25")
  expect red_chains(tab) == "B2-C1 B3-F1 C2-G1 F3-G2"
  expect status(tab)
    == "Jammed with the lever up: once round B–C–G–F–B multiplies the speed by 25/21."
  fit(tab, "C2=21")
  expect red_chains(tab) == "" and status(tab) == "20 of 21 fitted · 8 of 8 readings agree"

  // Only the chain that the lever moves onto A3 is wrong now.
  fit(tab, "A1=25 A3=8")
  expect red_chains(tab) == "" and status(tab).starts_with("Jammed with the lever down")
  tab.click("Lever up")
  expect red_chains(tab) == "A1-B1 A3-E1 B2-C1 B3-F1 C2-G1 E3-F2 F3-G2"
}

test "every reading of the largest machine is on its gauge" {
  tab = open_machine("orrery-9")
  expect ["B", "C", "D", "E", "F", "G", "H"].map(shaft => gauge(tab, shaft))
    == ["▲7|▼?", "▲112/5|▼96/5", "▲?|▼24", "▲44/3|▼?", "▲6|▼?", "▲?|▼72/7", "▲?|▼88/7"]
}

test "the largest machine fits the screen, and no gauge covers a seat" {
  tab = open_machine(orrery)
  tab.resize(each(360, 700, 1280), 800)
  wait(1s)
  expect not tab.overflows_horizontally(css("html"))
  for gauge in tab.bounding_boxes(css(".gauge")) {
    expect not tab.bounding_boxes(css(".seat")).any(seat => seat.overlaps(gauge))
  }
}

// Orrery No. 6688 with a wrong guess, which leaves A1, B1 and F3 empty.
fn open_long_speeds() -> BrowserTab {
  guess = "A2=18 B2=8 B3=14 C1=11 C2=24 D1=28 D2=9 E1=35 E2=32 F1=27 F2=22 "
    + "G1=10 G2=21 G3=16 H1=20 H2=33"
  tab = open_machine("orrery-6688", work: arranged("orrery-6688", guess), is_still: true)
  pin(tab, "D1")
  tab
}

test "a long speed keeps its gauge in the panel, and clear of everything else" {
  set_time_limit(120s)
  tab = open_long_speeds()
  if each(false, true) { tab.click("Chart") }
  for width in [360, 390, 621, 640, 981, 1280] {
    tab.resize(width, 800)
    wait(100ms)
    expect_gauges_in_the_clear(tab)
  }

  if tab.is_visible(css(".chart")) {
    chart = tab.bounding_box(css(".chart"))
    expect is_inside(chart, laptop_window)
    expect tab.bounding_boxes(css(".chart .cell")).all(box => is_inside(box, chart))
  }
}

test "a speed with no room is left out whole, is on the Notes card, and comes back with room" {
  set_time_limit(120s)
  tab = open_long_speeds()
  tab.resize(360, 800)
  wait(100ms)
  expect gauge(tab, "H") == "▲4not…|▼…" and gauge(tab, "F") == "▲3456/385|▼44/7not3456/385"
  expect tab.attribute(css("[data-shaft=H] .free"), "aria-label")
    == "H has no reading with the lever down, and yours turns at 23887872/1630475"
  expect tab.attribute(css("[data-shaft=H] .free .long"), "data-tip") == "23887872/1630475"
  for (name, up, down) in [
    ("H", "23887872/1630475", "23887872/1630475"),
    ("D", "10616832/326095", "23887872/2282665"),
  ] {
    tab.click(seat("{name}2"))
    expect tab.texts(css(".notebook .speed")) == [
      "With the lever up, your {name} turns at {up}.",
      "With the lever down, your {name} turns at {down}.",
    ]
  }

  tab.resize(620, 800)
  wait(100ms)
  expect gauge(tab, "H") == "▲4not23887872/1630475|▼23887872/1630475"
}

// Of many random guesses that don't jam, this is the one with the most figures in its speeds.
fn wordiest_guess(riddle: Riddle, edit rng: Rng) -> Work {
  guesses = List.filled_by(40, _ => {
    var work = Work(riddle.stock)
    for seat, count in rng.sample(riddle.stock, riddle.stock.size) { work.bench.fit(seat, count) }
    while not inspect(riddle.machine, work.bench).jams.is_empty() {
      work.bench.remove(rng.below(riddle.stock.size))
    }

    work
  })

  guesses.max_by(work => {
    motion = inspect(riddle.machine, work.bench).motion(:up)
    List
      .filled_by(riddle.machine.shafts.size, shaft => motion.speed(shaft)?.text().size else 0)
      .sum()
  }) else panic("there are guesses")
}

// Each row has its whole reading, and the player's own speed exactly or else "…". Returns the
// speeds that were left out, each with a seat of its shaft.
fn expect_speeds_exact(tab: BrowserTab, riddle: Riddle, work: Work) -> List<(Text, Text)> {
  inspection = inspect(riddle.machine, work.bench)
  rows = tab.texts(css(".gauge .line")).map(row => row.replace(" ", ""))
  var left_out = List<(Text, Text)>()
  for shaft in 1..riddle.machine.shafts.size {
    for at, lever in Lever.all {
      own = inspection.motion(lever).speed(shaft)?.text()
      exact = match (riddle.reading(shaft, lever)?.rpm.text(), own) {
        (none, _) => own else "?"
        (some(reading), none) => reading
        (some(reading), some(rpm)) => if rpm == reading {
          "{reading}✓"
        } else {
          "{reading}not{rpm}"
        }
      }

      row = rows[2 * shaft - 1 + at].strip_prefix(arrow(lever))
      if row != exact {
        rpm = own else panic("only the player's own speed can be left out")
        expect row == "{exact.strip_suffix(rpm) else exact}…"
        left_out.push(("{shaft_name(shaft)}1", rpm))
      }
    }
  }

  left_out
}

// Orrery No. 399 has the longest readings there are, at the board's edge. They're widest with
// ticks.
test "whatever is fitted, every gauge is in the clear, and every speed can be had exactly" {
  set_time_limit(120s)
  (slug, is_answer) = each(
    ("whisk-1", false),
    ("lathe-3", false),
    ("loom-2", false),
    ("orrery-5", false),
    ("orrery-399", false),
    ("orrery-399", true),
  )
  serial = Serial.from_slug(slug) else panic("these are machines")
  puzzle = set_puzzle(serial)
  var rng = random.new(serial.number), work = Work(puzzle.riddle.stock)
  if is_answer {
    for seat, count in puzzle.answer { work.bench.fit(seat, count) }
  } else {
    work = wordiest_guess(puzzle.riddle, edit rng)
  }

  for seat in 0..work.notes.size { work.bench.toggle_pin(seat) }

  // The board is at its smallest at 360, 621 and 981 pixels, and at 1270 beside the chart.
  tab = open_machine(slug, work: work, is_still: true)
  var left_out = Set<(Text, Text)>()
  for _ in 0..2 {
    for (width, height) in [(360, 640), (621, 600), (981, 700), (1270, 600), (1920, 1080)] {
      tab.resize(width, height)
      wait(100ms)
      expect_gauges_in_the_clear(tab)
      for speed in expect_speeds_exact(tab, puzzle.riddle, work) { left_out.add(speed) }
    }

    tab.click("Chart")
  }

  for (name, rpm) in left_out {
    tab.press("escape")
    tab.click(seat(name))
    expect tab.has_text(css(".notebook"), " {rpm}.")
  }
}
