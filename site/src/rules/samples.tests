// Machines that are small enough to work out by hand.
import ./fraction { Fraction, Positive }
import ./machine { Chain, End, Lever, Machine, Seat, Shaft, ShaftPlace, Teeth }
import ./riddle { Reading, Riddle }

pub fn fixed(shaft: Shaft, seat: Seat) -> End { End { shaft, up: seat, down: seat } }

// A drives B, and B drives C. The lever moves one chain from A1 to A2, and the other from C1 to C2.
pub fn row_of_three() -> Machine {
  Machine.of(
    [
      ShaftPlace { column: 0, row: 0 },
      ShaftPlace { column: 1, row: 0 },
      ShaftPlace { column: 2, row: 0 },
    ],
    [0, 0, 1, 1, 2, 2],
    [
      Chain { from: End { shaft: 0, up: 0, down: 1 }, to: fixed(1, 2) },
      Chain { from: fixed(1, 3), to: End { shaft: 2, up: 4, down: 5 } },
    ],
  ) else panic("the sample is sound")
}

// The circuit A–B–C–D, with the chains A2–B1, B2–C1, C2–D1 and D2–A1. None of them hops.
pub fn square() -> Machine {
  Machine.of(
    [(0, 0), (1, 0), (1, 1), (0, 1)].map(((column, row)) => ShaftPlace { column, row }),
    [0, 0, 1, 1, 2, 2, 3, 3],
    [
      Chain { from: fixed(0, 1), to: fixed(1, 2) },
      Chain { from: fixed(2, 5), to: fixed(3, 6) },
      Chain { from: fixed(1, 3), to: fixed(2, 4) },
      Chain { from: fixed(3, 7), to: fixed(0, 0) },
    ],
  ) else panic("the sample is sound")
}

// A, B and C stand over D, E and F, and every pair of neighbors is chained. The lever moves both
// ends of the chain from C to F.
pub fn two_squares() -> Machine {
  Machine.of(
    List.filled_by(6, at => ShaftPlace { column: at % 3, row: at / 3 }),
    [0, 1, 1, 2, 0, 3, 1, 4, 3, 4, 4, 5, 2, 5, 2, 5],
    [
      Chain { from: fixed(0, 0), to: fixed(1, 1) },
      Chain { from: fixed(1, 2), to: fixed(2, 3) },
      Chain { from: fixed(0, 4), to: fixed(3, 5) },
      Chain { from: fixed(1, 6), to: fixed(4, 7) },
      Chain { from: fixed(3, 8), to: fixed(4, 9) },
      Chain { from: fixed(4, 10), to: fixed(5, 11) },
      Chain { from: End { shaft: 2, up: 12, down: 14 }, to: End { shaft: 5, up: 13, down: 15 } },
    ],
  ) else panic("the sample is sound")
}

// With these, its shafts turn in the proportions 1, 2, 3, 5, 7 and 4.
pub const two_squares_teeth: List<Teeth> = [
  12, 6, 15, 10, 35, 7, 28, 8, 42, 30, 36, 63, 24, 18, 44, 33,
]

// A zero leaves its seat empty.
pub fn fitting(counts: [Int]) -> List<Teeth?> { counts.map(count => Teeth.of(count)) }

pub fn reading(shaft: Shaft, lever: Lever, top: Positive, bottom: Positive = 1) -> Reading {
  Reading { shaft, lever, rpm: Fraction(top, bottom) }
}

// Its answer is 12, 8, 6, 14, 9, 10.
pub fn row_riddle() -> Riddle {
  Riddle {
    machine: row_of_three(),
    stock: [6, 8, 9, 10, 12, 14],
    readings: [reading(1, :up, 24), reading(2, :up, 112, 3), reading(2, :down, 112, 5)],
  }
}
