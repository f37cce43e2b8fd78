// The four kinds of machine that the workshop builds, from the simplest to the hardest.
import ./machine { Teeth }

// `spare_readings` is how many more readings are shown than the deduction needs.
pub table Model | title: Str | columns: Int | rows: Int | shafts: Size | circuits: Size
    | spare_readings: Size {
  whisk  | "Whisk"  | 3 | 1 | 3 | 0 | 1
  lathe  | "Lathe"  | 3 | 2 | 4 | 0 | 0
  loom   | "Loom"   | 3 | 2 | 6 | 1 | 0
  orrery | "Orrery" | 4 | 2 | 8 | 2 | 0
}

// The tooth counts that a stock is drawn from. They share small primes, so that many pairs have
// the same ratio, and the rarer primes are there to be traced.
pub fn Model.catalog(self) -> List<Teeth> {
  match self {
    :whisk => [6, 8, 9, 10, 12, 14, 15, 16, 18]
    :lathe => [6, 8, 9, 10, 12, 14, 15, 16, 18, 20, 21, 24]
    :loom => [7, 8, 9, 10, 12, 14, 15, 16, 18, 20, 21, 22, 24, 25, 27, 28, 30]
    :orrery => [
      8, 9, 10, 11, 12, 13, 14, 15, 16, 18, 20, 21, 22, 24, 25, 26, 27, 28, 30, 32, 33, 35,
    ]
  }
}

pub const last_number = 9999

pub type Number = Int where 1 <= it <= last_number

// Names a puzzle, as in "Loom No. 7". The same serial gives everyone the same puzzle.
pub data Serial { model: Model, number: Number }

pub fn Serial.title(self) -> Text { "{@model.title} No. {@number}" }
