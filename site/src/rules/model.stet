// The four kinds of machine that the workshop builds, from the simplest to the hardest.
import json { Json }
import ./machine { Teeth }

// `spare_readings` is how many more readings are shown than the deduction needs.
pub table Model | title: Str | columns: Int | rows: Int | shafts: Size | circuits: Size
    | spare_readings: Size {
  whisk  | "Whisk"  | 3 | 1 | 3 | 0 | 1
  lathe  | "Lathe"  | 3 | 2 | 4 | 0 | 0
  loom   | "Loom"   | 3 | 2 | 6 | 1 | 0
  orrery | "Orrery" | 4 | 2 | 8 | 2 | 0
}

// No catalog has a smaller count.
pub const fewest_teeth = 6

// The tooth counts that a stock is drawn from. They share small primes, so that many pairs have
// the same ratio, and the rarer primes are there to be traced.
pub fn Model.catalog(self) -> List<Teeth> {
  match self {
    :whisk => [6, 8, 9, 10, 12, 14, 15, 16, 18]
    :lathe => [6, 8, 9, 10, 12, 14, 15, 16, 18, 20, 21, 24]
    :loom => [7, 8, 9, 10, 12, 14, 15, 16, 18, 20, 21, 22, 24, 25, 27, 28, 30]
    :orrery => [
      8, 9, 10, 11, 12, 13, 14, 15, 16, 18, 20, 21, 22, 24, 25, 26, 27, 28, 30, 32, 33, 35,
    ]
  }
}

pub const last_number = 9999

pub type Number = Int where 1 <= it <= last_number

// Names a puzzle, as in "Loom No. 7". The same serial gives everyone the same puzzle.
pub data Serial { model: Model, number: Number }
pub Serial is Json

pub fn Serial.title(self) -> Text { "{@model.title} No. {@number}" }

// The serial as it's written in an address, as in "loom-7".
pub fn Serial.slug(self) -> Text { "{@model.name}-{@number}" }

// Capitals don't matter.
pub fn Serial.from_slug(slug: Str) -> Serial? {
  lowered = slug.lower_ascii()
  (name, digits) = lowered.cut('-')
  Serial { model: try Model.from_name(name), number: try Number.of(try (try digits).to_int()) }
}

// The serial that's so many numbers further on, if there is one.
pub fn Serial.plus(self, steps: Int) -> Serial? {
  Serial { model: @model, number: try Number.of(@number + steps) }
}

test "a slug reads back" (serial: Serial) { expect Serial.from_slug(serial.slug()) == serial }

test "a slug reads back with any of its letters in capitals" (serial: Serial, capitals: u8) {
  var typed = ""
  for at, byte in serial.slug().bytes {
    letter = "{Char(byte)}"
    typed.add(if at < 8 and (capitals >> at) & 1 == 1 { letter.upper_ascii() } else { letter })
  }

  expect Serial.from_slug(typed) == serial
}

expect Serial.from_slug(each("", "loom", "loom-", "loom-0", "loom-10000", "mill-1", "loom-1x"))
  is none
