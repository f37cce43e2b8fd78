import ./fraction { Fraction }
import ./quotient { Quotient }

fn is_tried(sizes: [Int]) -> Bool {
  gearing = Quotient { over: [0], under: [1, 2] }
  clue = Clue { gearing, ratio: Fraction(1), source: :circuit([], :up) }
  ways(clue, sizes.map(size => List<Teeth>.filled_by(size, at => at + 1))) is not none
}

// This limit decides which readings the setter keeps. Moving it a little changes only a few
// puzzles, which may not be among those that serials.tests compares.
test "a clue with 500 combinations is tried, and one with 501 is left for later" {
  expect is_tried([5, 10, 10]) and not is_tried([1, 3, 167])
}
