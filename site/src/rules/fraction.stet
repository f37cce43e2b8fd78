// Exact positive fractions. Every speed and ratio in the game is one of these.

pub type Positive = Int where it > 0

// It's always in lowest terms, so `==` says whether two fractions are the same number.
pub type Fraction { pub readonly top: Positive, pub readonly bottom: Positive }
  claim are_coprime(@top, @bottom)

pub fn Fraction.new(top: Positive, bottom: Positive = 1) -> Fraction {
  claim result.top * bottom == top * result.bottom

  common = top.gcd(bottom)
  prove every divisor: Positive {
    if top / common % divisor == 0 and bottom / common % divisor == 0 { divisor == 1 }
  } by {
    // Any larger divisor would make a common factor that's greater than the greatest.
    divides_both_steps(top, common, divisor)
    divides_both_steps(bottom, common, divisor)
  }

  Fraction { top: top / common, bottom: bottom / common }
}

proof fn divides_both_steps(number: Int, first: Int, second: Int) {
  require number > 0, first > 0, second > 0, number % first == 0, number / first % second == 0
  claim number % (first * second) == 0 and first * second <= number
}

pub proof fn is_written_one_way(a: Fraction, b: Fraction) {
  claim (a == b) == (a.top * b.bottom == b.top * a.bottom)

  if a.top * b.bottom == b.top * a.bottom {
    lowest_terms_are_least(a.top, a.bottom, b.top, b.bottom)
    lowest_terms_are_least(b.top, b.bottom, a.top, a.bottom)
  }
}

spec fn are_coprime(a: Int, b: Int) -> Bool {
  every divisor: Positive {
    if a % divisor == 0 and b % divisor == 0 { divisor == 1 }
  }
}

// This follows Euclid's algorithm, which takes the smaller number from the larger.
proof fn lowest_terms_are_least(top: Positive, bottom: Positive, a: Positive, b: Positive) {
  require are_coprime(top, bottom), top * b == a * bottom
  decreases top + bottom
  claim top <= a and bottom <= b

  if top > bottom { lowest_terms_are_least(top - bottom, bottom, a - b, b) }
  if top < bottom { lowest_terms_are_least(top, bottom - top, a, b - a) }
}

pub fn Fraction.over(self, other: Fraction) -> Fraction {
  claim result.top * @bottom * other.top == result.bottom * @top * other.bottom

  Fraction(@top * other.bottom, @bottom * other.top)
}

// This is for drawing. No rule looks at it.
pub fn Fraction.to_float(self) -> F64 { F64(@top) / F64(@bottom) }

pub fn Fraction.text(self) -> Text {
  if @bottom == 1 { "{@top}" } else { "{@top}/{@bottom}" }
}

expect Fraction(12, 6).text() == "2"
expect Fraction(168, 9).text() == "56/3"
expect Fraction(56, 3).over(Fraction(14, 9)) == Fraction(12)
