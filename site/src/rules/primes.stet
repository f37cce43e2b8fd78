// Prime factors, and how they're written.
import ./fraction { Positive }

pub data Power { prime: Positive, exponent: Positive }

pub fn Power.value(self) -> Int { @prime.pow(@exponent) }

pub fn Power.text(self) -> Text {
  if @exponent == 1 { "{@prime}" } else { "{@prime}{superscript(@exponent)}" }
}

const raised_digits: List<Text> = ["⁰", "¹", "²", "³", "⁴", "⁵", "⁶", "⁷", "⁸", "⁹"]

fn superscript(number: Int) -> Text {
  "{number}".bytes.map(digit => raised_digits[digit - '0']).join("")
}

// The smallest prime comes first.
pub fn factors(number: Positive) -> List<Power> {
  var powers = List<Power>(), rest: Int = number, prime = 2
  while rest > 1 {
    var exponent = 0
    while rest % prime == 0 {
      rest /= prime
      exponent += 1
    }

    if exponent > 0 { powers.push(Power { prime, exponent }) }
    prime += 1
  }

  powers
}

// Writes 12 as "2²·3".
pub fn factored(number: Positive) -> Text {
  if number == 1 { "1" } else { factors(number).map(power => power.text()).join("·") }
}

expect factored(1) == "1" and factored(7) == "7" and factored(360) == "2³·3²·5"
expect factored(4096) == "2¹²"
expect factored(56) == "2³·7" and factored(3) == "3"

test "the factors are primes, and multiply back to the number" {
  number = each(1..400)
  var product = 1
  for power in factors(number) {
    for divisor in 2..power.prime { expect power.prime % divisor != 0 }
    product *= power.value()
  }

  expect product == number
}
