// One product of tooth counts over another, such as A1·B2 over B1·C1, before the counts are known.
import ./fraction { Fraction }
import ./machine { Seat, Teeth }
import ./proportion

pub data Quotient { over: List<Seat> = [], under: List<Seat> = [] }

pub fn Quotient.seats(self) -> List<Seat> { @over + @under }

pub fn Quotient.keeping(self, is_kept: fn(Seat) -> Bool) -> Quotient {
  Quotient {
    over: @over.filter(seat => is_kept(seat)),
    under: @under.filter(seat => is_kept(seat)),
  }
}

// Divides by another quotient, and cancels each seat that's then both over and under.
pub fn Quotient.divided_by(self, other: Quotient) -> Quotient {
  claim every teeth: List<Teeth> {
    result.equals(
      product(@over, teeth) * product(other.under, teeth),
      product(@under, teeth) * product(other.over, teeth),
      teeth,
    )
  }

  whole = Quotient { over: @over + other.under, under: @under + other.over }
  prove every teeth: List<Teeth> {
    product(whole.over, teeth) == product(@over, teeth) * product(other.under, teeth)
      and product(whole.under, teeth) == product(@under, teeth) * product(other.over, teeth)
  } by {
    product_joined(@over, other.under, teeth)
    product_joined(@under, other.over, teeth)
  }

  whole.canceled()
}

fn Quotient.canceled(self) -> Quotient {
  claim every teeth: List<Teeth> {
    result.equals(product(@over, teeth), product(@under, teeth), teeth)
  }

  above = @over.find_where(seat => @under.has(seat)) else return self
  below = @under.find(@over[above]) else return self
  var shorter = copy self
  _ = shorter.over.remove(above)
  _ = shorter.under.remove(below)
  shortest = shorter.canceled()
  prove every teeth: List<Teeth> {
    shortest.equals(product(@over, teeth), product(@under, teeth), teeth)
  } by {
    product_without(@over, above, teeth)
    product_without(@under, below, teeth)
    proportion.scales(
      product(shorter.under, teeth),
      product(shorter.over, teeth),
      product(shortest.under, teeth),
      product(shortest.over, teeth),
      teeth_at(@over[above], teeth),
      product(@under, teeth),
      product(@over, teeth),
    )
  }

  shortest
}

// What the quotient comes to, or none while one of its seats is empty.
pub fn Quotient.value(self, fitted: [Teeth?]) -> Fraction? {
  spec above = fitted_product(@over, fitted)
  spec below = fitted_product(@under, fitted)
  claim (result is none) == (above == 0 or below == 0)
  claim if result is some(value) { value.top * below == above * value.bottom }

  var top = 1, bottom = 1
  for seat in @over { top *= try fitted[seat] }
  for seat in @under { bottom *= try fitted[seat] }

  // With this, the prover needs no long search.
  prove top == above and bottom == below
  Fraction(top, bottom)
}

// Whether the quotient comes to top / bottom with these tooth counts.
pub spec fn Quotient.equals(self, top: Int, bottom: Int, teeth: [Teeth]) -> Bool {
  product(@over, teeth) * bottom == product(@under, teeth) * top
}

pub spec fn product(seats: [Seat], teeth: [Teeth]) -> Int {
  claim result > 0

  last = seats.last() else return 1
  product(seats[..seats.size - 1], teeth) * teeth_at(last, teeth)
}

pub spec fn teeth_at(seat: Seat, teeth: [Teeth]) -> Int { teeth.get(seat) else 1 }

// The product of the sprockets that are on these seats, which is 0 while any of them is empty.
pub spec fn fitted_product(seats: [Seat], fitted: [Teeth?]) -> Int {
  claim result >= 0 and (result > 0) == every seat in seats { fitted_at(seat, fitted) > 0 }

  last = seats.last() else return 1
  fitted_product(seats[..seats.size - 1], fitted) * fitted_at(last, fitted)
}

pub spec fn fitted_at(seat: Seat, fitted: [Teeth?]) -> Int {
  if fitted.get(seat) is some(some(count)) { count } else { 0 }
}

// Whether `teeth` keeps every sprocket that's been fitted, and fills the seats that are empty.
pub spec fn completes(teeth: [Teeth], fitted: [Teeth?]) -> Bool {
  teeth.size == fitted.size
    and every seat in 0..fitted.size { fitted[seat] is none or fitted[seat] == teeth[seat] }
}

// A product is that of its empty seats, times that of its fitted ones.
pub proof fn product_splits(seats: [Seat], fitted: [Teeth?], teeth: [Teeth]) {
  require completes(teeth, fitted), every seat in seats { seat < fitted.size }
  claim product(seats, teeth)
    == product(seats.filter(seat => fitted[seat] is none), teeth)
      * fitted_product(seats.filter(seat => fitted[seat] is not none), fitted)

  if seats.size > 0 { product_splits(seats[..seats.size - 1], fitted, teeth) }
}

pub proof fn product_joined(left: [Seat], right: [Seat], teeth: [Teeth]) {
  claim product(left + right, teeth) == product(left, teeth) * product(right, teeth)

  if right.size > 0 { product_joined(left, right[..right.size - 1], teeth) }
}

proof fn product_without(seats: [Seat], at: Int, teeth: [Teeth]) {
  require 0 <= at < seats.size
  claim product(seats, teeth) == product(seats.without(at), teeth) * teeth_at(seats[at], teeth)

  product_joined(seats[..at + 1], seats[at + 1..], teeth)
  product_joined(seats[..at], seats[at + 1..], teeth)
}

test "dividing cancels the seats that both quotients share" {
  long = Quotient { over: [0, 3], under: [2, 4] }
  expect long.divided_by(Quotient { over: [0], under: [2] }) == Quotient { over: [3], under: [4] }
  expect long.divided_by(long) == Quotient {}
  expect long.value([12, none, 6, 14, 9]) == Fraction(28, 9)
  expect long.value([12, 8, 6, 14, none]) is none
}
