// Which sprocket of the stock the player has put on which seat, and which are pinned there.
import ./machine { Seat, Teeth }

// A sprocket that isn't on a seat is in the tray, so none can be lost, made up or used twice.
pub type Bench {
  pub readonly stock: List<Teeth>,
  pub readonly fitted: List<Teeth?>,
  pub readonly pinned: List<Bool>,
}
  claim @fitted.size == @stock.size and @pinned.size == @stock.size
  claim every seat in 0..@fitted.size {
    if @fitted[seat] is some(count) { @stock.has(count) }
  }
  claim every a in 0..@fitted.size {
    every b in 0..@fitted.size {
      if a != b and @fitted[a] is not none { @fitted[a] != @fitted[b] }
    }
  }
  // An empty seat never has a pin.
  claim every seat in 0..@fitted.size {
    if @fitted[seat] is none { not @pinned[seat] }
  }
  claim every method { @keeps_pinned_sprockets_of(old self) }

// Why a move is refused: this sprocket is pinned on this seat.
pub data Pinned { seat: Seat, count: Teeth }

pub spec fn Bench.keeps_pinned_sprockets_of(self, before: Bench) -> Bool {
  every seat, count in before.fitted {
    if before.pinned[seat] { @fitted.get(seat) == some(count) }
  }
}

pub fn Bench.new(stock: List<Teeth>) -> Bench {
  claim result.stock == stock and every count in result.fitted { count is none }

  Bench { stock, fitted: List.filled(stock.size, none), pinned: List.filled(stock.size, false) }
}

pub fn Bench.seat_of(self, count: Teeth) -> Seat? { @fitted.find(count) }

// If the sprocket comes from another seat, whatever it displaces goes there. Otherwise that goes
// back to the tray.
pub fn Bench.fit(edit self, seat: Seat, count: Teeth) {
  require seat < @fitted.size and @stock.has(count)
  spec is_held = any other, teeth in old @fitted { teeth == count and old @pinned[other] }
  claim fails == (old @fitted[seat] != count and (old @pinned[seat] or is_held))
  claim if fails { identical(self, old self) } else { @fitted[seat] == count }

  // A refusal names a pin that's in the way, and the one that was aimed at comes first.
  claim if fails Pinned(pin) {
    @pinned[pin.seat]
      and @fitted[pin.seat] == pin.count
      and if @pinned[seat] { pin.seat == seat } else { pin.count == count }
  }

  claim @stock == old @stock and @pinned == old @pinned
  claim every other in 0..@fitted.size {
    if succeeds and other != seat {
      @fitted[other]
        == if old @fitted[other] == count { old @fitted[seat] } else { old @fitted[other] }
    }
  }

  if @fitted[seat] == count { return }
  @refuse_if_pinned(seat)
  if @seat_of(count) is some(source) {
    @refuse_if_pinned(source)
    @fitted.swap(seat, source)
  } else {
    @fitted[seat] = count
  }
}

pub fn Bench.remove(edit self, seat: Seat) {
  require seat < @fitted.size
  claim fails == old @pinned[seat]
  claim if fails Pinned(pin) { pin.seat == seat and @fitted[seat] == pin.count }
  claim if fails {
    identical(self, old self)
  } else {
    @fitted == (old @fitted).with_item_at(seat, none)
  }

  claim @stock == old @stock and @pinned == old @pinned

  @refuse_if_pinned(seat)
  @fitted[seat] = none
}

fn Bench.refuse_if_pinned(self, seat: Seat) {
  if @pinned[seat] and @fitted[seat] is some(count) { fail Pinned { seat, count } }
}

// This does nothing to an empty seat.
pub fn Bench.toggle_pin(edit self, seat: Seat) {
  require seat < @fitted.size
  claim @stock == old @stock and @fitted == old @fitted
  claim @pinned
    == (old @pinned).with_item_at(seat, @fitted[seat] is not none and not old @pinned[seat])

  if @fitted[seat] is not none { @pinned[seat] = not @pinned[seat] }
}

pub fn Bench.count_fitted(self) -> Int { @fitted.count(count => count is not none) }

test "a sprocket moves, swaps, or sends another back to the tray" {
  var bench = Bench([6, 8, 12])
  bench.fit(0, 12)
  bench.fit(1, 12)
  expect bench.fitted == [none, 12, none]
  bench.fit(0, 6)
  bench.fit(0, 12)
  expect bench.fitted == [12, 6, none]
  bench.fit(0, 8)
  expect bench.fitted == [8, 6, none] and bench.seat_of(12) is none
  bench.remove(1)
  expect bench.fitted == [8, none, none] and bench.count_fitted() == 1
}

test "a pinned sprocket can't be taken off, carried away or displaced until it's unpinned" {
  var bench = Bench([6, 8, 12])
  bench.fit(0, 12)
  bench.fit(1, 6)
  for seat in [0, 2] { bench.toggle_pin(seat) }
  expect bench.remove(0) fails Pinned { seat: 0, count: 12 }
  for (seat, count) in [(0, 6), (0, 8), (1, 12), (2, 12)] {
    expect bench.fit(seat, count) fails Pinned { seat: 0, count: 12 }
  }

  bench.fit(0, 12)
  expect bench.fitted == [12, 6, none] and bench.pinned == [true, false, false]
  bench.toggle_pin(1)
  expect bench.fit(1, 12) fails Pinned { seat: 1, count: 6 }
  bench.toggle_pin(0)
  bench.fit(2, 12)
  expect bench.fitted == [none, 6, 12] and bench.pinned == [false, true, false]
}
