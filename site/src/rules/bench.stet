// Which sprocket of the stock the player has put on which seat.
import ./machine { Seat, Teeth }

// A sprocket that isn't on a seat is in the tray, so none can be lost, made up or used twice.
pub type Bench { pub readonly stock: List<Teeth>, pub readonly fitted: List<Teeth?> }
  claim @fitted.size == @stock.size
  claim every seat in 0..@fitted.size {
    if @fitted[seat] is some(count) { @stock.has(count) }
  }
  claim every a in 0..@fitted.size {
    every b in 0..@fitted.size {
      if a != b and @fitted[a] is not none { @fitted[a] != @fitted[b] }
    }
  }

pub fn Bench.new(stock: List<Teeth>) -> Bench {
  claim result.stock == stock and every count in result.fitted { count is none }

  Bench { stock, fitted: List.filled(stock.size, none) }
}

pub fn Bench.seat_of(self, count: Teeth) -> Seat? { @fitted.find(count) }

// If the sprocket comes from another seat, whatever it displaces goes there. Otherwise that goes
// back to the tray.
pub fn Bench.fit(edit self, seat: Seat, count: Teeth) {
  require seat < @fitted.size and @stock.has(count)
  claim @stock == old @stock and @fitted[seat] == count
  claim every other in 0..@fitted.size {
    if other != seat {
      @fitted[other]
        == if old @fitted[other] == count { old @fitted[seat] } else { old @fitted[other] }
    }
  }

  if @seat_of(count) is some(source) { @fitted.swap(seat, source) } else { @fitted[seat] = count }
}

pub fn Bench.remove(edit self, seat: Seat) {
  require seat < @fitted.size
  claim @stock == old @stock and @fitted == (old @fitted).with_item_at(seat, none)

  @fitted[seat] = none
}

pub fn Bench.count_fitted(self) -> Int { @fitted.count(count => count is not none) }

test "a sprocket moves, swaps, or sends another back to the tray" {
  var bench = Bench([6, 8, 12])
  bench.fit(0, 12)
  bench.fit(1, 12)
  expect bench.fitted == [none, 12, none]
  bench.fit(0, 6)
  bench.fit(0, 12)
  expect bench.fitted == [12, 6, none]
  bench.fit(0, 8)
  expect bench.fitted == [8, 6, none] and bench.seat_of(12) is none
  bench.remove(1)
  expect bench.fitted == [8, none, none] and bench.count_fitted() == 1
}
