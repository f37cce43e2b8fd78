// Lists the ways to satisfy one clue, from the counts that its seats could still have.
import ./clue { Clue }
import ./machine { Seat, Teeth }
import ./quotient { product }

// A clue is left alone while it has more combinations than this to try. That keeps the setter to
// reasoning that a person could follow. It's enough for any two seats of the largest stock.
const patience = 500

// A way has a count for each of the clue's seats, in order. There's no list if the clue is too
// much work for now. No way is ever missed.
pub fn ways(clue: Clue, options: [List<Teeth>]) -> List<List<Teeth>>? {
  claim every teeth: List<Teeth> {
    if result is some(found)
        and allows(options, teeth)
        and teeth.all_distinct(count => count)
        and clue.holds(teeth) {
      found.has(picked(clue.gearing.over + clue.gearing.under, teeth))
    }
  }

  seats = clue.gearing.seats()
  if not is_worth_trying(seats, options) { return none }
  found = combinations(seats, options).filter(way => balances(clue, way))
  prove every teeth: List<Teeth> {
    if allows(options, teeth) and clue.holds(teeth) { is_balanced(clue, picked(seats, teeth)) }
  } by {
    // Each half of a way multiplies out to one side of the quotient.
    multiplies_picked(clue.gearing.over, teeth)
    multiplies_picked(clue.gearing.under, teeth)
    prove picked(seats, teeth)[..clue.gearing.over.size] == picked(clue.gearing.over, teeth)
    prove picked(seats, teeth)[clue.gearing.over.size..] == picked(clue.gearing.under, teeth)
  }

  found
}

fn is_worth_trying(seats: [Seat], options: [List<Teeth>]) -> Bool {
  claim if result { are_different_seats(seats, options.size) }

  var work = 1
  for at, seat in seats {
    if seat >= options.size or seats[..at].has(seat) { return false }
    work *= options[seat].size
    if work > patience { return false }
  }

  true
}

// Every choice of a different count for each seat.
fn combinations(seats: [Seat], options: [List<Teeth>]) -> List<List<Teeth>> {
  proved require are_different_seats(seats, options.size)
  claim every teeth: List<Teeth> {
    if allows(options, teeth) and teeth.all_distinct(count => count) {
      result.has(picked(seats, teeth))
    }
  }

  last = seats.last() else return [[]]
  lengthened(combinations(seats[..seats.size - 1], options), options[last])
}

fn lengthened(starts: [List<Teeth>], counts: [Teeth]) -> List<List<Teeth>> {
  claim every start in starts {
    every count in counts { start.has(count) or result.has(start + [count]) }
  }

  var found = List<List<Teeth>>()
  for start in starts {
    for count in counts {
      if not start.has(count) { found.push(start + [count]) }
    }
  }

  found
}

fn balances(clue: Clue, way: [Teeth]) -> Bool {
  claim result == is_balanced(clue, way)

  middle = clue.gearing.over.size
  way.size >= middle
    and multiply(way[..middle]) * clue.ratio.bottom == multiply(way[middle..]) * clue.ratio.top
}

fn multiply(counts: [Teeth]) -> Int {
  claim result == multiplied(counts)

  var total = 1
  for count in counts { total *= count }

  total
}

// Whether each seat's count is among that seat's options.
pub spec fn allows(options: [List<Teeth>], teeth: [Teeth]) -> Bool {
  teeth.size == options.size and every seat in 0..teeth.size { options[seat].has(teeth[seat]) }
}

pub spec fn picked(seats: [Seat], teeth: [Teeth]) -> [Teeth] {
  seats.map(seat => teeth.get(seat) else 1)
}

spec fn are_different_seats(seats: [Seat], seat_count: Int) -> Bool {
  seats.all_distinct(seat => seat) and every seat in seats { seat < seat_count }
}

spec fn is_balanced(clue: Clue, way: [Teeth]) -> Bool {
  middle = clue.gearing.over.size
  way.size >= middle
    and multiplied(way[..middle]) * clue.ratio.bottom == multiplied(way[middle..]) * clue.ratio.top
}

spec fn multiplied(counts: [Teeth]) -> Int {
  last = counts.last() else return 1
  multiplied(counts[..counts.size - 1]) * last
}

proof fn multiplies_picked(seats: [Seat], teeth: [Teeth]) {
  claim multiplied(picked(seats, teeth)) == product(seats, teeth)

  if seats.size > 0 { multiplies_picked(seats[..seats.size - 1], teeth) }
}
