import ./notes { Mark }
import ./primes { Power }

const has_three = Mark { power: Power { prime: 3, exponent: 1 }, divides: true }

fn row(bench: Bench, seat: Seat, notes: Notes) -> Text {
  bench.stock.map(count => kind_of(bench, seat, notes, count).name).join(" ")
}

test "a cell is the first of fitted, crossed, out and open that applies" {
  var bench = Bench([6, 8, 9, 10, 12]), notes = Notes()
  notes.toggle_mark(has_three)
  for count in [9, 10] { notes.cross_off(count) }
  expect row(bench, 0, notes) == "open out crossed crossed open"
  bench.fit(1, 6)
  bench.fit(2, 9)
  expect row(bench, 0, notes) == "out out crossed crossed open"
  bench.fit(0, 10)
  expect row(bench, 0, notes) == "out out crossed fitted out"
}

test "what a seat's notes leave includes its own sprocket, but not another seat's" {
  var bench = Bench([6, 8, 9, 12, 18]), notes = Notes()
  notes.toggle_mark(has_three)
  notes.cross_off(12)
  bench.fit(0, 9)
  bench.fit(1, 6)
  expect counts_left(bench, 0, notes) == [9, 18] and open_counts(bench, 0, notes) == []
}

test "only an empty seat or a loose sprocket has its heading marked" {
  var bench = Bench([6, 8, 9, 10]), notes = List.filled(4, Notes())
  bench.fit(0, 6)
  for (seat, count) in [(1, 8), (1, 9), (1, 10), (2, 8), (2, 9), (3, 8)] {
    notes[seat].cross_off(count)
  }

  expect List.filled_by(4, seat => seat_heading(bench, seat, notes[seat]))
    == [:plain, :none_open, :one_open, :plain]
  expect bench.stock.map(count => count_heading(bench, notes, count))
    == [:plain, :none_open, :one_open, :plain]
}
