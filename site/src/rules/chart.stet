// The chart of what can go where. It's made from the player's sprockets and notes, and never sees
// a reading or the answer, so it has nothing to give away.
import ./bench { Bench }
import ./machine { Seat, Teeth }
import ./notes { Notes }

pub type Kind = fitted | crossed | out | open

// The cell for a count on a seat that has these notes.
pub fn kind_of(bench: Bench, seat: Seat, notes: Notes, count: Teeth) -> Kind {
  spec is_here = bench.fitted[seat] == count
  spec is_crossed = notes.crosses.has(count)
  spec is_out = (bench.fitted[seat] is some(other) and other != count)
    or (any other in 0..bench.fitted.size { other != seat and bench.fitted[other] == count })
    or (any mark in notes.marks { not mark.is_true_of(count) })
  claim (result == :fitted) == is_here
  claim (result == :crossed) == (is_crossed and not is_here)
  claim (result == :open) == not (is_here or is_crossed or is_out)

  if bench.fitted[seat] == count { return :fitted }
  if notes.crosses.has(count) { return :crossed }
  is_free = bench.fitted[seat] is none and bench.seat_of(count) is none
  if is_free and notes.allow(count) { :open } else { :out }
}

pub fn open_counts(bench: Bench, seat: Seat, notes: Notes) -> List<Teeth> {
  bench.stock.filter(count => kind_of(bench, seat, notes, count) == :open)
}

pub fn open_seats(bench: Bench, notes: [Notes], count: Teeth) -> List<Seat> {
  List<Seat>
    .filled_by(notes.size, seat => seat)
    .filter(seat => kind_of(bench, seat, notes[seat], count) == :open)
}

// The counts that a seat's notes leave, whatever is on it now, apart from those on other seats.
pub fn counts_left(bench: Bench, seat: Seat, notes: Notes) -> List<Teeth> {
  claim every count in bench.stock {
    if bench.fitted.get(seat) == some(none) {
      result.has(count) == (kind_of(bench, seat, notes, count) == :open)
    }
  }

  bench.stock.filter(count => {
    notes.allow(count) and (bench.fitted[seat] == count or bench.seat_of(count) is none)
  })
}

const longest_shortlist = 3

// The open counts that go in a seat's label, if it has crosses and only a few are left.
pub fn shortlist(bench: Bench, seat: Seat, notes: Notes) -> List<Teeth> {
  counts = open_counts(bench, seat, notes)
  if notes.crosses.is_empty() or counts.size > longest_shortlist { [] } else { counts }
}

// Writes "15", "15 or 30", or "10, 15 or 30".
pub fn one_of(counts: [Teeth]) -> Text {
  words = counts.map(count => "{count}")
  if words.size < 2 { return words.join("") }
  "{words[..words.size - 1].join(", ")} or {words[words.size - 1]}"
}

// How a row's or a column's heading is shown.
pub type Heading = plain | one_open | none_open

table heading_for(is_placed: Bool, open_cells: Int) -> Heading {
  false | 0 => :none_open
  false | 1 => :one_open
  _     | _ => :plain
}

pub fn seat_heading(bench: Bench, seat: Seat, notes: Notes) -> Heading {
  heading_for(bench.fitted[seat] is not none, open_counts(bench, seat, notes).size)
}

pub fn count_heading(bench: Bench, notes: [Notes], count: Teeth) -> Heading {
  heading_for(bench.seat_of(count) is not none, open_seats(bench, notes, count).size)
}
