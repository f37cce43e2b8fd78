// All that the player has done to one puzzle. It's one value, so that it can be undone and saved.
import json { Json }
import ./rules/bench { Bench }
import ./rules/machine { Teeth }
import ./rules/notes { Mark, Notes, notable_powers }

pub data Work { bench: Bench, notes: List<Notes> }

pub fn Work.new(stock: [Teeth]) -> Work {
  Work { bench: Bench(stock.list()), notes: List.filled(stock.size, Notes()) }
}

pub data SavedSeat { teeth: Teeth? = none, marks: List<Mark> = [] }
pub data SavedWork { seats: List<SavedSeat> = [] }
pub SavedWork is Json

pub fn Work.to_saved(self) -> SavedWork {
  seats = List.filled_by(@notes.size, seat => SavedSeat {
    teeth: @bench.fitted[seat],
    marks: @notes[seat].marks,
  })

  SavedWork { seats }
}

// What's saved may have been edited, so it's played back as moves, without any that aren't allowed.
pub fn Work.from_saved(saved: SavedWork, stock: [Teeth]) -> Work {
  var work = Work(stock)
  powers = notable_powers(stock)
  for seat, kept in saved.seats.first_items(stock.size) {
    if kept.teeth is some(count) and stock.has(count) { work.bench.fit(seat, count) }
    for mark in kept.marks {
      if powers.has(mark.power) { work.notes[seat].toggle(mark) }
    }
  }

  work
}

test "whatever was saved gives work that saves and reads back the same" (saved: SavedWork) {
  stock: List<Teeth> = [1, 2, 3, 4, 6]
  work = Work.from_saved(saved, stock)
  expect Work.from_saved(work.to_saved(), stock) == work
}
