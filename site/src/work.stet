// All that the player has done to one puzzle. It's one value, so that it can be undone and saved.
import json { Json }
import ./rules/bench { Bench, Pinned }
import ./rules/hint { Hint }
import ./rules/machine { Teeth }
import ./rules/notes { Mark, Notes, notable_powers }

pub data Work { bench: Bench, notes: List<Notes> } where notes.size == bench.stock.size

pub fn Work.new(stock: [Teeth]) -> Work {
  Work { bench: Bench(stock.list()), notes: List.filled(stock.size, Notes()) }
}

pub fn Work.clear(edit self) { self = Work(@bench.stock) }

// Does what a hint offers. A wrong sprocket that's pinned is only unpinned, and stays on its seat.
pub fn Work.follow(edit self, hint: Hint) {
  // However wrong the work is, a hint that's right crosses off no true count, and fits no false
  // one.
  claim every answer: List<Teeth> {
    if answer.size == @notes.size and hint.is_right(answer, old @bench, old @notes) {
      every seat, count in answer {
        (old @notes[seat].crosses.has(count) or not @notes[seat].crosses.has(count))
          and (@bench.fitted[seat] is none
            or @bench.fitted[seat] == count
            or @bench.fitted[seat] == old @bench.fitted[seat])
      }
    }
  }

  // No hint moves a pinned sprocket, and a pin never stops one that's right.
  claim @bench.keeps_pinned_sprockets_of(old @bench)
  claim every answer: List<Teeth> {
    if answer.size == @notes.size and hint.is_right(answer, old @bench, old @notes) { succeeds }
  }

  // A hint pins nothing, and unpins only a sprocket that it calls wrong.
  claim every seat, was_pinned in old @bench.pinned {
    @bench.pinned[seat] == (was_pinned and not (hint is :misfit(wrong, _) and wrong == seat))
  }

  match hint {
    :misfit(seat, _) if @bench.pinned[seat] => @bench.toggle_pin(seat)
    :misfit(seat, _) => @bench.remove(seat)
    :wrong_cross(seat, count) => @notes[seat].toggle_cross(count)
    :wrong_mark(seat, mark) => @notes[seat].toggle_mark(mark)
    :fit(seat, count, _) => @bench.fit(seat, count)
    :cross_off(cells, _) => for (seat, count) in cells { @notes[seat].cross_off(count) }
  }
}

pub data SavedSeat {
  teeth: Teeth? = none,
  marks: List<Mark> = [],
  crosses: List<Teeth> = [],
  pinned: Bool = false,
}

pub data SavedWork { seats: List<SavedSeat> = [] }
pub SavedWork is Json

pub fn Work.to_saved(self) -> SavedWork {
  claim result.has_sprockets_of(@bench)
  claim every seat, notes in @notes {
    result.seats[seat].marks == notes.marks and result.seats[seat].crosses == notes.crosses
  }

  seats = List.filled_by(@notes.size, seat => SavedSeat {
    teeth: @bench.fitted[seat],
    marks: @notes[seat].marks,
    crosses: @notes[seat].crosses,
    pinned: @bench.pinned[seat],
  })

  SavedWork { seats }
}

// What's saved may have been edited, so it's played back as moves, without any that aren't allowed.
pub fn Work.from_saved(saved: SavedWork, stock: [Teeth]) -> Work {
  claim result.bench.stock == stock
  claim every bench: Bench {
    if bench.stock == stock and saved.has_sprockets_of(bench) { result.bench == bench }
  }

  var work = Work(stock)
  powers = notable_powers(stock)
  for seat, kept in saved.seats.first_items(stock.size) {
    invariant work.bench.stock == stock
    invariant every bench: Bench {
      if bench.stock == stock and saved.has_sprockets_of(bench) {
        every other in 0..stock.size {
          work.bench.fitted[other] == if other < seat { bench.fitted[other] } else { none }
            and work.bench.pinned[other] == (other < seat and bench.pinned[other])
        }
      }
    }

    if kept.teeth is some(count) and stock.has(count) {
      work.bench.fit(seat, count) catch Pinned(_) {}
    }

    if kept.pinned { work.bench.toggle_pin(seat) }
    for mark in kept.marks {
      if powers.has(mark.power) { work.notes[seat].toggle_mark(mark) }
    }

    for count in kept.crosses {
      if stock.has(count) { work.notes[seat].cross_off(count) }
    }
  }

  work
}

spec fn SavedWork.has_sprockets_of(self, bench: Bench) -> Bool {
  @seats.size == bench.fitted.size and every seat, kept in @seats {
    kept.teeth == bench.fitted[seat] and kept.pinned == bench.pinned[seat]
  }
}

test "whatever was saved gives work that saves and reads back the same" (saved: SavedWork) {
  stock: List<Teeth> = [1, 2, 3, 4, 6]
  work = Work.from_saved(saved, stock)
  expect Work.from_saved(work.to_saved(), stock) == work
}
