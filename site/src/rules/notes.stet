// The player's notes on one seat: which powers of primes divide its count, which don't, and which
// counts have been crossed off.
import ./machine { Teeth }
import ./primes { Power, factors }

pub data Mark { power: Power, divides: Bool }

pub fn Mark.allows(self, count: Teeth) -> Bool {
  claim result == @is_true_of(count)

  (count % @power.value() == 0) == @divides
}

// Claims use this, since working out a power can overflow and theirs can't.
pub spec fn Mark.is_true_of(self, count: Teeth) -> Bool {
  (count % @power.prime.pow(@power.exponent) == 0) == @divides
}

// As on its button: "Has 2²" or "Lacks 3".
pub fn Mark.text(self) -> Text { "{if @divides { "Has" } else { "Lacks" }} {@power.text()}" }

// The marks never contradict each other, and say at most one thing each way about a prime.
pub type Notes { pub readonly marks: List<Mark> = [], pub readonly crosses: List<Teeth> = [] }
  claim every a in @marks {
    every b in @marks { a == b or not clash(a, b) }
  }
  claim every has in @marks {
    every lacks in @marks {
      if has.divides and not lacks.divides and has.power.prime == lacks.power.prime {
        has.power.exponent < lacks.power.exponent
      }
    }
  }

pub fn Notes.new() -> Notes { Notes {} }

pub fn Notes.is_empty(self) -> Bool { @marks.is_empty() and @crosses.is_empty() }

// Rubs the mark out if it's there. Otherwise adds it, in place of any that it clashes with.
pub fn Notes.toggle_mark(edit self, mark: Mark) {
  claim @marks.has(mark) != old @marks.has(mark) and @crosses == old @crosses
  claim every other in old @marks {
    if other.power.prime != mark.power.prime { @marks.has(other) }
  }

  if @marks.has(mark) {
    @marks.retain(other => other != mark)
  } else {
    @marks.retain(other => not clash(mark, other))
    @marks.push(mark)
  }
}

fn clash(a: Mark, b: Mark) -> Bool {
  if a.power.prime != b.power.prime { return false }
  if a.divides == b.divides { return true }
  if a.divides {
    a.power.exponent >= b.power.exponent
  } else {
    b.power.exponent >= a.power.exponent
  }
}

pub fn Notes.cross_off(edit self, count: Teeth) {
  claim @marks == old @marks
  claim every other: Teeth {
    @crosses.has(other) == (other == count or old @crosses.has(other))
  }

  if not @crosses.has(count) { @crosses.push(count) }
}

pub fn Notes.toggle_cross(edit self, count: Teeth) {
  claim @marks == old @marks
  claim every other: Teeth {
    (@crosses.has(other) != old @crosses.has(other)) == (other == count)
  }

  if @crosses.has(count) { @crosses.retain(other => other != count) } else { @cross_off(count) }
}

// Clears the crosses or, if there are none, crosses off the whole stock.
pub fn Notes.toggle_all_crosses(edit self, stock: [Teeth]) {
  claim @marks == old @marks
  claim if old @crosses.is_empty() { @crosses == stock } else { @crosses.is_empty() }

  @crosses = if @crosses.is_empty() { stock.list() } else { [] }
}

pub fn Notes.allow(self, count: Teeth) -> Bool {
  claim result == @are_true_of(count)

  not @crosses.has(count) and @marks.all(mark => mark.allows(count))
}

pub spec fn Notes.are_true_of(self, count: Teeth) -> Bool {
  not @crosses.has(count) and every mark in @marks { mark.is_true_of(count) }
}

// The powers that divide the count, or else those that don't, with the smallest prime first.
pub fn Notes.powers(self, divides: Bool) -> List<Power> {
  @marks
    .filter(mark => mark.divides == divides)
    .map(mark => mark.power)
    .sorted_by(power => power.prime)
}

// As much of a seat's notes as its label has room for.
pub data Excerpt { has: List<Power>, lacks: List<Power>, shortlist: List<Teeth>, is_cut: Bool }

// Leaves out so many of the notes, starting with the last that the seat lacks. A shortlist of the
// seat's open counts is one note, which goes after all that it lacks.
pub fn Notes.excerpt(self, shortlist: [Teeth], left_out: Size) -> Excerpt {
  claim result.is_cut
    == (result.has != @powers(true)
      or result.lacks != @powers(false)
      or result.shortlist != shortlist)
  claim result.has == @powers(true).first_items(result.has.size)
  claim result.lacks == @powers(false).first_items(result.lacks.size)
  claim result.shortlist == shortlist or result.shortlist.is_empty()
  claim result.has.size + result.lacks.size + min(1, result.shortlist.size)
    == max(0, @powers(true).size + @powers(false).size + min(1, shortlist.size) - left_out)
  claim result.has == @powers(true) or (result.lacks.is_empty() and result.shortlist.is_empty())
  claim result.shortlist == shortlist or result.lacks.is_empty()

  (has, lacks) = (@powers(true), @powers(false))
  before_lacks = has.size + min(1, shortlist.size)
  total = before_lacks + lacks.size
  shown = max(0, total - left_out)
  Excerpt {
    has: has.first_items(shown).list(),
    lacks: lacks.first_items(max(0, shown - before_lacks)).list(),
    shortlist: if shown >= before_lacks { shortlist.list() } else { [] },
    is_cut: shown < total,
  }
}

// Every power of a prime that divides some count in the stock.
pub fn notable_powers(stock: [Teeth]) -> List<Power> {
  var found = List<Power>()
  for highest in stock.flat_map(count => factors(count)) {
    for exponent in 1..=highest.exponent {
      power = Power { prime: highest.prime, exponent }
      if not found.has(power) { found.push(power) }
    }
  }

  found.sorted_by(power => (power.prime, power.exponent))
}

expect notable_powers([6, 8, 9, 14]).map(power => power.value()) == [2, 4, 8, 3, 9, 7]

test "marks for a power and against the next pin down an exponent" {
  var notes = Notes()
  notes.toggle_mark(Mark { power: Power { prime: 2, exponent: 2 }, divides: true })
  notes.toggle_mark(Mark { power: Power { prime: 2, exponent: 3 }, divides: false })
  expect [6, 8, 12, 16, 20].filter(count => notes.allow(count)) == [12, 20]

  // An odd count can't be a multiple of four, so that mark goes.
  notes.toggle_mark(Mark { power: Power { prime: 2, exponent: 1 }, divides: false })
  expect notes.marks.size == 1 and notes.allow(9)
}
