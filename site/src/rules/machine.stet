// A machine's shafts and chains, and the one law that they obey. A machine has no tooth counts of
// its own: it has a seat for each sprocket, and the counts come as a list with an item for each
// seat.

pub const crank_rpm = 12

// The crank is on the first shaft.
pub const crank: Shaft = 0

pub type Teeth = Int where it > 0

// These are positions in a machine's `shafts` and `seats`.
pub type Shaft = Size
pub type Seat = Size

pub type Lever = up | down

pub fn Lever.other(self) -> Lever {
  if self == :up { :down } else { :up }
}

// Where a shaft stands on the grid.
pub data ShaftPlace { column: Int, row: Int }

// One end of a chain, with the seat that it's on in each position of the lever.
pub data End { shaft: Shaft, up: Seat, down: Seat }

pub fn End.seat(self, lever: Lever) -> Seat {
  if lever == :up { @up } else { @down }
}

pub fn End.hops(self) -> Bool { @up != @down }

pub data Chain { from: End, to: End }

pub fn Chain.hops(self) -> Bool { @from.hops() or @to.hops() }

pub fn Chain.joins(self, a: Shaft, b: Shaft) -> Bool {
  (@from.shaft == a and @to.shaft == b) or (@from.shaft == b and @to.shaft == a)
}

fn Chain.uses(self, seat: Seat) -> Bool {
  @from.up == seat or @from.down == seat or @to.up == seat or @to.down == seat
}

// `shafts` says where on the grid each shaft stands, and `seats` which shaft each seat is on.
pub type Machine {
  pub readonly shafts: List<ShaftPlace>,
  pub readonly seats: List<Shaft>,
  pub readonly chains: List<Chain>,
}
  claim @shafts.size > 0
  claim every shaft in 0..@shafts.size { 2 <= @seats.count(owner => owner == shaft) <= 3 }
  claim every chain in @chains {
    is_mounted(chain.from, @shafts.size, @seats) and is_mounted(chain.to, @shafts.size, @seats)
  }
  claim every seat in 0..@seats.size { @chains.count(chain => chain.uses(seat)) == 1 }

  // So a list of shafts says which chains it goes along, and a circuit has at least three.
  claim every chain in @chains { chain.from.shaft != chain.to.shaft }
  claim every a in @chains {
    every b in @chains { a == b or not a.joins(b.from.shaft, b.to.shaft) }
  }

fn is_mounted(end: End, shaft_count: Int, seats: [Shaft]) -> Bool {
  end.shaft < shaft_count and seats.get(end.up) == end.shaft and seats.get(end.down) == end.shaft
}

// Returns none unless every shaft has two or three seats, each seat is on one chain, and every
// chain has two shafts that no other joins.
pub fn Machine.of(shafts: List<ShaftPlace>, seats: List<Shaft>, chains: List<Chain>) -> Machine? {
  if shafts.is_empty() { return none }
  for shaft in 0..shafts.size {
    if not 2 <= seats.count(owner => owner == shaft) <= 3 { return none }
  }

  for chain in chains {
    if not is_mounted(chain.from, shafts.size, seats) { return none }
    if not is_mounted(chain.to, shafts.size, seats) { return none }
    (from, to) = (chain.from.shaft, chain.to.shaft)
    if from == to or chains.any(other => other != chain and other.joins(from, to)) { return none }
  }

  for seat in 0..seats.size {
    if chains.count(chain => chain.uses(seat)) != 1 { return none }
  }

  Machine { shafts, seats, chains }
}

// The law of the machine: while its shafts make these numbers of turns, as many teeth pass one end
// of a chain as the other.
pub spec fn Chain.agrees(self, lever: Lever, teeth: [Teeth], turns: [Int]) -> Bool {
  turns[@from.shaft] * teeth[@from.seat(lever)] == turns[@to.shaft] * teeth[@to.seat(lever)]
}

// Whether every shaft can make its number of turns at once, with no chain slipping.
pub spec fn Machine.can_turn(self, lever: Lever, teeth: [Teeth], turns: [Int]) -> Bool {
  teeth.size == @seats.size
    and turns.size == @shafts.size
    and (every count in turns { count > 0 })
    and (every chain in @chains { chain.agrees(lever, teeth, turns) })
}

pub spec fn Machine.has_chain(self, a: Shaft, b: Shaft) -> Bool {
  any chain in @chains { chain.joins(a, b) }
}

// The seat at the near end of the chain between two shafts.
pub spec fn Machine.seat_toward(self, lever: Lever, near: Shaft, far: Shaft) -> Seat? {
  claim (result is not none) == @has_chain(near, far)
  claim every chain in @chains {
    if chain.joins(near, far) {
      result == (if chain.from.shaft == near { chain.from } else { chain.to }).seat(lever)
    }
  }

  chain = try @chains.first_where(chain => chain.joins(near, far))
  (if chain.from.shaft == near { chain.from } else { chain.to }).seat(lever)
}

pub fn shaft_name(shaft: Shaft) -> Text { "{Char(u8('A' + shaft))}" }

pub fn circuit_name(shafts: [Shaft]) -> Text { shafts.map(shaft => shaft_name(shaft)).join("–") }

// A shaft's seats are numbered from 1, as in "B2".
pub fn Machine.seat_name(self, seat: Seat) -> Text {
  "{shaft_name(@seats[seat])}{@place_on_shaft(seat) + 1}"
}

pub fn Machine.place_on_shaft(self, seat: Seat) -> Int {
  @seats[..seat].count(shaft => shaft == @seats[seat])
}

pub fn Machine.seats_on(self, shaft: Shaft) -> List<Seat> {
  List<Seat>.filled_by(@seats.size, seat => seat).filter(seat => @seats[seat] == shaft)
}

// The seat at the other end of this one's chain, if a chain is on it.
pub fn Machine.partner(self, seat: Seat, lever: Lever) -> Seat? {
  for chain in @chains {
    if chain.from.seat(lever) == seat { return chain.to.seat(lever) }
    if chain.to.seat(lever) == seat { return chain.from.seat(lever) }
  }

  none
}
