import ./clue { circuit_routes }

fn first_frame(model: Model, seed: u16) -> Machine {
  var rng = random.new(seed)
  loop {
    if draw_frame(model, edit rng) is some(machine) { return machine }
  }
}

test "a frame joins neighbors, and puts every seat on just one chain" (model: Model, seed: u16) {
  machine = first_frame(model, seed)
  expect machine.shafts.size == model.shafts
  expect circuit_routes(machine).is_empty() == (model.circuits == 0)
  for chain in machine.chains {
    (a, b) = (machine.shafts[chain.from.shaft], machine.shafts[chain.to.shaft])
    expect (b.column - a.column, b.row - a.row) is (1, 0) | (0, 1)
  }

  for seat in 0..machine.seats.size {
    expect machine.chains.count(
      chain => [chain.from.up, chain.from.down, chain.to.up, chain.to.down].has(seat)
    ) == 1
  }
}
