// Why a jammed chain is on a circuit that disagrees: chains that agree link any two shafts of a
// train, and the jammed one closes that path.
part of motion

proof fn starts_linked(motion: Motion, rig: Rig) {
  require every shaft in 0..motion.trains.size { motion.trains[shaft] == shaft }
  claim motion.is_all_linked(rig)

  prove every a in 0..motion.trains.size { motion.is_linked(rig, a, a) } by {
    prove motion.links(rig, Walk { shafts: [a] }.shafts, a, a)
  }
}

proof fn closes_circuit(motion: Motion, rig: Rig, chain: Chain) {
  spec from = chain.from.shaft
  spec to = chain.to.shaft

  require from != to, motion.is_linked(rig, from, to), rig.is_taut(from, to)
  require not rig.agrees(from, to, motion.turns)

  claim rig.disagrees_through(chain)

  prove every walk: Walk {
    if motion.links(rig, walk.shafts, from, to) { rig.disagrees_through(chain) }
  } by {
    spec circuit = Walk { shafts: walk.shafts + [from] }

    // The path can't be the jammed chain itself, and no other chain joins the same two shafts.
    prove walk.shafts.size > 2
    carries_speed(rig, walk.shafts, motion.turns)
    is_taut_throughout(rig, walk.shafts)
    prove rig.driving(circuit.shafts) == rig.driving(walk.shafts) * rig.teeth(to, from)
    prove rig.driven(circuit.shafts) == rig.driven(walk.shafts) * rig.teeth(from, to)
    proportion.balances_alike(
      motion.turns[to],
      motion.turns[from],
      rig.driving(walk.shafts),
      rig.driven(walk.shafts),
      rig.teeth(to, from),
      rig.teeth(from, to),
    )
    prove is_closed(circuit.shafts)
  }
}

// Whether `after` keeps each train together, with its shafts in the same proportions.
spec fn Motion.grows_into(self, after: Motion, rig: Rig) -> Bool {
  after.trains.size == @trains.size and every a in 0..@trains.size {
    every b in 0..@trains.size {
      if @trains[a] == @trains[b] {
        after.trains[a] == after.trains[b]
          and if rig.agrees(a, b, @turns) { rig.agrees(a, b, after.turns) }
      }
    }
  }
}

proof fn stays_linked(before: Motion, after: Motion, rig: Rig, a: Shaft, b: Shaft) {
  require before.grows_into(after, rig), before.is_linked(rig, a, b)
  claim after.is_linked(rig, a, b)

  prove every walk: Walk {
    if before.links(rig, walk.shafts, a, b) { after.links(rig, walk.shafts, a, b) }
  }
}

// The chain from `near` to `far` joins a path in one train to a path in another.
proof fn links_across(
  before: Motion,
  after: Motion,
  rig: Rig,
  a: Shaft,
  near: Shaft,
  far: Shaft,
  b: Shaft,
) {
  require before.grows_into(after, rig),
    before.is_linked(rig, a, near),
    before.is_linked(rig, far, b)
  require before.trains.get(near) != before.trains.get(far),
    after.trains.get(near) == after.trains.get(far)
  require rig.agrees(near, far, after.turns)
  claim after.is_linked(rig, a, b)

  prove every first: Walk {
    every second: Walk {
      if before.links(rig, first.shafts, a, near) and before.links(rig, second.shafts, far, b) {
        after.is_linked(rig, a, b)
      }
    }
  } by {
    spec whole = Walk { shafts: first.shafts + second.shafts }
    prove after.links(rig, first.shafts, a, near) and after.links(rig, second.shafts, far, b)
    prove rig.agrees_along(whole.shafts, after.turns)
  }
}

proof fn engaging_keeps_links(before: Motion, after: Motion, rig: Rig, drive: Drive) {
  spec from = drive.chain.from.shaft
  spec to = drive.chain.to.shaft

  require before.is_all_linked(rig), before.becomes(after, drive)
  require rig.teeth(from, to) == drive.from_teeth, rig.teeth(to, from) == drive.to_teeth, from != to

  claim after.is_all_linked(rig)
  claim every chain in after.jams { before.jams.has(chain) or rig.disagrees_through(chain) }

  prove before.grows_into(after, rig)
  if before.trains[from] == before.trains[to] and not drive.agrees(before.turns) {
    closes_circuit(before, rig, drive.chain)
  }

  prove every a in 0..after.trains.size {
    every b in 0..after.trains.size {
      if after.trains[a] == after.trains[b] { after.is_linked(rig, a, b) }
    }
  } by {
    if before.trains[a] == before.trains[b] {
      stays_linked(before, after, rig, a, b)
    } else if before.trains[a] == before.trains[from] {
      links_across(before, after, rig, a, from, to, b)
    } else {
      links_across(before, after, rig, a, to, from, b)
    }
  }
}

// What engaging a chain does.
spec fn Motion.becomes(self, after: Motion, drive: Drive) -> Bool {
  (from, to) = (drive.chain.from.shaft, drive.chain.to.shaft)
  if from >= @trains.size or to >= @trains.size or after.trains.size != @trains.size {
    return false
  }

  if @trains[from] == @trains[to] {
    return after.trains == @trains
      and after.turns == @turns
      and after.jams == @jams + if drive.agrees(@turns) { [] } else { [drive.chain] }
  }

  after.jams == @jams and drive.agrees(after.turns) and every shaft in 0..@trains.size {
    after.turns[shaft] == @turns[shaft] * @stretch(drive, shaft)
      and after.trains[shaft] == @trains[if @trains[shaft] == @trains[to] { from } else { shaft }]
  }
}
