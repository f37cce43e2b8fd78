// Works out how a machine turns with the sprockets that have been fitted so far.
import ./circuit { Rig, Walk, carries_speed, goes_along, is_closed, is_taut_throughout }
import ./fraction { Fraction }
import ./machine { Chain, Lever, Machine, Shaft, Teeth, crank, crank_rpm }
import ./proportion

part motion_proofs

// Shafts that are joined by chains with a sprocket at both ends make up a train, which is named by
// one of its shafts. `turns` says how many turns each shaft of a train makes in the same time.
// `jams` has each chain that closes a circuit whose speeds disagree.
pub type Motion {
  pub readonly trains: List<Shaft>,
  pub readonly turns: List<Int>,
  pub readonly jams: List<Chain>,
}
  claim @trains.size == @turns.size and @turns.size > 0
  claim every count in @turns { count > 0 }

// A chain that has a sprocket at both ends.
pub data Drive { chain: Chain, from_teeth: Teeth, to_teeth: Teeth }

pub fn drive(chain: Chain, lever: Lever, fitted: [Teeth?]) -> Drive? {
  claim every near: Teeth {
    every far: Teeth {
      (result == Drive { chain, from_teeth: near, to_teeth: far })
        == (fitted.get(chain.from.seat(lever)) == some(some(near))
          and fitted.get(chain.to.seat(lever)) == some(some(far)))
    }
  }

  from_teeth = try try fitted.get(chain.from.seat(lever))
  to_teeth = try try fitted.get(chain.to.seat(lever))
  Drive { chain, from_teeth, to_teeth }
}

pub fn run(machine: Machine, lever: Lever, fitted: [Teeth?]) -> Motion {
  spec rig = Rig { machine, lever, fitted }
  claim result.turns.size == machine.shafts.size

  // Every chain that has both its sprockets agrees on its speeds, or is listed as jammed.
  claim every chain in machine.chains {
    if drive(chain, lever, fitted) is some(taut) { result.accounts_for(taut) }
  }

  // A chain that's listed is on a closed circuit that disagrees.
  claim every chain in result.jams { rig.disagrees_through(chain) }

  // A jam stops its own shafts, and every shaft that's chained to one that has stopped.
  claim every chain in result.jams { result.is_stuck(chain.from.shaft) }
  claim every chain in machine.chains {
    if drive(chain, lever, fitted) is not none {
      result.is_stuck(chain.from.shaft) == result.is_stuck(chain.to.shaft)
    }
  }

  // Two shafts are in one train only if chains lead from one to the other.
  claim result.is_all_linked(rig)

  // If any speeds at all would suit those chains, there's no jam, and these are those speeds.
  claim every turns: List<Int> {
    if suits(turns, machine, lever, fitted) {
      result.jams.is_empty() and result.is_in_step_with(turns)
    }
  }

  size = machine.shafts.size
  var motion = Motion {
    trains: List.filled_by(size, shaft => shaft),
    turns: List.filled(size, 1),
    jams: [],
  }

  proof starts_linked(motion, rig)
  for chain in machine.chains {
    invariant motion.is_all_linked(rig) and every jam in motion.jams { rig.disagrees_through(jam) }

    // Each chain only forces what any true speeds must already obey, so it can't jam those.
    invariant every turns: List<Int> {
      if suits(turns, machine, lever, fitted) {
        motion.jams.is_empty() and motion.is_in_step_with(turns)
      }
    }

    taut = drive(chain, lever, fitted) else continue
    spec before = motion
    motion.engage(taut)
    proof engaging_keeps_links(before, motion, rig, taut)
  }

  motion
}

fn Motion.engage(edit self, drive: Drive) {
  proved require drive.chain.from.shaft < @turns.size and drive.chain.to.shaft < @turns.size
  claim @turns.size == old @turns.size and @accounts_for(drive)
  claim (old self).becomes(self, drive)
  claim every earlier: Drive {
    if (old self).accounts_for(earlier) { @accounts_for(earlier) }
  }

  claim every turns: List<Int> {
    if (old self).is_in_step_with(turns) and drive.agrees(turns) {
      @is_in_step_with(turns) and @jams == old @jams
    }
  }

  (from, to) = (drive.chain.from.shaft, drive.chain.to.shaft)
  (from_train, to_train) = (@trains[from], @trains[to])
  from_links = @turns[from] * drive.from_teeth
  to_links = @turns[to] * drive.to_teeth
  if from_train == to_train {
    if from_links != to_links { @jams.push(drive.chain) }
    return
  }

  // Each train runs for longer, until both have moved the chain by the same number of links.
  stretched = List.filled_by(@turns.size, shaft => @turns[shaft] * @stretch(drive, shaft))
  @trains = @trains.map(train => if train == to_train { from_train } else { train })
  @turns = stretched
  prove every turns: List<Int> {
    if (old self).is_in_step_with(turns) and drive.agrees(turns) { @is_in_step_with(turns) }
  } by {
    joining_keeps_step(old self, self, drive, turns)
  }
}

// What a shaft's turns are multiplied by when this chain joins two trains.
fn Motion.stretch(self, drive: Drive, shaft: Shaft) -> Int {
  (from, to) = (drive.chain.from.shaft, drive.chain.to.shaft)
  if @trains[shaft] == @trains[from] { return @turns[to] * drive.to_teeth }
  if @trains[shaft] == @trains[to] { @turns[from] * drive.from_teeth } else { 1 }
}

// A shaft's speed in turns a minute. It has none if the crank doesn't reach it, or is jammed.
pub fn Motion.speed(self, shaft: Shaft) -> Fraction? {
  require shaft < @turns.size
  claim if result is some(rpm) {
    rpm.top * @turns[crank] == crank_rpm * @turns[shaft] * rpm.bottom
  }

  claim (result is not none) == (@trains[shaft] == @trains[crank] and not @is_stuck(shaft))

  if @trains[shaft] != @trains[crank] or @is_stuck(shaft) { return none }
  Fraction(crank_rpm * @turns[shaft], @turns[crank])
}

// A jam stops the whole of its train.
pub fn Motion.is_stuck(self, shaft: Shaft) -> Bool {
  claim result == any chain in @jams { @trains.get(chain.from.shaft) == @trains.get(shaft) }

  @jams.any(chain => @trains.get(chain.from.shaft) == @trains.get(shaft))
}

pub spec fn Drive.agrees(self, turns: [Int]) -> Bool {
  (from, to) = (@chain.from.shaft, @chain.to.shaft)
  from < turns.size and to < turns.size and turns[from] * @from_teeth == turns[to] * @to_teeth
}

pub spec fn Motion.accounts_for(self, drive: Drive) -> Bool {
  (from, to) = (drive.chain.from.shaft, drive.chain.to.shaft)
  from < @trains.size
    and to < @trains.size
    and @trains[from] == @trains[to]
    and (drive.agrees(@turns) or @jams.has(drive.chain))
}

// Whether these turns agree with every chain that has both its sprockets.
pub spec fn suits(turns: [Int], machine: Machine, lever: Lever, fitted: [Teeth?]) -> Bool {
  turns.size == machine.shafts.size
    and (every count in turns { count > 0 })
    and every chain in machine.chains {
      if drive(chain, lever, fitted) is some(taut) { taut.agrees(turns) }
    }
}

// Whether the shafts of each train turn in the same proportions as in `turns`.
pub spec fn Motion.is_in_step_with(self, turns: [Int]) -> Bool {
  turns.size == @turns.size and (every count in turns { count > 0 }) and every a in 0..turns.size {
    every b in 0..turns.size {
      if @trains[a] == @trains[b] { @turns[a] * turns[b] == @turns[b] * turns[a] }
    }
  }
}

// Whether these shafts lead from `a` to `b` within one train, along chains that agree.
pub spec fn Motion.links(self, rig: Rig, shafts: [Shaft], a: Shaft, b: Shaft) -> Bool {
  shafts.size > 0
    and shafts[0] == a
    and shafts[shafts.size - 1] == b
    and (every shaft in shafts { shaft < @trains.size })
    and (every shaft in shafts { @trains[shaft] == @trains[a] })
    and (every later in 0..shafts.size {
      every earlier in 0..later { shafts[earlier] != shafts[later] }
    })
    and rig.agrees_along(shafts, @turns)
}

pub spec fn Motion.is_linked(self, rig: Rig, a: Shaft, b: Shaft) -> Bool {
  any walk: Walk { @links(rig, walk.shafts, a, b) }
}

pub spec fn Motion.is_all_linked(self, rig: Rig) -> Bool {
  every a in 0..@trains.size {
    every b in 0..@trains.size {
      if @trains[a] == @trains[b] { @is_linked(rig, a, b) }
    }
  }
}

// No circuit disagrees if any speeds at all would suit the chains.
pub proof fn suited_circuits_agree(
  machine: Machine,
  lever: Lever,
  fitted: [Teeth?],
  shafts: [Shaft],
  turns: [Int],
) {
  spec rig = Rig { machine, lever, fitted }

  require fitted.size <= Size.max_items(), suits(turns, machine, lever, fitted)

  claim not rig.disagrees(shafts)

  if rig.disagrees(shafts) {
    is_taut_throughout(rig, shafts)
    prove every chain in machine.chains {
      if rig.is_taut(chain.from.shaft, chain.to.shaft) {
        rig.agrees(chain.from.shaft, chain.to.shaft, turns)
      }
    }

    prove rig.agrees_along(shafts, turns)
    carries_speed(rig, shafts, turns)
  }
}

// Joining two trains by a chain that agrees with `turns` leaves them in step with it.
proof fn joining_keeps_step(before: Motion, after: Motion, drive: Drive, turns: [Int]) {
  spec from = drive.chain.from.shaft
  spec to = drive.chain.to.shaft

  require before.is_in_step_with(turns), drive.agrees(turns), after.turns.size == turns.size
  require before.trains[from] != before.trains[to]
  require every shaft in 0..turns.size {
    after.turns[shaft] == before.turns[shaft] * before.stretch(drive, shaft)
      and after.trains[shaft]
        == before.trains[if before.trains[shaft] == before.trains[to] { from } else { shaft }]
  }

  claim after.is_in_step_with(turns)

  prove every a in 0..turns.size {
    every b in 0..turns.size {
      if after.trains[a] == after.trains[b] {
        after.turns[a] * turns[b] == after.turns[b] * turns[a]
      }
    }
  } by {
    stays_in_step(before, drive, turns, a, b, after.turns[a], after.turns[b])
  }
}

// The same for one pair of shafts, which were in one train before or on either side of the chain.
proof fn stays_in_step(
  motion: Motion,
  drive: Drive,
  turns: [Int],
  a: Shaft,
  b: Shaft,
  new_a: Int,
  new_b: Int,
) {
  spec from = drive.chain.from.shaft
  spec to = drive.chain.to.shaft
  spec (trains, own) = (motion.trains, motion.turns)

  require motion.is_in_step_with(turns), drive.agrees(turns), a < turns.size, b < turns.size
  require trains[from] != trains[to]
  require new_a == own[a] * motion.stretch(drive, a), new_b == own[b] * motion.stretch(drive, b)
  require trains[a] == trains[b]
    or (trains[a] == trains[from] and trains[b] == trains[to])
    or (trains[b] == trains[from] and trains[a] == trains[to])

  claim new_a * turns[b] == new_b * turns[a]
}
