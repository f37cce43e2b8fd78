// Compares the machine as it stands with the riddle, for the gauges and the status line.
import ./bench { Bench }
import ./circuit { Rig, Walk, disagrees_in_order, goes_along, has_same_chains, put_in_order }
import ./clue { circuit_routes, has_route, is_sought }
import ./fraction { Fraction }
import ./machine { Chain, Lever, Machine, Shaft, Teeth, crank }
import ./motion { Motion, drive, run, suited_circuits_agree, suits }
import ./riddle { Reading, Riddle, has_one_speed }
import ./route { Route, multiplies_out }

// `gain` is what one trip round the circuit would multiply the speed by.
pub data Jam { lever: Lever, shafts: List<Shaft>, gain: Fraction }

pub type Finding = untested | agrees | differs(Fraction) | stuck

pub type Inspection { up: Motion, down: Motion, pub readonly jams: List<Jam> }

pub fn inspect(machine: Machine, bench: Bench) -> Inspection {
  // Every closed circuit that disagrees is named, and all its chains are red.
  claim every lever: Lever {
    every walk: Walk {
      if Rig { machine, lever, fitted: bench.fitted }.disagrees(walk.shafts) {
        names(result.jams, lever, walk.shafts) and every chain in machine.chains {
          if goes_along(walk.shafts, chain) { result.is_jammed(chain, lever) }
        }
      }
    }
  }

  // No other chain is red, and a machine never stops without a circuit being named.
  claim every lever: Lever {
    every chain in machine.chains {
      if result.is_jammed(chain, lever) {
        Rig { machine, lever, fitted: bench.fitted }.disagrees_through(chain)
      }
    }
  }

  claim every lever: Lever {
    result.motion(lever).jams.is_empty() == every jam in result.jams { jam.lever != lever }
  }

  // A chain that has both its sprockets agrees on its speeds, or is red.
  claim every lever: Lever {
    every chain in machine.chains {
      if drive(chain, lever, bench.fitted) is some(taut) {
        taut.agrees(result.motion(lever).turns) or result.is_jammed(chain, lever)
      }
    }
  }

  // Each circuit that's named does disagree, and by just the gain that's given.
  claim every jam in result.jams { jam.is_true_of(machine, bench.fitted) }

  // If any speeds at all would suit the fitted chains, nothing is named or red, and the gauges tell
  // the truth about those speeds.
  claim every lever: Lever {
    every turns: List<Int> {
      if suits(turns, machine, lever, bench.fitted) {
        (every jam in result.jams { jam.lever != lever })
          and every chain in machine.chains { not result.is_jammed(chain, lever) }
      }
    }
  }

  claim every reading: Reading {
    every turns: List<Int> {
      if reading.shaft < turns.size
          and suits(turns, machine, reading.lever, bench.fitted)
          and result.check(reading) returns finding {
        finding.is_true_of(reading, turns)
      }
    }
  }

  jams = find_jams(machine, bench.fitted)
  Inspection { up: run(machine, :up, bench.fitted), down: run(machine, :down, bench.fitted), jams }
}

fn find_jams(machine: Machine, fitted: [Teeth?]) -> List<Jam> {
  claim every jam in result { jam.is_true_of(machine, fitted) }
  claim every jam in result {
    every turns: List<Int> { not suits(turns, machine, jam.lever, fitted) }
  }

  claim every lever: Lever {
    every walk: Walk {
      if Rig { machine, lever, fitted }.disagrees(walk.shafts) { names(result, lever, walk.shafts) }
    }
  }

  routes = circuit_routes(machine)
  var jams = List<Jam>()
  for at, route in routes {
    invariant every done in routes[..at] {
      if Rig { machine, lever: done.lever, fitted }.disagrees(done.shafts) {
        any jam in jams { jam.lever == done.lever and jam.shafts == done.shafts }
      }
    }

    if jam_on(route, machine, fitted) is some(jam) { jams.push(jam) }
  }

  prove every lever: Lever {
    every walk: Walk {
      if Rig { machine, lever, fitted }.disagrees(walk.shafts) { names(jams, lever, walk.shafts) }
    }
  } by {
    disagrees_in_order(Rig { machine, lever, fitted }, walk.shafts)
    spec ordered = Walk { shafts: put_in_order(walk.shafts) }
    prove has_route(routes, lever, ordered.shafts)
  }

  jams
}

fn jam_on(route: Route, machine: Machine, fitted: [Teeth?]) -> Jam? {
  spec rig = Rig { machine, lever: route.lever, fitted }
  proved require route.is_circuit() and route.follows(machine)
  claim (result is not none) == rig.disagrees(route.shafts)
  claim if result is some(jam) {
    jam.lever == route.lever and jam.shafts == route.shafts and jam.is_true_of(machine, fitted)
  }

  claim every turns: List<Int> {
    if suits(turns, machine, route.lever, fitted) { result is none }
  } by {
    suited_circuits_agree(machine, route.lever, fitted, route.shafts, turns)
  }

  proof multiplies_out(route.gearing.over, route.gearing.under, route.shafts, rig)
  gain = try route.gearing.value(fitted)
  if gain == Fraction(1) { none } else { Jam { lever: route.lever, shafts: route.shafts, gain } }
}

pub fn Inspection.motion(self, lever: Lever) -> read Motion {
  if lever == :up { @up } else { @down }
}

pub fn Inspection.check(self, reading: Reading) -> Finding {
  spec own = @motion(reading.lever)
  claim (result == :stuck) == own.is_stuck(reading.shaft)
  claim (result == :untested)
    == (result != :stuck and own.trains[reading.shaft] != own.trains[crank])
  claim every turns: List<Int> {
    if own.jams.is_empty() and own.is_in_step_with(turns) { result.is_true_of(reading, turns) }
  }

  motion = @motion(reading.lever)
  if motion.is_stuck(reading.shaft) { return :stuck }
  rpm = motion.speed(reading.shaft) else return :untested
  prove every turns: List<Int> {
    if motion.is_in_step_with(turns) {
      Reading { ..reading, rpm }.is_given_by(turns)
        and reading.is_given_by(turns) == (rpm == reading.rpm)
    }
  } by {
    has_one_speed(reading, rpm, turns)
  }

  if rpm == reading.rpm { :agrees } else { :differs(rpm) }
}

pub fn Inspection.count_agreeing(self, riddle: Riddle) -> Int {
  riddle.readings.count(reading => @check(reading) == :agrees)
}

// Whether the chain is part of a circuit that's jammed.
pub fn Inspection.is_jammed(self, chain: Chain, lever: Lever) -> Bool {
  claim result
    == (@motion(lever).jams.has(chain)
      or any jam in @jams { jam.lever == lever and goes_along(jam.shafts, chain) })

  @motion(lever).jams.has(chain) or @jams.any(jam => jam.lever == lever and jam.passes(chain))
}

fn Jam.passes(self, chain: Chain) -> Bool {
  claim result == goes_along(@shafts, chain)

  for at in 1..@shafts.size {
    span = (@shafts[at - 1], @shafts[at])
    if span == (chain.from.shaft, chain.to.shaft) or span == (chain.to.shaft, chain.from.shaft) {
      return true
    }
  }

  false
}

// Whether a gauge that shows this finding is right about shafts that make these turns.
spec fn Finding.is_true_of(self, reading: Reading, turns: [Int]) -> Bool {
  match self {
    :untested => true
    :agrees => reading.is_given_by(turns)
    :differs(rpm) =>
      Reading { ..reading, rpm }.is_given_by(turns) and not reading.is_given_by(turns)
    :stuck => false
  }
}

spec fn Jam.is_true_of(self, machine: Machine, fitted: [Teeth?]) -> Bool {
  rig = Rig { machine, lever: @lever, fitted }
  rig.disagrees(@shafts) and @gain.top * rig.driven(@shafts) == rig.driving(@shafts) * @gain.bottom
}

// Whether one of the jams is this circuit, from whichever shaft and whichever way round.
spec fn names(jams: [Jam], lever: Lever, shafts: [Shaft]) -> Bool {
  any jam in jams { jam.lever == lever and has_same_chains(jam.shafts, shafts) }
}
