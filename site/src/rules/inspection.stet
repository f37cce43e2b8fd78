// Compares the machine as it stands with the riddle, for the gauges and the status line.
import ./bench { Bench }
import ./clue { circuit_routes }
import ./fraction { Fraction }
import ./machine { Chain, Lever, Machine, Shaft, crank }
import ./motion { Motion, run, suits }
import ./riddle { Reading, Riddle, has_one_speed }

// `gain` is what one trip round the circuit would multiply the speed by.
pub data Jam { lever: Lever, shafts: List<Shaft>, gain: Fraction }

pub type Finding = untested | agrees | differs(Fraction) | stuck

pub type Inspection { up: Motion, down: Motion, pub readonly jams: List<Jam> }

pub fn inspect(machine: Machine, bench: Bench) -> Inspection {
  // If any speeds at all would suit the fitted chains, the gauges tell the truth about those.
  claim every reading: Reading {
    every turns: List<Int> {
      if suits(turns, machine, reading.lever, bench.fitted)
          and result.check(reading) returns finding {
        finding.is_true_of(reading, turns)
      }
    }
  }

  jams = circuit_routes(machine).filter_map(route => {
    gain = try route.gearing.value(bench.fitted)
    if gain == Fraction(1) { none } else { Jam { lever: route.lever, shafts: route.shafts, gain } }
  })

  Inspection { up: run(machine, :up, bench.fitted), down: run(machine, :down, bench.fitted), jams }
}

pub fn Inspection.motion(self, lever: Lever) -> read Motion {
  if lever == :up { @up } else { @down }
}

pub fn Inspection.check(self, reading: Reading) -> Finding {
  spec own = @motion(reading.lever)
  claim (result == :stuck) == own.is_stuck(reading.shaft)
  claim (result == :untested)
    == (result != :stuck and own.trains[reading.shaft] != own.trains[crank])
  claim every turns: List<Int> {
    if own.jams.is_empty() and own.is_in_step_with(turns) { result.is_true_of(reading, turns) }
  }

  motion = @motion(reading.lever)
  if motion.is_stuck(reading.shaft) { return :stuck }
  rpm = motion.speed(reading.shaft) else return :untested
  prove every turns: List<Int> {
    if motion.is_in_step_with(turns) {
      Reading { ..reading, rpm }.is_given_by(turns)
        and reading.is_given_by(turns) == (rpm == reading.rpm)
    }
  } by {
    prove Reading { ..reading, rpm }.is_given_by(turns)
    has_one_speed(reading, rpm, turns)
  }

  if rpm == reading.rpm { :agrees } else { :differs(rpm) }
}

pub fn Inspection.count_agreeing(self, riddle: Riddle) -> Int {
  riddle.readings.count(reading => @check(reading) == :agrees)
}

// Whether the chain is part of a circuit that's jammed.
pub fn Inspection.is_jammed(self, chain: Chain, lever: Lever) -> Bool {
  @motion(lever).jams.has(chain) or @jams.any(jam => jam.lever == lever and jam.passes(chain))
}

fn Jam.passes(self, chain: Chain) -> Bool {
  for at in 1..@shafts.size {
    span = (@shafts[at - 1], @shafts[at])
    if span == (chain.from.shaft, chain.to.shaft) or span == (chain.to.shaft, chain.from.shaft) {
      return true
    }
  }

  false
}

// Whether a gauge that shows this finding is right about shafts that make these turns.
spec fn Finding.is_true_of(self, reading: Reading, turns: [Int]) -> Bool {
  match self {
    :untested => true
    :agrees => reading.is_given_by(turns)
    :differs(rpm) =>
      Reading { ..reading, rpm }.is_given_by(turns) and not reading.is_given_by(turns)
    :stuck => false
  }
}
