// Compares the machine as it stands with the riddle, for the gauges and the status line.
import ./bench { Bench }
import ./clue { circuit_routes }
import ./fraction { Fraction }
import ./machine { Chain, Lever, Machine, Shaft }
import ./motion { Motion, run }
import ./riddle { Reading, Riddle }

// `gain` is what one trip round the circuit would multiply the speed by.
pub data Jam { lever: Lever, shafts: List<Shaft>, gain: Fraction }

pub type Finding = untested | agrees | differs(Fraction) | stuck

pub type Inspection { up: Motion, down: Motion, pub readonly jams: List<Jam> }

pub fn inspect(machine: Machine, bench: Bench) -> Inspection {
  jams = circuit_routes(machine).filter_map(route => {
    gain = try route.gearing.value(bench.fitted)
    if gain == Fraction(1) { none } else { Jam { lever: route.lever, shafts: route.shafts, gain } }
  })

  Inspection { up: run(machine, :up, bench.fitted), down: run(machine, :down, bench.fitted), jams }
}

pub fn Inspection.motion(self, lever: Lever) -> read Motion {
  if lever == :up { @up } else { @down }
}

pub fn Inspection.check(self, reading: Reading) -> Finding {
  motion = @motion(reading.lever)
  if motion.is_stuck(reading.shaft) { return :stuck }
  rpm = motion.speed(reading.shaft) else return :untested
  if rpm == reading.rpm { :agrees } else { :differs(rpm) }
}

pub fn Inspection.count_agreeing(self, riddle: Riddle) -> Int {
  riddle.readings.count(reading => @check(reading) == :agrees)
}

// Whether the chain is part of a circuit that's jammed.
pub fn Inspection.is_jammed(self, chain: Chain, lever: Lever) -> Bool {
  @motion(lever).jams.has(chain) or @jams.any(jam => jam.lever == lever and jam.passes(chain))
}

fn Jam.passes(self, chain: Chain) -> Bool {
  for at in 1..@shafts.size {
    span = (@shafts[at - 1], @shafts[at])
    if span == (chain.from.shaft, chain.to.shaft) or span == (chain.to.shaft, chain.from.shaft) {
      return true
    }
  }

  false
}
