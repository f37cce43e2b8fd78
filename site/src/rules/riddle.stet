// All that the player is told, and what it means for an arrangement of the stock to fit it.
import ./fraction { Fraction, is_written_one_way }
import ./machine { Lever, Machine, Shaft, Teeth, crank, crank_rpm }

pub data Reading { shaft: Shaft, lever: Lever, rpm: Fraction }

pub const crank_reading = Reading { shaft: crank, lever: :up, rpm: Fraction(crank_rpm) }

// The stock has a different count for each of the machine's seats, with the smallest first.
pub data Riddle { machine: Machine, stock: List<Teeth>, readings: List<Reading> }

pub fn Riddle.reading(self, shaft: Shaft, lever: Lever) -> Reading? {
  @readings.first_where(reading => reading.shaft == shaft and reading.lever == lever)
}

// A tooth count for each seat, and how many turns each shaft makes with the lever up and down.
pub data Trial { teeth: List<Teeth>, up: List<Int>, down: List<Int> }

pub spec fn Trial.turns(self, lever: Lever) -> [Int] {
  if lever == :up { @up } else { @down }
}

// The definition that the setter's proof is about. The trial uses each sprocket in the stock once,
// turns without a jam in both positions of the lever, and gives every reading.
pub spec fn Trial.fits(self, riddle: Riddle) -> Bool {
  is_permutation(@teeth, riddle.stock)
    and riddle.machine.can_turn(:up, @teeth, @up)
    and riddle.machine.can_turn(:down, @teeth, @down)
    and every reading in riddle.readings { reading.is_given_by(@turns(reading.lever)) }
}

pub spec fn Reading.is_given_by(self, turns: [Int]) -> Bool {
  @shaft < turns.size and @rpm.top * turns[crank] == crank_rpm * turns[@shaft] * @rpm.bottom
}

pub proof fn has_one_speed(reading: Reading, rpm: Fraction, turns: [Int]) {
  require Reading { ..reading, rpm }.is_given_by(turns), turns[crank] > 0
  claim reading.is_given_by(turns) == (rpm == reading.rpm)

  is_written_one_way(rpm, reading.rpm)
}
