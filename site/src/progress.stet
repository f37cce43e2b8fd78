// Which puzzles have been solved in this browser, and which was open last.
import json { Json }
import storage
import ./rules/model { Model, Number, Serial, last_number }

data Progress {
  solved: List<Serial> = [],
  last_opened: Serial = Serial { model: :whisk, number: 1 },
}

Progress is Json

live progress = storage.slot("teeth/progress", Progress {})

pub live last_opened = @progress.value.last_opened

pub fn note_opened(serial: Serial) {
  if @last_opened != serial { @progress.change(it => it.last_opened = serial) }
}

pub fn note_solved(serial: Serial) {
  @progress.change(it => if not it.solved.has(serial) { it.solved.push(serial) })
}

pub fn has_solved(serial: Serial) -> Bool { @progress.value.solved.has(serial) }

pub fn count_solved(model: Model) -> Int {
  @progress.value.solved.count(serial => serial.model == model)
}

pub fn first_unsolved(model: Model) -> Serial {
  for number in 1..last_number {
    if not has_solved(Serial { model, number }) { return Serial { model, number } }
  }

  Serial { model, number: last_number }
}
