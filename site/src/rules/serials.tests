// Saved games and shared links name a puzzle by its serial, so a serial must never come to name
// another puzzle. fingerprints.txt records every one of them. If a test here fails, the setter has
// drifted: mend that, and leave the record alone.
import codec
import sha256
import ./machine { End, Machine, shaft_name }
import ./model { Model, Serial, last_number }
import ./setter { set_puzzle }

// It has a line for each hundred puzzles, such as "loom 101-200 0123456789ab".
const recorded: Str = embed "fingerprints.txt"

// All that a player or a save can tell about a puzzle, in words that don't depend on its types.
fn written(serial: Serial) -> List<Text> {
  puzzle = set_puzzle(serial)
  machine = puzzle.riddle.machine
  places = machine.shafts.map(place => "{place.column},{place.row}")
  chains = machine.chains.map(chain => "{ends(machine, chain.from)}-{ends(machine, chain.to)}")
  readings = puzzle.riddle.readings.map(reading => {
    "{shaft_name(reading.shaft)}:{reading.lever.name}:{reading.rpm.text()}"
  })

  stock = puzzle.riddle.stock.map(count => "{count}")
  answer = List.filled_by(stock.size, seat => "{machine.seat_name(seat)}={puzzle.answer[seat]}")
  [places, chains, readings, stock, answer].map(words => words.join(" "))
}

fn ends(machine: Machine, end: End) -> Text {
  (up, down) = (machine.seat_name(end.up), machine.seat_name(end.down))
  if end.hops() { "{up}/{down}" } else { up }
}

// The first hundred is 0.
fn fingerprint(model: Model, hundred: Int) -> Text {
  (first, last) = (100 * hundred + 1, min(100 * hundred + 100, last_number))
  var hash = sha256.Sha256()
  for number in first..=last {
    hash.add("{written(Serial { model, number }).join("\n")}\n\n")
  }

  "{model.name} {first}-{last} {codec.hex(hash.digest()[..6])}"
}

// slow/every_serial.sh calls this for all of them.
fn expect_as_recorded(model: Model, hundred: Int) {
  lines = recorded.lines().filter(line => line.starts_with("{model.name} "))
  expect fingerprint(model, hundred) == lines[hundred]
}

test "a serial gives the machine, the readings, the stock and the answer that it always has" {
  expect written(Serial { model: :loom, number: 17 }) == [
    "0,0 1,0 2,0 0,1 1,1 2,1",
    "A2/A1-B1 A3-D1 B2/B3-E1 C2/C1-F1 D3/D2-E2 E3-F2",
    "B:up:24 B:down:72/7 C:up:135/11 D:down:32/5 E:up:12 F:up:27/2",
    "7 8 9 10 12 14 15 16 18 20 22 24 25 27 28 30",
    "A1=12 A2=28 A3=8 B1=14 B2=9 B3=7 C1=25 C2=22 D1=15 D2=10 D3=30 E1=18 E2=16 E3=27 F1=20 F2=24",
  ]
}

test "the first and last 500 Whisks and Lathes are as recorded" {
  set_time_limit(120s)
  expect_as_recorded(each(Model.whisk, Model.lathe), each(0, 1, 2, 3, 4, 95, 96, 97, 98, 99))
}

test "the first 400 Looms and the last 99 are as recorded" {
  set_time_limit(120s)
  expect_as_recorded(:loom, each(0, 1, 2, 3, 99))
}

test "the first 100 Orreries and the last 99 are as recorded" {
  set_time_limit(240s)
  expect_as_recorded(:orrery, each(0, 99))
}
