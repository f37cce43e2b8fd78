import ./model { Model }

test "true notes never rule a count out, and all of them together rule out every other" {
  catalog = each(Model.all).catalog()
  for count in catalog {
    var notes = Notes()
    powers = notable_powers(catalog)

    // The strongest mark each way goes last, since it takes the place of the others.
    for power in powers.filter(power => count % power.value() == 0) {
      notes.toggle_mark(Mark { power, divides: true })
      expect notes.allow(count)
    }

    for power in powers.reversed().filter(power => count % power.value() != 0) {
      notes.toggle_mark(Mark { power, divides: false })
      expect notes.allow(count)
    }

    expect catalog.filter(other => notes.allow(other)) == [count]
  }
}

test "a cross rules out its own count, until it's pressed again" {
  var notes = Notes()
  for count in [8, 9, 8] { notes.toggle_cross(count) }
  expect [6, 8, 9].filter(count => notes.allow(count)) == [6, 8]
  notes.toggle_cross(9)
  expect notes.is_empty()
}

test "all the crosses are cleared if there's even one, and otherwise every count gets one" {
  var notes = Notes()
  notes.toggle_cross(8)
  notes.toggle_all_crosses([6, 8, 9])
  expect notes.is_empty()
  notes.toggle_all_crosses([6, 8, 9])
  expect notes.crosses == [6, 8, 9]
}
