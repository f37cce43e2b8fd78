import ./model { Model }

test "true notes never rule a count out, and all of them together rule out every other" {
  catalog = each(Model.all).catalog()
  for count in catalog {
    var notes = Notes()
    powers = notable_powers(catalog)

    // The strongest mark each way goes last, since it takes the place of the others.
    for power in powers.filter(power => count % power.value() == 0) {
      notes.toggle(Mark { power, divides: true })
      expect notes.allow(count)
    }

    for power in powers.reversed().filter(power => count % power.value() != 0) {
      notes.toggle(Mark { power, divides: false })
      expect notes.allow(count)
    }

    expect catalog.filter(other => notes.allow(other)) == [count]
  }
}
