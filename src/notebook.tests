import ./chamber { Chamber }

// Returns the notebook after this many minutes, and the field at each of them from the first on.
fn observe(seed: u32, minutes: Size) -> (Notebook, List<Field>) {
  var field = Field.new(seed), notebook = Notebook.new(), history = List<Field>()
  for _ in 0..minutes {
    field = field.next()
    notebook.record(field)
    history.push(field)
  }

  (notebook, history)
}

test "the log has every minute of every eruption, and no other" (seed: u32) {
  (notebook, history) = observe(seed, 600)
  for spring in Spring.all {
    log = notebook.eruptions(spring)
    for field in history {
      expected = if field.chamber(spring).is_erupting { 1 } else { 0 }
      expect log.count(eruption => eruption.covers(field.now)) == expected
    }

    expect notebook.cycles(spring).all(cycle => 4 <= cycle.eruption.duration <= 12)
  }
}

test "the traces have the last six hours" {
  (notebook, history) = observe(7, 400)
  for minutes_ago in 0..360 {
    Chamber { water, heat, .. } = history[399 - minutes_ago].chamber(:dervish)
    expect notebook.reading(:dervish, minutes_ago) == Reading { water, heat }
  }

  expect notebook.reading(:dervish, 360) is none
}

test "an interval runs from one start to the next" {
  var notebook = Notebook.new()
  expect notebook.cycles(:abbot).is_empty()
  notebook.logs[0] = [10, 70, 170].map(start => Eruption { start, duration: 5 })
  expect notebook.cycles(:abbot).map(cycle => cycle.interval) == [60, 100]
  expect notebook.count_between(:abbot, 10, 170) == 2
  expect notebook.count_between(:abbot, 11, 171) == 2
  expect notebook.count_between(:abbot, 11, 170) == 1
}

test "the evidence shows that long eruptions delay the next" {
  (notebook, _) = observe(u32(each(0..10)), 5 * 24 * 60)
  for spring in Spring.all {
    cycles = notebook.cycles(spring)
    short = cycles.filter(cycle => cycle.eruption.duration <= 5).map(cycle => cycle.interval)
    long = cycles.filter(cycle => cycle.eruption.duration >= 9).map(cycle => cycle.interval)
    expect long.sum() / long.size > short.sum() / short.size + 30
  }
}
