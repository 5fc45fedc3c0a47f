import ./chamber { Chamber }
import ./history { History }

// Returns a notebook that has recorded every minute of this history but minute 0.
fn notebook_of(history: History) -> Notebook {
  var notebook = Notebook.new()
  for field in history.fields[1..] { notebook.record(field) }
  notebook
}

test "the log has every minute of every eruption, and no other" (seed: u32) {
  history = History.new(seed, 600)
  notebook = notebook_of(history)
  for spring in Spring.all {
    log = notebook.eruptions(spring)
    for field in history.fields {
      expected = if field.chamber(spring).is_erupting { 1 } else { 0 }
      expect log.count(eruption => eruption.covers(field.now)) == expected
    }

    expect notebook.cycles(spring).all(cycle => 4 <= cycle.eruption.duration <= 12)
  }
}

test "the traces have the last six hours" {
  history = History.new(7, 400)
  notebook = notebook_of(history)
  for minutes_ago in 0..360 {
    Chamber { water, heat, .. } = history.fields[400 - minutes_ago].chamber(:dervish)
    expect notebook.reading(:dervish, minutes_ago) == Reading { water, heat }
  }

  expect notebook.reading(:dervish, 360) is none
}

test "an interval runs from one start to the next" {
  var notebook = Notebook.new()
  expect notebook.cycles(:abbot).is_empty()
  notebook.logs[0] = [10, 70, 170].map(start => Eruption { start, duration: 5 })
  expect notebook.cycles(:abbot).map(cycle => cycle.interval) == [60, 100]
  expect notebook.count_between(:abbot, 10, 170) == 2
  expect notebook.count_between(:abbot, 11, 171) == 2
  expect notebook.count_between(:abbot, 11, 170) == 1
}

test "the evidence shows that long eruptions delay the next" {
  notebook = notebook_of(History.new(u32(each(0..10)), 5 * 24 * 60))
  for spring in Spring.all {
    cycles = notebook.cycles(spring)
    short = cycles.filter(cycle => cycle.eruption.duration <= 5).map(cycle => cycle.interval)
    long = cycles.filter(cycle => cycle.eruption.duration >= 9).map(cycle => cycle.interval)
    expect long.sum() / long.size > short.sum() / short.size + 30
  }
}
