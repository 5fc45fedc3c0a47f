fn page(app: App) -> List<Text> {
  var frame = Frame.new((80, 12))
  draw(edit frame, app)
  frame.text().lines().map(line => "{line}")
}

fn dot_columns(line: Str) -> List<Int> {
  var columns = List<Int>()
  for column, char in line.char_list() {
    if char is '○' | '◐' | '●' { columns.push(column) }
  }

  columns
}

test "each cycle is a dot in the row for its duration, and there are no other dots" {
  app = App.new(3, 1)
  cycles = app.season.notebook.cycles(:abbot)
  lines = page(app)

  // Abbot's longest interval is 5h34, so a column is 8 minutes.
  for duration in 4..=12 {
    matching = cycles.filter(cycle => cycle.eruption.duration == duration)
    expected = Set.of(matching.map(cycle => 9 + cycle.interval / 8))
    expect lines[13 - duration].contains("{duration} min │")
    expect Set.of(dot_columns(lines[13 - duration])) == expected
  }
}

test "the latest eruption's row is marked, and heads the log" {
  app = App.new(3, 1)
  latest = app.season.notebook.eruptions(:abbot).last() else panic("it has erupted")
  lines = page(app)
  expect lines[13 - latest.duration].starts_with("▸")
  expect lines[1].ends_with("{clock.time_of_day(latest.start)}   {latest.duration} min     ?")
}

test "no row is marked while the eruption is still going" {
  app = App.new(1, 1)
  expect app.season.field.chamber(:abbot).is_erupting
  expect not page(app).any(line => line.starts_with("▸"))
}
