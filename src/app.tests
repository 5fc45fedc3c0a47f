fn App.skip(edit self) {
  @pace = :skipping
  while @minute_length() is not none { @pass_minute() }
}

test "the draft can always be posted, however far back it's pushed" {
  var app = App.new(1, 1)
  app.move_draft(-10_000)
  app.resize_draft(1)
  app.pass_minute()
  app.post()
  expect app.season.stand(:abbot).window == Window { opens: app.season.now() + 20, width: :thirty }
}

test "the draft is resized around its middle, and stops at the narrowest" {
  var app = App.new(1, 1)
  app.draft = Window { opens: 4000, width: :twenty }
  for _ in 0..5 { app.resize_draft(-1) }
  expect app.draft == Window { opens: 4008, width: :five }
  app.resize_draft(2)
  expect app.draft == Window { opens: 4000, width: :twenty }
}

test "skipping stops at the geyser whose eruption has just ended" {
  var app = App.new(u32(each(0..5)), 1)
  app.skip()
  last = app.season.notebook.eruptions(app.selected).last() else panic("it has erupted")
  expect app.pace is :paused and last.start + last.duration == app.season.now()
}

test "an open window is defended, with a reason" {
  var app = App.new(1, 1)
  app.select(Spring.all.min_by(it => app.season.field.chamber(it).water) else panic("no springs"))
  app.move_draft(-10_000)
  app.post()
  for _ in 0..20 { app.pass_minute() }
  if each(true, false) { app.post() } else { app.withdraw() }
  expect app.news == News { text: "That window has opened, and can't be changed.", tone: :bad }
}

test "the clock stops when the season ends" {
  var app = App.new(1, 1)
  while not app.season.is_over() { app.skip() }
  app.toggle_pause()
  expect app.minute_length() is none and clock.day_and_time(app.season.now()) == "Day 2 08:00"
}

test "a spring is never compared with itself" (choices: List<Spring?>) {
  var app = App.new(1, 1)
  for choice in choices {
    if choice is some(spring) { app.select(spring) } else { app.compare_next() }
    expect app.compared != app.selected
  }
}
