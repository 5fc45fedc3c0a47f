import ./game { Game }
import ./game_time { Clocked }
import ./history as helpers { History, next_start }
import ./plain_forecast { plain_forecasts }

test "the draft can always be posted, however far back it's pushed" {
  var app = App.new(1, 1)
  app.move_draft(-10_000)
  app.resize_draft(1)
  app.pass_minute()
  app.post()
  expect app.season.stand(:abbot).window == Window { opens: app.season.now() + 20, width: :thirty }
}

test "the draft is resized around its middle, and stops at the narrowest" {
  var app = App.new(1, 1)
  app.draft = Window { opens: 4000, width: :twenty }
  for _ in 0..5 { app.resize_draft(-1) }
  expect app.draft == Window { opens: 4008, width: :five }
  app.resize_draft(2)
  expect app.draft == Window { opens: 4000, width: :twenty }
}

test "an open window is defended, with a reason" {
  var app = App.new(1, 1)
  app.select(Spring.all.min_by(it => app.season.field.chamber(it).water) else panic("no springs"))
  app.move_draft(-10_000)
  app.post()
  app.run_for(20)
  if each(true, false) { app.post() } else { app.withdraw() }
  expect app.news == News { text: "That window has opened, and can't be changed.", tone: :bad }
}

test "the clock stops when the season ends" {
  var game = Game.with_seed(1, days: 1)
  while not game.app.season.is_over() { game.press_n() }
  game.app.toggle_pause()
  expect game.app.minute_length() is none
    and clock.day_and_time(game.app.season.now()) == "Day 2 08:00"
}

test "a spring is never compared with itself" (choices: List<Spring?>) {
  var app = App.new(1, 1)
  for choice in choices {
    if choice is some(spring) { app.select(spring) } else { app.compare_next() }
    expect app.compared != app.selected
  }
}

test "an eruption with no window is announced by name, as it starts" {
  var app = App.new(3, 1)
  spring = each(Spring.all)
  start = next_start(app.season, spring)
  app.run_until(start)
  expect app.news == News { text: "{spring.title} erupts, with no window posted." }
}
