import ./game { Game }
import ./game_time { Clocked }
import ./history as helpers { History, next_start }
import ./plain_forecast { plain_forecasts }

test "the draft can always be posted, however far back it's pushed" {
  var app = App.new(1, 1)
  app.move_draft(-10_000)
  app.resize_draft(1)
  app.pass_minute()
  app.post()
  expect app.season.stand(:abbot).window == Window { opens: app.season.now() + 20, width: :thirty }
}

test "the suggested draft lies around the forecast, and a centered one keeps its width" (
  seed: u32,
  spring: Spring,
  link: Link?,
  minutes_played: u8,
  width: Width,
) {
  var app = App.new(seed, 1)
  app.season.mark(spring, spring.shifted(1), link)
  app.run_for(minutes_played)
  now = app.season.now()
  forecast = plain_forecasts(History.new(seed, now), app.season.marks, now)[Int(spring)]
  app.select(spring)
  expect app.draft == Window { opens: max(forecast - 10, now + 20), width: :twenty }

  app.draft.width = width
  app.center_draft()
  expect app.draft
    == Window { opens: max(forecast - [2, 5, 10, 15, 22, 30][Int(width)], now + 20), width }
}

test "the draft is resized around its middle, and stops at the narrowest" {
  var app = App.new(1, 1)
  app.draft = Window { opens: 4000, width: :twenty }
  for _ in 0..5 { app.resize_draft(-1) }
  expect app.draft == Window { opens: 4008, width: :five }
  app.resize_draft(2)
  expect app.draft == Window { opens: 4000, width: :twenty }
}

test "with last calls off, skipping stops at the geyser whose eruption has just ended" {
  var game = Game.without_last_calls(u32(each(0..5)), days: 1)
  game.press_n()
  last = game.app.season.notebook.eruptions(game.app.selected).last() else panic("it has erupted")
  expect game.app.pace is :paused and last.start + last.duration == game.app.season.now()
}

// Returns the first minute after this one at which an eruption ends or a window runs out, and the
// springs at which one does. An eruption that starts by then makes a window's end moot.
fn next_stops(history: History, season: Season) -> (Int, List<Spring>) {
  for minute in season.now() + 1..history.fields.size {
    springs = Spring.all.filter(spring => {
      if history.is_erupting(spring, minute - 1) and not history.is_erupting(spring, minute) {
        return true
      }

      window = season.stand(spring).window else return false
      minute == window.opens + window.width.minutes + 1 and minute < next_start(season, spring)
    })

    if not springs.is_empty() { return (minute, springs) }
  }

  panic("nothing erupted")
}

test "with last calls off, skipping stops at the first eruption to end or window to run out" (
  seed: u32,
  posts: List<(Spring, u8, Width)>,
) {
  var game = Game.without_last_calls(seed, days: 1)
  history = History.new(seed, game.app.season.now() + 1440)
  for (spring, lead, width) in posts.first_items(10) {
    game.app.season.post(spring, Window {
      opens: game.app.season.now() + 20 + lead % 40,
      width,
    }) catch _ {}
  }

  for _ in 0..8 {
    (minute, springs) = next_stops(history, game.app.season)
    for spring in springs {
      game.press_n()
      expect (game.app.season.now(), game.app.selected) == (minute, spring)
        and game.app.pace is :paused
    }
  }
}

// Returns a game in which Abbot's window runs out this long before its eruption of 11:38 starts.
// The clock stands a minute before it runs out.
fn about_to_run_out(minutes_before: Int) -> Game {
  var game = Game.with_seed(3, days: 1)
  runs_out = next_start(game.app.season, :abbot) - minutes_before
  game.app.season.post(:abbot, Window { opens: runs_out - 11, width: :ten })
  game.app.select(:ember)
  game.app.run_until(runs_out - 1)
  game
}

test "skipping stops in the minute that a window runs out, at its geyser" {
  var game = about_to_run_out(1)
  game.press_n()
  expect clock.time_of_day(game.app.season.now()) == "11:37" and game.app.selected is :abbot
}

test "if the geyser erupts just as its window runs out, skipping waits to see for how long" {
  var game = about_to_run_out(0)

  // Cauldron's eruption is the first to end, and Abbot's lasts for 12 minutes.
  game.press_n()
  expect clock.time_of_day(game.app.season.now()) == "11:42" and game.app.selected is :cauldron
  game.press_n()
  expect clock.time_of_day(game.app.season.now()) == "11:50" and game.app.selected is :abbot
}

test "a running clock isn't stopped by a window or an eruption" {
  var game = about_to_run_out(1)
  game.app.toggle_pause()
  game.app.run_for(60)
  expect game.app.pace is :running and game.app.selected is :ember
}

test "an open window is defended, with a reason" {
  var app = App.new(1, 1)
  app.select(Spring.all.min_by(it => app.season.field.chamber(it).water) else panic("no springs"))
  app.move_draft(-10_000)
  app.post()
  app.run_for(20)
  if each(true, false) { app.post() } else { app.withdraw() }
  expect app.news == News { text: "That window has opened, and can't be changed.", tone: :bad }
}

test "the clock stops when the season ends" {
  var game = Game.with_seed(1, days: 1)
  while not game.app.season.is_over() { game.press_n() }
  game.app.toggle_pause()
  expect game.app.minute_length() is none
    and clock.day_and_time(game.app.season.now()) == "Day 2 08:00"
}

test "a spring is never compared with itself" (choices: List<Spring?>) {
  var app = App.new(1, 1)
  for choice in choices {
    if choice is some(spring) { app.select(spring) } else { app.compare_next() }
    expect app.compared != app.selected
  }
}

test "an eruption with no window is announced by name, as it starts" {
  var app = App.new(3, 1)
  spring = each(Spring.all)
  start = next_start(app.season, spring)
  app.run_until(start)
  expect app.news == News { text: "{spring.title} erupts, with no window posted." }
}
