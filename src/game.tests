// A game that tests play by its keys, at 80 by 24 until it's resized. A Session runs the view with
// no terminal. screen.tests reads what it shows, and game_time.tests moves its clock without keys.
import extra/term_ui as ui
import extra/tui { Frame }
import ./app { App }
import ./clock
import ./game_time { at }
import ./screen { Screen }
import ./season { Days }
import ./springs { Spring }
import ./view
import ./window { Width, Window }

pub const down = "\x1b[B"
pub const up = "\x1b[A"
pub const left = "\x1b[D"
pub const right = "\x1b[C"

pub data Game { app: App, session: ui.Session }

pub fn Game.with_seed(seed: u32, days: Days = 2) -> Game {
  Game { app: App.new(seed, days), session: ui.Session.new((80, 24)) }
}

pub fn Game.without_last_calls(seed: u32, days: Days = 2) -> Game {
  var game = Game.with_seed(seed, days)
  _ = game.press("l")
  game
}

// Returns the screen with its styles.
pub fn Game.frame(edit self) -> Frame {
  @session.render((edit provider) => with ui.View = edit provider { view.show(edit @app) })
}

pub fn Game.screen(edit self) -> Screen {
  Screen { text: @frame().text(), is_season_over: @app.season.is_over() }
}

// Returns the screen after these keys.
pub fn Game.press(edit self, keys: Str) -> Screen {
  @session.send_keys(keys)
  @screen()
}

// Returns the screen at its new size.
pub fn Game.resize(edit self, size: (Int, Int)) -> Screen {
  @session.resize(size)
  @screen()
}

pub fn Game.draft_span(self) -> Text { clock.span(@app.draft, @app.season.now()) }

pub fn Game.wait(edit self, beats: Int, beat: Duration) {
  for _ in 0..beats {
    @session.advance(beat)
    _ = @screen()
  }
}

// Presses n, and lets the clock go on until it stops.
pub fn Game.press_n(edit self) {
  _ = @press("n")
  while @app.minute_length() is not none { @app.pass_minute() }
}

// Presses n until it stops on that geyser in that minute.
pub fn Game.skip_to(edit self, minute: Int, spring: Spring) {
  while (@app.season.now(), @app.selected) != (minute, spring) {
    expect @app.season.now() <= minute and not @app.season.is_over()
    @press_n()
  }

  expect @screen().header().contains("{clock.day_and_time(minute)}  paused")
}

// Chooses a geyser, makes this window its draft and presses Enter.
pub fn Game.post(edit self, spring: Spring, opens: Int, width: Width = :twenty) {
  @app.select(spring)
  @app.draft = Window { opens, width }
  _ = @press("\r")
}

// Posts the suggested draft for each geyser.
pub fn Game.post_all_suggestions(edit self) { _ = @press("\r{down}".repeat(5)) }

// Posts the suggested draft at each of the next few stops.
pub fn Game.post_at_stops(edit self, stops: Int) {
  for _ in 0..stops {
    @press_n()
    _ = @press("\r")
  }
}

// Bellows's and Dervish's windows will both run out at 08:41.
pub fn Game.with_five_windows() -> Game {
  var game = Game.without_last_calls(11)
  for opens in [at(8, 25), at(8, 20), at(9, 30), at(8, 20), at(9, 25)] {
    game.app.draft = Window { opens, width: :twenty }
    _ = game.press("\r{down}")
  }

  game
}

// Plays until 15:39, when Ember has 44 visitors and Bellows has just had 19.
pub fn Game.busy_afternoon() -> Game {
  var game = Game.without_last_calls(73)
  game.post_all_suggestions()
  game.post_at_stops(9)
  game.press_n()
  expect game.press("--\r").contains("Posted for Ember: 15:36–15:41")
  game.post_at_stops(3)
  game.press_n()
  expect game.screen().contains("Day 1 15:39") and game.screen().contains("Trust 96%")
  game
}

// Marks water for all ten pairs, posts nothing, and plays a day's season to its end.
pub fn Game.all_marked_water_to_the_end() -> Game {
  var game = Game.with_seed(80, days: 1)
  for west in Spring.all {
    for east in Spring.all[Int(west) + 1..] {
      (game.app.selected, game.app.compared) = (west, east)
      _ = game.press("m")
    }
  }

  game.app.select(:abbot)
  while not game.app.season.is_over() { game.press_n() }
  game
}
