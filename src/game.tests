// A game that tests play by its keys. A Session runs the view with no terminal.
import extra/term_ui as ui
import extra/tui { Frame }
import ./app { App }
import ./screen { Screen }
import ./season { Days }
import ./view

pub const down = "\x1b[B"
pub const up = "\x1b[A"
pub const left = "\x1b[D"
pub const right = "\x1b[C"

pub data Game { app: App, session: ui.Session }

pub fn Game.new(size: (Int, Int) = (80, 24)) -> Game {
  Game { app: App.new(1, 1), session: ui.Session.new(size) }
}

pub fn Game.with_seed(seed: u32, days: Days = 2) -> Game {
  Game { app: App.new(seed, days), session: ui.Session.new((80, 24)) }
}

// Returns the screen with its styles.
pub fn Game.frame(edit self) -> Frame {
  @session.render((edit provider) => with ui.View = edit provider { view.show(edit @app) })
}

pub fn Game.screen(edit self) -> Screen { Screen { text: @frame().text() } }

// Returns the screen after these keys.
pub fn Game.press(edit self, keys: Str) -> Screen {
  @session.send_keys(keys)
  @screen()
}

// Returns the screen at its new size.
pub fn Game.resize(edit self, size: (Int, Int)) -> Screen {
  @session.resize(size)
  @screen()
}

pub fn Game.wait(edit self, beats: Int, beat: Duration) {
  for _ in 0..beats {
    @session.advance(beat)
    _ = @screen()
  }
}

// Presses n, and lets the clock go on until it stops.
pub fn Game.press_n(edit self) {
  _ = @press("n")
  while @app.minute_length() is not none { @app.pass_minute() }
}

// Turns last calls off, and posts the suggested draft for each geyser.
pub fn Game.open(edit self) { _ = @press("l" + "\r{down}".repeat(5)) }

// Posts the suggested draft at each of the next few stops.
pub fn Game.post_at_stops(edit self, stops: Int) {
  for _ in 0..stops {
    @press_n()
    _ = @press("\r")
  }
}

// Plays until 15:39, when Ember has 44 visitors and Bellows has just had 19.
pub fn Game.busy_afternoon() -> Game {
  var game = Game.with_seed(73)
  game.open()
  game.post_at_stops(9)
  game.press_n()
  expect game.press("--\r").contains("Posted for Ember: 15:36–15:41")
  game.post_at_stops(3)
  game.press_n()
  expect game.screen().contains("Day 1 15:39") and game.screen().contains("Trust 96%")
  game
}
