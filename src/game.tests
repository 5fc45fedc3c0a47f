// A game that tests play by its keys. A Session runs the view with no terminal.
import extra/term_ui as ui
import ./app { App }
import ./season { Days }
import ./view

pub const down = "\x1b[B"
pub const up = "\x1b[A"
pub const left = "\x1b[D"
pub const right = "\x1b[C"

pub data Game { app: App, session: ui.Session }

pub fn Game.new(size: (Int, Int) = (80, 24)) -> Game {
  Game { app: App.new(1, 1), session: ui.Session.new(size) }
}

pub fn Game.with_seed(seed: u32, days: Days = 2) -> Game {
  Game { app: App.new(seed, days), session: ui.Session.new((80, 24)) }
}

pub fn Game.screen(edit self) -> Text {
  @session.render((edit provider) => with ui.View = edit provider { view.show(edit @app) }).text()
}

// Returns the screen after these keys.
pub fn Game.press(edit self, keys: Str) -> Text {
  @session.send_keys(keys)
  @screen()
}

pub fn Game.wait(edit self, beats: Int, beat: Duration) {
  for _ in 0..beats {
    @session.advance(beat)
    _ = @screen()
  }
}

// Presses n, and lets the clock go on until it stops.
pub fn Game.press_n(edit self) {
  _ = @press("n")
  while @app.minute_length() is not none { @app.pass_minute() }
}
