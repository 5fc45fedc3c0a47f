// Leaving the game, at any size of terminal.
import ./game { Game }

fn asks(screen: Str) -> Bool {
  ["Leave in the middle of the season?", "It won't be saved.", "y leave  n stay"].all(
    words => screen.contains(words)
  )
}

fn at_first_stop() -> Game {
  var game = Game.with_seed(80)
  _ = game.press("\r")
  game.press_n()
  expect game.screen().contains("Day 1 08:06  paused")
  game
}

test "q asks first in a terminal that's too small, and staying changes nothing" {
  var game = at_first_stop()
  before = game.screen()
  _ = game.resize(each((79, 24), (40, 10), (60, 20), (80, 23)))
  screen = game.press("q")
  expect not game.session.has_quit() and asks(screen)
  expect game.press(each("n", "\x1b")).starts_with("The field needs 80 columns")
  expect game.resize((80, 24)) == before
  expect not game.session.has_quit() and game.app.season.stand(:abbot).window is not none
}

test "resizing neither answers the question nor drops it" {
  var game = at_first_stop()
  _ = game.resize((each(79, 80), 24))
  _ = game.press("q")
  expect asks(game.resize((each(79, 80), 24))) and not game.session.has_quit()
  _ = game.press("y")
  expect game.session.has_quit()
}

test "in a small terminal, neither a y by itself nor a second q leaves" {
  var game = at_first_stop()
  before = game.resize((79, 24))
  expect game.press("y") == before
  expect asks(game.press("qq")) and not game.session.has_quit()
}

test "after the season, q quits at once in a small terminal too" {
  var game = Game.with_seed(80, 1)
  while not game.app.season.is_over() { game.app.pass_minute() }
  _ = game.resize((79, 24))
  _ = game.press("q")
  expect game.session.has_quit()
}
