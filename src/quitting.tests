// Leaving the game, at any size of terminal.
import ./game { Game, down }
import ./game_time { Clocked }
import ./screen { Screen }

fn asks(screen: Screen) -> Bool {
  ["Leave in the middle of the season?", "It won't be saved.", "y leave  n stay"].all(
    words => screen.contains(words)
  )
}

fn at_first_stop() -> Game {
  var game = Game.with_seed(80)
  _ = game.press("\r")
  game.press_n()
  expect game.screen().contains("Day 1 08:06  paused")
  game
}

test "leaving in mid-season asks first, and the clock waits for the answer" {
  var game = Game.with_seed(1, days: 1)
  expect game.press(" q").contains("Leave in the middle of the season?")
  game.wait(10, 300ms)
  expect game.press(each("n", "\x1b")).contains("Day 1 08:00  running")
  expect not game.session.has_quit()
  _ = game.press("qy")
  expect game.session.has_quit()
}

test "q asks first in a terminal that's too small, and staying changes nothing" {
  var game = at_first_stop()
  before = game.screen()
  _ = game.resize(each((79, 24), (40, 10), (60, 20), (80, 23)))
  screen = game.press("q")
  expect not game.session.has_quit() and asks(screen)
  expect game.press(each("n", "\x1b")).text.starts_with("The field needs 80 columns")
  expect game.resize((80, 24)) == before
  expect not game.session.has_quit() and game.app.season.stand(:abbot).window is not none
}

test "resizing neither answers the question nor drops it" {
  var game = at_first_stop()
  _ = game.resize((each(79, 80), 24))
  _ = game.press("q")
  expect asks(game.resize((each(79, 80), 24))) and not game.session.has_quit()
  _ = game.press("y")
  expect game.session.has_quit()
}

test "in a small terminal, neither a y by itself nor a second q leaves" {
  var game = at_first_stop()
  before = game.resize((79, 24))
  expect game.press("y") == before
  expect asks(game.press("qq")) and not game.session.has_quit()
}

test "after the season, q quits at once, in a small terminal too" {
  var game = Game.with_seed(80, days: 1)
  game.app.run_to_end()
  _ = game.resize((each(79, 80), 24))
  _ = game.press("q")
  expect game.session.has_quit()
}

const other_keys = [" ", "\r", "\t", "x", "f", "l", "c", "m", "2", "?", "+", ">", "Y", down]

type Step = q | y | n | escape | other(u8) | resize(u8, u8) | full_size | wait | finish_season

test "at any sizes, only q and then y ends an unfinished season, and the game waits meanwhile" (
  steps: List<Step>,
) {
  var game = Game.with_seed(80, days: 1), size = (80, 24), is_asked = false
  _ = game.press(" ")
  for step in steps.first_items(40) {
    before = copy game.app
    is_over = before.season.is_over()
    is_waiting = is_asked or size.0 < 80 or size.1 < 24
    match step {
      :q => _ = game.press("q")
      :y => _ = game.press("y")
      :n => _ = game.press("n")
      :escape => _ = game.press("\x1b")
      :other(choice) => _ = game.press(other_keys[choice % other_keys.size])
      :resize(columns, rows) => size = (Int(columns) % 100, Int(rows) % 30)
      :full_size => size = (80, 24)
      :wait => game.wait(2, 300ms)
      :finish_season => while not is_waiting and not game.app.season.is_over() {
        game.app.pass_minute()
      }
    }

    screen = game.resize(size)
    expect game.session.has_quit() == if is_over { step is :q } else { is_asked and step is :y }
    if game.session.has_quit() { return }

    is_asked = step is :q or (is_asked and step is not :n | :escape)
    if size.0 >= 40 and size.1 >= 3 { expect asks(screen) == is_asked }

    // Apart from the question, nothing changes while it's asked or the terminal is too small.
    var after = copy game.app
    after.is_confirming_quit = before.is_confirming_quit
    expect not is_waiting or after == before
  }
}

test "the whole question is in view wherever there's room for it" {
  var game = Game.with_seed(80)
  _ = game.press("q")
  screen = game.resize(each((79, 1), (40, 2), (34, 3), (27, 3), (20, 4), (10, 9), (200, 1)))
  expect screen.text.words().list().join(" ")
    == "Leave in the middle of the season? It won't be saved. y leave n stay"
}
