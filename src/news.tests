// The news while the clock is moving. The news at a stop is in stops.tests.
import ./app { App }
import ./game { Game }
import ./game_time { Clocked }
import ./history { next_start }

test "an eruption with no window is announced by name, as it starts" {
  var app = App.new(3, 1)
  spring = each(Spring.all)
  start = next_start(app.season, spring)
  app.run_until(start)
  expect app.news == News { text: "{spring.title} erupts, with no window posted." }
}

test "while the clock moves, the news is of the latest event, and the easternmost in a minute" {
  var game = Game.with_five_windows()
  _ = game.press(" ")
  game.wait(41, 300ms)
  expect game.screen().contains("Day 1 08:41  running")
  expect game.app.news
    == News { text: "Dervish's window has closed, and it didn't erupt in time.", tone: :bad }
}
