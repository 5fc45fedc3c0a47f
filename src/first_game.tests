// The first game in README.md. If this has to change, so does that.
import ./game { Game }
import ./report

fn expect_stop(edit game: Game, time: Str, news: Str) {
  game.press_n()
  screen = game.screen()
  expect screen.header().contains("Day 1 {time}  paused") and screen.news() == news
}

test "the first game goes as README.md says" {
  var game = Game.with_seed(80)
  expect game.screen().header().contains("Day 1 08:00  paused")
  expect game.screen().draft_line().starts_with("Draft for Abbot: 09:00–09:20")
  expect game.press("f").news() == "Abbot is expected at 09:10."
  expect game.press("\r").news() == "The sign at Abbot says: next eruption expected at 09:00–09:20."
  expect game.press("l").news() == "Last calls are off."
  expect_stop(edit game, "08:45", "Bellows erupts, with no window posted.")
  expect_stop(edit game, "08:45", "Ember erupts, with no window posted.")
  expect_stop(edit game, "09:21", "Abbot erupts on time, in front of 14 visitors! +57")
  expect game.press("q").contains("Leave in the middle of the season?")
  _ = game.press("y")
  expect game.session.has_quit()
  expect report.summary(game.app.season) == "You left early, with 57 points."
}
