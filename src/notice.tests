// Good notice, as the warden sees it. With seed 80, Abbot erupts at 09:09 and Cauldron at 09:25.
import ./game { Game }
import ./game_time { Clocked, at }
import ./springs { Spring }
import ./window { Width }

// Returns the visitors and the score, once that geyser's window has been decided.
fn earnings(edit game: Game, spring: Spring) -> (Int, Int) {
  while game.app.season.stand(spring).window is not none { game.press_n() }
  outcome = game.app.season.stand(spring).outcomes.last() else panic("it had no window")
  (outcome.visitors, game.app.season.points())
}

test "a window that's posted 60 minutes ahead has a star, before it opens and after" {
  var game = Game.with_seed(80)
  game.post(:abbot, at(9, 0))
  expect game.screen().status(:abbot) == "09:00–09:20 ★"
  game.app.run_until(at(8, 59))
  expect game.screen().status(:abbot) == "09:00–09:20 ★"
  game.app.run_until(at(9, 0))
  expect game.screen().status(:abbot) == "09:00–09:20 OPEN ★"
}

test "the bonus is in the news, the board, the score and the report, and not the draft's line" {
  var game = Game.with_seed(80)
  game.post(:abbot, at(9, 0))
  expect game.screen().draft_line().ends_with("09:00–09:20 (20 min), worth 35 and up to 25 in tips")
  game.skip_to(at(9, 21), :abbot)
  screen = game.screen()
  expect screen.news() == "Abbot erupts on time, in front of 14 visitors! +57"
  expect screen.header().ends_with("Trust 64%  Score 57")
  expect game.screen().status(:abbot) == "no window  ✓ +57"
  game.app.run_to_end()
  expect game.screen().contains("Abbot        57 points   1 of 1 window came true, for 14 visitors")
}

test "each width has its own bonus" {
  (width, visitors, points) = each(
    (Width.five, 30, 155),
    (Width.ten, 24, 99),
    (Width.twenty, 15, 58),
    (Width.thirty, 9, 34),
    (Width.forty_five, 6, 18),
    (Width.sixty, 3, 8),
  )
  var game = Game.with_seed(80)
  game.post(:cauldron, at(9, 23), width)
  expect earnings(edit game, :cauldron) == (visitors, points)
}

test "a wrong window earns nothing for its star" {
  var game = Game.with_seed(80)
  game.post(:abbot, at(9, 10))
  expect game.screen().status(:abbot) == "09:10–09:30 ★"
  game.skip_to(at(9, 21), :abbot)
  screen = game.screen()
  expect screen.news() == "Abbot erupts 1 minute before its window."
  expect screen.header().ends_with("Trust 52%  Score 0")
  expect game.screen().status(:abbot) == "no window  ✗ early"
}

test "59 minutes isn't good notice" {
  var game = Game.with_seed(80)
  game.post(:abbot, at(8, 59))
  expect game.screen().status(:abbot) == "08:59–09:19"
  expect earnings(edit game, :abbot) == (14, 49)
}

test "at a last call, the star and the bonus stay just if the sign is never changed" {
  (keys, sign, points) = each(
    ("\r", "09:00–09:20 ★", 57),
    (".", "09:00–09:20 ★", 57),
    (".\r", "09:01–09:21", 49),
    (".\r,\r", "09:00–09:20", 49),
    ("x\r", "09:00–09:20", 49),
    ("+\r", "09:00–09:30", 28),
  )
  var game = Game.with_seed(80)
  game.post(:abbot, at(9, 0))
  game.skip_to(at(8, 40), :abbot)
  _ = game.press(keys)
  expect game.screen().status(:abbot) == sign
  expect earnings(edit game, :abbot).1 == points
}

test "a refused post leaves the star" {
  var game = Game.with_seed(80)
  game.post(:abbot, at(9, 0))
  (now, opens, refusal, sign) = each(
    (at(8, 41), at(9, 0), "Visitors need more notice than that.", "09:00–09:20 ★"),
    (at(8, 41), at(8, 50), "Visitors need more notice than that.", "09:00–09:20 ★"),
    (at(8, 41), at(56, 0), "The season will be over by then.", "09:00–09:20 ★"),
    (at(9, 0), at(9, 30), "That window has opened, and can't be changed.", "09:00–09:20 OPEN ★"),
  )
  game.app.run_until(now)
  game.post(:abbot, opens)
  expect game.app.news.text == refusal and game.screen().status(:abbot) == sign
}

test "a window that's changed in good time has a star of its own" {
  var game = Game.with_seed(80)
  game.post(:cauldron, at(10, 0))
  game.skip_to(at(8, 6), :bellows)
  game.post(:cauldron, at(9, 23))
  expect game.screen().status(:cauldron) == "09:23–09:43 ★"
  expect earnings(edit game, :cauldron) == (15, 58)
}

test "a window that's spoiled and posted again has only its new notice" {
  var game = Game.with_seed(80)
  game.post(:abbot, at(10, 0))
  game.skip_to(at(9, 21), :abbot)
  game.post(:abbot, at(10, 0))
  expect game.screen().status(:abbot) == "10:00–10:20"
}

test "a big crowd shrinks a star's bonus" {
  var game = Game.busy_afternoon()
  outcome = game.app.season.stand(:bellows).outcomes.last() else panic("Bellows had a window")
  expect outcome.window.width is :twenty and outcome.had_good_notice and outcome.visitors == 19

  // The prize is 35, so that's 6 of the bonus of 8.
  expect game.screen().geyser(:bellows).ends_with("no window  ✓ +60")
}
