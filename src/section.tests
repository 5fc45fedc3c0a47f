// The survey page, during the season and after it.
import ./game { Game }
import ./game_time { Clocked }

test "m marks water, then heat, then nothing, and the survey draws only the player's marks" {
  var game = Game.with_seed(1, days: 1)
  expect game.press("4").text.count("●") == 2
  expect game.press("m").contains("●≈≈≈≈≈≈≈≈●")
  expect game.press("m").contains("●━━━━━━━━●")
  expect game.press("m").contains("Abbot and Bellows: nothing")
}

test "the survey shows the real connections once the season is over" {
  var game = Game.with_seed(1, days: 1)
  game.app.run_to_end()
  screen = game.screen()
  expect screen.contains("What was really down there")
  expect screen.text.count("water    nothing") + screen.text.count("heat     nothing") == 3
}

test "the survey's result says of each pair what was there, what was marked and what that earned" {
  var game = Game.with_seed(3, days: 1)
  _ = game.press("mmccm")
  game.app.run_to_end()
  expect game.screen().contains("A–B   nothing  heat      -100")
  expect game.screen().contains("A–D   water    water      200")
  expect game.screen().contains("B–C   heat     nothing      0")
  expect game.screen().contains("     │        ●━━━━━━━━●        │        │ ")
  expect game.screen().contains("     ●≈≈≈≈≈≈≈≈≈≈≈≈≈≈≈≈≈≈≈≈≈≈≈≈≈≈●        │")
  expect game.screen().contains("     │        ●≈≈≈≈≈≈≈≈≈≈≈≈≈≈≈≈≈≈≈≈≈≈≈≈≈≈●")
}
