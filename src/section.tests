// The survey page, during the season and after it.
import ./game { Game, down }
import ./game_time { Clocked }

test "choosing the compared spring swaps the two, and c passes over the chosen one" {
  var game = Game.with_seed(80)
  expect game.press("4c{down}").contains("Bellows and Cauldron: nothing")
  expect game.press(down).contains("Cauldron and Bellows: nothing")
  for title in ["Dervish", "Ember", "Abbot"] {
    expect game.press("c").contains("Cauldron and {title}: nothing")
  }
}

test "m marks water, then heat, then nothing, and the survey draws only the player's marks" {
  var game = Game.with_seed(1, days: 1)
  expect game.press("4").text.count("●") == 2
  expect game.press("m").contains("●≈≈≈≈≈≈≈≈●")
  expect game.press("m").contains("●━━━━━━━━●")
  expect game.press("m").contains("Abbot and Bellows: nothing")
}

test "the survey shows the real connections once the season is over" {
  var game = Game.with_seed(1, days: 1)
  game.app.run_to_end()
  screen = game.screen()
  expect screen.contains("What was really down there")
  expect screen.text.count("water    nothing") + screen.text.count("heat     nothing") == 3
}

test "the survey's result says of each pair what was there, what was marked and what that earned" {
  var game = Game.with_seed(3, days: 1)
  _ = game.press("mmccm")
  game.app.run_to_end()
  expect game.screen().contains("A–B   nothing  heat      -100")
  expect game.screen().contains("A–D   water    water      200")
  expect game.screen().contains("B–C   heat     nothing      0")
  expect game.screen().contains("     │        ●━━━━━━━━●        │        │ ")
  expect game.screen().contains("     ●≈≈≈≈≈≈≈≈≈≈≈≈≈≈≈≈≈≈≈≈≈≈≈≈≈≈●        │")
  expect game.screen().contains("     │        ●≈≈≈≈≈≈≈≈≈≈≈≈≈≈≈≈≈≈≈≈≈≈≈≈≈≈●")
}

test "with water marked for all ten pairs, the survey lists them all and the wrong ones cost" {
  var game = Game.all_marked_water_to_the_end()
  screen = game.screen()
  findings = [
    "A–B   nothing  water     -100",
    "A–C   nothing  water     -100",
    "A–D   nothing  water     -100",
    "A–E   nothing  water     -100",
    "B–C   nothing  water     -100",
    "B–D   water    water      200",
    "B–E   nothing  water     -100",
    "C–D   heat     water     -100",
    "C–E   water    water      200",
    "D–E   nothing  water     -100",
  ]
  below_heading = screen.page()[1..]
  for at, finding in findings { expect below_heading[at].ends_with(finding) }
  expect screen.news() == "The season is over, with -400 points. Your rank: Summer volunteer."
}
