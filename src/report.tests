import ./game { Game, down }
import ./game_time { Clocked }
import ./history { next_start }
import ./season { Days }
import ./window { Window }

test rank {
  699  => "Summer volunteer"
  700  => "Trail guide"
  1399 => "Trail guide"
  1400 => "Ranger"
  2199 => "Ranger"
  2200 => "Senior warden"
  3199 => "Senior warden"
  3200 => "Geyser whisperer"
}

// Plays a whole season with foresight, and posts no more once it has this many points.
fn season_with_about(points: Int, days: Days) -> Season {
  var season = Season.new(1, days)
  while not season.is_over() {
    for spring in Spring.all {
      to_come = 175 * season.stands.count(stand => stand.window is not none)
      if season.points() + to_come >= points or season.stand(spring).window is not none { continue }
      season.post(spring, Window { opens: next_start(season, spring), width: :five }) catch _ {}
    }

    season.pass_minute()
  }

  season
}

test "the rank goes by points per day, however long the season" {
  (points, days, title) = each(
    (800, 1, "Trail guide"),
    (800, 2, "Summer volunteer"),
    (1500, 2, "Trail guide"),
    (2900, 2, "Ranger"),
    (2900, 4, "Trail guide"),
    (2900, 30, "Summer volunteer"),
  )
  season = season_with_about(points, days)
  expect points <= season.points() < points + 175
  expect summary(season) == "The season is over, with {season.points()} points. Your rank: {title}."
}

test "leaving early earns no rank, and nothing for the survey" {
  var season = Season.new(3, 1)
  season.mark(:abbot, :dervish, :water)
  season.post(:abbot, Window { opens: next_start(season, :abbot), width: :five })
  season.run_until(season.last_minute - 1)
  expect summary(season) == "You left early, with 155 points."
}

test "the report counts every decided window, and only the correct ones' visitors" {
  var season = Season.new(3, 1)
  season.mark(:abbot, :dervish, :heat)

  // Ember's first window comes true, its second is spoiled and its third comes true.
  for offset in [0, 1, 0] {
    start = next_start(season, :ember)
    season.post(:ember, Window { opens: start + offset, width: :five })
    season.run_until(start)
  }

  season.run_to_end()
  var frame = Frame.new((80, 7))
  draw(edit frame, season, :abbot)

  // Trust was 60% and then 56%, so 30 visitors came and then 28.
  expect frame.text().lines().last_items(3) == [
    " Dervish       0 points   0 of 0 windows came true, for 0 visitors",
    " Ember       308 points   2 of 3 windows came true, for 58 visitors",
    " Survey     -100 points",
  ]
  expect summary(season) == "The season is over, with 208 points. Your rank: Summer volunteer."
}

test "the report adds up the windows and the survey" {
  var game = Game.with_seed(1, days: 1)
  _ = game.press("m{down}{down}{down}++++{"<".repeat(9)}\r")
  game.app.run_to_end()
  screen = game.screen()
  expect screen.contains("Dervish       6 points   1 of 1 window came true, for 2 visitors")
  expect screen.contains("Survey      200 points")
  expect screen.contains("The season is over, with 206 points. Your rank: Summer volunteer.")
}
