// The numbers beside the visitors, as the warden sees them in a game.
import ./game { Game, up }
import ./game_time { Clocked }
import ./history { next_start }
import ./screen { Screen }
import ./springs { Spring }
import ./window { Window }

// Returns the numbers on the boardwalk, from west to east.
fn numbers(screen: Screen) -> List<Int> {
  lines = screen.text.lines()
  signs = lines.find_where(line => line.contains("°")) else panic("the field has no signs")
  lines[signs - 1].words().filter_map(word => word.to_int())
}

test "a crowd of 44 at Ember has both of its digits" {
  var game = Game.busy_afternoon()
  game.session.resize(each((80, 24), (100, 24)))
  expect numbers(game.screen()) == [19, 44]
}

test "a full crowd at Ember has its number" {
  var game = Game.without_last_calls(249)
  game.post_all_suggestions()
  game.post_at_stops(13)
  expect game.press("{up}--<.\r").contains("Posted for Ember: 15:30–15:35")
  game.post_at_stops(5)
  game.press_n()
  expect game.screen().contains("Day 1 15:30") and game.screen().contains("Trust 100%")
  expect numbers(game.screen()) == [24, 7, 50]
}

test "the question about leaving hides no crowd's number" {
  var game = Game.busy_afternoon()
  expect numbers(game.press("q")) == [19, 44]
}

// Those who saw an eruption start stay until it's over, beside any who come for the next.
fn visitors(game: Game, spring: Spring) -> Int {
  season = game.app.season
  watching = if season.field.chamber(spring).is_erupting {
    season.stand(spring).audience
  } else {
    0
  }

  watching + season.stand(spring).crowd.size()
}

test "the field shows how many visitors each geyser has, all day and at any size" (
  seed: u32,
  extra_columns: u8,
  extra_rows: u8,
) {
  set_time_limit(120s)
  var game = Game.with_seed(seed, days: 1)
  game.session.resize((80 + Int(extra_columns), 24 + Int(extra_rows) / 8))

  // A warden who's always right, to the minute, draws the biggest crowds.
  while not game.app.season.is_over() {
    for spring in Spring.all.filter(it => game.app.season.stand(it).window is none) {
      window = Window { opens: next_start(game.app.season, spring), width: :five }
      game.app.season.post(spring, window) catch _ {}  // It may be too soon, or after the season.
    }

    game.app.run_for(30)
    expected = Spring.all.map(spring => visitors(game, spring)).filter(count => count > 0)

    // The season's end turns the page, so 1 turns it back.
    expect numbers(game.press("1")) == expected
    if not game.app.season.is_over() {
      expect numbers(game.press("q")) == expected
      _ = game.press("n")
    }
  }
}
