// The numbers beside the visitors, as the warden sees them in a game.
import ./game { Game, up }

// Returns the numbers on the boardwalk, from west to east.
fn numbers(screen: Str) -> List<Int> {
  lines = screen.lines()
  signs = lines.find_where(line => line.contains("°")) else panic("the field has no signs")
  lines[signs - 1].words().filter_map(word => word.to_int())
}

test "a crowd of 44 at Ember has both of its digits" {
  var game = Game.busy_afternoon()
  game.session.resize(each((80, 24), (100, 24)))
  expect numbers(game.screen()) == [19, 44]
}

test "a full crowd at Ember has its number" {
  var game = Game.with_seed(249)
  game.open()
  game.post_at_stops(13)
  expect game.press("{up}--<.\r").contains("Posted for Ember: 15:30–15:35")
  game.post_at_stops(5)
  game.press_n()
  expect game.screen().contains("Day 1 15:30") and game.screen().contains("Trust 100%")
  expect numbers(game.screen()) == [24, 7, 50]
}
