// Choosing a geyser, posting its window and taking that down.
import ./clock
import ./game { Game, down, right, up }
import ./game_time { Clocked }

test "keys choose a geyser, shape a window, post it and take it down" {
  var game = Game.with_seed(1, days: 1)
  _ = game.press(down)
  suggested = game.app.draft.opens
  screen = game.press(">{right}..,-\r")
  posted = game.app.season.stand(:bellows).window else panic("nothing was posted")
  expect posted.opens == suggested + 30 + 5 + 1 + 5 and posted.width is :ten
  span = clock.span(posted, game.app.season.now())
  expect screen.contains("Posted for Bellows: {span} (10 min), worth 60")
  expect screen.geyser(:bellows).starts_with("▸Bellows") and screen.geyser(:bellows).count("█") == 2
  expect game.press("x").contains("The sign at Bellows is blank.")
  expect game.app.season.stand(:bellows).window is none
}

test "the arrows go round the geysers, and bring back a posted window as the draft" {
  var game = Game.with_seed(1, days: 1)
  _ = game.press(">>-\r")
  posted = game.app.draft
  expect game.press(up).contains("Draft for Ember")
  expect game.press(down).contains("Posted for Abbot") and game.app.draft == posted
}

test "x takes down the chosen geyser's window, and no other" {
  var game = Game.with_seed(1, days: 1)
  game.post_all_suggestions()
  chosen = each(0..5)
  expected =
    [0, 1, 2, 3, 4].map(at => if at == chosen { none } else { game.app.season.stands[at].window })
  expect expected.count(window => window is not none) == 4
  _ = game.press("{down.repeat(chosen)}x")
  expect game.app.season.stands.map(stand => stand.window) == expected
}

test "x with nothing posted says that the sign is blank, and costs nothing" {
  var game = Game.with_seed(80)
  screen = game.press("x")
  expect screen.news() == "The sign at Abbot is blank."
  expect screen.draft_line().starts_with("Draft for Abbot: 09:00–09:20")
  expect screen.header().ends_with("Trust 60%  Score 0")
}

test "an open window is defended, with a reason" {
  var app = App.new(1, 1)
  app.select(Spring.all.min_by(it => app.season.field.chamber(it).water) else panic("no springs"))
  app.move_draft(-10_000)
  app.post()
  app.run_for(20)
  if each(true, false) { app.post() } else { app.withdraw() }
  expect app.news == News { text: "That window has opened, and can't be changed.", tone: :bad }
}

test "the clock stops when the season ends" {
  var game = Game.with_seed(1, days: 1)
  while not game.app.season.is_over() { game.press_n() }
  game.app.toggle_pause()
  expect game.app.minute_length() is none
    and clock.day_and_time(game.app.season.now()) == "Day 2 08:00"
}

test "a spring is never compared with itself" (choices: List<Spring?>) {
  var app = App.new(1, 1)
  for choice in choices {
    if choice is some(spring) { app.select(spring) } else { app.compare_next() }
    expect app.compared != app.selected
  }
}
