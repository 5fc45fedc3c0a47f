// The screen as a whole: its header, its pages, its clock and its size.
import ./game { Game, down }
import ./game_time { Clocked }
import ./history { next_start }
import ./window { Window }

test "the header shows the trust and the score" {
  var game = Game.with_seed(3, days: 1)
  expect game.screen().header().ends_with("Trust 60%  Score 0")
  game.app.draft = Window { opens: next_start(game.app.season, :abbot), width: :five }
  game.app.post()
  while game.app.season.stand(:abbot).window is not none { game.app.pass_minute() }
  expect game.screen().header().ends_with("Trust 64%  Score 155")
}

test "the clock runs only after Space, and stops again" {
  var game = Game.with_seed(1, days: 1)
  game.wait(10, 300ms)
  expect game.press(" ").contains("Day 1 08:00")
  game.wait(10, 300ms)
  expect game.press(" ").contains("Day 1 08:10")
  game.wait(10, 300ms)
  expect game.screen().contains("Day 1 08:10")
}

test "the game waits while the terminal is too small" {
  var game = Game.with_seed(1, days: 1)
  _ = game.press(" ")
  game.session.resize(each((79, 24), (80, 23)))
  expect game.screen().contains("needs 80 columns")
  game.wait(10, 300ms)
  game.session.resize((80, 24))
  expect game.screen().contains("Day 1 08:00")
}

test "each page has its own key, and Tab goes round them in order" {
  pages = [
    ("2", "eruption length, and the interval"),
    ("3", "the last six hours"),
    ("4", "What you think is down there"),
    ("?", "A geyser erupts when"),
    ("1", "▟█"),
  ]
  var game = Game.with_seed(1, days: 1)
  uses_tab = each(true, false)
  for (key, words) in pages {
    expect game.press(if uses_tab { "\t" } else { key }).contains(words)
  }
}

test "a digit or Tab turns to the intervals, and c compares with the next spring" {
  var game = Game.with_seed(1, days: 1)
  expect game.press(each("2", "\t")).contains("Meanwhile Bellows erupted")
  expect game.press("c").contains("Meanwhile Cauldron erupted")
  expect game.press("ccc").contains("Meanwhile Bellows erupted")
}

type Step = key(u8) | wait(u8) | resize(u8, u8)

test "after the season, only the notebook's keys do anything" {
  var game = Game.all_marked_water_to_the_end()
  before = game.screen()
  for key in ["\r", "x", "m", " ", "n", "f", "l", "+", ">"] { expect game.press(key) == before }

  screen = game.press("2{down}")
  expect screen.page().any(row => row.starts_with(" Bellows: eruption length, and the interval"))
  expect screen.geyser(:bellows).starts_with("▸Bellows       0 points")
}

test "no keys, at any size of screen, change the geysers or a window that has opened" (
  seed: u32,
  steps: List<Step>,
) {
  var game = Game.with_seed(seed, days: 1)
  var unwatched = copy game.app.season.field
  for step in steps.first_items(30) {
    before = copy game.app.season
    match step {
      :key(choice) => {
        events = game.session.active_events()
        game.session.send_event(events[choice % events.size])
      }
      :wait(minutes) => for _ in 0..minutes {
        if not game.app.season.is_over() { game.app.pass_minute() }
      }
      :resize(columns, rows) => game.session.resize((70 + Int(columns), 20 + Int(rows) / 4))
    }

    _ = game.screen()
    while unwatched.now < game.app.season.now() { unwatched = unwatched.next() }
    expect game.app.season.field == unwatched
    for at, stand in before.stands {
      expect step is :wait(_)
        or not stand.is_locked(before.now())
        or game.app.season.stands[at] == stand
    }
  }
}

test "every page can be drawn all season, wherever the draft is" {
  var game = Game.with_seed(1, days: 1)
  game.session.resize(each((80, 24), (133, 41), (500, 30)))
  for round in 0..24 {
    game.app.run_for(60)
    game.app.select(game.app.selected.shifted(1))
    game.app.move_draft([-10_000, 0, 10_000][round % 3])
    game.app.post()
    for page in Page.all { expect game.press("{page.key}").contains(game.app.news.text) }
  }
}

test "the longest season can be played to its end" {
  var game = Game.with_seed(5, days: 30)
  while not game.app.season.is_over() {
    if game.app.season.stand(:abbot).window is none { game.app.post() }
    game.app.pass_minute()
  }

  for page in Page.all { expect game.press("{page.key}").contains("Day 31 08:00") }
}
