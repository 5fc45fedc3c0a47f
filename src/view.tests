import ./game { Game, down, left, right, up }
import ./game_time { Clocked, at }
import ./history { next_start }
import ./screen { Screen }
import ./springs { Spring }
import ./window { Width, Window }

test "keys choose a geyser, shape a window, post it and take it down" {
  var game = Game.with_seed(1, days: 1)
  _ = game.press(down)
  suggested = game.app.draft.opens
  screen = game.press(">{right}..,-\r")
  posted = game.app.season.stand(:bellows).window else panic("nothing was posted")
  expect posted.opens == suggested + 30 + 5 + 1 + 5 and posted.width is :ten
  span = clock.span(posted, game.app.season.now())
  expect screen.contains("Posted for Bellows: {span} (10 min), worth 60")
  expect screen.geyser(:bellows).starts_with("▸Bellows") and screen.geyser(:bellows).count("█") == 2
  expect game.press("x").contains("The sign at Bellows is blank.")
  expect game.app.season.stand(:bellows).window is none
}

test "each key moves or resizes the draft by its own amount" {
  (key, minutes, width) = each(
    (left, -5, 20),
    (right, 5, 20),
    (",", -1, 20),
    (".", 1, 20),
    ("<", -30, 20),
    (">", 30, 20),
    ("-", 5, 10),
    ("+", -5, 30),
    ("=", -5, 30),
  )
  var game = Game.with_seed(1, days: 1)
  _ = game.press(">")
  before = game.app.draft.opens
  _ = game.press(key)
  expect game.app.draft.opens == before + minutes and game.app.draft.width.minutes == width
}

test "the arrows go round the geysers, and bring back a posted window as the draft" {
  var game = Game.with_seed(1, days: 1)
  _ = game.press(">>-\r")
  posted = game.app.draft
  expect game.press(up).contains("Draft for Ember")
  expect game.press(down).contains("Posted for Abbot") and game.app.draft == posted
}

test "the header shows the trust and the score" {
  var game = Game.with_seed(3, days: 1)
  expect game.screen().header().ends_with("Trust 60%  Score 0")
  game.app.draft = Window { opens: next_start(game.app.season, :abbot), width: :five }
  game.app.post()
  while game.app.season.stand(:abbot).window is not none { game.app.pass_minute() }
  expect game.screen().header().ends_with("Trust 64%  Score 155")
}

test "holding Enter while the clock runs draws no more visitors than trust allows" {
  var game = Game.with_seed(3, days: 1)
  _ = game.press("--<<<<<<< ")

  // The draft keeps 20 minutes ahead of the clock, so each Enter puts the window off by a minute.
  for _ in 0..45 {
    _ = game.press("\r")
    game.wait(1, 300ms)
  }

  expect game.screen().contains("Day 1 08:45") and game.screen().contains("Trust 60%")
  expect game.app.season.stand(:abbot).crowd.size() == 30
}

test "x takes down the chosen geyser's window, and no other" {
  var game = Game.with_seed(1, days: 1)
  game.post_all_suggestions()
  chosen = each(0..5)
  expected =
    [0, 1, 2, 3, 4].map(at => if at == chosen { none } else { game.app.season.stands[at].window })
  expect expected.count(window => window is not none) == 4
  _ = game.press("{down.repeat(chosen)}x")
  expect game.app.season.stands.map(stand => stand.window) == expected
}

test "the board scrolls to follow a draft that's far ahead" {
  var game = Game.with_seed(1, days: 1)
  row = game.press(">".repeat(20)).geyser(:abbot)
  expect row.starts_with("▸Abbot") and row.contains("▒▒▒▒")
}

test "a window that opens tomorrow has its day in the draft's line, the status and the news" {
  var game = Game.with_seed(11)
  worth = "(20 min), worth 35 and up to 25 in tips"
  expect game.press("{">".repeat(30)}...").draft_line() == "Draft for Abbot: 23:55–00:15 {worth}"
  expect game.press(right.repeat(2)).draft_line() == "Draft for Abbot: Day 2 00:05–00:25 {worth}"
  screen = game.press("\r")
  expect screen.draft_line() == "Posted for Abbot: Day 2 00:05–00:25 {worth}"
  expect screen.geyser(:abbot).starts_with("▸Abbot")
    and screen.geyser(:abbot).ends_with(" Day 2 00:05–00:25 ★")
  expect screen.news() == "The sign at Abbot says: next eruption expected at Day 2 00:05–00:25."
}

test "the last day of the longest season fits the smallest screen, with the longest name" {
  var game = Game.with_seed(11, days: 30)
  width = each(Width.all)
  game.app.select(:cauldron)
  game.app.draft = Window { opens: game.app.season.last_minute - 60, width }
  screen = game.press("\r")
  span = "Day 31 07:00–{clock.time_of_day(7 * 60 + width.minutes)}"
  expect screen.geyser(:cauldron).ends_with("{span} ★") and screen.news().ends_with("{span}.")
  expect screen.draft_line().starts_with("Posted for Cauldron: {span}")
    and screen.draft_line().ends_with(" in tips")
}

test "the clock runs only after Space, and stops again" {
  var game = Game.with_seed(1, days: 1)
  game.wait(10, 300ms)
  expect game.press(" ").contains("Day 1 08:00")
  game.wait(10, 300ms)
  expect game.press(" ").contains("Day 1 08:10")
  game.wait(10, 300ms)
  expect game.screen().contains("Day 1 08:10")
}

test "the game waits while the terminal is too small" {
  var game = Game.with_seed(1, days: 1)
  _ = game.press(" ")
  game.session.resize(each((79, 24), (80, 23)))
  expect game.screen().contains("needs 80 columns")
  game.wait(10, 300ms)
  game.session.resize((80, 24))
  expect game.screen().contains("Day 1 08:00")
}

test "each page has its own key, and Tab goes round them in order" {
  pages = [
    ("2", "eruption length, and the interval"),
    ("3", "the last six hours"),
    ("4", "What you think is down there"),
    ("?", "A geyser erupts when"),
    ("1", "▟█"),
  ]
  var game = Game.with_seed(1, days: 1)
  uses_tab = each(true, false)
  for (key, words) in pages {
    expect game.press(if uses_tab { "\t" } else { key }).contains(words)
  }
}

test "a digit or Tab turns to the intervals, and c compares with the next spring" {
  var game = Game.with_seed(1, days: 1)
  expect game.press(each("2", "\t")).contains("Meanwhile Bellows erupted")
  expect game.press("c").contains("Meanwhile Cauldron erupted")
  expect game.press("ccc").contains("Meanwhile Bellows erupted")
}

test "m marks water, then heat, then nothing, and the survey draws only the player's marks" {
  var game = Game.with_seed(1, days: 1)
  expect game.press("4").text.count("●") == 2
  expect game.press("m").contains("●≈≈≈≈≈≈≈≈●")
  expect game.press("m").contains("●━━━━━━━━●")
  expect game.press("m").contains("Abbot and Bellows: nothing")
}

test "the survey shows the real connections once the season is over" {
  var game = Game.with_seed(1, days: 1)
  game.app.run_to_end()
  screen = game.screen()
  expect screen.contains("What was really down there")
  expect screen.text.count("water    nothing") + screen.text.count("heat     nothing") == 3
}

test "the survey's result says of each pair what was there, what was marked and what that earned" {
  var game = Game.with_seed(3, days: 1)
  _ = game.press("mmccm")
  game.app.run_to_end()
  expect game.screen().contains("A–B   nothing  heat      -100")
  expect game.screen().contains("A–D   water    water      200")
  expect game.screen().contains("B–C   heat     nothing      0")
  expect game.screen().contains("     │        ●━━━━━━━━●        │        │ ")
  expect game.screen().contains("     ●≈≈≈≈≈≈≈≈≈≈≈≈≈≈≈≈≈≈≈≈≈≈≈≈≈≈●        │")
  expect game.screen().contains("     │        ●≈≈≈≈≈≈≈≈≈≈≈≈≈≈≈≈≈≈≈≈≈≈≈≈≈≈●")
}

test "the report adds up the windows and the survey" {
  var game = Game.with_seed(1, days: 1)
  _ = game.press("m{down}{down}{down}++++{"<".repeat(9)}\r")
  game.app.run_to_end()
  screen = game.screen()
  expect screen.contains("Dervish       6 points   1 of 1 window came true, for 2 visitors")
  expect screen.contains("Survey      200 points")
  expect screen.contains("The season is over, with 206 points. Your rank: Summer volunteer.")
}

type Step = key(u8) | wait(u8) | resize(u8, u8)

test "no keys, at any size of screen, change the geysers or a window that has opened" (
  seed: u32,
  steps: List<Step>,
) {
  var game = Game.with_seed(seed, days: 1)
  var unwatched = copy game.app.season.field
  for step in steps.first_items(30) {
    before = copy game.app.season
    match step {
      :key(choice) => {
        events = game.session.active_events()
        game.session.send_event(events[choice % events.size])
      }
      :wait(minutes) => for _ in 0..minutes {
        if not game.app.season.is_over() { game.app.pass_minute() }
      }
      :resize(columns, rows) => game.session.resize((70 + Int(columns), 20 + Int(rows) / 4))
    }

    _ = game.screen()
    while unwatched.now < game.app.season.now() { unwatched = unwatched.next() }
    expect game.app.season.field == unwatched
    for at, stand in before.stands {
      expect step is :wait(_)
        or not stand.is_locked(before.now())
        or game.app.season.stands[at] == stand
    }
  }
}

test "every page can be drawn all season, wherever the draft is" {
  var game = Game.with_seed(1, days: 1)
  game.session.resize(each((80, 24), (133, 41), (500, 30)))
  for round in 0..24 {
    game.app.run_for(60)
    game.app.select(game.app.selected.shifted(1))
    game.app.move_draft([-10_000, 0, 10_000][round % 3])
    game.app.post()
    for page in Page.all { expect game.press("{page.key}").contains(game.app.news.text) }
  }
}

test "the longest season can be played to its end" {
  var game = Game.with_seed(5, days: 30)
  while not game.app.season.is_over() {
    if game.app.season.stand(:abbot).window is none { game.app.post() }
    game.app.pass_minute()
  }

  for page in Page.all { expect game.press("{page.key}").contains("Day 31 08:00") }
}
