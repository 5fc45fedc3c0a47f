// The board, as the warden sees it in a game. With seed 3, Abbot first erupts at 11:38.
import ./game { Game, right }
import ./game_time { Clocked, at }
import ./history { History, next_start }
import ./news { News, Tone }
import ./plain_forecast { plain_forecasts }
import ./plumbing { Link }
import ./screen { geyser_row }
import ./window { Width }

test "a window says OPEN from the minute that it opens until it's decided" {
  var game = Game.with_seed(3, days: 1)
  expect next_start(game.app.season, :abbot) == at(11, 38)
  game.post(:abbot, at(11, 25))
  while game.app.season.now() < at(11, 38) {
    expected: Text = if game.app.season.now() < at(11, 25) {
      "11:25–11:45 ★"
    } else {
      "11:25–11:45 OPEN ★"
    }

    screen = game.screen()
    expect Spring.all.map(spring => screen.status(spring))
      == [expected, "no window", "no window", "no window", "no window"]
    game.app.pass_minute()
  }
}

test "a window that opens tomorrow has its day in the draft's line, the status and the news" {
  var game = Game.with_seed(11)
  worth = "(20 min), worth 35 and up to 25 in tips"
  expect game.press("{">".repeat(30)}...").draft_line() == "Draft for Abbot: 23:55–00:15 {worth}"
  expect game.press(right.repeat(2)).draft_line() == "Draft for Abbot: Day 2 00:05–00:25 {worth}"
  screen = game.press("\r")
  expect screen.draft_line() == "Posted for Abbot: Day 2 00:05–00:25 {worth}"
  expect screen.geyser(:abbot).starts_with("▸Abbot")
    and screen.geyser(:abbot).ends_with(" Day 2 00:05–00:25 ★")
  expect screen.news() == "The sign at Abbot says: next eruption expected at Day 2 00:05–00:25."
}

test "tomorrow's window has its day and its star in view" {
  var game = Game.with_seed(11)
  game.skip_to(at(22, 28), :cauldron)
  _ = game.press("\r")
  expect game.screen().status(:cauldron) == "Day 2 03:48–04:08 ★"
}

test "the last day of the longest season fits the smallest screen, with the longest name" {
  var game = Game.with_seed(11, days: 30)
  width = each(Width.all)
  game.app.select(:cauldron)
  game.app.draft = Window { opens: game.app.season.last_minute - 60, width }
  screen = game.press("\r")
  span = "Day 31 07:00–{clock.time_of_day(7 * 60 + width.minutes)}"
  expect screen.geyser(:cauldron).ends_with("{span} ★") and screen.news().ends_with("{span}.")
  expect screen.draft_line().starts_with("Posted for Cauldron: {span}")
    and screen.draft_line().ends_with(" in tips")
}

test "a two-digit day leaves the star in view, and covers none of the timeline" {
  var game = Game.with_seed(80, days: 30)
  timeline = game.screen().timeline(:ember)
  game.app.season.post(:ember, Window { opens: at(9 * 24, 0), width: :twenty })
  expect game.screen().geyser(:ember) == " Ember     {timeline}Day 10 00:00–00:20 ★"
}

// Returns a game at 23:30 on day 1 with a window, at a geyser that won't erupt by 00:02.
fn game_near_midnight(seed: u32, opens: Int) -> Game {
  var game = Game.with_seed(seed)
  game.app.run_until(at(23, 30))
  spring =
    Spring.all.max_by(it => next_start(game.app.season, it)) else panic("there are five springs")
  expect next_start(game.app.season, spring) > at(24, 2)
  game.post(spring, opens)
  game
}

test "tomorrow's window loses its day at midnight" {
  var game = game_near_midnight(u32(each(0..5)), at(24, 5))
  game.app.run_until(at(23, 59))
  expect game.screen().status(game.app.selected) == "Day 2 00:05–00:25"
  game.app.pass_minute()
  expect game.screen().status(game.app.selected) == "00:05–00:25"
}

test "a window that opened yesterday has no day" {
  var game = game_near_midnight(u32(each(0..5)), at(23, 55))
  game.app.run_until(at(24, 2))
  expect game.screen().status(game.app.selected) == "23:55–00:15 OPEN"
}

test "the board and the news say how a window turned out" {
  (hour, minute, decided_at, status_text, news, tone) = each(
    (
      11,
      38,
      at(11, 38),
      "no window  ✓ +58",
      "Abbot erupts on time, in front of 15 visitors! +58",
      Tone.good,
    ),
    (
      11,
      39,
      at(11, 38),
      "no window  ✗ early",
      "Abbot erupts 1 minute before its window.",
      Tone.bad,
    ),
    (
      10,
      30,
      at(10, 51),
      "no window  ✗ late",
      "Abbot's window has closed, and it didn't erupt in time.",
      Tone.bad,
    ),
  )
  var game = Game.with_seed(3, days: 1)
  game.post(:abbot, at(hour, minute))
  game.app.run_until(decided_at - 1)
  expect not game.screen().status(:abbot).contains("no window")
  game.app.pass_minute()
  expect game.screen().status(:abbot) == status_text and game.app.news == News { text: news, tone }
}

test "the board shows the latest window's result, and not an earlier one's" {
  var game = Game.with_seed(3, days: 1)
  game.post(:abbot, at(8, 20))
  game.app.run_until(at(9, 0))
  expect game.screen().status(:abbot) == "no window  ✗ late"
  game.app.season.post(:abbot, Window { opens: at(11, 38), width: :five })
  expect game.screen().status(:abbot) == "11:38–11:43 ★"
  game.app.run_until(at(12, 0))
  expect game.screen().status(:abbot) == "no window  ✓ +151"
}

test "the window and the draft lie under their times" {
  var game = Game.with_seed(3, days: 1)
  game.post(:abbot, at(9, 0))
  game.app.draft = Window { opens: at(10, 30), width: :thirty }
  screen = game.screen()
  expect screen.hours().starts_with("─────────────────08:00───────09:00───────10:00───────11:00──")
  expect screen.timeline(:abbot) == "······│···········████········+·····▒▒▒◆▒▒+······"
  others = Spring.all[1..].map(spring => screen.geyser(spring))
  expect others.all(row => not row.contains("█") and not row.contains("▒"))
  expect screen.draft_line()
    == "Draft for Abbot: 10:30–11:00 (30 min), worth 20 and up to 15 in tips"
}

// Returns the style of the first of these glyphs in a geyser's row.
fn style_of(edit game: Game, spring: Spring, glyph: Str) -> Style {
  runs = game.frame().runs()[geyser_row(spring)]
  run = runs.first_where(it => it.text.contains(glyph)) else panic("it has no {glyph}")
  run.style
}

test "a window turns green when it opens" {
  var game = Game.with_seed(3, days: 1)
  game.post(:abbot, at(9, 0))
  (minute, style) = each((at(8, 59), Style { color: :cyan }), (at(9, 0), styles.good))
  game.app.run_until(minute)
  expect style_of(edit game, :abbot, "█") == style
}

test "the timeline marks just the eruptions that really started" (seed: u32, minutes_played: u8) {
  var game = Game.with_seed(seed, days: 1)
  game.app.run_until(at(8, minutes_played))
  game.app.move_draft(-10_000)
  now = game.app.season.now()
  history = History.new(seed, now)
  for spring in Spring.all {
    for column, cell in game.screen().timeline(spring).char_list() {
      first = now - now % 5 - 30 + 5 * column
      expect (cell == '▲') == history.bursts(spring).any(burst => first <= burst.start < first + 5)
    }
  }
}

// Returns the minute at which the forecast's cell begins, if the board isn't scrolled.
fn forecast_cell(edit game: Game, spring: Spring) -> Int? {
  column = try game.screen().timeline(spring).char_list().find('◆')
  game.app.season.now() / 5 * 5 - 30 + 5 * column
}

test "the forecast's cell moves as soon as a mark does, and the draft stays" {
  var game = Game.with_seed(3)
  game.app.select(:bellows)
  expect forecast_cell(edit game, :bellows) == at(8, 35)
  game.app.season.mark(:bellows, :cauldron, :heat)
  game.app.season.mark(:bellows, :ember, :water)
  expect forecast_cell(edit game, :bellows) == at(8, 50)
  expect game.app.draft == Window { opens: at(8, 27), width: :twenty }
}

test "the forecast has the color of the cell that it's in" {
  var game = Game.with_seed(3, days: 1)
  game.app.draft = Window { opens: at(10, 40), width: :twenty }
  (is_posted, selected, now, style) = each(
    (false, Spring.abbot, at(8, 0), styles.draft),
    (false, Spring.ember, at(8, 0), styles.faint),
    (true, Spring.abbot, at(8, 0), Style { color: :cyan }),
    (true, Spring.abbot, at(10, 40), styles.good),
  )
  if is_posted { game.app.post() }
  game.app.select(selected)
  game.app.run_until(now)
  expect style_of(edit game, :abbot, "◆") == style
}

test "an eruption's start and the present both win over the forecast" {
  var game = Game.with_seed(3, days: 1)
  game.app.run_until(at(8, 35))
  expect game.app.season.forecast(:bellows) == at(8, 37)
    and forecast_cell(edit game, :bellows) is none
  game.app.run_until(at(8, 40))
  expect forecast_cell(edit game, :bellows) == at(8, 35)
  start = game.app.season.latest_eruption(:cauldron).start
  expect timeline_cell(game.app, :cauldron, start / 5 * 5, start) == ("▲", styles.strong)
}

test "each row has one forecast, in its own cell, if that's in view" (
  seed: u32,
  link: Link?,
  minutes_played: u8,
) {
  var game = Game.with_seed(seed, days: 1)
  game.app.season.mark(:abbot, :cauldron, link)
  game.app.run_until(at(8, minutes_played))
  game.app.move_draft(-10_000)
  now = game.app.season.now()
  forecasts = plain_forecasts(History.new(seed, now), game.app.season.marks, now)
  for spring in Spring.all {
    for column, cell in game.screen().timeline(spring).char_list() {
      first = now - now % 5 - 30 + 5 * column
      if cell is '▲' | '│' { continue }
      expect (cell == '◆') == (first <= forecasts[Int(spring)] < first + 5)
    }
  }
}

test "the board scrolls to follow a draft that's far ahead" {
  var game = Game.with_seed(1, days: 1)
  row = game.press(">".repeat(20)).geyser(:abbot)
  expect row.starts_with("▸Abbot") and row.contains("▒▒▒▒")
}

test "the timelines end with the season, and a window has to open before then" {
  var game = Game.with_seed(80, days: 1)
  screen = game.press(">".repeat(46))
  expect screen.draft_line().starts_with("Draft for Abbot: Day 2 08:00–08:20")

  // The season ends at 08:00, which is six cells from the edge.
  expect screen.hours().ends_with("08:00{"─".repeat(21)}")
  for spring in Spring.all[1..] {
    expect screen.timeline(spring).ends_with("+···········      ")
  }

  expect game.press("\r").news() == "The season will be over by then."
  expect game.press(",\r").status(:abbot) == "Day 2 07:59–08:19 ★"
}

test "the forecast scrolls with the board" {
  var game = Game.with_seed(3, days: 1)
  game.app.draft = Window { opens: at(14, 0), width: :twenty }
  expect game.screen().hours().starts_with("──────────────────11:00")
  expect game.screen().timeline(:abbot).starts_with("····◆··+")
  expect not game.screen().timeline(:bellows).contains("◆")
}
