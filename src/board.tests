import ./app { News, Tone }
import ./game_time { Clocked, at }
import ./history as helpers { History, next_start }
import ./plain_forecast { plain_forecasts }
import ./plumbing { Link }

// At 80 columns, the timeline has 49 cells from column 11 on, and the status begins at column 61.
fn board(app: App) -> Frame {
  var frame = Frame.new((80, rows))
  draw(edit frame, app)
  frame
}

fn row_cells(app: App, spring: Spring) -> List<Char> {
  board(app).text().lines()[1 + Int(spring)].char_list()
}

fn text_of(cells: [Char]) -> Text { cells.map(cell => "{cell}").join("") }

fn timeline_of(app: App, spring: Spring) -> Text { text_of(row_cells(app, spring)[11..60]) }

fn status_of(app: App, spring: Spring) -> Text { text_of(row_cells(app, spring)[61..]) }

// Returns a game at 08:00 in which Abbot, and no other, has a window. Abbot next erupts at 11:38.
fn game_with_window(hour: Int, minute: Int) -> App {
  var app = App.new(3, 1)
  expect next_start(app.season, :abbot) == at(11, 38)
  app.draft = Window { opens: at(hour, minute), width: :twenty }
  app.post()
  app
}

test "a window says OPEN from the minute that it opens until it's decided" {
  var app = game_with_window(11, 25)
  while app.season.now() < at(11, 38) {
    expected: Text = if app.season.now() < at(11, 25) {
      "11:25–11:45 ★"
    } else {
      "11:25–11:45 OPEN ★"
    }

    expect Spring.all.map(spring => status_of(app, spring))
      == [expected, "no window", "no window", "no window", "no window"]
    app.pass_minute()
  }
}

// Returns a game at 23:30 on day 1 with a window, at a geyser that won't erupt by 00:02.
fn game_near_midnight(seed: u32, opens: Int) -> App {
  var app = App.new(seed, 2)
  app.run_until(at(23, 30))
  app.select(
    Spring.all.max_by(it => next_start(app.season, it)) else panic("there are five springs")
  )
  expect next_start(app.season, app.selected) > at(24, 2)
  app.draft = Window { opens, width: :twenty }
  app.post()
  app
}

test "tomorrow's window loses its day at midnight" {
  var app = game_near_midnight(u32(each(0..5)), at(24, 5))
  app.run_until(at(23, 59))
  expect status_of(app, app.selected) == "Day 2 00:05–00:25"
  app.pass_minute()
  expect status_of(app, app.selected) == "00:05–00:25"
}

test "a window that opened yesterday has no day" {
  var app = game_near_midnight(u32(each(0..5)), at(23, 55))
  app.run_until(at(24, 2))
  expect status_of(app, app.selected) == "23:55–00:15 OPEN"
}

test "the board and the news say how a window turned out" {
  (hour, minute, decided_at, status_text, news, tone) = each(
    (
      11,
      38,
      at(11, 38),
      "no window  ✓ +58",
      "Abbot erupts on time, in front of 15 visitors! +58",
      Tone.good,
    ),
    (
      11,
      39,
      at(11, 38),
      "no window  ✗ early",
      "Abbot erupts 1 minute before its window.",
      Tone.bad,
    ),
    (
      10,
      30,
      at(10, 51),
      "no window  ✗ late",
      "Abbot's window has closed, and it didn't erupt in time.",
      Tone.bad,
    ),
  )
  var app = game_with_window(hour, minute)
  app.run_until(decided_at - 1)
  expect not status_of(app, :abbot).contains("no window")
  app.pass_minute()
  expect status_of(app, :abbot) == status_text and app.news == News { text: news, tone }
}

test "the board shows the latest window's result, and not an earlier one's" {
  var app = game_with_window(8, 20)
  app.run_until(at(9, 0))
  expect status_of(app, :abbot) == "no window  ✗ late"
  app.season.post(:abbot, Window { opens: at(11, 38), width: :five })
  expect status_of(app, :abbot) == "11:38–11:43 ★"
  app.run_until(at(12, 0))
  expect status_of(app, :abbot) == "no window  ✓ +151"
}

test "the window and the draft lie under their times" {
  var app = game_with_window(9, 0)
  app.draft = Window { opens: at(10, 30), width: :thirty }
  lines = board(app).text().lines().map(line => "{line}")
  expect lines[0].starts_with("─────────────────08:00───────09:00───────10:00───────11:00──")
  expect timeline_of(app, :abbot) == "······│···········████········+·····▒▒▒◆▒▒+······"
  expect lines[2..6].all(line => not line.contains("█") and not line.contains("▒"))
  expect lines[6] == " Draft for Abbot: 10:30–11:00 (30 min), worth 20 and up to 15 in tips"
}

test "a window turns green when it opens" {
  var app = game_with_window(9, 0)
  (minute, style) = each((at(8, 59), Style { color: :cyan }), (at(9, 0), styles.good))
  app.run_until(minute)
  bar = board(app).runs()[1].first_where(run => run.text.contains("█")) else panic("it has no bar")
  expect bar.style == style
}

test "the timeline marks just the eruptions that really started" (seed: u32, minutes_played: u8) {
  var app = App.new(seed, 1)
  app.run_until(at(8, minutes_played))
  app.move_draft(-10_000)
  now = app.season.now()
  history = History.new(seed, now)
  for spring in Spring.all {
    for column, cell in timeline_of(app, spring).char_list() {
      first = now - now % 5 - 30 + 5 * column
      expect (cell == '▲') == history.bursts(spring).any(burst => first <= burst.start < first + 5)
    }
  }
}

// Returns the minute at which the forecast's cell begins, if the board isn't scrolled.
fn forecast_cell(app: App, spring: Spring) -> Int? {
  column = try timeline_of(app, spring).char_list().find('◆')
  app.season.now() / 5 * 5 - 30 + 5 * column
}

test "the forecast's cell moves as soon as a mark does, and the draft stays" {
  var app = App.new(3, 2)
  app.select(:bellows)
  expect forecast_cell(app, :bellows) == at(8, 35)
  app.season.mark(:bellows, :cauldron, :heat)
  app.season.mark(:bellows, :ember, :water)
  expect forecast_cell(app, :bellows) == at(8, 50)
  expect app.draft == Window { opens: at(8, 27), width: :twenty }
}

test "the forecast has the color of the cell that it's in" {
  var app = App.new(3, 1)
  app.draft = Window { opens: at(10, 40), width: :twenty }
  (is_posted, selected, now, style) = each(
    (false, Spring.abbot, at(8, 0), styles.draft),
    (false, Spring.ember, at(8, 0), styles.faint),
    (true, Spring.abbot, at(8, 0), Style { color: :cyan }),
    (true, Spring.abbot, at(10, 40), styles.good),
  )
  if is_posted { app.post() }
  app.select(selected)
  app.run_until(now)
  run = board(app).runs()[1].first_where(it => it.text.contains("◆")) else panic("it has no ◆")
  expect run.style == style
}

test "an eruption's start and the present both win over the forecast" {
  var app = App.new(3, 1)
  app.run_until(at(8, 35))
  expect app.season.forecast(:bellows) == at(8, 37) and forecast_cell(app, :bellows) is none
  app.run_until(at(8, 40))
  expect forecast_cell(app, :bellows) == at(8, 35)
  start = app.season.latest_eruption(:cauldron).start
  expect timeline_cell(app, :cauldron, start / 5 * 5, start) == ("▲", styles.strong)
}

test "each row has one forecast, in its own cell, if that's in view" (
  seed: u32,
  link: Link?,
  minutes_played: u8,
) {
  var app = App.new(seed, 1)
  app.season.mark(:abbot, :cauldron, link)
  app.run_until(at(8, minutes_played))
  app.move_draft(-10_000)
  now = app.season.now()
  forecasts = plain_forecasts(History.new(seed, now), app.season.marks, now)
  for spring in Spring.all {
    for column, cell in timeline_of(app, spring).char_list() {
      first = now - now % 5 - 30 + 5 * column
      if cell is '▲' | '│' { continue }
      expect (cell == '◆') == (first <= forecasts[Int(spring)] < first + 5)
    }
  }
}

test "the forecast scrolls with the board" {
  var app = App.new(3, 1)
  app.draft = Window { opens: at(14, 0), width: :twenty }
  expect board(app).text().lines()[0].starts_with("──────────────────11:00")
  expect timeline_of(app, :abbot).starts_with("····◆··+")
  expect not timeline_of(app, :bellows).contains("◆")
}
