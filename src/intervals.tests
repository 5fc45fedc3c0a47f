import ./game { Game }
import ./game_time { Clocked, at }
import ./history { History }
import ./screen { Screen, text_of }
import ./springs { Spring }
import ./window { Width, Window }

// The page's rows on the smallest screen.
const title_row = 0
const first_plot_row = 1
const first_log_row = 1
const axis_row = 10
const legend_row = 11

// The longest eruptions are at the top.
fn plot_row(duration: Int) -> Int { 13 - duration }

fn page(app: App, columns: Int = 80) -> List<Text> {
  var frame = Frame.new((columns, 12))
  draw(edit frame, app)
  frame.text().lines().map(line => "{line}")
}

fn dot_columns(line: Str) -> List<Int> {
  var columns = List<Int>()
  for column, char in line.char_list() {
    if char is '○' | '◐' | '●' | '*' { columns.push(column) }
  }

  columns
}

test "each cycle is a dot in the row for its duration, and there are no other dots" {
  app = App.new(3, 1)
  cycles = app.season.notebook.cycles(:abbot)
  lines = page(app)

  // Abbot's longest interval is 5h34, so a column is 8 minutes.
  for duration in 4..=12 {
    matching = cycles.filter(cycle => cycle.eruption.duration == duration)
    expected = Set.of(matching.map(cycle => 9 + cycle.interval / 8))
    expect lines[plot_row(duration)].contains("{duration} min │")
    expect Set.of(dot_columns(lines[plot_row(duration)])) == expected
  }
}

test "the latest eruption's row is marked, and heads the log" {
  app = App.new(3, 1)
  latest = app.season.notebook.eruptions(:abbot).last() else panic("it has erupted")
  lines = page(app)
  expect lines[plot_row(latest.duration)].starts_with("▸")
  expect lines[first_log_row].ends_with(
    "{clock.time_of_day(latest.start)}   {latest.duration} min     ?"
  )
}

test "no row is marked while the eruption is still going" {
  app = App.new(1, 1)
  expect app.season.field.chamber(:abbot).is_erupting
  expect not page(app).any(line => line.starts_with("▸"))
}

// Returns the plot's dots, by their row and column.
fn dots(lines: [Text]) -> Map<(Int, Int), Char> {
  var found = Map<(Int, Int), Char>()
  for row in first_plot_row..axis_row {
    for column in dot_columns(lines[row]) { found[(row, column)] = lines[row].char_list()[column] }
  }

  found
}

// A cell shows a kind of dot only if that's true of every interval in it.
fn expected_dots(
  history: History,
  selected: Spring,
  compared: Spring,
  columns: Int = 80,
) -> Map<(Int, Int), Char> {
  bursts = history.bursts(selected)
  var longest = 0, counts = Map<(Int, Int), List<Int>>()
  for at in 1..bursts.size {
    longest = max(longest, bursts[at].start - bursts[at - 1].start)
  }

  minutes_per_column = (longest + 15).ceil_div(columns - 31)
  for at in 1..bursts.size {
    (burst, next) = (bursts[at - 1], bursts[at])
    var times = 0
    for minute in burst.start..next.start {
      if history.starts_at(compared, minute) { times += 1 }
    }

    cell = (plot_row(burst.end - burst.start), 9 + (next.start - burst.start) / minutes_per_column)
    counts.get_or_insert(cell, []).push(times)
  }

  Map.of_pairs(counts.map((cell, times) => (cell, true_of_all(times))))
}

fn true_of_all(times: [Int]) -> Char {
  if times.all(it => it == 0) { return '○' }
  if times.all(it => it == 1) { return '◐' }
  if times.all(it => it > 1) { '●' } else { '*' }
}

test "each dot says how often the compared spring really erupted in that interval" (seed: u32) {
  expect_true_dots(seed, 0, 80)
}

fn expect_true_dots(seed: u32, days: Int, columns: Int) {
  var app = App.new(seed, 30)
  app.run_for(days * 1440)
  history = History.new(seed, app.season.now())
  for selected in Spring.all {
    for compared in Spring.all.filter(it => it != selected) {
      (app.selected, app.compared) = (selected, compared)
      expect dots(page(app, columns)) == expected_dots(history, selected, compared, columns)
    }
  }
}

test "no dot hides another as the plot fills up, at any width" (
  seed: u32,
  days: u8,
  extra_columns: u8,
) {
  expect_true_dots(seed, days % 4, 80 + Int(extra_columns))
}

test "no dot hides another at the end of the longest season" {
  set_time_limit(120s)
  expect_true_dots(11, 30, 80)
}

test "an eruption that starts in the same minute counts in the interval that it opens" {
  var app = App.new(1, 1)
  history = History.new(1, app.season.now())
  expect history.starts_at(:ember, 1504) and history.starts_at(:cauldron, 1504)

  // That was the first of Cauldron's two eruptions in an interval of 183 minutes.
  (app.selected, app.compared) = (:ember, :cauldron)
  expect dots(page(app)) == expected_dots(history, :ember, :cauldron)
}

test "a cell whose dots are of different kinds is mixed, whichever came last" {
  var app = App.new(11, 2)
  app.select(:bellows)
  expect app.compared is :abbot
  lines = page(app)
  (duration, expected) = each((9, "◐*◐"), (6, "*○"), (4, "○"))
  row = lines[plot_row(duration)]
  expect dot_columns(row).map(column => "{row.char_list()[column]}").join("") == expected
}

fn two_digits(number: Int) -> Text { "{number / 10}{number % 10}" }

fn expected_log(history: History, spring: Spring) -> List<List<Text>> {
  var lines = List<List<Text>>(), next_start: Int? = none
  for burst in history.bursts(spring).reversed().first_items(10) {
    began = "{two_digits(burst.start / 60 % 24)}:{two_digits(burst.start % 60)}"
    next: Text = if next_start is some(start) {
      "{(start - burst.start) / 60}h{two_digits((start - burst.start) % 60)}"
    } else if burst.end == history.fields.size {
      "now"
    } else {
      "?"
    }

    lines.push([began, "{burst.end - burst.start}", "min", next])
    next_start = burst.start
  }

  lines
}

fn log_words(line: Str) -> List<Text> {
  text_of(line.char_list()[60..]).words().map(word => "{word}")
}

test "the log says when each eruption began, how long it lasted and how soon the next began" (
  seed: u32,
  minutes_played: u8,
) {
  var app = App.new(seed, 1)
  app.run_for(minutes_played)
  history = History.new(seed, app.season.now())
  for spring in Spring.all {
    app.select(spring)
    expected = expected_log(history, spring)
    lines = page(app)
    expect lines[title_row].starts_with(" {spring.title}: ")
    expect lines[first_log_row..][..expected.size].map(line => log_words(line)) == expected
  }
}

test "the axis, the draft and the wait so far are on the same scale as the dots" {
  // Abbot last erupted 50 minutes ago, for 8 minutes. A column is 8 minutes, from column 9.
  var app = App.new(3, 1)
  app.draft = Window { opens: app.season.now() - 50 + 120, width: :sixty }
  lines = page(app)
  expect lines[plot_row(8)].starts_with(
    "▸ 8 min │━━━━━━·········░░░░░░░░······◐···················  "
  )
  expect lines[axis_row].starts_with("        └───────┴1h─────┴2h────┴3h─────┴4h────┴5h─────┴6h─  ")
  expect lines[legend_row]
    == " Meanwhile Bellows erupted: ○ never  ◐ once  ● more  * mixed  ━ waited  ░ draft"
}

test "on a larger screen, each dot is still beside its duration and above its interval" {
  app = App.new(3, 1)
  bursts = History.new(3, app.season.now()).bursts(:abbot)
  var frame = Frame.new((130, 30))
  draw(edit frame, app)
  lines = frame.text().lines()

  // There are three rows for each minute of eruption, and a column is 4 minutes.
  for duration in 4..=12 {
    var expected = Set<Int>()
    for at in 1..bursts.size {
      (burst, next) = (bursts[at - 1], bursts[at])
      if burst.end - burst.start == duration { expected.add(9 + (next.start - burst.start) / 4) }
    }

    line = lines[3 * plot_row(duration)]
    expect line.contains(" {duration} min │") and Set.of(dot_columns(line)) == expected
  }

  below_plot = 3 * plot_row(4) + 1
  expect lines[below_plot].starts_with("        └───────────────┴1h────────────┴2h")
}

test "the whole legend of the intervals fits the smallest screen, with any spring's name" {
  var game = Game.with_seed(1, days: 1)
  spring = each(Spring.all)
  (game.app.selected, game.app.compared) = (spring.shifted(1), spring)
  key = "○ never  ◐ once  ● more  * mixed  ━ waited  ░ draft"
  expect game.press("2").page()[legend_row] == " Meanwhile {spring.title} erupted: {key}"
}

// Returns the columns of the intervals page's plot that are shaded.
fn shaded_columns(screen: Screen) -> List<Int> {
  rows = screen.page()[first_plot_row..axis_row].map(line => line.pad_end(80).char_list())
  List.filled_by(80, column => column).filter(column => rows.any(row => row[column] == '░'))
}

test "the legend points to a draft that's past the plot's edge, until it comes into view" {
  var game = Game.without_last_calls(67)
  _ = game.press("2")
  game.skip_to(at(9, 11), :abbot)
  expect game.draft_span() == "12:21–12:41" and shaded_columns(game.screen()).is_empty()
  expect game.screen().page()[legend_row].ends_with("━ waited  draft →")

  legend = " Meanwhile Cauldron erupted: ○ never  ◐ once  ● more  * mixed  ━ waited  "
  expect game.press("cc").page()[legend_row] == "{legend}draft →"
  expect game.press(",,,,,").page()[legend_row] == "{legend}draft →"
  expect shaded_columns(game.screen()).is_empty()
  expect game.press(",").page()[legend_row] == "{legend}░ draft"
  expect game.draft_span() == "12:15–12:35" and shaded_columns(game.screen()) == [57]
}

// Tries a draft at each of these distances from the first minute that's past the plot's edge.
fn expect_draft_found(edit app: App, size: (Int, Int), width: Width, distances: [Int]) {
  longest = app.season.notebook.cycles(app.selected).map(cycle => cycle.interval).max()
    else panic("it has intervals")
  edge = app.season.latest_eruption(app.selected).start + (longest + 15).round_up(size.0 - 31)
  for distance in distances {
    app.draft = Window { opens: max(edge + distance, app.season.now() + 1), width }
    var frame = Frame.new(size)
    draw(edit frame, app)
    lines = frame.text().lines()
    (plot, legend) = (lines[..size.1 - 1], lines[size.1 - 1])
    is_shaded = plot.any(line => line.contains("░"))
    expect legend.ends_with(if is_shaded { "waited  ░ draft" } else { "waited  draft →" })
    expect is_shaded == (app.draft.opens < edge)
  }
}

test "any draft is either shaded or said to be off to the right, at any size" (
  seed: u32,
  minutes_played: u8,
  spring: Spring,
  width: Width,
  distance: i16,
  extra_columns: u8,
  extra_rows: u8,
) {
  var app = App.new(seed, 1)
  app.run_for(minutes_played)
  app.select(spring)
  size = (80 + Int(extra_columns), 12 + Int(extra_rows) / 8)
  expect_draft_found(edit app, size, width, [-1, 0, distance])
}

test "the dots of the longest season hide no draft, however narrow" {
  set_time_limit(120s)
  var app = App.new(11, 30)
  app.run_to_end()
  for spring in Spring.all {
    app.select(spring)
    expect_draft_found(edit app, (80, 12), :five, List.filled_by(500, minutes => -minutes))
  }
}
