// Whole seasons, played by wardens who use more and more of the evidence. They see only the
// notebook, as a player does.
import ./app { App }
import ./chamber { full }
import ./history { next_start }
import ./season { Season }
import ./springs { Spring }
import ./window { Width, Window }

type Warden =
  | takes_averages
  | reads_intervals
  | reads_traces
  | takes_suggestions
  | takes_suggestions_with_true_marks

// Goes by the average interval, to the next five minutes.
fn by_average(season: Season, spring: Spring) -> Int {
  cycles = season.notebook.cycles(spring)
  expected = season.latest_eruption(spring).start + cycles.sum(it => it.interval) / cycles.size
  max(expected, season.now() + 30).round_up(5)
}

// Goes by the intervals that followed eruptions of about the same length.
fn by_intervals(season: Season, spring: Spring) -> Int? {
  last = try season.notebook.eruptions(spring).last()
  alike =
    season.notebook.cycles(spring).filter(it => (it.eruption.duration - last.duration).abs() <= 1)
  if alike.is_empty() { return none }
  last.start + alike.sum(cycle => cycle.interval) / alike.size
}

// Extends the last ten minutes of both traces, and waits until they're about to reach the top.
fn by_traces(season: Season, spring: Spring) -> Int? {
  (now, before) = (try season.notebook.reading(spring, 0), try season.notebook.reading(spring, 10))
  wait = max(try time_to_fill(now.water, before.water), try time_to_fill(now.heat, before.heat))
  if 25 <= wait <= 40 { season.now() + wait } else { none }
}

fn time_to_fill(now: Int, before: Int) -> Int? {
  if now == full { 0 } else if now > before { (full - now) * 10 / (now - before) } else { none }
}

fn around(minute: Int?, width: Width) -> Window? {
  Window { opens: (try minute) - width.minutes / 2, width }
}

// Stands in for a warden who has finished the survey.
fn mark_the_truth(edit season: Season) {
  for at, west in Spring.all {
    for east in Spring.all[at + 1..] {
      season.mark(west, east, season.field.plumbing.between(west, east))
    }
  }
}

// Returns what the windows earned, without the survey's own points.
fn score(warden: Warden, seed: u32) -> Int {
  var app = App.new(seed, 1)
  if warden is :takes_suggestions_with_true_marks { mark_the_truth(edit app.season) }
  while not app.season.is_over() {
    for spring in Spring.all {
      if app.season.stand(spring).window is not none { continue }
      if app.season.field.chamber(spring).is_erupting { continue }
      app.select(spring)
      app.draft = match warden {
        :takes_suggestions | :takes_suggestions_with_true_marks => app.draft
        :takes_averages => around(by_average(app.season, spring), :twenty) else continue
        :reads_intervals => around(by_intervals(app.season, spring), :twenty) else continue
        :reads_traces => around(by_traces(app.season, spring), :ten) else continue
      }

      app.post()
    }

    app.pass_minute()
  }

  app.season.stands.sum(stand => stand.points)
}

fn total(warden: Warden) -> Int { [0, 1, 2, 3].sum(seed => score(warden, u32(seed))) }

test "the more of the evidence a warden reads, the better the seasons go" {
  (averages, intervals) = (total(:takes_averages), total(:reads_intervals))
  expect 0 < averages and averages * 3 / 2 < intervals and intervals * 3 / 2 < total(:reads_traces)
}

test "the suggested draft beats the average interval, and finding the connections improves it" {
  unmarked = total(:takes_suggestions)
  expect total(:takes_averages) * 3 / 2 < unmarked
    and unmarked < total(:takes_suggestions_with_true_marks)
}

// Returns how many minutes too soon the forecast was, with the right marks, as each rest of four
// hours or more began, and at its last call.
fn long_rest_errors(seed: u32) -> List<(Int, Int)> {
  var app = App.new(seed, 2), first = Map<Spring, Int>(), errors = List<(Int, Int)>()
  mark_the_truth(edit app.season)
  while not app.season.is_over() {
    (before, spent) = (copy app.season.field, copy app.last_calls.spent)
    app.pass_minute()
    season = app.season
    for spring in Spring.all {
      if before.chamber(spring).is_erupting and not season.field.chamber(spring).is_erupting {
        _ = first.swap_remove(spring)
        if next_start(season, spring) - season.now() >= 240 {
          first[spring] = season.forecast(spring)
        }
      }

      is_called = app.last_calls.spent.has(spring) and not spent.has(spring)
      if is_called and first.get(spring) is some(forecast) {
        start = next_start(season, spring)
        errors.push((start - forecast, start - season.forecast(spring)))
      }
    }
  }

  errors
}

test "early in a long rest the forecast tends to be too soon, and it's nearer at the last call" {
  errors = List.filled_by(10, seed => long_rest_errors(u32(seed))).flat_map(it => copy it)
  expect errors.size >= 20 and errors.count(it => it.0 > 0) > errors.size * 3 / 4
  expect errors.sum(it => it.1.abs()) < errors.sum(it => it.0.abs()) / 2
}
