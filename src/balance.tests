// Whole seasons, played by wardens who use more and more of the evidence. They see only the
// notebook, as a player does.
import ./app { App }
import ./chamber { full }
import ./history { mark_the_truth }
import ./season { Season }
import ./springs { Spring }
import ./window { Width, Window }

type Warden =
  | takes_averages
  | reads_intervals
  | reads_traces
  | takes_suggestions
  | takes_suggestions_with_true_marks

// Goes by the average interval, to the next five minutes.
fn by_average(season: Season, spring: Spring) -> Int {
  cycles = season.notebook.cycles(spring)
  expected = season.latest_eruption(spring).start + cycles.sum(it => it.interval) / cycles.size
  max(expected, season.now() + 30).round_up(5)
}

// Goes by the intervals that followed eruptions of about the same length.
fn by_intervals(season: Season, spring: Spring) -> Int? {
  last = try season.notebook.eruptions(spring).last()
  alike =
    season.notebook.cycles(spring).filter(it => (it.eruption.duration - last.duration).abs() <= 1)
  if alike.is_empty() { return none }
  last.start + alike.sum(cycle => cycle.interval) / alike.size
}

// Extends the last ten minutes of both traces, and waits until they're about to reach the top.
fn by_traces(season: Season, spring: Spring) -> Int? {
  (now, before) = (try season.notebook.reading(spring, 0), try season.notebook.reading(spring, 10))
  wait = max(try time_to_fill(now.water, before.water), try time_to_fill(now.heat, before.heat))
  if 25 <= wait <= 40 { season.now() + wait } else { none }
}

fn time_to_fill(now: Int, before: Int) -> Int? {
  if now == full { 0 } else if now > before { (full - now) * 10 / (now - before) } else { none }
}

fn around(minute: Int?, width: Width) -> Window? {
  Window { opens: (try minute) - width.minutes / 2, width }
}

// Returns what the windows earned, without the survey's own points.
fn score(warden: Warden, seed: u32) -> Int {
  var app = App.new(seed, 1)
  if warden is :takes_suggestions_with_true_marks { mark_the_truth(edit app.season) }
  while not app.season.is_over() {
    for spring in Spring.all {
      if app.season.stand(spring).window is not none { continue }
      if app.season.field.chamber(spring).is_erupting { continue }
      app.select(spring)
      app.draft = match warden {
        :takes_suggestions | :takes_suggestions_with_true_marks => app.draft
        :takes_averages => around(by_average(app.season, spring), :twenty) else continue
        :reads_intervals => around(by_intervals(app.season, spring), :twenty) else continue
        :reads_traces => around(by_traces(app.season, spring), :ten) else continue
      }

      app.post()
    }

    app.pass_minute()
  }

  app.season.stands.sum(stand => stand.points)
}

fn total(warden: Warden) -> Int { [0, 1, 2, 3].sum(seed => score(warden, u32(seed))) }

test "the more of the evidence a warden reads, the better the seasons go" {
  (averages, intervals) = (total(:takes_averages), total(:reads_intervals))
  expect 0 < averages and averages * 3 / 2 < intervals and intervals * 3 / 2 < total(:reads_traces)
}

test "the suggested draft beats the average interval, and finding the connections improves it" {
  unmarked = total(:takes_suggestions)
  expect total(:takes_averages) * 3 / 2 < unmarked
    and unmarked < total(:takes_suggestions_with_true_marks)
}
