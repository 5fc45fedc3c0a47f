// Whole seasons, played by wardens who use more and more of the evidence. They see only the
// notebook, as a player does.
import ./app { App }
import ./chamber { full }
import ./season { Season }
import ./springs { Spring }
import ./window { Width, Window }

type Warden = takes_suggestions | reads_intervals | reads_traces

// Goes by the intervals that followed eruptions of about the same length.
fn by_intervals(season: Season, spring: Spring) -> Int? {
  last = try season.notebook.eruptions(spring).last()
  alike =
    season.notebook.cycles(spring).filter(it => (it.eruption.duration - last.duration).abs() <= 1)
  if alike.is_empty() { return none }
  last.start + alike.sum(cycle => cycle.interval) / alike.size
}

// Extends the last ten minutes of both traces, and waits until they're about to reach the top.
fn by_traces(season: Season, spring: Spring) -> Int? {
  (now, before) = (try season.notebook.reading(spring, 0), try season.notebook.reading(spring, 10))
  wait = max(try time_to_fill(now.water, before.water), try time_to_fill(now.heat, before.heat))
  if 25 <= wait <= 40 { season.now() + wait } else { none }
}

fn time_to_fill(now: Int, before: Int) -> Int? {
  if now == full { 0 } else if now > before { (full - now) * 10 / (now - before) } else { none }
}

fn around(minute: Int?, width: Width) -> Window? {
  Window { opens: (try minute) - width.minutes / 2, width }
}

fn score(warden: Warden, seed: u32) -> Int {
  var app = App.new(seed, 1)
  while not app.season.is_over() {
    for spring in Spring.all {
      if app.season.stand(spring).window is not none { continue }
      if app.season.field.chamber(spring).is_erupting { continue }
      app.select(spring)
      app.draft = match warden {
        :takes_suggestions => app.draft
        :reads_intervals => around(by_intervals(app.season, spring), :twenty) else continue
        :reads_traces => around(by_traces(app.season, spring), :ten) else continue
      }

      app.post()
    }

    app.pass_minute()
  }

  app.season.points()
}

test "the more of the evidence a warden reads, the better the seasons go" {
  [suggestions, intervals, traces] = Warden.all.map(
    warden => [0, 1, 2, 3].sum(seed => score(warden, u32(seed)))
  ) else panic("there are three wardens")
  expect 0 < suggestions and suggestions * 3 / 2 < intervals and intervals * 3 / 2 < traces
}
