import ./game_time { Clocked }
import ./history { next_start }
import ./window { Width }

// Returns a new season, a spring in it that's over an hour from erupting, and when it will.
fn season_with_time_to_spare() -> (Season, Spring, Size) {
  season = Season.new(1, 1)
  spring = Spring.all.max_by(it => next_start(season, it)) else panic("there are five springs")
  (season, spring, next_start(season, spring))
}

test "the notebook opens with several intervals for every geyser" (seed: u32) {
  notebook = Season.new(seed, 1).notebook
  expect Spring.all.all(spring => notebook.cycles(spring).size >= 3)
}

test "a window can be changed until the minute that it opens" {
  var season = Season.new(1, 1)
  (_, spring, start) = season_with_time_to_spare()
  window = Window { opens: start - 5, width: :ten }
  other = Window { opens: start + 30, width: :five }
  season.post(spring, other)
  season.post(spring, window)
  season.run_until(window.opens - 1)
  season.withdraw(spring)
  expect season.stand(spring).window is none

  season = Season.new(1, 1)
  season.post(spring, window)
  season.run_until(window.opens)
  expect season.post(spring, other) fails :already_open
  expect season.withdraw(spring) fails :already_open
  expect season.stand(spring).window == window
}

test "a window needs twenty minutes' notice, and has to open within the season" {
  var season = Season.new(1, 1)
  expect season.post(:abbot, Window { opens: season.now() + 19, width: :ten }) fails :short_notice
  expect season.post(:abbot, Window { opens: season.now() + 20, width: :ten }) succeeds
  expect season.post(:abbot, Window { opens: season.last_minute, width: :ten }) fails :after_season
}

test "of the windows around one eruption, the narrower always scores more" {
  (fresh, spring, start) = season_with_time_to_spare()
  scores = Width.all.map(width => {
    var season = copy fresh
    season.post(spring, Window { opens: start - 2, width })
    season.run_until(start)
    season.points()
  })

  expect scores == [155, 99, 58, 34, 18, 8]
}

test "trust rises with a correct window, and falls with a wrong one" {
  (fresh, spring, start) = season_with_time_to_spare()
  (offset, trust) = each((0, 64), (1, 52), (-6, 52))
  var season = copy fresh
  season.post(spring, Window { opens: start + offset, width: :five })
  season.run_until(start)
  expect season.trust == trust
}

// Posts a window for Abbot that comes true or is spoiled, and returns the trust afterward.
fn Season.trust_after_window(edit self, is_correct: Bool) -> Int {
  // Its next eruption may be too soon for a window.
  while next_start(self, :abbot) < @now() + 20 { @pass_minute() }
  start = next_start(self, :abbot)
  @post(:abbot, Window { opens: if is_correct { start } else { start + 1 }, width: :five })
  @run_until(start)
  @trust
}

test "trust can climb to 100% and fall to 20%, and goes no further" {
  var season = Season.new(1, 5)
  for trust in [64, 68, 72, 76, 80, 84, 88, 92, 96, 100, 100] {
    expect season.trust_after_window(true) == trust
  }

  for trust in [92, 84, 76, 68, 60, 52, 44, 36, 28, 20, 20] {
    expect season.trust_after_window(false) == trust
  }
}

test "the crowd that comes goes by the trust at the time" {
  var season = Season.new(1, 5)
  (is_correct, visitors) = each((true, 50), (false, 10))
  for _ in 0..10 { _ = season.trust_after_window(is_correct) }
  while next_start(season, :abbot) < season.now() + 60 { season.pass_minute() }
  season.post(:abbot, Window { opens: season.now() + 50, width: :five })
  season.run_for(50)
  expect season.stand(:abbot).crowd.size() == visitors
}

test "visitors wait out their patience after a window runs out or is taken down" {
  // Abbot doesn't erupt until 11:38. Its 30 visitors come between 08:05 and 08:50.
  var season = Season.new(3, 1)
  opens = season.now() + 50
  season.post(:abbot, Window { opens, width: :five })
  season.run_until(opens - 1)
  if each(true, false) { season.withdraw(:abbot) }
  sizes = [0, 20, 40, 70].map(minutes => {
    season.run_until(opens + minutes)
    season.stand(:abbot).crowd.size()
  })

  expect sizes == [30, 25, 13, 0]
}

type Move = post(Spring, u8, Width) | withdraw(Spring) | wait(u8)

test "the geysers do the same whatever is posted" (seed: u32, moves: List<Move>) {
  var season = Season.new(seed, 1), unwatched = copy season.field
  for move in moves {
    match move {
      :post(spring, lead, width) => season.post(spring, Window {
        opens: season.now() + lead,
        width,
      }) catch _ {}
      :withdraw(spring) => season.withdraw(spring) catch _ {}
      :wait(minutes) => season.run_until(min(season.now() + minutes, season.last_minute))
    }

    while unwatched.now < season.now() { unwatched = unwatched.next() }
    expect season.field == unwatched
  }

  // Each correct window was around an eruption that the notebook saw begin.
  for spring in Spring.all {
    starts = season.notebook.eruptions(spring).map(eruption => eruption.start)
    for outcome in season.stand(spring).outcomes {
      is_inside = outcome.window.opens <= outcome.at <= outcome.window.closes()
      expect (outcome.points > 0) == (is_inside and starts.has(outcome.at))
    }
  }
}

test "the survey is scored when the season ends, and can't be changed after that" {
  var season = Season.new(3, 1)
  season.mark(:abbot, :dervish, :water)
  season.run_until(season.last_minute - 1)
  expect season.points() == 0
  season.pass_minute()
  expect season.points() == 200
  expect season.mark(:abbot, :dervish, none) fails :survey_closed
}
