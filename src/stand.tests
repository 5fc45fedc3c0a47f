const posted = Window { opens: 100, width: :twenty }

// Runs a stand with that window until minute 200, while the geyser erupts at these times.
fn after_eruptions(starts: [Int], posted_at: Size = 0) -> Stand {
  var stand = Stand.new()
  stand.set_window(posted, posted_at)
  for now in posted_at + 1..200 { _ = stand.pass_minute(now, starts.has(now), 100) }
  stand
}

test "a correct window earns its prize and a point from each visitor, once" {
  stand = after_eruptions([102, 110])
  expect stand.outcomes == [
    Outcome {
      window: posted,
      had_good_notice: true,
      verdict: :correct,
      at: 102,
      visitors: 25,
      points: 60,
    },
  ]
  expect stand.points == 60 and stand.window is none
}

test "an early eruption spoils the window, even if the next falls inside it" {
  stand = after_eruptions([40, 110])
  expect stand.outcomes.map(outcome => outcome.verdict) == [:early] and stand.points == 0
}

test "a window that runs out earns nothing" {
  stand = after_eruptions([121])
  expect stand.outcomes.map(outcome => (outcome.verdict, outcome.at)) == [(:late, 121)]
  expect stand.points == 0
}

test "visitors who have wandered off don't tip" {
  expect 35
    < after_eruptions([120], posted_at: 50).points
    < after_eruptions([100], posted_at: 50).points
}

test "a big crowd leaves room for part of the bonus, which is paid once" {
  starts = [120, 120 + each(1..30)]
  expect after_eruptions(starts, posted_at: 50).points == 56
  expect after_eruptions(starts).points == 60
}

test "good notice and a full crowd don't beat a narrower window that has neither" {
  var wide = Stand.new(), narrow = Stand.new()
  wide.set_window(Window { opens: 100, width: :ten }, 0)
  for now in 1..=100 { _ = wide.pass_minute(now, now == 100, 100) }
  narrow.set_window(Window { opens: 100, width: :five }, 80)
  for now in 81..=100 { _ = narrow.pass_minute(now, now == 100, 20) }

  // With all of its bonus, the wider one would have 115.
  expect (wide.audience, wide.points) == (40, 100) and (narrow.audience, narrow.points) == (5, 105)
}
