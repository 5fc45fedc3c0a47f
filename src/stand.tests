const posted = Window { opens: 100, width: :twenty }

// Runs a stand with that window for 200 minutes, in which the geyser erupts at these times.
fn after_eruptions(starts: [Int]) -> Stand {
  var stand = Stand.new()
  stand.set_window(posted, 0)
  for now in 1..200 { _ = stand.pass_minute(now, starts.has(now), 100) }
  stand
}

test "a correct window earns its prize and a point from each visitor, once" {
  stand = after_eruptions([102, 110])
  expect stand.outcomes
    == [Outcome { window: posted, verdict: :correct, at: 102, visitors: 25, points: 60 }]
  expect stand.points == 60 and stand.window is none
}

test "an early eruption spoils the window, even if the next falls inside it" {
  stand = after_eruptions([40, 110])
  expect stand.outcomes.map(outcome => outcome.verdict) == [:early] and stand.points == 0
}

test "a window that runs out earns nothing" {
  stand = after_eruptions([121])
  expect stand.outcomes.map(outcome => (outcome.verdict, outcome.at)) == [(:late, 121)]
  expect stand.points == 0
}

test "visitors who have wandered off don't tip" {
  expect 35 < after_eruptions([120]).points < after_eruptions([100]).points
}
