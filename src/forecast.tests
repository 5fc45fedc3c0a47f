import ./clock
import ./game_time { Clocked }
import ./history as helpers { History }
import ./plain_forecast { plain_forecasts }
import ./plumbing { Link }
import ./season { Season }

type Mark = (Spring, Spring, Link)

fn marked_season(seed: u32, marks: [Mark]) -> Season {
  var season = Season.new(seed, 30)
  for (one, other, link) in marks {
    if one != other { season.mark(one, other, link) }
  }

  season
}

fn outlook_of(season: Season, spring: Spring) -> Outlook {
  Outlook.new(season.notebook.logs, season.marks, spring, season.now())
}

test "with no marks, a forecast goes by the length of the last eruption" {
  season = Season.new(3, 2)
  Outlook { present, finished_minutes, finished_drain } = outlook_of(season, :bellows)
  expect (finished_minutes, finished_drain, present.drain()) == (2919, 652, 40)
  expect clock.time_of_day(present.after.end()) == "05:38"
  expect season.forecasts().map(minute => clock.time_of_day(minute))
    == ["10:46", "08:37", "08:25", "08:56", "11:04"]
}

test "marks add their thefts to every rest, whether they're true or not" {
  (marks, finished_drain, thefts, forecast) = each<(List<Mark>, Int, Thefts, Str)>(
    (
      [(:bellows, :cauldron, :heat), (:bellows, :ember, :water)],
      872,
      Thefts { water: 11, heat: 12 },
      "08:52",
    ),
    (
      [(:bellows, :cauldron, :water), (:bellows, :ember, :water)],
      996,
      Thefts { water: 23 },
      "09:00",
    ),
    ([(:bellows, :dervish, :heat)], 806, Thefts { heat: 9 }, "08:35"),
  )
  season = marked_season(3, marks)
  outlook = outlook_of(season, :bellows)
  expect (outlook.finished_drain, outlook.present.thefts) == (finished_drain, thefts)
  expect clock.time_of_day(season.forecast(:bellows)) == forecast
}

test "a partner that's due first has its thefts to come, and makes them as it erupts" {
  var season = marked_season(3, [(:bellows, :cauldron, :heat), (:bellows, :ember, :water)])
  expect clock.time_of_day(outlook_of(season, :bellows).estimate()) == "08:32"
  expect clock.time_of_day(outlook_of(season, :cauldron).estimate()) == "08:15"
  expect thefts_to_come(season.notebook.eruptions(:cauldron), season.now(), true) == 6
  season.run_for(22)
  expect outlook_of(season, :bellows).present.thefts.heat == 15
  expect thefts_to_come(season.notebook.eruptions(:cauldron), season.now(), false) == 3
  expect clock.time_of_day(season.forecast(:bellows)) == "08:52"
}

test "of two partners with the same estimate, neither is due first" {
  log = [0, 100].map(start => Eruption { start, duration: 5 })
  var marks = Plumbing.empty()
  marks.set(:abbot, :bellows, :water)
  expect from_log([log, log, log, log, log], marks, 150) == [200, 200, 200, 200, 200]
}

test "the forecasts agree with the model, whatever is marked" (
  seed: u32,
  marks: List<Mark>,
  waits: [u8; 3],
) {
  var season = marked_season(seed, marks)
  history = History.new(seed, season.now() + 3 * 255)
  for wait in waits {
    season.run_for(wait)
    expect season.forecasts() == plain_forecasts(history, season.marks, season.now())
  }
}

fn every_pair() -> List<Mark> {
  Spring.all.flat_map(spring => {
    marks: List<Mark> = [(spring, spring.shifted(1), :water), (spring, spring.shifted(2), :heat)]
    marks
  })
}

test "they agree in every minute of several eruptions, with every pair marked" {
  seed = u32(each(2, 3, 80))
  var season = marked_season(seed, every_pair())
  history = History.new(seed, season.now() + 240)
  for _ in 0..240 {
    season.pass_minute()
    expect season.forecasts() == plain_forecasts(history, season.marks, season.now())
  }
}

test "they agree at the end of the longest season" {
  var season = marked_season(5, every_pair())
  season.run_to_end()
  history = History.new(5, season.now())
  expect season.forecasts() == plain_forecasts(history, season.marks, season.now())
}
