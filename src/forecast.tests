// The forecast's arithmetic, the drafts and news that go by it, and its limit in a long rest.
import ./app { App }
import ./clock
import ./game { Game, down, right, up }
import ./game_time { Clocked, at }
import ./history { History, mark_the_truth, next_start }
import ./plain_forecast { plain_forecasts }
import ./plumbing { Link }
import ./season { Season }
import ./window { Width, Window }

type Mark = (Spring, Spring, Link)

fn marked_season(seed: u32, marks: [Mark]) -> Season {
  var season = Season.new(seed, 30)
  for (one, other, link) in marks {
    if one != other { season.mark(one, other, link) }
  }

  season
}

fn outlook_of(season: Season, spring: Spring) -> Outlook {
  Outlook.new(season.notebook.logs, season.marks, spring, season.now())
}

test "with no marks, a forecast goes by the length of the last eruption" {
  season = Season.new(3, 2)
  Outlook { present, finished_minutes, finished_drain } = outlook_of(season, :bellows)
  expect (finished_minutes, finished_drain, present.drain()) == (2919, 652, 40)
  expect clock.time_of_day(present.after.end()) == "05:38"
  expect season.forecasts().map(minute => clock.time_of_day(minute))
    == ["10:46", "08:37", "08:25", "08:56", "11:04"]
}

test "marks add their thefts to every rest, whether they're true or not" {
  (marks, finished_drain, thefts, forecast) = each<(List<Mark>, Int, Thefts, Str)>(
    (
      [(:bellows, :cauldron, :heat), (:bellows, :ember, :water)],
      872,
      Thefts { water: 11, heat: 12 },
      "08:52",
    ),
    (
      [(:bellows, :cauldron, :water), (:bellows, :ember, :water)],
      996,
      Thefts { water: 23 },
      "09:00",
    ),
    ([(:bellows, :dervish, :heat)], 806, Thefts { heat: 9 }, "08:35"),
  )
  season = marked_season(3, marks)
  outlook = outlook_of(season, :bellows)
  expect (outlook.finished_drain, outlook.present.thefts) == (finished_drain, thefts)
  expect clock.time_of_day(season.forecast(:bellows)) == forecast
}

test "a partner that's due first has its thefts to come, and makes them as it erupts" {
  var season = marked_season(3, [(:bellows, :cauldron, :heat), (:bellows, :ember, :water)])
  expect clock.time_of_day(outlook_of(season, :bellows).estimate()) == "08:32"
  expect clock.time_of_day(outlook_of(season, :cauldron).estimate()) == "08:15"
  expect thefts_to_come(season.notebook.eruptions(:cauldron), season.now(), true) == 6
  season.run_for(22)
  expect outlook_of(season, :bellows).present.thefts.heat == 15
  expect thefts_to_come(season.notebook.eruptions(:cauldron), season.now(), false) == 3
  expect clock.time_of_day(season.forecast(:bellows)) == "08:52"
}

test "of two partners with the same estimate, neither is due first" {
  log = [0, 100].map(start => Eruption { start, duration: 5 })
  var marks = Plumbing.empty()
  marks.set(:abbot, :bellows, :water)
  expect from_log([log, log, log, log, log], marks, 150) == [200, 200, 200, 200, 200]
}

test "the forecasts agree with the model, whatever is marked" (
  seed: u32,
  marks: List<Mark>,
  waits: [u8; 3],
) {
  var season = marked_season(seed, marks)
  history = History.new(seed, season.now() + 3 * 255)
  for wait in waits {
    season.run_for(wait)
    expect season.forecasts() == plain_forecasts(history, season.marks, season.now())
  }
}

fn every_pair() -> List<Mark> {
  Spring.all.flat_map(spring => {
    marks: List<Mark> = [(spring, spring.shifted(1), :water), (spring, spring.shifted(2), :heat)]
    marks
  })
}

test "they agree in every minute of several eruptions, with every pair marked" {
  seed = u32(each(2, 3, 80))
  var season = marked_season(seed, every_pair())
  history = History.new(seed, season.now() + 240)
  for _ in 0..240 {
    season.pass_minute()
    expect season.forecasts() == plain_forecasts(history, season.marks, season.now())
  }
}

test "they agree at the end of the longest season" {
  var season = marked_season(5, every_pair())
  season.run_to_end()
  history = History.new(5, season.now())
  expect season.forecasts() == plain_forecasts(history, season.marks, season.now())
}

test "the suggested draft lies around the forecast, and a centered one keeps its width" (
  seed: u32,
  spring: Spring,
  link: Link?,
  minutes_played: u8,
  width: Width,
) {
  var app = App.new(seed, 1)
  app.season.mark(spring, spring.shifted(1), link)
  app.run_for(minutes_played)
  now = app.season.now()
  forecast = plain_forecasts(History.new(seed, now), app.season.marks, now)[Int(spring)]
  app.select(spring)
  expect app.draft == Window { opens: max(forecast - 10, now + 20), width: :twenty }

  app.draft.width = width
  app.center_draft()
  expect app.draft
    == Window { opens: max(forecast - [2, 5, 10, 15, 22, 30][Int(width)], now + 20), width }
}

test "the suggested draft is around the forecast, and f brings a draft back to it" {
  var game = Game.with_seed(3)
  expect game.press(down).contains("Draft for Bellows: 08:27–08:47")
  expect game.press("f").news() == "Bellows is expected at 08:37."
  expect game.press("--{right}f").contains("Draft for Bellows: 08:35–08:40")
  expect game.press(down).contains("Draft for Cauldron: 08:20–08:40")
  for words in [
    "Cauldron is expected at 08:25.",
    "Dervish is expected at 08:56.",
    "Ember is expected at 11:04.",
    "Abbot is expected at 10:46.",
  ] {
    expect game.press("f{down}").news() == words
  }
}

test "marks change the forecast, but the draft waits for f" {
  (marking, time, span) = each(
    ("cmmccm", "08:52", "08:42–09:02"),
    ("cmccm", "09:00", "08:50–09:10"),
    ("ccmm", "08:35", "08:25–08:45"),
  )
  var game = Game.with_seed(3)
  _ = game.press("{down}{marking}")
  expect game.draft_span() == "08:27–08:47"
  expect game.press("f").news() == "Bellows is expected at {time}."
  expect game.draft_span() == span
}

test "a geyser was expected once its forecast has passed, and not in that very minute" {
  var game = Game.with_seed(11)
  expect game.press("{down}{down}f").news() == "Cauldron was expected at 07:34."
  expect game.draft_span() == "08:20–08:40"
  game.app.run_for(48)
  expect game.press("{up}f").news() == "Bellows is expected at 08:48."
  game.app.pass_minute()
  expect game.press("f").news() == "Bellows was expected at 08:48."
}

test "a forecast for tomorrow has its day" {
  var game = Game.with_seed(11)
  game.skip_to(at(22, 28), :cauldron)
  expect game.screen().contains("Draft for Cauldron: Day 2 03:48–04:08")
  expect game.press("f").news() == "Cauldron is expected at Day 2 03:58."
}

test "right marks make a long rest's first draft too soon, and its last call corrects that" {
  var unmarked = Game.without_last_calls(279), game = Game.without_last_calls(279)
  unmarked.skip_to(at(12, 33), :abbot)
  expect unmarked.draft_span() == "16:38–16:58"

  _ = game.press("mmccm{down}cccm")
  expect game.app.season.marks == game.app.season.field.plumbing
  game.skip_to(at(12, 33), :abbot)
  expect game.draft_span() == "15:47–16:07"

  _ = game.press("l")
  game.skip_to(at(16, 19), :abbot)
  expect game.app.news.text.ends_with("Last call!") and game.draft_span() == "16:39–16:59"
  expect clock.time_of_day(next_start(game.app.season, :abbot)) == "16:39"
}

// Returns how many minutes too soon the forecast was, with the right marks, as each rest of four
// hours or more began, and at its last call.
fn long_rest_errors(seed: u32) -> List<(Int, Int)> {
  var app = App.new(seed, 2), first = Map<Spring, Int>(), errors = List<(Int, Int)>()
  mark_the_truth(edit app.season)
  while not app.season.is_over() {
    (before, spent) = (copy app.season.field, copy app.last_calls.spent)
    app.pass_minute()
    season = app.season
    for spring in Spring.all {
      if before.chamber(spring).is_erupting and not season.field.chamber(spring).is_erupting {
        _ = first.swap_remove(spring)
        if next_start(season, spring) - season.now() >= 240 {
          first[spring] = season.forecast(spring)
        }
      }

      is_called = app.last_calls.spent.has(spring) and not spent.has(spring)
      if is_called and first.get(spring) is some(forecast) {
        start = next_start(season, spring)
        errors.push((start - forecast, start - season.forecast(spring)))
      }
    }
  }

  errors
}

test "early in a long rest the forecast tends to be too soon, and it's nearer at the last call" {
  errors = List.filled_by(10, seed => long_rest_errors(u32(seed))).flat_map(it => copy it)
  expect errors.size >= 20 and errors.count(it => it.0 > 0) > errors.size * 3 / 4
  expect errors.sum(it => it.1.abs()) < errors.sum(it => it.0.abs()) / 2
}
