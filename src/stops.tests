// Where n stops, and what the news says there.
import ./app { News }
import ./clock
import ./game { Game, down, up }
import ./season { minutes_per_day }
import ./springs { Spring }
import ./window { Window }

fn at(hour: Int, minute: Int) -> Int { 2 * minutes_per_day + hour * 60 + minute }

fn no_window(title: Str) -> News { News { text: "{title} erupts, with no window posted." } }

fn ran_out(title: Str) -> News {
  News { text: "{title}'s window has closed, and it didn't erupt in time.", tone: :bad }
}

fn expect_stop(edit game: Game, time: Str, spring: Spring, news: News) {
  game.press_n()
  lines = game.screen().lines()
  expect lines[0].contains("Day 1 {time}  paused")
  expect lines[15 + Int(spring)].starts_with("▸{spring.title}")
  expect lines[21] == " {news.text}" and game.app.news == news
}

test "n stops for each of two geysers that finish in one minute" {
  var game = Game.with_seed(80)
  expect_stop(edit game, "08:45", :bellows, no_window("Bellows"))
  suggested = game.app.draft
  expect_stop(edit game, "08:45", :ember, no_window("Ember"))

  // Its draft is the one that choosing it by hand gives.
  draft = game.app.draft
  _ = game.press("{up}{down}")
  expect game.app.draft == draft and draft != suggested
  expect_stop(edit game, "09:21", :abbot, no_window("Abbot"))
}

test "nothing that's done while the clock is paused loses a stop, or adds one" {
  var game = Game.with_seed(80)
  game.press_n()

  // The n after q only answers that the player is staying.
  _ = game.press(each("\r{up}2", "\rx", down.repeat(3), "cm\t?", ">+", "qn"))
  expect_stop(edit game, "08:45", :ember, no_window("Ember"))
  expect_stop(edit game, "09:21", :abbot, no_window("Abbot"))
}

test "running the clock drops the stops that remain" {
  var game = Game.with_seed(80)
  game.press_n()
  (minutes, time) = each((5, "08:50"), (0, "08:45"))
  _ = game.press(" ")
  game.wait(minutes, 300ms)
  expect game.press(" ").contains("Day 1 {time}  paused")
  expect_stop(edit game, "09:21", :abbot, no_window("Abbot"))
}

test "n stops for each of two windows that run out in one minute" {
  var game = Game.with_seed(11)
  _ = game.press("\r{down}".repeat(5))
  game.press_n()
  expect clock.time_of_day(game.app.season.now()) == "08:18"
  expect game.app.selected is :cauldron and game.app.season.trust == 52
  for (time, spring, trust) in [
    ("08:41", Spring.bellows, 36),
    ("08:41", :dervish, 36),
    ("08:46", :abbot, 28),
  ] {
    expect_stop(edit game, time, spring, ran_out(spring.title))
    expect game.app.season.trust == trust
  }
}

test "a stop gives its own geyser's result, though another has erupted since" {
  var game = Game.with_seed(2)
  game.app.season.post(:dervish, Window { opens: at(8, 20), width: :twenty })
  on_time = News { text: "Dervish erupts on time, in front of 7 visitors! +42", tone: :good }
  expect_stop(edit game, "08:35", :dervish, on_time)
  expect game.app.season.points() == 42
  expect_stop(edit game, "08:38", :bellows, no_window("Bellows"))
  expect game.app.season.points() == 42
}

test "a window that runs out as its geyser starts gets one stop, when the eruption ends" {
  var game = Game.with_seed(3)
  game.app.season.post(:abbot, Window { opens: at(11, 27), width: :ten })
  for _ in 0..5 { game.press_n() }
  expect_stop(edit game, "11:04", :ember, no_window("Ember"))
  expect_stop(edit game, "11:42", :cauldron, no_window("Cauldron"))
  expect_stop(edit game, "11:50", :abbot, ran_out("Abbot"))
  game.press_n()
  expect game.app.season.now() > at(11, 50)
}
