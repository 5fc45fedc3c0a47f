// Skipping ahead with n: where it stops, and what the news says there. The stops for a new window
// come first, then the last calls, and then a model of both.
import ./clock
import ./game { Game, down, up }
import ./game_time { Clocked, at }
import ./history { History, next_start }
import ./news { News }
import ./season { minutes_per_day }
import ./window { Width, Window }

fn no_window(title: Str) -> News { News { text: "{title} erupts, with no window posted." } }

fn ran_out(title: Str) -> News {
  News { text: "{title}'s window has closed, and it didn't erupt in time.", tone: :bad }
}

fn too_early(title: Str, minutes: Int) -> News {
  early = minutes.with_noun("minute", "minutes")
  News { text: "{title} erupts {early} before its window.", tone: :bad }
}

fn on_time(title: Str, visitors: Int, points: Int) -> News {
  crowd = visitors.with_noun("visitor", "visitors")
  News { text: "{title} erupts on time, in front of {crowd}! +{points}", tone: :good }
}

fn expect_stop(edit game: Game, time: Str, spring: Spring, news: News) {
  game.press_n()
  screen = game.screen()
  expect screen.header().contains("Day 1 {time}  paused")
  expect screen.geyser(spring).starts_with("▸{spring.title}")
  expect screen.news() == "{news.text}" and game.app.news == news
}

test "with last calls off, n skips ahead until an eruption ends or a window runs out" {
  var game = Game.with_seed(3, days: 1)
  expect game.press("l--<<<<<<<\r").contains("08:20–08:25")

  // Cauldron's eruption ends a minute before Abbot's window runs out.
  for (time, chosen) in [("08:25", "▸Cauldron"), ("08:26", "▸Abbot")] {
    expect game.press("n").contains("skipping")
    game.wait(100, 150ms)
    expect game.screen().contains("Day 1 {time}  paused") and game.screen().contains(chosen)
  }

  expect game.screen().contains("✗ late")
}

test "with last calls off, skipping stops at the geyser whose eruption has just ended" {
  var game = Game.without_last_calls(u32(each(0..5)), days: 1)
  game.press_n()
  last = game.app.season.notebook.eruptions(game.app.selected).last() else panic("it has erupted")
  expect game.app.pace is :paused and last.start + last.duration == game.app.season.now()
}

// Returns the first minute after this one at which an eruption ends or a window runs out, and the
// springs at which one does. An eruption that starts by then makes a window's end moot.
fn next_stops(history: History, season: Season) -> (Int, List<Spring>) {
  for minute in season.now() + 1..history.fields.size {
    springs = Spring.all.filter(spring => {
      if history.is_erupting(spring, minute - 1) and not history.is_erupting(spring, minute) {
        return true
      }

      window = season.stand(spring).window else return false
      minute == window.opens + window.width.minutes + 1 and minute < next_start(season, spring)
    })

    if not springs.is_empty() { return (minute, springs) }
  }

  panic("nothing erupted")
}

test "with last calls off, skipping stops at the first eruption to end or window to run out" (
  seed: u32,
  posts: List<(Spring, u8, Width)>,
) {
  var game = Game.without_last_calls(seed, days: 1)
  history = History.new(seed, game.app.season.now() + 1440)
  for (spring, lead, width) in posts.first_items(10) {
    game.app.season.post(spring, Window {
      opens: game.app.season.now() + 20 + lead % 40,
      width,
    }) catch _ {}
  }

  for _ in 0..8 {
    (minute, springs) = next_stops(history, game.app.season)
    for spring in springs {
      game.press_n()
      expect (game.app.season.now(), game.app.selected) == (minute, spring)
        and game.app.pace is :paused
    }
  }
}

// Returns a game in which Abbot's window runs out this long before its eruption of 11:38 starts.
// The clock stands a minute before it runs out.
fn about_to_run_out(minutes_before: Int) -> Game {
  var game = Game.with_seed(3, days: 1)
  runs_out = next_start(game.app.season, :abbot) - minutes_before
  game.app.season.post(:abbot, Window { opens: runs_out - 11, width: :ten })
  game.app.select(:ember)
  game.app.run_until(runs_out - 1)
  game
}

test "skipping stops in the minute that a window runs out, at its geyser" {
  var game = about_to_run_out(1)
  game.press_n()
  expect clock.time_of_day(game.app.season.now()) == "11:37" and game.app.selected is :abbot
}

test "if the geyser erupts just as its window runs out, skipping waits to see for how long" {
  var game = about_to_run_out(0)

  // Cauldron's eruption is the first to end, and Abbot's lasts for 12 minutes.
  game.press_n()
  expect clock.time_of_day(game.app.season.now()) == "11:42" and game.app.selected is :cauldron
  game.press_n()
  expect clock.time_of_day(game.app.season.now()) == "11:50" and game.app.selected is :abbot
}

test "a running clock isn't stopped by a window or an eruption" {
  var game = about_to_run_out(1)
  game.app.toggle_pause()
  game.app.run_for(60)
  expect game.app.pace is :running and game.app.selected is :ember
}

test "n turns a running clock to skipping, and Space pauses a skipping one" {
  var game = Game.without_last_calls(80)
  expect game.press(" ").header().contains("Day 1 08:00  running")
  expect game.press("n").header().contains("Day 1 08:00  skipping")
  game.wait(100, 150ms)
  expect game.screen().header().contains("Day 1 08:45  paused") and game.app.selected is :bellows
  expect_stop(edit game, "08:45", :ember, no_window("Ember"))

  _ = game.press("n")
  game.wait(5, 30ms)
  expect game.press(" ").header().contains("Day 1 08:50  paused") and game.app.selected is :ember
  expect_stop(edit game, "09:21", :abbot, no_window("Abbot"))
}

test "n stops for each of two geysers that finish in one minute" {
  var game = Game.without_last_calls(80)
  expect_stop(edit game, "08:45", :bellows, no_window("Bellows"))
  suggested = game.app.draft
  expect_stop(edit game, "08:45", :ember, no_window("Ember"))

  // Its draft is the one that choosing it by hand gives.
  draft = game.app.draft
  _ = game.press("{up}{down}")
  expect game.app.draft == draft and draft != suggested
  expect_stop(edit game, "09:21", :abbot, no_window("Abbot"))
}

test "nothing that's done while the clock is paused loses a stop, or adds one" {
  var game = Game.without_last_calls(80)
  game.press_n()

  // The n after q only answers that the player is staying.
  _ = game.press(each("\r{up}2", "\rx", down.repeat(3), "cm\t?", ">+", "qn", "f", "ll"))
  expect_stop(edit game, "08:45", :ember, no_window("Ember"))
  expect_stop(edit game, "09:21", :abbot, no_window("Abbot"))
}

test "running the clock drops the stops that remain" {
  var game = Game.without_last_calls(80)
  game.press_n()
  (minutes, time) = each((5, "08:50"), (0, "08:45"))
  _ = game.press(" ")
  game.wait(minutes, 300ms)
  expect game.press(" ").contains("Day 1 {time}  paused")
  expect_stop(edit game, "09:21", :abbot, no_window("Abbot"))
}

test "n stops for each of two windows that run out in one minute" {
  var game = Game.with_five_windows()
  game.press_n()
  expect clock.time_of_day(game.app.season.now()) == "08:18"
  expect game.app.selected is :cauldron and game.app.season.trust == 52
  for (time, spring, trust) in [
    ("08:41", Spring.bellows, 36),
    ("08:41", :dervish, 36),
    ("08:46", :abbot, 28),
  ] {
    expect_stop(edit game, time, spring, ran_out(spring.title))
    expect game.app.season.trust == trust
  }
}

test "a stop gives its own geyser's result, though another has erupted since" {
  var game = Game.with_seed(2)
  game.app.season.post(:dervish, Window { opens: at(8, 20), width: :twenty })
  expect_stop(edit game, "08:35", :dervish, on_time("Dervish", 7, 42))
  expect game.app.season.points() == 42
  expect_stop(edit game, "08:38", :bellows, no_window("Bellows"))
  expect game.app.season.points() == 42
}

test "a window that runs out as its geyser starts gets one stop, when the eruption ends" {
  var game = Game.without_last_calls(3)
  game.app.season.post(:abbot, Window { opens: at(11, 27), width: :ten })
  for _ in 0..5 { game.press_n() }
  expect_stop(edit game, "11:04", :ember, no_window("Ember"))
  expect_stop(edit game, "11:42", :cauldron, no_window("Cauldron"))
  expect_stop(edit game, "11:50", :abbot, ran_out("Abbot"))
  game.press_n()
  expect game.app.season.now() > at(11, 50)
}

test "the season's end drops the stops of its last minute, and gives its own news" {
  var game = Game.with_seed(3, days: 1)
  last_minute = game.app.season.last_minute
  game.app.run_until(last_minute - 26)
  for spring in Spring.all {
    game.app.season.post(spring, Window { opens: last_minute - 6, width: :five })
  }

  while not game.app.season.is_over() { game.press_n() }
  expect Spring.all.count(spring => game.app.season.outcome_at(spring, last_minute) is not none) > 1
  screen = game.screen()
  expect screen.contains("The season is over") and game.app.stops.is_empty()
  expect game.press("n") == screen
}

fn last_call(title: Str, time: Str) -> News {
  News { text: "{title} is expected at {time}. Last call!" }
}

// Presses n until it has made each of these stops.
fn expect_stops(edit game: Game, stops: [(Str, Spring)]) {
  for stop in stops {
    game.press_n()
    expect (clock.time_of_day(game.app.season.now()), game.app.selected) == (copy stop.0, stop.1)
  }
}

test "a last call comes by the forecast that the marks give" {
  var game = Game.with_seed(3)
  _ = game.press("{down}cmmccm")
  expect_stop(edit game, "08:22", :bellows, last_call("Bellows", "08:52"))
  expect game.press("{down}f").news() == "Cauldron is expected at 09:15."
  expect_stop(edit game, "08:25", :cauldron, no_window("Cauldron"))
  expect_stop(edit game, "08:26", :dervish, last_call("Dervish", "08:56"))
}

test "a geyser that's close as the season opens has no last call, and a call takes its turn" {
  var game = Game.with_seed(11)
  expect_stop(edit game, "08:18", :bellows, last_call("Bellows", "08:48"))
  expect_stop(edit game, "08:18", :cauldron, no_window("Cauldron"))
  expect game.screen().contains("Draft for Cauldron: 10:26–10:46")
  expect_stop(edit game, "08:32", :abbot, last_call("Abbot", "09:02"))
  expect_stop(edit game, "08:33", :dervish, last_call("Dervish", "09:03"))
  expect_stop(edit game, "09:00", :bellows, no_window("Bellows"))
}

test "last calls begin on" {
  var game = Game.with_seed(80)
  expect_stop(edit game, "08:06", :bellows, last_call("Bellows", "08:36"))
  expect_stop(edit game, "08:17", :ember, last_call("Ember", "08:47"))
  expect_stop(edit game, "08:40", :abbot, last_call("Abbot", "09:10"))
  expect_stops(edit game, [("08:45", :bellows), ("08:45", :ember)])
}

test "l turns last calls off and on, and one that came while they were off is spent" {
  var game = Game.with_seed(80)
  expect game.press("l").news() == "Last calls are off."
  expect_stop(edit game, "08:45", :bellows, no_window("Bellows"))
  expect game.press("l").news() == "Last calls are on."
  expect_stop(edit game, "08:45", :ember, no_window("Ember"))
  expect_stop(edit game, "09:21", :abbot, no_window("Abbot"))
}

test "a last call that comes while the clock runs is spent" {
  var game = Game.with_seed(80)
  _ = game.press(" ")
  game.wait(10, 300ms)
  screen = game.press(" ")
  expect screen.contains("Day 1 08:10  paused") and not screen.contains("Last call!")
  expect_stops(edit game, [("08:17", :ember), ("08:40", :abbot)])
  expect_stop(edit game, "08:45", :bellows, no_window("Bellows"))
}

test "a last call is spent if the window has opened, even in that minute" {
  var game = Game.with_seed(80)
  opens = each(20, 40, 41)
  game.app.season.post(:abbot, Window { opens: at(8, opens), width: :sixty })
  expect_stops(edit game, [("08:06", :bellows), ("08:17", :ember)])
  if opens == 41 {
    expect_stop(edit game, "08:40", :abbot, last_call("Abbot", "09:10"))
  }

  expect_stops(edit game, [("08:45", :bellows), ("08:45", :ember), ("09:21", :abbot)])
}

test "a geyser whose window runs out at its last call gets only that stop" {
  var game = Game.with_seed(80)
  game.app.season.post(:abbot, Window { opens: at(8, 29), width: :ten })
  expect_stops(edit game, [("08:06", :bellows), ("08:17", :ember)])
  expect_stop(edit game, "08:40", :abbot, ran_out("Abbot"))
  expect_stop(edit game, "08:45", :bellows, no_window("Bellows"))
}

test "a last call shows the posted window, which stays until f's draft is posted" {
  var game = Game.with_seed(80)
  game.app.season.post(:ember, Window { opens: at(8, 20), width: :twenty })
  game.press_n()
  expect_stop(edit game, "08:17", :ember, last_call("Ember", "08:47"))
  expect game.screen().contains("Posted for Ember: 08:20–08:40")
  expect game.press("\r").news() == "Visitors need more notice than that."
  screen = game.press("f")
  expect screen.geyser(:ember).ends_with(" 08:20–08:40")
    and screen.draft_line().contains("Draft for Ember: 08:37–08:57")
  expect game.press("\r").geyser(:ember).ends_with(" 08:37–08:57")
}

// Returns a game that's stopped for Abbot's window, with Dervish's last call to come in that
// minute.
fn with_a_call_waiting() -> Game {
  var game = Game.with_seed(3)
  game.app.season.post(:abbot, Window { opens: at(8, 20), width: :five })
  expect_stops(edit game, [("08:07", :bellows), ("08:25", :cauldron), ("08:26", :abbot)])
  game
}

test "l leaves a waiting last call alone, and Space drops it" {
  var game = with_a_call_waiting()
  if each(true, false) {
    _ = game.press("l")
    expect_stop(edit game, "08:26", :dervish, last_call("Dervish", "08:56"))
  } else {
    _ = game.press("  ")
    game.press_n()
    expect game.app.season.now() > at(8, 26) and game.app.news != last_call("Dervish", "08:56")
  }
}

test "a waiting last call gives the forecast as it stands, and doesn't come again" {
  var game = with_a_call_waiting()
  for other in [Spring.bellows, :cauldron] { game.app.season.mark(:dervish, other, :water) }
  forecast = game.app.season.forecast(:dervish)
  expect forecast > at(8, 56)
  expect_stop(edit game, "08:26", :dervish, last_call("Dervish", clock.time_of_day(forecast)))
  game.press_n()
  while game.app.selected != :dervish { game.press_n() }
  expect game.app.news == no_window("Dervish")
}

test "n alone brings the warden to every eruption's end once, with news of that geyser" (
  seed: u32,
  posts_drafts: Bool,
) {
  var game = Game.with_seed(seed, days: 1), visits = List<(Int, Spring)>()
  (opening, closing) = (game.app.season.now(), game.app.season.last_minute)
  loop {
    game.press_n()
    if game.app.season.is_over() { break }
    expect game.app.news.text.starts_with(game.app.selected.title)
    visits.push((game.app.season.now(), game.app.selected))
    if posts_drafts { _ = game.press("\r") }
  }

  history = History.new(seed, closing)
  for spring in Spring.all {
    for burst in history.bursts(spring).filter(it => opening < it.end < closing) {
      expect visits.count(visit => visit == (burst.end, spring)) == 1
    }
  }
}

// A plain model of the stops, from the words of README.md. Its season has no interface, and is only
// given the same windows and marks in the same minutes as the game's. It takes that season's
// forecasts as right, since they have a model of their own.
data Model {
  history: History,
  season: Season,
  // What there is to say of each geyser's latest eruption.
  eruption_news: List<News> = Spring.all.map(spring => no_window(spring.title)),
  // A last call has no news here, since it's worded when its turn comes.
  waiting: List<(Spring, News?)> = [],
  makes_last_calls: Bool = true,
  // The geysers that have had a last call since they last started to erupt.
  called: Set<Spring> = Set(),
}

// Returns the geysers whose last call is in this minute.
fn Model.spend_calls(edit self) -> List<Spring> {
  now = @season.now()
  var calls = List<Spring>()
  for place, forecast in @season.forecasts() {
    spring = Spring.all[place]
    if @history.starts_at(spring, now) { _ = @called.swap_remove(spring) }
    if @history.is_erupting(spring, now) or forecast - now > 30 or @called.has(spring) { continue }
    @called.add(spring)
    calls.push(spring)
  }

  calls
}

fn Model.last_call_news(self, spring: Spring) -> News {
  (forecast, now) = (@season.forecast(spring), @season.now())
  day: Text = if forecast / 1440 > now / 1440 { "Day {forecast / 1440 - 1} " } else { "" }
  verb = if now > forecast { "was" } else { "is" }
  News { text: "{spring.title} {verb} expected at {day}{clock.time_of_day(forecast)}. Last call!" }
}

// Returns the stops that the minute calls for.
fn Model.pass_minute(edit self) -> List<(Spring, News?)> {
  before = copy @season.stands
  @season.pass_minute()
  now = @season.now()
  calls = @spend_calls()
  var stops = List<(Spring, News?)>()
  for place, spring in Spring.all {
    stand = before[place]
    has_run_out = stand.window is some(window) and now > window.opens + window.width.minutes
    if @history.starts_at(spring, now) {
      @eruption_news[place] = match stand.window {
        none => no_window(spring.title)
        some(_) if has_run_out => ran_out(spring.title)
        some(window) if now < window.opens => too_early(spring.title, window.opens - now)
        some(_) =>
          on_time(spring.title, stand.crowd.size(), @season.stands[place].points - stand.points)
      }
    } else if has_run_out {
      stops.push((spring, ran_out(spring.title)))
    }

    if @history.is_erupting(spring, now - 1) and not @history.is_erupting(spring, now) {
      stops.push((spring, @eruption_news[place]))
    }

    has_opened = stand.window is some(window) and window.opens <= now
    has_stop = stops.any(stop => stop.0 == spring)
    if calls.has(spring) and @makes_last_calls and not has_opened and not has_stop {
      stops.push((spring, none))
    }
  }

  stops
}

fn next_in_both(edit game: Game, edit model: Model) {
  game.press_n()
  while model.waiting.is_empty() and not model.season.is_over() {
    model.waiting = model.pass_minute()
  }

  if model.season.is_over() { return }
  (spring, news) = model.waiting.remove(0)
  expect (game.app.selected, game.app.news) == (spring, news else model.last_call_news(spring))
}

fn run_in_both(edit game: Game, edit model: Model, minutes: Int) {
  _ = game.press(" ")
  model.waiting.clear()
  for _ in 0..min(minutes, model.season.last_minute - model.season.now()) {
    game.app.pass_minute()
    _ = model.pass_minute()
  }

  _ = game.press(" ")
}

// Gives every geyser a window that runs out as this one next starts or finishes erupting, or just
// after. Windows placed by chance would seldom put several stops in one minute.
fn post_for_all(edit game: Game, history: History, target: Spring, aim: Aim, width: Width) {
  earliest = game.app.season.now() + 21 + width.minutes
  burst = history.bursts(target).first_where(it => it.start >= earliest) else panic("it went quiet")
  runs_out = [burst.start, burst.start + 1, burst.end][Int(aim)]
  for _ in Spring.all {
    game.app.draft = Window { opens: runs_out - 1 - width.minutes, width }
    _ = game.press("\r{down}")
  }
}

type Aim = at_start | after_start | at_end
type Step = next(Few) | run(u8) | post_for_all(Spring, Aim, Width) | key(u8)
type Few = Int where 1 <= it <= 8

const paused_keys = [up, down, "\r", "x", "m", "c", "\t", "2", "<", ">", "+", "-", "qn", "f", "l"]

fn take_in_both(edit game: Game, edit model: Model, step: Step) {
  match step {
    :next(times) => for _ in 0..times {
      next_in_both(edit game, edit model)
      expect game.app.season.now() == model.season.now()
    }
    :run(minutes) => run_in_both(edit game, edit model, minutes)
    :post_for_all(target, aim, width) => post_for_all(edit game, model.history, target, aim, width)
    :key(choice) => {
      key = paused_keys[choice % paused_keys.size]
      _ = game.press(key)
      if key == "l" { model.makes_last_calls = not model.makes_last_calls }
      if key == "m" {
        (one, other) = (game.app.selected, game.app.compared)
        model.season.mark(one, other, game.app.season.marks.between(one, other))
      }
    }
  }

  for spring in Spring.all {
    window = game.app.season.stand(spring).window
    if window == model.season.stand(spring).window { continue }
    if window is some(posted) {
      model.season.post(spring, posted)
    } else {
      model.season.withdraw(spring)
    }
  }

  expect game.app.season.now() == model.season.now()
  expect game.app.season.trust == model.season.trust
  expect game.app.season.stands == model.season.stands
}

fn play_both(seed: u32, steps: [Step]) {
  var game = Game.with_seed(seed, days: 1)
  season = Season.new(seed, 1)
  var model = Model { history: History.new(seed, season.last_minute + minutes_per_day), season }
  _ = model.spend_calls()
  for step in steps {
    if model.season.is_over() { break }
    take_in_both(edit game, edit model, step)
  }

  while not model.season.is_over() { take_in_both(edit game, edit model, :next(1)) }
}

test "the stops and their news agree with the model, whatever the warden does" (
  seed: u32,
  steps: List<Step>,
) {
  play_both(seed, steps)
}

test "they agree when the marks change at every stop" {
  var steps = List<Step>()
  for round in 0..150 {
    // These keys are c, m and sometimes Enter.
    steps.append([:next(1), :key(5), :key(4)])
    if round % 4 == 0 { steps.push(:key(2)) }
  }

  play_both(u32(each(0..10)), steps)
}

test "they agree when many stops share a minute, with keys pressed between them" {
  aim = each(Aim.all)
  var steps = List<Step>()
  for round in 0..60 {
    if round % 6 == 0 {
      steps.push(:post_for_all(Spring.all[round / 6 % 5], aim, :ten))
    }

    steps.append([:next(1), :key(u8(round))])
  }

  play_both(80, steps)
}
