// Whole seasons, compared each minute with a plain model that's written from NOTES.md and
// README.md. It shares no rule with the game. It's told only when the geysers erupt, and how big
// each crowd is.
import ./history { History }
import ./plumbing { Link }
import ./season { Season }
import ./springs { Spring }
import ./window { Width, Window }

const first_minute = 2 * 1440 + 8 * 60
const last_minute = first_minute + 1440
const minutes_wide = [5, 10, 20, 30, 45, 60]
const prizes = [100, 60, 35, 20, 10, 4]
const most_in_tips = [50, 40, 25, 15, 10, 6]
const bonuses = [25, 15, 8, 5, 2, 1]

data Model {
  history: History,
  now: Int = first_minute,
  windows: [Window?; 5] = [none; 5],
  // The minute since which each sign has stood unchanged.
  changed_at: [Int; 5] = [first_minute; 5],
  trust: Int = 60,
  earned: Int = 0,
  // By the western spring's place, and then the eastern one's.
  marks: Map<(Int, Int), Link?> = Map(),
}

fn Model.set_window(edit self, spring: Spring, window: Window?) -> Bool {
  if @windows[Int(spring)] is some(posted) and posted.opens <= @now { return false }
  if window is some(next) and (next.opens - @now < 20 or next.opens >= last_minute) { return false }
  if window != @windows[Int(spring)] { @changed_at[Int(spring)] = @now }
  @windows[Int(spring)] = window
  true
}

fn Model.has_star(self, spring: Spring) -> Bool {
  @windows[Int(spring)] is some(posted) and @changed_at[Int(spring)] <= posted.opens - 60
}

fn Model.pass_minute(edit self, crowds: [Size]) {
  @now += 1
  for at, spring in Spring.all {
    window = @windows[at] else continue
    width = Int(window.width)
    has_run_out = @now > window.opens + minutes_wide[width]
    if not has_run_out and not @history.starts_at(spring, @now) { continue }
    had_star = @has_star(spring)
    @windows[at] = none
    if has_run_out or @now < window.opens {
      @trust = max(@trust - 8, 20)
    } else {
      @trust = min(@trust + 4, 100)
      usual = prizes[width] + min(crowds[at], most_in_tips[width])
      @earned += usual
      if had_star {
        @earned += if width == 0 {
          bonuses[0]
        } else {
          min(bonuses[width], prizes[width - 1] - usual)
        }
      }
    }
  }
}

fn Model.score(self) -> Int {
  if @now < last_minute { return @earned }
  var score = @earned
  for (west, east), mark in @marks {
    real = @history.fields[0].plumbing.between(Spring.all[west], Spring.all[east])
    if mark is not none {
      score += if mark == real { 200 } else { -100 }
    }
  }

  score
}

// Where the next eruption is to fall. A window placed by chance would seldom have it near an end.
type Aim = just_before | first_minute | middle | last_minute | just_after

fn Model.aim(self, spring: Spring, aim: Aim, width: Width) -> Window {
  var start = @now + 1
  while not @history.starts_at(spring, start) { start += 1 }
  minutes = minutes_wide[Int(width)]
  Window { opens: start - [-1, 0, minutes / 2, minutes, minutes + 1][Int(aim)], width }
}

fn post_in_both(edit season: Season, edit model: Model, spring: Spring, window: Window?) {
  var is_accepted = true
  {
    if window is some(next) { season.post(spring, next) } else { season.withdraw(spring) }
  } catch _ {
    is_accepted = false
  }

  expect is_accepted == model.set_window(spring, window)
  expect_agreement(season, model)
}

fn wait_in_both(edit season: Season, edit model: Model, minutes: Int) {
  for _ in 0..min(minutes, last_minute - model.now) {
    model.pass_minute(season.stands.map(stand => stand.crowd.size()))
    season.pass_minute()
    expect_agreement(season, model)
  }
}

fn expect_agreement(season: Season, model: Model) {
  expect season.now() == model.now and season.is_over() == (model.now == last_minute)
  expect season.stands.map(stand => stand.window) == model.windows[..]
  expect Spring.all.all(spring => season.stand(spring).has_good_notice == model.has_star(spring))
  expect season.trust == model.trust and season.points() == model.score()
}

type Move =
  | aim_at_all(Aim, Width)
  | aim(Spring, Aim, Width)
  | post(Spring, u8, Width)
  | post_again(Spring)
  | withdraw(Spring)
  | mark(Spring, Spring, Link?)
  | wait(u8)

fn play_both(seed: u32, moves: [Move]) -> Model {
  var season = Season.new(seed, 1), model = Model { history: History.new(seed, last_minute + 1440) }
  for move in moves {
    match move {
      :aim_at_all(aim, width) => for spring in Spring.all {
        post_in_both(edit season, edit model, spring, model.aim(spring, aim, width))
      }
      :aim(spring, aim, width) => {
        post_in_both(edit season, edit model, spring, model.aim(spring, aim, width))
      }
      :post(spring, lead, width) => {
        post_in_both(edit season, edit model, spring, Window { opens: model.now + lead, width })
      }
      :post_again(spring) => {
        post_in_both(edit season, edit model, spring, copy model.windows[Int(spring)])
      }
      :withdraw(spring) => post_in_both(edit season, edit model, spring, none)
      :mark(one, other, link) => if one != other {
        if model.now == last_minute {
          expect season.mark(one, other, link) fails :survey_closed
        } else {
          expect season.mark(one, other, link) succeeds
          model.marks[(min(Int(one), Int(other)), max(Int(one), Int(other)))] = link
        }
      }
      :wait(minutes) => wait_in_both(edit season, edit model, minutes)
    }
  }

  wait_in_both(edit season, edit model, 1440)
  model
}

test "a season agrees with the model, whatever the warden does" (seed: u32, moves: List<Move>) {
  expect play_both(seed, moves).now == last_minute
}

test "it agrees when all five geysers have windows up to the season's last minute" {
  aim = each(Aim.all)
  var moves = List<Move>()
  for round in 0..145 {
    moves.append([:aim_at_all(aim, Width.all[round % 6]), :wait(10)])
  }

  model = play_both(2, moves)
  expect (model.earned > 0) == (aim is :first_minute | :middle | :last_minute)
}
