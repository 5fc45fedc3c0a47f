// One game: the field, the notebook that watches it and the warden's windows.
import ./crowd { Trust }
import ./field { Field }
import ./forecast
import ./notebook { Eruption, Notebook }
import ./plumbing { Link, Plumbing }
import ./springs { Spring }
import ./stand { Outcome, Stand, follows, visitors_follow }
import ./survey
import ./window { Verdict, Window }

pub const minutes_per_day = 24 * 60

// The notebook has been running for two days when the gates open at eight in the morning.
pub const opening_minute = 2 * minutes_per_day + 8 * 60

// Visitors need this long to hear about a window. Without it, the best play would be to wait until
// a pool was about to boil over.
pub const notice_minutes = 20

pub type Days = Int where 1 <= it <= 30

pub type Season {
  pub readonly field: Field,
  pub readonly notebook: Notebook,
  pub readonly stands: [Stand; 5],
  pub readonly trust: Trust = 60,
  // The connections that the warden believes in.
  pub readonly marks: Plumbing = Plumbing.empty(),
  pub readonly last_minute: Size,
}
  // The notebook has no eruption that's still to come.
  claim @notebook.is_all_before(@field.now + 1)

  // The underground connections stay fixed.
  claim every method { @field.plumbing == (old @field).plumbing }

  // Only the passing of time changes the field or earns points, or takes down a window that has
  // opened.
  claim every method except [pass_minute] {
    identical(@field, old @field) and every spring: Spring {
      @stand(spring).points == (old self).stand(spring).points
        and if (old self).stand(spring).window is some(posted) and posted.opens <= @field.now {
          @stand(spring).window == some(posted)
        }
    }
  }

  // Nothing that the warden does costs trust or visitors, or rewrites the past.
  claim every method except [pass_minute] {
    @trust == old @trust and identical(@notebook, old @notebook) and every spring: Spring {
      identical(@stand(spring).crowd, (old self).stand(spring).crowd)
        and @stand(spring).outcomes == (old self).stand(spring).outcomes
    }
  }

  // A window has its star just if it went on the sign at least 60 minutes before it opens. For as
  // long as it stays there unchanged, nothing gives it one or takes one away.
  claim every method {
    every spring: Spring {
      if @stand(spring).window is some(posted) {
        @stand(spring).has_good_notice
          == if (old self).stand(spring).window == some(posted) {
            (old self).stand(spring).has_good_notice
          } else {
            @field.now + 60 <= posted.opens
          }
      }
    }
  }

  // The season's length is fixed, and only the warden changes the survey.
  claim every method { @last_minute == old @last_minute }
  claim every method except [mark] { @marks == old @marks }

pub fn Season.new(seed: u32, days: Days) -> Season {
  var field = Field.new(seed), notebook = Notebook.new()
  while field.now < opening_minute {
    field = field.next()
    notebook.record(field)
  }

  last_minute = opening_minute + days * minutes_per_day
  Season { field, notebook, stands: [Stand.new(); 5], last_minute }
}

pub fn Season.now(self) -> Size { @field.now }

pub fn Season.is_over(self) -> Bool { @now() >= @last_minute }

pub fn Season.stand(self, spring: Spring) -> read Stand { @stands[Int(spring)] }

pub fn Season.latest_eruption(self, spring: Spring) -> Eruption {
  @notebook.eruptions(spring).last() else panic("every geyser erupts before the season opens")
}

// Returns the minute at which each geyser is expected to erupt next, from west to east.
pub fn Season.forecasts(self) -> List<Int> { forecast.from_log(@notebook.logs, @marks, @now()) }

pub fn Season.forecast(self, spring: Spring) -> Int { @forecasts()[Int(spring)] }

// Whatever is underground, the same log and the same marks give the same forecasts.
pub proof fn forecasts_give_nothing_away(one: Season, other: Season) {
  require one.notebook.logs == other.notebook.logs
  require one.marks == other.marks and one.now() == other.now()

  claim one.forecasts() == other.forecasts()
}

// Returns the result of a geyser's latest window, if it was decided in that minute.
pub fn Season.outcome_at(self, spring: Spring, minute: Size) -> Outcome? {
  outcome = try @stand(spring).outcomes.last()
  if outcome.at == minute { outcome } else { none }
}

// The survey counts only at the end, since the score would otherwise give its answers away.
pub fn Season.points(self) -> Int {
  // Until then the score is just what the five stands have earned.
  claim if @field.now < @last_minute { result == Spring.all.sum(spring => @stand(spring).points) }

  for_survey = if @is_over() { survey.points(@marks, @field.plumbing) } else { 0 }
  @stands.sum(stand => stand.points) + for_survey
}

pub table Refusal | message: Str {
  already_open    | "That window has opened, and can't be changed."
  short_notice    | "Visitors need more notice than that."
  after_season    | "The season will be over by then."
  survey_closed   | "The survey has been handed in."
}

// Posts a window for a geyser's next eruption, in place of any that hasn't opened yet.
pub fn Season.post(edit self, spring: Spring, window: Window) {
  claim succeeds
    == (not (old self).stand(spring).is_locked(@now())
      and @now() + notice_minutes <= window.opens < @last_minute)

  claim if succeeds { @stand(spring).window == some(window) }
  claim if fails { identical(self, old self) }
  claim keeps_other_windows(old self, self, spring)

  if @stand(spring).is_locked(@now()) { fail Refusal.already_open }
  if window.opens >= @last_minute { fail Refusal.after_season }
  if window.opens < @now() + notice_minutes { fail Refusal.short_notice }
  @stands[Int(spring)].set_window(window, @field.now)
}

pub fn Season.withdraw(edit self, spring: Spring) {
  claim succeeds == not (old self).stand(spring).is_locked(@now())
  claim if succeeds { @stand(spring).window is none }
  claim if fails { identical(self, old self) }
  claim keeps_other_windows(old self, self, spring)

  if @stand(spring).is_locked(@now()) { fail Refusal.already_open }
  @stands[Int(spring)].set_window(none, @field.now)
}

spec fn keeps_other_windows(before: Season, after: Season, spring: Spring) -> Bool {
  every other: Spring {
    other == spring or after.stand(other).window == before.stand(other).window
  }
}

pub fn Season.mark(edit self, one: Spring, other: Spring, link: Link?) {
  require one != other

  claim succeeds == (@field.now < @last_minute)
  claim if @is_over() { fails and @marks == old @marks }
  claim identical(@stands, old @stands)

  // That pair gets the mark, and the others keep theirs.
  claim if succeeds {
    every a: Spring, b: Spring {
      is_pair = (a == one and b == other) or (a == other and b == one)
      @marks.between(a, b) == if is_pair { link } else { (old @marks).between(a, b) }
    }
  }

  if @is_over() { fail Refusal.survey_closed }
  @marks.set(one, other, link)
}

pub fn Season.pass_minute(edit self) {
  require not @is_over()

  // The next field is worked out from this one alone, so no window or visitor has a say in it.
  claim identical(@field, (old @field).next())

  // Every stand has its minute, and is told of just the eruptions that start in it.
  claim every spring: Spring {
    starts = @field.chamber(spring).is_erupting and not (old @field).chamber(spring).is_erupting
    follows((old self).stand(spring), @stand(spring), @field.now, starts)
      and visitors_follow((old self).stand(spring), @stand(spring), @field.now, starts)
  }

  // The notebook logs this minute just for the springs that are erupting, and keeps the rest.
  claim every spring: Spring, minute: Int {
    @notebook.has_logged(spring, minute)
      == if minute == @field.now {
        @field.chamber(spring).is_erupting
      } else {
        (old @notebook).has_logged(spring, minute)
      }
  }

  before = replace(edit @field, @field.next())
  @notebook.record(@field)
  for at, edit stand in @stands {
    starts = @field.chambers[at].is_erupting and not before.chambers[at].is_erupting
    if stand.pass_minute(@field.now, starts, @trust) is some(verdict) {
      @trust = trust_after(@trust, verdict)
    }
  }
}

// Trust is lost twice as fast as it's won, and a few visitors will always come.
fn trust_after(trust: Trust, verdict: Verdict) -> Trust {
  claim if verdict is :correct {
    result == if trust <= 96 { trust + 4 } else { 100 }
  }

  claim if verdict is :early | :late {
    result == if trust >= 28 { trust - 8 } else { 20 }
  }

  if verdict is :correct { min(trust + 4, 100) } else { max(trust - 8, 20) }
}
