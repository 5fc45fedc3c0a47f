// The words of the news, which is the one line under the board.
import ./clock
import ./plumbing { Link, link_name }
import ./report
import ./season { Refusal, Season }
import ./springs { Spring }
import ./stand { Outcome }
import ./stops { Stop }
import ./window { Window }

pub type Tone = plain | good | bad
pub data News { text: Text, tone: Tone = :plain }

pub const welcome = News {
  text: "Welcome, warden. Post a window for each geyser, then press n. New here? Press ?",
}

pub fn posted(spring: Spring, window: Window, now: Size) -> News {
  News {
    text: "The sign at {spring.title} says: next eruption expected at {clock.span(window, now)}.",
  }
}

pub fn withdrawn(spring: Spring) -> News { News { text: "The sign at {spring.title} is blank." } }

pub fn marked(one: Spring, other: Spring, link: Link?) -> News {
  News { text: "Your survey says that {one.title} and {other.title} share {link_name(link)}." }
}

pub fn refused(refusal: Refusal) -> News { News { text: refusal.message, tone: :bad } }

pub fn last_calls_toggled(are_on: Bool) -> News {
  News { text: if are_on { "Last calls are on." } else { "Last calls are off." } }
}

pub fn expectation(season: Season, spring: Spring) -> News {
  forecast = season.forecast(spring)
  verb = if forecast < season.now() { "was" } else { "is" }
  News { text: "{spring.title} {verb} expected at {clock.moment(forecast, season.now())}." }
}

pub fn season_over(season: Season) -> News { News { text: report.summary(season), tone: :good } }

pub fn at_stop(season: Season, stop: Stop) -> News {
  claim result.text.starts_with(stop.spring.title)

  match stop.reason {
    :needs_window => latest_result(season, stop.spring)
    :last_call => News { text: "{expectation(season, stop.spring).text} Last call!" }
  }
}

// Tells of a geyser that has just started to erupt, or whose window has just run out. If there are
// several, it's the easternmost.
pub fn of_this_minute(season: Season) -> News? {
  now = season.now()
  spring = try Spring.all.last_where(
    it => season.outcome_at(it, now) is not none or season.latest_eruption(it).start == now
  )
  latest_result(season, spring)
}

// Gives the result of the window that this minute decided, or else of the one that the geyser's
// latest eruption did. A window needs more notice than an eruption lasts, so by the time that ends
// no later one has been decided.
fn latest_result(season: Season, spring: Spring) -> News {
  outcome = season.outcome_at(spring, season.now())
    else season.outcome_at(spring, season.latest_eruption(spring).start)
  if outcome is some(decided) { return of_outcome(spring, decided) }
  News { text: "{spring.title} erupts, with no window posted." }
}

fn of_outcome(spring: Spring, outcome: Outcome) -> News {
  visitors = outcome.visitors.with_noun("visitor", "visitors")
  early = (outcome.window.opens - outcome.at).with_noun("minute", "minutes")
  text = match outcome.verdict {
    :correct => "{spring.title} erupts on time, in front of {visitors}! +{outcome.points}"
    :early => "{spring.title} erupts {early} before its window."
    :late => "{spring.title}'s window has closed, and it didn't erupt in time."
  }

  News { text, tone: if outcome.verdict is :correct { :good } else { :bad } }
}
