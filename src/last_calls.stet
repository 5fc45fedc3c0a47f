// The one warning in each of a geyser's rests that its forecast is near.
import ./season { Season }
import ./springs { Spring }

// A last call comes when the forecast is this near.
pub const warning_minutes = 30

pub type LastCalls {
  pub readonly are_on: Bool = true,
  // The resting geysers whose call has come in this rest, whether or not the warden heard it.
  pub readonly spent: List<Spring> = [],
}
  // Turning them off and on again brings no call back.
  claim every method except [pass_minute] { @spent == old @spent }

// A geyser that's already close as the season opens has no call in that rest.
pub fn LastCalls.new(season: Season) -> LastCalls {
  var calls = LastCalls {}
  _ = calls.pass_minute(season)
  calls
}

pub fn LastCalls.toggle(edit self) { @are_on = not @are_on }

// Call this as each minute arrives. It spends the calls that have come, and returns those that are
// worth a stop.
pub fn LastCalls.pass_minute(edit self, season: Season) -> List<Spring> {
  claim @are_on == old @are_on

  // A call is spent once the forecast is close, and stays spent until the geyser erupts.
  claim every spring: Spring {
    @spent.has(spring)
      == (not season.field.chamber(spring).is_erupting
        and ((old @spent).has(spring) or season.forecast(spring) <= season.now() + 30))
  }

  // It's heard just in the minute that it's spent, unless calls are off or the window has opened.
  claim every spring: Spring {
    result.has(spring)
      == (@spent.has(spring)
        and not (old @spent).has(spring)
        and @are_on
        and not season.stand(spring).is_locked(season.now()))
  }

  forecasts = season.forecasts()
  before = copy @spent
  @spent = Spring.all.filter(spring => {
    is_close = forecasts[Int(spring)] <= season.now() + warning_minutes
    not season.field.chamber(spring).is_erupting and (is_close or before.has(spring))
  })

  @spent.filter(spring => {
    @are_on and not before.has(spring) and not season.stand(spring).is_locked(season.now())
  })
}
