// Which geysers skipping ahead has to stop for in a minute, and why.
import ./field { Field }
import ./season { Season }
import ./springs { Spring }

// A geyser needs a new window when its eruption ends or its window runs out.
pub type Reason = needs_window | last_call
pub data Stop { spring: Spring, reason: Reason }

// Returns this minute's stops, from west to east, given the last minute's field and this one's last
// calls. A geyser that needs a new window gets no other for its last call.
pub fn due(before: Field, season: Season, calls: [Spring]) -> List<Stop> {
  claim every spring: Spring {
    if before.chamber(spring).is_erupting and not season.field.chamber(spring).is_erupting {
      result.count(stop => stop.spring == spring) == 1
    }
  }

  claim every stop in result {
    if needs_window(before, season, stop.spring) {
      stop.reason is :needs_window
    } else {
      stop.reason is :last_call and calls.has(stop.spring)
    }
  }

  Spring.all.filter_map(spring => {
    if needs_window(before, season, spring) { return Stop { spring, reason: :needs_window } }
    if calls.has(spring) { Stop { spring, reason: :last_call } } else { none }
  })
}

// Says if a geyser's eruption has just ended, or its window has just run out. If it has just
// started to erupt, the warden needs to see for how long, so its stop waits for the end.
pub fn needs_window(before: Field, season: Season, spring: Spring) -> Bool {
  is_decided = season.outcome_at(spring, season.now()) is not none
  not season.field.chamber(spring).is_erupting
    and (before.chamber(spring).is_erupting or is_decided)
}
