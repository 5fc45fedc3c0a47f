// The draft is the window that Enter would post. These are the ways to make one and to edit it.
// None puts it too soon for visitors to hear about it.
import ./season { Season, notice_minutes }
import ./springs { Spring }
import ./window { Width, Window }

// Returns the draft for a geyser that has just been chosen: its posted window, or else a
// suggestion.
pub fn initial(season: Season, spring: Spring) -> Window {
  with_notice(season.stand(spring).window else centered(season, spring, :twenty), season)
}

pub fn centered(season: Season, spring: Spring, width: Width) -> Window {
  opening_at(season.forecast(spring) - width.minutes / 2, width, season)
}

pub fn moved(draft: Window, minutes: Int, season: Season) -> Window {
  opening_at(draft.opens + minutes, draft.width, season)
}

// Returns the draft made wider or narrower around its middle, if there's such a width.
pub fn resized(draft: Window, steps: Int, season: Season) -> Window {
  width = draft.width.stepped(steps) else return draft
  opening_at(draft.opens + draft.width.minutes / 2 - width.minutes / 2, width, season)
}

// Returns the draft put off, if the clock has come too close to it.
pub fn with_notice(draft: Window, season: Season) -> Window { moved(draft, 0, season) }

// Returns a window that opens in that minute, or as soon as notice allows if that's later.
fn opening_at(minute: Int, width: Width, season: Season) -> Window {
  Window { opens: max(minute, season.now() + notice_minutes), width }
}
