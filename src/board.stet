// The prediction board: a timeline for each geyser, with its eruptions, its forecast, its window
// and the draft.
import extra/tui { Frame, Style }
import ./app { App, step_minutes }
import ./clock
import ./name_column
import ./springs { Spring, spring_count }
import ./styles
import ./window { Window }

// There's a row for the hours, one for each geyser and one that describes the draft.
pub const rows = spring_count + 2

const status_columns = 20

// How much of the past is shown, unless the draft is so far ahead that the board has to scroll.
const past_minutes = 30

const posted_style = Style { color: :cyan }

pub fn draw(edit frame: Frame, app: App) {
  columns = frame.columns - name_column.width - status_columns
  scrolled = app.draft.closes() - (columns - 2) * step_minutes
  first_minute = max(app.season.now() - past_minutes, scrolled) / step_minutes * step_minutes
  forecasts = app.season.forecasts()
  frame.put(0, 0, "─".repeat(frame.columns), styles.faint)
  for column in 0..columns {
    minute = first_minute + column * step_minutes
    if minute % 60 == 0 {
      frame.put(name_column.width + column, 0, clock.time_of_day(minute), styles.faint)
    }

    for spring in Spring.all {
      (glyph, style) = timeline_cell(app, spring, minute, forecasts[Int(spring)])
      frame.put(name_column.width + column, 1 + Int(spring), glyph, style)
    }
  }

  for spring in Spring.all {
    row = 1 + Int(spring)
    name_column.put_name(edit frame, row, spring, app.selected)
    (text, style) = status(app, spring)

    // A two-digit day and a star together need the gap after the timeline too.
    frame.put(
      min(name_column.width + columns + 1, frame.columns - text.char_count()),
      row,
      text,
      style,
    )
  }

  frame.put(1, rows - 1, describe_draft(app), styles.draft)
}

// Returns the cell for the few minutes that begin at `minute`.
fn timeline_cell(app: App, spring: Spring, minute: Int, forecast: Int) -> (Str, Style) {
  season = app.season
  end = minute + step_minutes
  if season.notebook.count_between(spring, minute, end) > 0 { return ("▲", styles.strong) }
  if minute <= season.now() < end { return ("│", styles.strong) }
  (glyph, style) = background_cell(app, spring, minute)
  (if minute <= forecast < end { "◆" } else { glyph }, style)
}

// Returns a cell of the posted window, the draft or the bare timeline.
fn background_cell(app: App, spring: Spring, minute: Int) -> (Str, Style) {
  season = app.season
  if season.stand(spring).window is some(posted) and overlaps(posted, minute) {
    return ("█", if posted.has_opened(season.now()) { styles.good } else { posted_style })
  }

  if spring == app.selected and overlaps(app.draft, minute) { return ("▒", styles.draft) }
  (
    if minute >= season.last_minute { " " } else if minute % 60 == 0 { "+" } else { "·" },
    styles.faint,
  )
}

// A cell belongs to a window if its middle does, so that a window's size doesn't change as it
// moves.
fn overlaps(window: Window, minute: Int) -> Bool {
  window.opens <= minute + step_minutes / 2 < window.closes()
}

fn status(app: App, spring: Spring) -> (Text, Style) {
  stand = app.season.stand(spring)
  if stand.window is some(posted) {
    span = clock.span(posted, app.season.now())
    star = if stand.has_good_notice { " ★" } else { "" }
    if posted.has_opened(app.season.now()) { return ("{span} OPEN{star}", styles.good) }
    return ("{span}{star}", posted_style)
  }

  outcome = stand.outcomes.last() else return ("no window", styles.plain)
  match outcome.verdict {
    :correct => ("no window  ✓ +{outcome.points}", styles.plain)
    :early | :late => ("no window  ✗ {outcome.verdict.name}", styles.plain)
  }
}

fn describe_draft(app: App) -> Text {
  width = app.draft.width
  is_posted = app.season.stand(app.selected).window == app.draft
  label = if is_posted { "Posted" } else { "Draft" }
  worth = "worth {width.prize} and up to {width.draw} in tips"
  span = clock.span(app.draft, app.season.now())
  "{label} for {app.selected.title}: {span} ({width.minutes} min), {worth}"
}
