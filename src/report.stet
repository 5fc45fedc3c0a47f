// How the season went.
import extra/tui { Frame }
import ./name_column
import ./season { Season, minutes_per_day, opening_minute }
import ./springs { Spring }
import ./stand { Stand }
import ./styles
import ./survey

// The simple wardens in balance.tests make about 600, 1100 and 2100 a day from the notebook alone.
// Posting each suggested draft makes about 1200, or 1450 with the right marks.
table rank(points_per_day: Int) -> Str {
  ..=699      => "Summer volunteer"
  700..=1399  => "Trail guide"
  1400..=2199 => "Ranger"
  2200..=3199 => "Senior warden"
  else        => "Geyser whisperer"
}

pub fn summary(season: Season) -> Text {
  if not season.is_over() { return "You left early, with {season.points()} points." }
  days = (season.last_minute - opening_minute) / minutes_per_day
  "The season is over, with {season.points()} points. Your rank: {rank(season.points() / days)}."
}

// This takes the prediction board's place.
pub fn draw(edit frame: Frame, season: Season, selected: Spring) {
  frame.put(0, 0, "─".repeat(frame.columns), styles.faint)
  for spring in Spring.all {
    row = 1 + Int(spring)
    name_column.put_name(edit frame, row, spring, selected)
    frame.put(name_column.width, row, describe(season.stand(spring)), styles.plain)
  }

  for_survey = survey.points(season.marks, season.field.plumbing)
  frame.put(1, frame.rows - 1, "Survey".pad_end(name_column.width - 1), styles.plain)
  frame.append(points_column(for_survey), styles.plain)
}

fn describe(stand: Stand) -> Text {
  correct = stand.outcomes.filter(outcome => outcome.verdict is :correct)
  windows = stand.outcomes.size.with_noun("window", "windows")
  visitors = correct.sum(outcome => outcome.visitors).with_noun("visitor", "visitors")
  "{points_column(stand.points)}   {correct.size} of {windows} came true, for {visitors}"
}

fn points_column(points: Int) -> Text { "{points} points".pad_start(12) }

expect rank(-100) == "Summer volunteer" and rank(700) == "Trail guide"
