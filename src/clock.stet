// Times as the player reads them.
import ./season { minutes_per_day, opening_minute }
import ./window { Window }

pub fn time_of_day(minute: Int) -> Text {
  of_day = minute.floor_mod(minutes_per_day)
  "{(of_day / 60).zero_pad(2)}:{(of_day % 60).zero_pad(2)}"
}

// The season opens on day 1.
pub fn day_and_time(minute: Size) -> Text {
  "Day {minute / minutes_per_day - opening_minute / minutes_per_day + 1} {time_of_day(minute)}"
}

pub fn span(window: Window) -> Text { "{time_of_day(window.opens)}–{time_of_day(window.closes())}" }

pub fn hours_and_minutes(minutes: Int) -> Text { "{minutes / 60}h{(minutes % 60).zero_pad(2)}" }

expect day_and_time(opening_minute) == "Day 1 08:00"
expect day_and_time(opening_minute + 16 * 60 + 5) == "Day 2 00:05"
expect span(Window { opens: 1435, width: :ten }) == "23:55–00:05"
expect hours_and_minutes(125) == "2h05"
