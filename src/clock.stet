// Times as the player reads them.
import ./season { minutes_per_day, opening_minute }
import ./window { Window }

pub fn time_of_day(minute: Int) -> Text {
  of_day = minute.floor_mod(minutes_per_day)
  "{(of_day / 60).zero_pad(2)}:{(of_day % 60).zero_pad(2)}"
}

// The season opens on day 1.
fn day(minute: Size) -> Int {
  minute / minutes_per_day - opening_minute / minutes_per_day + 1
}

pub fn day_and_time(minute: Size) -> Text { "Day {day(minute)} {time_of_day(minute)}" }

// Names the day if it's a later one than now.
pub fn moment(minute: Size, now: Size) -> Text {
  if day(minute) > day(now) { day_and_time(minute) } else { time_of_day(minute) }
}

pub fn span(window: Window, now: Size) -> Text {
  "{moment(window.opens, now)}–{time_of_day(window.closes())}"
}

pub fn hours_and_minutes(minutes: Int) -> Text { "{minutes / 60}h{(minutes % 60).zero_pad(2)}" }

expect day_and_time(opening_minute) == "Day 1 08:00"
expect day_and_time(opening_minute + 16 * 60 + 5) == "Day 2 00:05"
expect span(Window { opens: 1435, width: :ten }, 0) == "23:55–00:05"
expect span(Window { opens: 3 * 1440, width: :ten }, 3 * 1440 - 1) == "Day 2 00:00–00:10"
expect span(Window { opens: 5 * 1440, width: :ten }, 4 * 1440 + 30) == "Day 4 00:00–00:10"
expect span(Window { opens: 5 * 1440 - 1, width: :ten }, 4 * 1440) == "23:59–00:09"
expect hours_and_minutes(125) == "2h05"
