// How tests name a minute of the season, and move the clock on without pressing a key.
import ./app { App }
import ./season { Season }

// Returns the minute at this time of day 1, which follows two days of records. An hour of 24 or
// more is on a later day.
pub fn at(hour: Int, minute: Int) -> Int { 2 * 1440 + hour * 60 + minute }

// A season by itself, or one with the interface's state around it.
pub trait Clocked {
  now(self) -> Int
  last_minute(self) -> Int
  tick(edit self)
}

Season is Clocked {
  fn now(self) -> Int { @field.now }
  fn last_minute(self) -> Int { @last_minute }
  fn tick(edit self) { @pass_minute() }
}

App is Clocked {
  fn now(self) -> Int { @season.now() }
  fn last_minute(self) -> Int { @season.last_minute }
  fn tick(edit self) { @pass_minute() }
}

pub fn Clocked.run_until(edit self, minute: Int) {
  while @now() < minute { @tick() }
}

pub fn Clocked.run_for(edit self, minutes: Int) { @run_until(@now() + minutes) }

pub fn Clocked.run_to_end(edit self) { @run_until(@last_minute()) }
