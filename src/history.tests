// What really happened in a field, worked out from the field alone, for tests to hold the notebook
// and the screen up against.
import ./field { Field }
import ./season { Season }
import ./springs { Spring }

// `end` is the first minute after it.
pub data Burst { start: Int, end: Int }

// The field at each minute, from minute 0.
pub data History { fields: List<Field> }

pub fn History.new(seed: u32, last_minute: Int) -> History {
  var fields: List<Field> = [Field.new(seed)]
  for minute in 0..last_minute { fields.push(fields[minute].next()) }
  History { fields }
}

pub fn History.is_erupting(self, spring: Spring, minute: Int) -> Bool {
  @fields[minute].chambers[Int(spring)].is_erupting
}

pub fn History.starts_at(self, spring: Spring, minute: Int) -> Bool {
  @is_erupting(spring, minute) and not @is_erupting(spring, minute - 1)
}

// Returns a spring's eruptions, oldest first.
pub fn History.bursts(self, spring: Spring) -> List<Burst> {
  var bursts = List<Burst>()
  for start in 1..@fields.size {
    if not @starts_at(spring, start) { continue }
    var end = start
    while end < @fields.size and @is_erupting(spring, end) { end += 1 }
    bursts.push(Burst { start, end })
  }

  bursts
}

// Looks into the future, as no player can.
pub fn next_start(season: Season, spring: Spring) -> Size {
  var field = copy season.field
  while field.chamber(spring).is_erupting { field = field.next() }
  while not field.chamber(spring).is_erupting { field = field.next() }
  field.now
}

// Stands in for a warden who has finished the survey.
pub fn mark_the_truth(edit season: Season) {
  for at, west in Spring.all {
    for east in Spring.all[at + 1..] {
      season.mark(west, east, season.field.plumbing.between(west, east))
    }
  }
}
