// The springs of the field, from west to east.

pub table Spring | title: Str | letter: Str {
  abbot          | "Abbot"    | "A"
  bellows        | "Bellows"  | "B"
  cauldron       | "Cauldron" | "C"
  dervish        | "Dervish"  | "D"
  ember          | "Ember"    | "E"
}

pub const spring_count = 5

// Returns the spring that's this many places to the east, going round at the ends.
pub fn Spring.shifted(self, places: Int) -> Spring {
  Spring.all[(Int(self) + places).floor_mod(spring_count)]
}

expect Spring.abbot.shifted(-1) == :ember and Spring.ember.shifted(1) == :abbot
