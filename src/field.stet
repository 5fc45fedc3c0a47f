// The geyser field: its chambers, the connections between them and the ground that feeds them. All
// of it follows from a seed, and nothing here knows about windows or visitors.
import random
import ./chamber { Chamber, Supply, eruption_cost, full }
import ./plumbing { Link, Plumbing }
import ./springs { Spring, spring_count }
import ./surroundings { Surroundings }

// How many minutes a chamber needs, on average, to make up for each minute of an eruption.
type Recovery = Int where 10 <= it <= 20

// What each minute of an eruption draws out of a connected spring.
const theft = eruption_cost / 4

// The ground's supply holds steady for a spell of this many minutes, and then changes.
const spell_minutes = 45

// A spell's water and heat are each within this percentage of the spring's usual supply.
const supply_spread = 15

// A spell has one of these amounts of steam. Each is what's trapped while the chamber makes up for
// one minute of eruption, so slow and quick springs erupt for about as long. 1000 lasts a minute,
// so a rest with only dry spells ends in the shortest eruption, and one with the richest in a long
// one.
const spell_steam = [0, 0, 200, 500, 1300]

pub type Field {
  seed: u32,
  recoveries: [Recovery; 5],
  pub readonly plumbing: Plumbing,
  pub readonly chambers: [Chamber; 5],
  // Minutes since the field was made.
  pub readonly now: Size = 0,
}

pub fn Field.new(seed: u32) -> Field {
  var rng = random.new(seed), recoveries: [Recovery; 5] = [11, 13, 15, 17, 19]
  rng.shuffle(edit recoveries)
  var chambers = [Chamber { water: 0, heat: 0 }; 5]
  for edit chamber in chambers {
    level = rng.between(full / 4, full - 1)
    chamber = Chamber { water: level, heat: level }
  }

  Field { seed, recoveries, plumbing: Plumbing.random(edit rng), chambers }
}

pub fn Field.chamber(self, spring: Spring) -> Chamber { @chambers[Int(spring)] }

// Returns the field as it is a minute later.
pub fn Field.next(self) -> Field {
  claim result.now == @now + 1 and result.plumbing == @plumbing
  claim result.seed == @seed and result.recoveries == @recoveries

  // Robbed or not, a resting geyser erupts just when it's full and boiling.
  claim every spring: Spring {
    if not @chamber(spring).is_erupting {
      result.chamber(spring).is_erupting
        == (result.chamber(spring).water == full and result.chamber(spring).heat == full)
    }
  }

  // A resting spring loses just the stores that it shares with one that's erupting, and the same
  // amount of each, so with no thief it goes its own way. An erupting one isn't robbed, and gets
  // nothing of what it steals.
  claim every spring: Spring {
    result.chamber(spring) == @surroundings(spring).act_on(@chamber(spring))
  }

  var chambers = @chambers
  for at, spring in Spring.all {
    invariant every done: Spring {
      Int(done) >= at or chambers[Int(done)] == @next_chamber(done)
    }

    chambers[at] = @next_chamber(spring)
  }

  Field { ..self, chambers, now: @now + 1 }
}

spec fn Field.has_thief(self, spring: Spring, link: Link) -> Bool {
  any other: Spring {
    @plumbing.between(spring, other) == link and @chamber(other).is_erupting
  }
}

spec fn Field.surroundings(self, spring: Spring) -> Surroundings {
  Surroundings {
    supply: @supply(spring),
    loses_water: @has_thief(spring, :water),
    loses_heat: @has_thief(spring, :heat),
  }
}

fn Field.next_chamber(self, spring: Spring) -> Chamber {
  claim result == @surroundings(spring).act_on(@chamber(spring))

  var chamber = @chamber(spring)
  if not chamber.is_erupting {
    if @is_robbed(spring, :water) { chamber.water = max(chamber.water - theft, 0) }
    if @is_robbed(spring, :heat) { chamber.heat = max(chamber.heat - theft, 0) }
  }

  chamber.next(@supply(spring))
}

fn Field.is_robbed(self, spring: Spring, link: Link) -> Bool {
  claim result == @has_thief(spring, link)

  Spring.all.any(other => @plumbing.between(spring, other) == link and @chamber(other).is_erupting)
}

// Steam varies far more from spell to spell than water and heat do, which is why some eruptions are
// long and others short.
fn Field.supply(self, spring: Spring) -> Supply {
  // The usual supply makes up a minute's cost of 700 in the spring's recovery time. 595 and 805 are
  // 15% less and more than that cost, written out so that a slip in the constants can't move them.
  spec usual = @recoveries[Int(spring)]
  claim 595 / usual <= result.water <= 805 / usual and 595 / usual <= result.heat <= 805 / usual

  // 80 is 805 at the quickest recovery, and is the limit that the proofs in waits.stet rely on.
  claim 0 < result.water <= 80 and 0 < result.heat <= 80

  var rng = random.stream(@seed, @now / spell_minutes * spring_count + Int(spring))
  recovery = @recoveries[Int(spring)]
  (least, most) = (100 - supply_spread, 100 + supply_spread)
  Supply {
    water: eruption_cost * rng.between(least, most) / (100 * recovery),
    heat: eruption_cost * rng.between(least, most) / (100 * recovery),
    steam: spell_steam[rng.below(spell_steam.size)] / recovery,
  }
}
