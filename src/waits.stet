// Why a longer eruption leaves a longer wait, and under what conditions. Only proofs use this.
import ./chamber { Chamber, full }
import ./surroundings { Surroundings }

// Any eruption: the chamber at rest just before it, the minute that sets it off and those after.
pub spec data EruptionScenario { before: Chamber, first: Surroundings, during: [Surroundings] }

pub spec fn EruptionScenario.start(self) -> Chamber { @first.act_on(@before) }

pub spec fn EruptionScenario.happens(self) -> Bool {
  not @before.is_erupting and @start().is_erupting and @during.size >= 12
}

pub spec fn EruptionScenario.length(self) -> Int { length(@start(), @during) }

pub spec fn EruptionScenario.spent(self) -> Chamber { spent(@start(), @during) }

// Returns how many of these minutes go by before it stops erupting.
pub spec fn length(chamber: Chamber, minutes: [Surroundings]) -> Int {
  if not chamber.is_erupting or minutes.is_empty() { return 0 }
  1 + length(minutes[0].act_on(chamber), minutes[1..])
}

// Returns the chamber as its eruption leaves it.
pub spec fn spent(chamber: Chamber, minutes: [Surroundings]) -> Chamber {
  if not chamber.is_erupting or minutes.is_empty() { return chamber }
  spent(minutes[0].act_on(chamber), minutes[1..])
}

// Returns how many of these minutes go by before it erupts, which is all of them if it doesn't.
pub spec fn wait(chamber: Chamber, minutes: [Surroundings]) -> Int {
  claim result >= 0

  if chamber.is_erupting or minutes.is_empty() { return 0 }
  1 + wait(minutes[0].act_on(chamber), minutes[1..])
}

// An eruption lasts from 4 to 12 minutes, and each takes 7% of the water and of the heat.
pub proof fn an_eruption_costs_by_the_minute(eruption: EruptionScenario) {
  require eruption.happens()

  claim 4 <= eruption.length() <= 12
  claim not eruption.spent().is_erupting
  claim eruption.spent().water == full - 700 * eruption.length()
  claim eruption.spent().heat == full - 700 * eruption.length()

  runs_down(eruption.start(), eruption.during)
}

// Given the same supply and thefts afterward, a longer eruption never leaves a shorter wait.
pub proof fn a_longer_eruption_leaves_no_shorter_wait(
  short: EruptionScenario,
  long: EruptionScenario,
  later: [Surroundings],
) {
  require short.happens() and long.happens() and short.length() < long.length()

  claim wait(short.spent(), later) <= wait(long.spent(), later)

  an_eruption_costs_by_the_minute(short)
  an_eruption_costs_by_the_minute(long)
  stays_behind(short.spent(), long.spent(), later)
}

// Given the same supply and no thefts, it leaves a longer one. `Field.supply` stays within this
// limit.
pub proof fn a_longer_eruption_leaves_a_longer_wait(
  short: EruptionScenario,
  long: EruptionScenario,
  later: [Surroundings],
) {
  require short.happens() and long.happens() and short.length() < long.length()
  require every minute in later { is_calm(minute) }
  require wait(short.spent(), later) < later.size

  claim wait(short.spent(), later) < wait(long.spent(), later)

  an_eruption_costs_by_the_minute(short)
  an_eruption_costs_by_the_minute(long)
  stays_well_behind(short.spent(), long.spent(), later)
}

spec fn is_calm(minute: Surroundings) -> Bool {
  not minute.loses_water
    and not minute.loses_heat
    and minute.supply.water <= 80
    and minute.supply.heat <= 80
}

proof fn runs_down(chamber: Chamber, minutes: [Surroundings]) {
  spec left = chamber.steam / 1000

  require chamber.is_erupting and 1 <= left <= minutes.size
  require chamber.water >= 700 * left and chamber.heat >= 700 * left

  claim length(chamber, minutes) == left and not spent(chamber, minutes).is_erupting
  claim spent(chamber, minutes).water == chamber.water - 700 * left
  claim spent(chamber, minutes).heat == chamber.heat - 700 * left

  if left > 1 { runs_down(minutes[0].act_on(chamber), minutes[1..]) }
}

proof fn stays_behind(ahead: Chamber, behind: Chamber, minutes: [Surroundings]) {
  require not ahead.is_erupting and not behind.is_erupting
  require behind.water <= ahead.water and behind.heat <= ahead.heat

  claim wait(ahead, minutes) <= wait(behind, minutes)

  if not minutes.is_empty() and not minutes[0].act_on(ahead).is_erupting {
    stays_behind(minutes[0].act_on(ahead), minutes[0].act_on(behind), minutes[1..])
  }
}

// A store can close the gap only once the other chamber's has stopped at the top.
proof fn stays_well_behind(ahead: Chamber, behind: Chamber, minutes: [Surroundings]) {
  require not ahead.is_erupting and not behind.is_erupting
  require ahead.water < full or ahead.heat < full
  require ahead.water == full or behind.water + 700 <= ahead.water
  require ahead.heat == full or behind.heat + 700 <= ahead.heat
  require every minute in minutes { is_calm(minute) }
  require wait(ahead, minutes) < minutes.size

  claim wait(ahead, minutes) < wait(behind, minutes)

  if not minutes[0].act_on(ahead).is_erupting {
    stays_well_behind(minutes[0].act_on(ahead), minutes[0].act_on(behind), minutes[1..])
  }
}
