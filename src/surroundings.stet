// What the rest of the field does to one chamber, and what follows from that. Only proofs use this.
// `Field.next` is proved to treat each chamber just as `act_on` does.
import ./chamber { Chamber, Supply }

// One minute of the ground's supply, and of the neighbors' thefts.
pub data Surroundings { supply: Supply, loses_water: Bool, loses_heat: Bool }

pub spec fn Surroundings.act_on(self, chamber: Chamber) -> Chamber {
  if chamber.is_erupting { return chamber.next(@supply) }
  water = if @loses_water { max(chamber.water - 175, 0) } else { chamber.water }
  heat = if @loses_heat { max(chamber.heat - 175, 0) } else { chamber.heat }
  Chamber { ..chamber, water, heat }.next(@supply)
}

// Compares a chamber's next minute with what it would have been if it had no connections.
pub proof fn a_theft_takes_only_what_is_shared(chamber: Chamber, minute: Surroundings) {
  spec robbed = minute.act_on(chamber)
  spec alone = chamber.next(minute.supply)

  // It never gains by a theft, and isn't set off by one.
  claim robbed.water <= alone.water and robbed.heat <= alone.heat and robbed.steam <= alone.steam
  claim alone.is_erupting or not robbed.is_erupting

  // It loses nothing of a store that it doesn't share with an erupting spring.
  claim minute.loses_water or robbed.water == alone.water
  claim minute.loses_heat or robbed.heat == alone.heat
}
