// The hidden chamber under one geyser, a minute at a time. It stores water and heat, and erupts
// when it's full and boiling. Steam collects above the water meanwhile, and the eruption lasts
// until that's spent.

// A store of water that's at the brim, or of heat that's at the boil.
pub const full = 10_000

// What each minute of an eruption costs, in water and in heat alike.
pub const eruption_cost = 700

pub const shortest_eruption = 4
pub const longest_eruption = 12

// The steam that keeps an eruption going for a minute.
pub const steam_per_minute = 1000
pub const max_steam = longest_eruption * steam_per_minute

// Enough of each eruption's steam comes from the boil itself to last its shortest time.
const flash_steam = shortest_eruption * steam_per_minute
const max_trapped_steam = max_steam - flash_steam

pub type Store = Int where 0 <= it <= full
pub type Flow = Int where 0 <= it <= full
type Steam = Int where 0 <= it <= max_steam

// What the ground gives a chamber in a minute.
pub data Supply { water: Flow, heat: Flow, steam: Flow }

pub data Chamber { water: Store, heat: Store, steam: Steam = 0, is_erupting: Bool = false }

// Returns the chamber as it is a minute later. Water over the brim runs off, and so does spare
// heat.
pub fn Chamber.next(self, supply: Supply) -> Chamber {
  // A resting geyser erupts when it's full and boiling, and at no other time.
  claim if not @is_erupting {
    result.is_erupting == (result.water == full and result.heat == full)
  }

  // It gains no more than the ground gives, so whatever an eruption spends has to be waited for.
  claim if not @is_erupting {
    result.water == min(@water + supply.water, full)
      and result.heat == min(@heat + supply.heat, full)
  }

  // Each minute of an eruption spends water and heat, and brings its end nearer.
  claim if @is_erupting {
    result.water == max(@water - eruption_cost, 0) and result.heat == max(@heat - eruption_cost, 0)
  }

  claim if @is_erupting and result.is_erupting { result.steam == @steam - steam_per_minute }

  if @is_erupting { @after_erupting() } else { @after_resting(supply) }
}

fn Chamber.after_erupting(self) -> Chamber {
  steam = max(@steam - steam_per_minute, 0)
  Chamber {
    water: max(@water - eruption_cost, 0),
    heat: max(@heat - eruption_cost, 0),
    steam,
    is_erupting: steam >= steam_per_minute,
  }
}

fn Chamber.after_resting(self, supply: Supply) -> Chamber {
  water = min(@water + supply.water, full)
  heat = min(@heat + supply.heat, full)
  trapped = min(@steam + supply.steam, max_trapped_steam)
  is_erupting = water == full and heat == full
  Chamber {
    water,
    heat,
    steam: if is_erupting { trapped + flash_steam } else { trapped },
    is_erupting,
  }
}
