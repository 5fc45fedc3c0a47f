// The visitors at one geyser.
import ./window { Window }

// Visitors arrive during this many minutes before a window opens.
pub const gathering_minutes = 45

// Each visitor waits for this long, and up to `patience_spread` minutes more.
const least_patience = 50
const patience_spread = 20

// The percentage of a window's possible crowd that believes it.
pub type Trust = Int where 20 <= it <= 100

pub type Crowd {
  // The minute at which each visitor will wander off.
  departures: List<Int> = [],
}

pub fn Crowd.new() -> Crowd { Crowd {} }

pub fn Crowd.size(self) -> Size { @departures.size }

// Lets those who have waited too long wander off, and brings in those whom the window draws.
pub fn Crowd.pass_minute(edit self, now: Size, posted: Window?, trust: Trust) {
  claim (old self).may_become(self, now, posted)
  claim (old self).keeps_to_trust(self, now, posted, trust)

  @departures.retain(departure => departure > now)
  window = posted else return
  believers = window.width.draw * trust / 100
  for _ in 0..min(arrivals(window, now, believers), believers - @size()) {
    // Stepping by 7 mixes patient visitors with impatient ones.
    @departures.push(now + least_patience + @size() * 7 % patience_spread)
  }
}

spec fn Crowd.staying(self, now: Int) -> List<Int> {
  @departures.filter(departure => departure > now)
}

// What a minute may do to a crowd. Visitors leave when their patience runs out and not before,
// whatever is on the sign. Newcomers will wait from 50 to 69 minutes, and come only in the 45
// minutes before a window opens.
pub spec fn Crowd.may_become(self, after: Crowd, now: Int, posted: Window?) -> Bool {
  staying = @staying(now)
  after.departures.size >= staying.size
    and after.departures[..staying.size] == staying
    and (every at in staying.size..after.departures.size { 50 <= after.departures[at] - now <= 69 })
    and if after.departures.size > staying.size {
      posted is some(window) and 1 <= window.opens - now <= 45
    }
}

// Whatever was on the sign before, newcomers never take a crowd past the share of a full one that
// trusts the warden.
pub spec fn Crowd.keeps_to_trust(
  self,
  after: Crowd,
  now: Int,
  posted: Window?,
  trust: Int,
) -> Bool {
  if after.departures.size > @staying(now).size {
    posted is some(window) and 100 * after.departures.size <= trust * window.width.draw
  }
}

// Spreads a window's visitors evenly over the time before it opens.
fn arrivals(window: Window, now: Size, total: Size) -> Int {
  minute = now - (window.opens - gathering_minutes)
  if not 0 <= minute < gathering_minutes { return 0 }
  total * (minute + 1) / gathering_minutes - total * minute / gathering_minutes
}
