// The visitors at one geyser.
import ./window { Window }

// Visitors arrive during this many minutes before a window opens.
pub const gathering_minutes = 45

// Each visitor waits for this long, and up to `patience_spread` minutes more.
const least_patience = 50
const patience_spread = 20

// The percentage of a window's possible crowd that believes it.
pub type Trust = Int where 20 <= it <= 100

pub type Crowd {
  // The minute at which each visitor will wander off.
  departures: List<Int> = [],
}

pub fn Crowd.new() -> Crowd { Crowd {} }

pub fn Crowd.size(self) -> Size { @departures.size }

// Lets those who have waited too long wander off, and brings in those whom the window draws.
pub fn Crowd.pass_minute(edit self, now: Size, posted: Window?, trust: Trust) {
  // Visitors leave when their patience runs out and not before, whatever is on the sign.
  spec staying = (old @departures).filter(departure => departure > now)
  claim @departures.size >= staying.size and @departures[..staying.size] == staying

  // Each newcomer will wait from 50 to 69 minutes.
  claim every at in staying.size..@departures.size { 50 <= @departures[at] - now <= 69 }

  // They come only in the 45 minutes before a window opens. Whatever was on the sign before, they
  // never take the crowd past the share of a full one that trusts the warden.
  claim if @departures.size > staying.size {
    posted is some(window)
      and 1 <= window.opens - now <= 45
      and 100 * @departures.size <= trust * window.width.draw
  }

  @departures.retain(departure => departure > now)
  window = posted else return
  believers = window.width.draw * trust / 100
  for _ in 0..min(arrivals(window, now, believers), believers - @size()) {
    // Stepping by 7 mixes patient visitors with impatient ones.
    @departures.push(now + least_patience + @size() * 7 % patience_spread)
  }
}

// Spreads a window's visitors evenly over the time before it opens.
fn arrivals(window: Window, now: Size, total: Size) -> Int {
  minute = now - (window.opens - gathering_minutes)
  if not 0 <= minute < gathering_minutes { return 0 }
  total * (minute + 1) / gathering_minutes - total * minute / gathering_minutes
}
