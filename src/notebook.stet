// The warden's automatic notebook. It holds only what can be seen from the surface.
import ./chamber { Store }
import ./field { Field }
import ./springs { Spring }

// How far back the traces of pool level and temperature go.
pub const trace_minutes = 6 * 60

// While an eruption is under way, its duration is the minutes so far.
pub data Eruption { start: Size, duration: Size }

// Returns the first minute after it. One that's under way counts as ending with this minute.
pub fn Eruption.end(self) -> Int { @start + @duration }

pub fn Eruption.covers(self, minute: Int) -> Bool { @start <= minute < @end() }

// Each spring's eruptions, oldest first.
pub type Logs = [List<Eruption>; 5]

// An eruption, and the minutes from its start to the start of the next.
pub data Cycle { eruption: Eruption, interval: Int }

pub data Reading { water: Store, heat: Store }

pub type Notebook {
  pub readonly logs: Logs = [[], [], [], [], []],
  // The five springs' readings for each minute, with the latest last.
  readings: Deque<List<Reading>> = Deque(),
}
  claim every log in @logs { has_whole_eruptions(log) }
  claim every gauges in @readings { gauges.size == 5 }

// No entry is empty, and a quiet minute comes between any two, so no eruption is split in two.
spec fn has_whole_eruptions(log: [Eruption]) -> Bool {
  (every eruption in log { eruption.duration > 0 })
    and every at in 1..log.size { log[at - 1].start + log[at - 1].duration < log[at].start }
}

pub fn Notebook.new() -> Notebook { Notebook {} }

// Call this once for each minute.
pub fn Notebook.record(edit self, field: Field) {
  proved require @is_all_before(field.now)

  claim @is_all_before(field.now + 1)

  // This minute is logged just if the spring is erupting, and no other minute's record changes.
  claim every spring: Spring, minute: Int {
    @has_logged(spring, minute)
      == if minute == field.now {
        field.chamber(spring).is_erupting
      } else {
        (old self).has_logged(spring, minute)
      }
  }

  // The traces end with this minute's gauges, and their last six hours move back by a minute.
  claim every spring: Spring {
    @reading(spring, 0) is some(latest)
      and latest.water == field.chamber(spring).water
      and latest.heat == field.chamber(spring).heat
  }

  claim every spring: Spring, minutes_ago: Size {
    if 1 <= minutes_ago < 360 {
      @reading(spring, minutes_ago) == (old self).reading(spring, minutes_ago - 1)
    }
  }

  @readings.push_back(field.chambers.map(it => Reading { water: it.water, heat: it.heat }))
  if @readings.size > trace_minutes { _ = @readings.pop_front() }

  for spring in Spring.all {
    if field.chamber(spring).is_erupting { log_minute(edit @logs[Int(spring)], field.now) }
  }
}

// Adds a minute to the eruption that's under way, or else begins another.
fn log_minute(edit log: List<Eruption>, now: Size) {
  proved require has_whole_eruptions(log)
  proved require every eruption in log { eruption.start + eruption.duration <= now }

  claim has_whole_eruptions(log)
  claim every eruption in log { eruption.start + eruption.duration <= now + 1 }
  claim every minute: Int {
    has_minute(log, minute) == (minute == now or has_minute(old log, minute))
  }

  if log.last() is some(last) and last.covers(now - 1) {
    log[log.size - 1].duration += 1
  } else {
    log.push(Eruption { start: now, duration: 1 })
  }
}

spec fn has_minute(log: [Eruption], minute: Int) -> Bool {
  any eruption in log {
    eruption.start <= minute < eruption.start + eruption.duration
  }
}

pub spec fn Notebook.has_logged(self, spring: Spring, minute: Int) -> Bool {
  has_minute(@eruptions(spring), minute)
}

pub spec fn Notebook.is_all_before(self, minute: Int) -> Bool {
  every spring: Spring {
    every eruption in @eruptions(spring) { eruption.start + eruption.duration <= minute }
  }
}

// Returns a spring's eruptions, oldest first.
pub fn Notebook.eruptions(self, spring: Spring) -> [Eruption] { @logs[Int(spring)] }

pub fn Notebook.cycles(self, spring: Spring) -> List<Cycle> {
  // Each eruption but the latest has a cycle, which runs from its start to the next one's.
  claim result.size == max(@eruptions(spring).size - 1, 0)
  claim every at, cycle in result {
    cycle.eruption == @eruptions(spring)[at]
      and cycle.eruption.start + cycle.interval == @eruptions(spring)[at + 1].start
  }

  log = @eruptions(spring)
  var cycles = List<Cycle>()
  for at in 1..log.size {
    cycles.push(Cycle { eruption: log[at - 1], interval: log[at].start - log[at - 1].start })
  }

  cycles
}

// Counts a spring's eruptions that started at `from` or later, and before `until`. So spans that
// meet end to end count each eruption once.
pub fn Notebook.count_between(self, spring: Spring, from: Int, until: Int) -> Size {
  @eruptions(spring).count(eruption => from <= eruption.start < until)
}

// Returns none for a time that the traces don't reach back to.
pub fn Notebook.reading(self, spring: Spring, minutes_ago: Size) -> Reading? {
  (try @readings.get(@readings.size - 1 - minutes_ago))[Int(spring)]
}
