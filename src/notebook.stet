// The warden's automatic notebook. It holds only what can be seen from the surface.
import ./chamber { Store }
import ./field { Field }
import ./springs { Spring }

// How far back the traces of pool level and temperature go.
pub const trace_minutes = 6 * 60

// While an eruption is under way, its duration is the minutes so far.
pub data Eruption { start: Size, duration: Size }

pub fn Eruption.covers(self, minute: Int) -> Bool { @start <= minute < @start + @duration }

// An eruption, and the minutes from its start to the start of the next.
pub data Cycle { eruption: Eruption, interval: Int }

pub data Reading { water: Store, heat: Store }

pub type Notebook {
  logs: [List<Eruption>; 5] = [[], [], [], [], []],
  // The five springs' readings for each minute, with the latest last.
  readings: Deque<List<Reading>> = Deque(),
}

pub fn Notebook.new() -> Notebook { Notebook {} }

// Call this once for each minute.
pub fn Notebook.record(edit self, field: Field) {
  @readings.push_back(field.chambers.map(it => Reading { water: it.water, heat: it.heat }))
  if @readings.size > trace_minutes { _ = @readings.pop_front() }

  for spring in Spring.all {
    if not field.chamber(spring).is_erupting { continue }
    edit log = @logs[Int(spring)]
    if log.last() is some(last) and last.covers(field.now - 1) {
      log[log.size - 1].duration += 1
    } else {
      log.push(Eruption { start: field.now, duration: 1 })
    }
  }
}

// Returns a spring's eruptions, oldest first.
pub fn Notebook.eruptions(self, spring: Spring) -> [Eruption] { @logs[Int(spring)] }

pub fn Notebook.cycles(self, spring: Spring) -> List<Cycle> {
  log = @eruptions(spring)
  var cycles = List<Cycle>()
  for at in 1..log.size {
    cycles.push(Cycle { eruption: log[at - 1], interval: log[at].start - log[at - 1].start })
  }

  cycles
}

pub fn Notebook.mean_interval(self, spring: Spring) -> Int? {
  cycles = @cycles(spring)
  if cycles.is_empty() { none } else { cycles.sum(cycle => cycle.interval) / cycles.size }
}

// Counts a spring's eruptions that started at `from` or later, and before `until`. So spans that
// meet end to end count each eruption once.
pub fn Notebook.count_between(self, spring: Spring, from: Int, until: Int) -> Size {
  @eruptions(spring).count(eruption => from <= eruption.start < until)
}

// Returns none for a time that the traces don't reach back to.
pub fn Notebook.reading(self, spring: Spring, minutes_ago: Size) -> Reading? {
  (try @readings.get(@readings.size - 1 - minutes_ago))[Int(spring)]
}
