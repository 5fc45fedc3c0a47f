// A plain model of the forecast, from the words of NOTES.md. It goes through the minutes one by
// one, and shares no code with the notebook or the real forecast.
import ./history { History }
import ./plumbing { Link, Plumbing }
import ./springs { Spring }

// The length of the eruption before a rest, and the rest's own first minute, length and thefts.
data Rest { eruption: Int = 0, first: Int = 0, minutes: Int = 0, water: Int = 0, heat: Int = 0 }

// Returns a spring's rests. The last is the present one, which is empty during an eruption.
fn rests(history: History, marks: Plumbing, spring: Spring, now: Int) -> List<Rest> {
  var all = List<Rest>()
  for minute in 1..=now {
    if history.starts_at(spring, minute) { all.push(Rest {}) }
    if all.is_empty() { continue }
    edit rest = all[all.size - 1]
    if history.is_erupting(spring, minute) {
      rest.eruption += 1
      rest.first = minute + 1
      continue
    }

    rest.minutes += 1
    for other in Spring.all {
      if history.is_erupting(other, minute) { rest.rob(marks.between(spring, other), 1) }
    }
  }

  all
}

fn Rest.rob(edit self, mark: Link?, thefts: Int) {
  if mark == :water { @water += thefts }
  if mark == :heat { @heat += thefts }
}

fn drain(rest: Rest) -> Int { 4 * rest.eruption + max(rest.water, rest.heat) }

fn estimate(all: [Rest]) -> Int {
  (finished, present) = (all[..all.size - 1], all[all.size - 1])
  present.first + drain(present) * finished.sum(it => it.minutes) / finished.sum(it => drain(it))
}

pub fn plain_forecasts(history: History, marks: Plumbing, now: Int) -> List<Int> {
  so_far = Spring.all.map(spring => rests(history, marks, spring, now))
  Spring.all.map(spring => {
    var own = copy so_far[Int(spring)]
    for other in Spring.all {
      var lengths = so_far[Int(other)].map(rest => rest.eruption)
      under_way = if history.is_erupting(other, now) { lengths.pop() } else { none }
      average = lengths.sum() / lengths.size
      to_come = match under_way {
        some(minutes) => max(average - minutes, 0)
        none if estimate(so_far[Int(other)]) < estimate(so_far[Int(spring)]) => average
        none => 0
      }

      own[own.size - 1].rob(marks.between(spring, other), to_come)
    }

    estimate(own)
  })
}
