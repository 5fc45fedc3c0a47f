// When each geyser is expected to erupt next. It's given only the notebook's log, the warden's
// marks and the time, so it can't give away anything underground.
import ./notebook { Eruption, Logs }
import ./plumbing { Plumbing }
import ./springs { Spring }

// A minute of a geyser's own eruption drains it as much as this many thefts.
const drain_per_minute = 4

data Thefts { water: Int = 0, heat: Int = 0 }

// Adds each partner's thefts to the total of the kind that it's marked with.
fn Thefts.plus(self, marks: Plumbing, spring: Spring, thefts_by: fn(Spring) -> Int) -> Thefts {
  var total = self
  for other in Spring.all {
    match marks.between(spring, other) {
      some(:water) => total.water += thefts_by(other)
      some(:heat) => total.heat += thefts_by(other)
      none => {}
    }
  }

  total
}

// The wait that follows an eruption.
data Rest { after: Eruption, thefts: Thefts }

// Returns a spring's rest after an eruption, with the thefts that came before `until`.
fn rest_after(logs: Logs, marks: Plumbing, spring: Spring, after: Eruption, until: Int) -> Rest {
  thefts = Thefts {}.plus(
    marks,
    spring,
    partner => minutes_erupting(logs[Int(partner)], after.end(), until),
  )
  Rest { after, thefts }
}

fn Rest.drain(self) -> Int {
  drain_per_minute * @after.duration + max(@thefts.water, @thefts.heat)
}

// Counts the minutes of eruption from `from` up to `until`. It searches by halves, since it's asked
// about every rest of the season in every minute.
fn minutes_erupting(log: [Eruption], from: Int, until: Int) -> Int {
  first = log.partition_point(eruption => eruption.end() <= from)
  end = log.partition_point(eruption => eruption.start < until)
  log[first..end].sum(eruption => min(eruption.end(), until) - max(eruption.start, from))
}

// A geyser's present rest, and the totals of its finished ones.
data Outlook { present: Rest, finished_minutes: Int, finished_drain: Int }

fn Outlook.new(logs: Logs, marks: Plumbing, spring: Spring, now: Size) -> Outlook {
  log = logs[Int(spring)]
  [_, .., latest] = log else panic("the notebook opens with a finished rest")
  var finished_minutes = 0, finished_drain = 0
  for at in 1..log.size {
    finished_minutes += log[at].start - log[at - 1].end()
    finished_drain += rest_after(logs, marks, spring, log[at - 1], log[at].start).drain()
  }

  present = rest_after(logs, marks, spring, latest, now + 1)
  Outlook { present, finished_minutes, finished_drain }
}

fn Outlook.estimate(self) -> Int {
  @present.after.end() + @present.drain() * @finished_minutes / @finished_drain
}

// Returns the thefts still to come from the partner whose log this is. `is_due_first` says that its
// estimate is earlier than that of the geyser that it robs.
fn thefts_to_come(log: [Eruption], now: Size, is_due_first: Bool) -> Int {
  if log.last() is some(latest) and latest.covers(now) {
    return max(mean_duration(log[..log.size - 1]) - latest.duration, 0)
  }

  if is_due_first { mean_duration(log) } else { 0 }
}

fn mean_duration(finished: [Eruption]) -> Int {
  finished.sum(eruption => eruption.duration) / finished.size
}

// Returns each geyser's forecast, from west to east. They're worked out together, since each needs
// its partners' estimates.
pub fn from_log(logs: Logs, marks: Plumbing, now: Size) -> List<Int> {
  outlooks = Spring.all.map(spring => Outlook.new(logs, marks, spring, now))
  estimates = outlooks.map(outlook => outlook.estimate())
  Spring.all.map(spring => {
    var outlook = copy outlooks[Int(spring)]
    outlook.present.thefts = outlook.present.thefts.plus(marks, spring, partner => {
      is_due_first = estimates[Int(partner)] < estimates[Int(spring)]
      thefts_to_come(logs[Int(partner)], now, is_due_first)
    })

    outlook.estimate()
  })
}
