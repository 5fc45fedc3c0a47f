import ./history { History }
import ./survey

const day = 24 * 60

// Returns a field of full, cool chambers in which Abbot is erupting, and is connected to Bellows.
fn abbot_erupting(link: Link?) -> Field {
  var field = Field.new(1)
  field.plumbing = Plumbing.empty()
  field.plumbing.set(:abbot, :bellows, link)
  field.chambers = [Chamber { water: 5000, heat: 5000 }; 5]
  field.chambers[0] = Chamber { water: full, heat: full, steam: 8000, is_erupting: true }
  field
}

fn minutes_until_it_erupts(take start: Field, spring: Spring) -> Int {
  var field = start
  while not field.chamber(spring).is_erupting { field = field.next() }
  field.now
}

test "an eruption steals just what the two springs share" {
  alone = abbot_erupting(none).next().chamber(:bellows)
  expect abbot_erupting(:water).next().chamber(:bellows)
    == Chamber { ..alone, water: alone.water - 175 }
  expect abbot_erupting(:heat).next().chamber(:bellows)
    == Chamber { ..alone, heat: alone.heat - 175 }
}

test "a theft delays the spring that's robbed, and no other" {
  robbed = abbot_erupting(each(Link.all))
  alone = abbot_erupting(none)
  expect minutes_until_it_erupts(robbed, :bellows) > minutes_until_it_erupts(alone, :bellows)
  expect minutes_until_it_erupts(robbed, :ember) == minutes_until_it_erupts(alone, :ember)
}

test "in a real field, a resting spring's stores fall just while a spring that shares them erupts" (
  seed: u32,
) {
  var field = Field.new(seed), falls = 0
  expect survey.findings(Plumbing.empty(), field.plumbing).size == 3
  for _ in 0..day {
    next = field.next()
    for spring in Spring.all {
      (before, after) = (field.chamber(spring), next.chamber(spring))
      if before.is_erupting { continue }
      shared = Spring.all
        .filter(it => field.chamber(it).is_erupting)
        .filter_map(it => field.plumbing.between(spring, it))
      for (link, had, has) in [
        (Link.water, before.water, after.water),
        (Link.heat, before.heat, after.heat),
      ] {
        // A store that's nearly empty has too little to lose for that to show.
        if had > 175 { expect (has < had) == shared.has(link) }
        if has < had { falls += 1 }
      }
    }

    field = next
  }

  expect falls > 0
}

test "no geyser goes quiet for half a day" (seed: u32) {
  var field = Field.new(seed), last_seen = [0; 5]
  for _ in 0..2 * day {
    field = field.next()
    for at, chamber in field.chambers {
      if chamber.is_erupting { last_seen[at] = field.now }
      expect field.now - last_seen[at] < day / 2
    }
  }
}

// An eruption and the wait from its end to the next one's start, all in minutes.
data Wait { erupted: Int, waited: Int, robbed: Int }

fn waits(history: History, spring: Spring) -> List<Wait> {
  bursts = history.bursts(spring)
  neighbors = Spring.all.filter(it => history.fields[0].plumbing.between(spring, it) is not none)
  var all = List<Wait>()
  for at in 1..bursts.size {
    (burst, next) = (bursts[at - 1], bursts[at])
    var robbed = 0
    for minute in burst.end..next.start {
      if neighbors.any(it => history.is_erupting(it, minute)) { robbed += 1 }
    }

    all.push(Wait { erupted: burst.end - burst.start, waited: next.start - burst.end, robbed })
  }

  all
}

test "a real wait is what it takes to make up for the eruption and the thefts" (seed: u32) {
  history = History.new(seed, 3 * day)
  for at, spring in Spring.all {
    recovery = history.fields[0].recoveries[at]
    (least, most) = (700 * 85 / 100 / recovery, 700 * 115 / 100 / recovery)
    for wait in waits(history, spring) {
      expect wait.waited >= (700 * wait.erupted).ceil_div(most)
      expect wait.waited <= (700 * wait.erupted + 175 * wait.robbed).ceil_div(least)
    }
  }
}

test "an eruption half as long again leaves a longer wait, unless the other's was robbed" (
  seed: u32,
) {
  history = History.new(seed, 3 * day)
  for spring in Spring.all {
    all = waits(history, spring)
    for short in all.filter(wait => wait.robbed == 0) {
      expect all.all(long => 2 * long.erupted < 3 * short.erupted or long.waited > short.waited)
    }
  }
}

test "in the opening notebooks, the longer of two eruptions leaves the longer wait 93 times in 100" {
  var pairs = 0, in_order = 0
  for seed in 100..140 {
    history = History.new(u32(seed), 2 * day + 8 * 60)
    for spring in Spring.all {
      all = waits(history, spring)
      for short in all {
        pairs += all.count(long => long.erupted > short.erupted)
        in_order += all.count(long => long.erupted > short.erupted and long.waited > short.waited)
      }
    }
  }

  expect (100 * in_order + pairs / 2) / pairs == 93
}

test "the ground's supply changes every 45 minutes, and only then" (seed: u32, spring: Spring) {
  var field = Field.new(seed)
  for _ in 0..day {
    next = field.next()
    if next.now % 45 != 0 { expect next.supply(spring) == field.supply(spring) }
    if next.now % 45 == 0 {
      expect Spring.all.any(it => next.supply(it) != field.supply(it))
    }

    field = next
  }
}
