import ./survey

const day = 24 * 60

// Returns a field of full, cool chambers in which Abbot is erupting, and is connected to Bellows.
fn abbot_erupting(link: Link?) -> Field {
  var field = Field.new(1)
  field.plumbing = Plumbing.empty()
  field.plumbing.set(:abbot, :bellows, link)
  field.chambers = [Chamber { water: 5000, heat: 5000 }; 5]
  field.chambers[0] = Chamber { water: full, heat: full, steam: 8000, is_erupting: true }
  field
}

fn minutes_until_it_erupts(take start: Field, spring: Spring) -> Int {
  var field = start
  while not field.chamber(spring).is_erupting { field = field.next() }
  field.now
}

test "an eruption steals just what the two springs share" {
  alone = abbot_erupting(none).next().chamber(:bellows)
  expect abbot_erupting(:water).next().chamber(:bellows)
    == Chamber { ..alone, water: alone.water - 175 }
  expect abbot_erupting(:heat).next().chamber(:bellows)
    == Chamber { ..alone, heat: alone.heat - 175 }
}

test "a theft delays the spring that's robbed, and no other" {
  robbed = abbot_erupting(each(Link.all))
  alone = abbot_erupting(none)
  expect minutes_until_it_erupts(robbed, :bellows) > minutes_until_it_erupts(alone, :bellows)
  expect minutes_until_it_erupts(robbed, :ember) == minutes_until_it_erupts(alone, :ember)
}

test "in a real field, a resting spring's stores fall just while a spring that shares them erupts" (
  seed: u32,
) {
  var field = Field.new(seed), falls = 0
  expect survey.findings(Plumbing.empty(), field.plumbing).size == 3
  for _ in 0..day {
    next = field.next()
    for spring in Spring.all {
      (before, after) = (field.chamber(spring), next.chamber(spring))
      if before.is_erupting { continue }
      shared = Spring.all
        .filter(it => field.chamber(it).is_erupting)
        .filter_map(it => field.plumbing.between(spring, it))
      for (link, had, has) in [
        (Link.water, before.water, after.water),
        (Link.heat, before.heat, after.heat),
      ] {
        // A store that's nearly empty has too little to lose for that to show.
        if had > 175 { expect (has < had) == shared.has(link) }
        if has < had { falls += 1 }
      }
    }

    field = next
  }

  expect falls > 0
}

test "no geyser goes quiet for half a day" (seed: u32) {
  var field = Field.new(seed), last_seen = [0; 5]
  for _ in 0..2 * day {
    field = field.next()
    for at, chamber in field.chambers {
      if chamber.is_erupting { last_seen[at] = field.now }
      expect field.now - last_seen[at] < day / 2
    }
  }
}
