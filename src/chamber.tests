const steady = Supply { water: 50, heat: 50, steam: 0 }

type Trapped = Int where 0 <= it <= max_trapped_steam

// Returns how long a ready chamber with this much steam erupts for, and how long it then rests.
fn one_cycle(steam: Trapped) -> (Int, Int) {
  var chamber = Chamber { water: full, heat: full, steam }.next(steady), duration = 0, rest = 0
  while chamber.is_erupting {
    chamber = chamber.next(steady)
    duration += 1
  }

  while not chamber.is_erupting {
    chamber = chamber.next(steady)
    rest += 1
  }

  (duration, rest)
}

expect one_cycle(0) == (4, 56)
expect one_cycle(3999) == (7, 98)
expect one_cycle(max_trapped_steam) == (12, 168)

test "a longer eruption is followed by a longer rest" (one: Trapped, other: Trapped) {
  (duration, rest) = one_cycle(one)
  (other_duration, other_rest) = one_cycle(other)
  expect (duration < other_duration) == (rest < other_rest)
}

test "water without heat doesn't erupt, and nor does heat without water" {
  expect not Chamber { water: full, heat: 0 }.next(steady).is_erupting
  expect not Chamber { water: 0, heat: full }.next(steady).is_erupting
}
