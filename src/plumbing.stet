// Which springs are connected underground, and by what.
import random { Rng }
import ./springs { Spring, spring_count }

// What two connected springs share.
pub type Link = water | heat

pub fn link_name(link: Link?) -> Str {
  if link is some(kind) { kind.name } else { "nothing" }
}

// The slots are a square, with a row and a column for each spring, so that a pair's is simple to
// find. A connection runs both ways, so the ten pairs use only the western spring's row. The other
// slots stay empty, which lets a caller ask about a spring and itself.
const slot_count = spring_count * spring_count

pub type Plumbing { slots: [Link?; slot_count] = [none; slot_count] }

fn slot(one: Spring, other: Spring) -> Size {
  min(Int(one), Int(other)) * spring_count + max(Int(one), Int(other))
}

pub fn Plumbing.empty() -> Plumbing { Plumbing {} }

pub fn Plumbing.between(self, one: Spring, other: Spring) -> Link? { @slots[slot(one, other)] }

pub fn Plumbing.set(edit self, one: Spring, other: Spring, link: Link?) {
  require one != other

  // That pair is changed, whichever way round it's asked for, and no other pair is.
  claim every a: Spring, b: Spring {
    @between(a, b)
      == if (a == one and b == other) or (a == other and b == one) {
        link
      } else {
        (old self).between(a, b)
      }
  }

  @slots[slot(one, other)] = link
}

// Returns three connections, with at least one of each kind. No spring has two of one kind, since
// two thieves could keep it from ever erupting.
pub fn Plumbing.random(edit rng: Rng) -> Plumbing {
  var order = copy Spring.all, links = [Link.water, Link.heat], plumbing = Plumbing {}
  rng.shuffle(edit order)
  rng.shuffle(edit links)

  // The springs form either a chain of four, or a chain of three and a pair.
  pair_at = 2 + rng.below(2)
  plumbing.set(order[0], order[1], links[0])
  plumbing.set(order[1], order[2], links[1])
  plumbing.set(order[pair_at], order[pair_at + 1], links[0])
  plumbing
}

test "every field has three connections, and no spring has two of one kind" (seed: u32) {
  var rng = random.new(seed)
  plumbing = Plumbing.random(edit rng)
  expect plumbing.slots.count(link => link is not none) == 3
  for link in Link.all {
    expect plumbing.slots.has(link)
    for spring in Spring.all {
      expect Spring.all.count(other => plumbing.between(spring, other) == link) <= 1
    }
  }
}
