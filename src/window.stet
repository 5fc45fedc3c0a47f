// A prediction, and what it's worth if it comes true.

// A correct window earns its prize, and a point from each visitor who stayed, up to `draw` of them.
// A prize and a full crowd together never pass the next narrower prize. Good notice adds the bonus.
pub table Width | minutes: Size | prize: Size | draw: Size | bonus: Size {
  five          | 5             | 100         | 50         | 25
  ten           | 10            | 60          | 40         | 15
  twenty        | 20            | 35          | 25         | 8
  thirty        | 30            | 20          | 15         | 5
  forty_five    | 45            | 10          | 10         | 2
  sixty         | 60            | 4           | 6          | 1
}

// Returns the width that's this many steps wider, or none if there's no such width.
pub fn Width.stepped(self, steps: Int) -> Width? { Width.all.get(Int(self) + steps) }

pub fn points(width: Width, visitors: Size, has_good_notice: Bool) -> Size {
  claim result > 0

  // Good notice adds its bonus, and nothing else does. It costs no prize or tip.
  spec usual = width.prize + if visitors < width.draw { visitors } else { width.draw }
  spec in_full = usual + if has_good_notice { width.bonus } else { 0 }
  claim usual <= result <= in_full

  // The bonus is cut only to tie with a narrower window that nobody came to see.
  claim result == in_full
    or Width.all.any(other => other.minutes < width.minutes and other.prize == result)

  bonus = if has_good_notice { width.bonus } else { 0 }
  total = width.prize + min(visitors, width.draw) + bonus

  // The bonus stops at the next narrower prize, or a wider window could beat a narrower one.
  narrower = width.stepped(-1) else return total
  min(total, narrower.prize)
}

// A narrower correct window scores at least as much as a wider one, whatever crowds they drew and
// whatever notice they gave.
pub proof fn narrower_scores_at_least_as_much(
  narrow: Width,
  wide: Width,
  narrow_crowd: Size,
  wide_crowd: Size,
  narrow_has_notice: Bool,
  wide_has_notice: Bool,
) {
  require narrow.minutes < wide.minutes

  claim points(narrow, narrow_crowd, narrow_has_notice) >= points(wide, wide_crowd, wide_has_notice)
}

// It includes both the minute that it opens and the minute that it closes.
pub data Window { opens: Size, width: Width }

pub fn Window.closes(self) -> Int { @opens + @width.minutes }

pub fn Window.has_opened(self, now: Size) -> Bool { now >= @opens }

// When the geyser erupted, compared with its window.
pub type Verdict = early | correct | late

// Returns none while the window could still come true.
pub fn Window.verdict(self, now: Size, eruption_starts: Bool) -> Verdict? {
  if now > @closes() { return :late }
  if not eruption_starts { return none }
  if @has_opened(now) { :correct } else { :early }
}

expect [0, 12, 500].map(visitors => points(:ten, visitors, false)) == [60, 72, 100]
expect Width.all.map(width => width.minutes) == [5, 10, 20, 30, 45, 60]
expect Width.all.map(width => points(width, 0, false)) == [100, 60, 35, 20, 10, 4]
expect Width.all.map(width => points(width, 99, false)) == [150, 100, 60, 35, 20, 10]
expect Width.all.map(width => points(width, 0, true)) == [125, 75, 43, 25, 12, 5]
expect Width.all.map(width => points(width, 99, true)) == [175, 100, 60, 35, 20, 10]
expect [24, 25, 26].map(visitors => points(:ten, visitors, true)) == [99, 100, 100]
expect Width.five.stepped(-1) is none and Width.five.stepped(1) == :ten

test "both ends of a window count" {
  window = Window { opens: 100, width: :ten }
  expect window.verdict(99, true) == :early
  expect window.verdict(each(100, 110), true) == :correct
  expect window.verdict(each(99, 100, 110), false) is none
  expect window.verdict(111, each(true, false)) == :late
}
