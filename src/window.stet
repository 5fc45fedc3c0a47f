// A prediction, and what it's worth if it comes true.

// A correct window earns its prize, and a point from each visitor who stayed, up to `draw` of them.
// A prize and a full crowd together never pass the next narrower prize.
pub table Width | minutes: Size | prize: Size | draw: Size {
  five          | 5             | 100         | 50
  ten           | 10            | 60          | 40
  twenty        | 20            | 35          | 25
  thirty        | 30            | 20          | 15
  forty_five    | 45            | 10          | 10
  sixty         | 60            | 4           | 6
}

// Returns the width that's this many steps wider, or none if there's no such width.
pub fn Width.stepped(self, steps: Int) -> Width? { Width.all.get(Int(self) + steps) }

pub fn points(width: Width, visitors: Size) -> Size {
  claim result > 0
  claim result == width.prize + if visitors < width.draw { visitors } else { width.draw }

  width.prize + min(visitors, width.draw)
}

// A narrower correct window scores at least as much as a wider one, whatever crowds they drew.
pub proof fn narrower_scores_at_least_as_much(
  narrow: Width,
  wide: Width,
  narrow_crowd: Size,
  wide_crowd: Size,
) {
  require narrow.minutes < wide.minutes

  claim points(narrow, narrow_crowd) >= points(wide, wide_crowd)
}

// It includes both the minute that it opens and the minute that it closes.
pub data Window { opens: Size, width: Width }

pub fn Window.closes(self) -> Int { @opens + @width.minutes }

pub fn Window.has_opened(self, now: Size) -> Bool { now >= @opens }

// When the geyser erupted, compared with its window.
pub type Verdict = early | correct | late

// Returns none while the window could still come true.
pub fn Window.verdict(self, now: Size, eruption_starts: Bool) -> Verdict? {
  if now > @closes() { return :late }
  if not eruption_starts { return none }
  if @has_opened(now) { :correct } else { :early }
}

expect points(:ten, 0) == 60 and points(:ten, 12) == 72 and points(:ten, 500) == 100
expect Width.all.map(width => width.minutes) == [5, 10, 20, 30, 45, 60]
expect Width.all.map(width => points(width, 0)) == [100, 60, 35, 20, 10, 4]
expect Width.all.map(width => points(width, 99)) == [150, 100, 60, 35, 20, 10]
expect Width.five.stepped(-1) is none and Width.five.stepped(1) == :ten

test "both ends of a window count" {
  window = Window { opens: 100, width: :ten }
  expect window.verdict(99, true) == :early
  expect window.verdict(each(100, 110), true) == :correct
  expect window.verdict(each(99, 100, 110), false) is none
  expect window.verdict(111, each(true, false)) == :late
}
