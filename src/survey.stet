// How the connections that the warden has marked compare with the real ones.
import ./plumbing { Link, Plumbing }
import ./springs { Spring }

// Most pairs aren't connected, so guessing loses points on average.
pub table Judgment | points: Int {
  found            | 200
  mistaken         | -100
  missed           | 0
}

// A pair of springs that's connected, or marked, or both.
pub data Finding { west: Spring, east: Spring, marked: Link?, real: Link? }

pub fn Finding.judgment(self) -> Judgment {
  if @marked is none { :missed } else if @marked == @real { :found } else { :mistaken }
}

pub fn findings(marks: Plumbing, truth: Plumbing) -> List<Finding> {
  var all = List<Finding>()
  for at, west in Spring.all {
    for east in Spring.all[at + 1..] {
      (marked, real) = (marks.between(west, east), truth.between(west, east))
      if marked is not none or real is not none { all.push(Finding { west, east, marked, real }) }
    }
  }

  all
}

pub fn points(marks: Plumbing, truth: Plumbing) -> Int {
  findings(marks, truth).sum(finding => finding.judgment().points)
}

test "a mark has to name the right pair, either way round, and the right kind" {
  var truth = Plumbing.empty(), marks = Plumbing.empty()
  truth.set(:abbot, :ember, :water)
  truth.set(:bellows, :ember, :heat)
  truth.set(:cauldron, :dervish, :water)
  expect points(marks, truth) == 0 and points(truth, truth) == 600

  marks.set(:ember, :abbot, :water)
  marks.set(:bellows, :ember, :water)
  marks.set(:abbot, :bellows, :heat)
  judgments = findings(marks, truth).map(finding => finding.judgment())
  expect judgments == [:mistaken, :found, :mistaken, :missed] and points(marks, truth) == 0
}
