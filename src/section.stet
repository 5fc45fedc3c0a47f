// The survey page: a cross-section of the ground with the connections that the player has marked.
// When the season is over it shows the real ones, and how the marks did.
import extra/tui { Frame, Style }
import ./app { App }
import ./plumbing { Plumbing, link_name }
import ./springs { Spring }
import ./styles
import ./survey { Finding, Judgment }

const spacing = 9
const notes_column = 47
const top_lane = 3
const lanes = 6

pub fn draw(edit frame: Frame, app: App) {
  season = app.season
  if season.is_over() {
    frame.put(1, 0, "What was really down there", styles.strong)
    draw_ground(edit frame, season.field.plumbing)
    draw_findings(edit frame, survey.findings(season.marks, season.field.plumbing))
  } else {
    frame.put(1, 0, "What you think is down there", styles.strong)
    draw_ground(edit frame, season.marks)
    draw_chosen_pair(edit frame, app)
  }
}

fn shaft(spring: Spring) -> Int { 5 + spacing * Int(spring) }

// Pipes that would overlap are at different depths.
table lane(west: Spring, east: Spring) -> Int {
  :abbot    | :cauldron => 1
  :cauldron | :ember    => 1
  :bellows  | :dervish  => 2
  :abbot    | :dervish  => 3
  :bellows  | :ember    => 4
  :abbot    | :ember    => 5
  _         | _         => 0
}

fn draw_ground(edit frame: Frame, plumbing: Plumbing) {
  frame.put(1, top_lane - 1, "─".repeat(notes_column - 3), styles.faint)
  for spring in Spring.all {
    frame.put(shaft(spring) - spring.title.size / 2, top_lane - 2, spring.title, styles.plain)
    frame.put(shaft(spring), top_lane - 1, "▲", styles.plain)
    for row in top_lane..top_lane + lanes { frame.put(shaft(spring), row, "│", styles.faint) }
    frame.put(shaft(spring) - 1, top_lane + lanes, "(_)", styles.faint)
  }

  for west in Spring.all {
    for east in Spring.all[Int(west) + 1..] {
      match plumbing.between(west, east) {
        some(:water) => draw_pipe(edit frame, west, east, "≈", styles.water)
        some(:heat) => draw_pipe(edit frame, west, east, "━", styles.heat)
        none => {}
      }
    }
  }

  frame.put(1, top_lane + lanes + 2, "≈≈≈ shared water   ", styles.water)
  frame.append("━━━ shared heat", styles.heat)
}

fn draw_pipe(edit frame: Frame, west: Spring, east: Spring, glyph: Str, style: Style) {
  pipe = glyph.repeat(shaft(east) - shaft(west) - 1)
  frame.put(shaft(west), top_lane + lane(west, east), "●{pipe}●", style)
}

fn draw_chosen_pair(edit frame: Frame, app: App) {
  mark = app.season.marks.between(app.selected, app.compared)
  (west, east) = (
    Spring.all[min(Int(app.selected), Int(app.compared))],
    Spring.all[max(Int(app.selected), Int(app.compared))],
  )
  if mark is none { draw_pipe(edit frame, west, east, "·", styles.compared) }

  frame.put(
    notes_column,
    1,
    "{app.selected.title} and {app.compared.title}: {link_name(mark)}",
    styles.compared,
  )
  notes = [
    "↑↓ and c choose the two springs,",
    "and m marks what they share.",
    "",
    "Three pairs are connected. When",
    "one erupts, the other's pool or",
    "temperature dips in the traces.",
    "",
    "At the season's end, a right mark",
    "earns {Judgment.found.points}, a wrong one {Judgment.mistaken.points}.",
  ]

  for at, note in notes { frame.put(notes_column, 3 + at, note, styles.plain) }
}

fn draw_findings(edit frame: Frame, findings: [Finding]) {
  frame.put(notes_column, 0, "pair  really   you said", styles.faint)
  for at, finding in findings {
    judgment = finding.judgment()
    style = match judgment {
      :found => styles.good
      :mistaken => styles.bad
      :missed => styles.plain
    }

    pair = "{finding.west.letter}–{finding.east.letter}"
    links = link_name(finding.real).pad_end(9) + link_name(finding.marked).pad_end(9)
    frame.put(notes_column, 1 + at, "{pair}   {links}{"{judgment.points}".pad_start(5)}", style)
  }
}
