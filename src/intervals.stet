// The notebook's plot of how long each eruption lasted against the interval that followed it. The
// draft is drawn across it, so that the player can lay it over the evidence.
import extra/tui { Frame, Style }
import ./app { App }
import ./chamber { longest_eruption, shortest_eruption }
import ./clock
import ./notebook { Cycle, Eruption }
import ./styles
import ./window { Window }

const durations = longest_eruption - shortest_eruption + 1
const label_columns = 9
const log_columns = 22

// The plot goes on past the longest interval, so that its dot is inside the edge, with room for a
// draft around it.
const spare_minutes = 15

// The title is above the plot, and the axis and the legend are below it.
const rows_around_plot = 3

// The heading and the latest eruption are above the log's finished intervals, and the legend is
// below them.
const rows_around_log = 3

// Where the plot is on the frame, and its scale.
data Axes { columns: Int, rows_per_duration: Int, minutes_per_column: Int }

fn Axes.column(self, interval: Int) -> Int { label_columns + interval / @minutes_per_column }

// Returns the first column that's past the plot's right edge.
fn Axes.end(self) -> Int { label_columns + @columns }

fn Axes.row(self, duration: Int) -> Int { (longest_eruption - duration + 1) * @rows_per_duration }

pub fn draw(edit frame: Frame, app: App) {
  cycles = app.season.notebook.cycles(app.selected)
  latest = app.season.latest_eruption(app.selected)
  longest =
    cycles.map(cycle => cycle.interval).max() else panic("the notebook opens with intervals")
  columns = frame.columns - label_columns - log_columns
  axes = Axes {
    columns,
    rows_per_duration: (frame.rows - rows_around_plot) / durations,
    minutes_per_column: (longest + spare_minutes).ceil_div(columns),
  }

  frame.put(
    1,
    0,
    "{app.selected.title}: eruption length, and the interval that followed",
    styles.strong,
  )
  draw_axes(edit frame, axes)

  // The draft's shading covers the wait so far, and the dots cover both.
  draw_wait_so_far(edit frame, axes, latest, app.season.now())
  is_draft_shaded = shade_draft(edit frame, axes, latest, app.draft)
  dots = cycles.map(cycle => {
    start = cycle.eruption.start
    Dot {
      cell: (axes.column(cycle.interval), axes.row(cycle.eruption.duration)),
      kind: kind_of(app.season.notebook.count_between(app.compared, start, start + cycle.interval)),
    }
  })

  for (column, row), kind in kinds_by_cell(dots) { frame.put(column, row, kind.glyph, kind.style) }

  draw_legend(edit frame, app, is_draft_shaded)
  draw_log(edit frame, cycles, latest, app.season.now())
}

// A dot says how often the compared spring erupted during that interval. Only a cell is mixed.
table Kind | glyph: Str | word: Str | style: Style {
  zero     | "○"        | "never"   | styles.strong
  one      | "◐"        | "once"    | styles.compared
  several  | "●"        | "more"    | styles.compared
  mixed    | "*"        | "mixed"   | styles.plain
}

data Dot { cell: (Int, Int), kind: Kind }

table kind_of(times: Size) -> Kind {
  0    => :zero
  1    => :one
  else => :several
}

fn kinds_by_cell(dots: [Dot]) -> Map<(Int, Int), Kind> {
  // Every dot is plotted, and its cell never shows it as another kind.
  claim every dot in dots {
    result.get(dot.cell) is some(shown) and (shown == dot.kind or shown is :mixed)
  }

  // A cell shows nothing that it has no dot for, and is mixed only if two of its dots differ.
  claim every cell, shown in result {
    any dot in dots {
      dot.cell == cell
        and (dot.kind == shown
          or (shown is :mixed
            and any other in dots { other.cell == cell and other.kind != dot.kind }))
    }
  }

  var kinds = Map<(Int, Int), Kind>()
  for dot in dots {
    is_mixed = kinds.get(dot.cell) is some(kind) and kind != dot.kind
    kinds[dot.cell] = if is_mixed { :mixed } else { dot.kind }
  }

  kinds
}

fn draw_axes(edit frame: Frame, axes: Axes) {
  bottom = axes.row(shortest_eruption) + 1
  for row in 1..bottom { frame.put(label_columns - 1, row, "│", styles.faint) }
  for duration in shortest_eruption..=longest_eruption {
    frame.put(1, axes.row(duration), "{duration} min".pad_start(6), styles.faint)
  }

  frame.put(label_columns - 1, bottom, "└" + "─".repeat(axes.columns), styles.faint)
  for interval in 60..(axes.columns - 2) * axes.minutes_per_column by 60 {
    frame.put(axes.column(interval), bottom, "┴{interval / 60}h", styles.faint)
  }
}

// Marks the latest eruption's row, and how much of its interval has gone by.
fn draw_wait_so_far(edit frame: Frame, axes: Axes, latest: Eruption, now: Size) {
  // Its row isn't known until it's over.
  if latest.covers(now) { return }
  row = axes.row(latest.duration)
  so_far = axes.column(now - latest.start)
  frame.put(0, row, "▸{"{latest.duration} min".pad_start(6)}", Style { reverse: true })
  for column in label_columns..axes.end() {
    frame.put(column, row, if column < so_far { "━" } else { "·" }, styles.faint)
  }
}

// Shades the intervals that the draft covers. Returns false if they're all past the plot's edge.
fn shade_draft(edit frame: Frame, axes: Axes, latest: Eruption, draft: Window) -> Bool {
  first = axes.column(draft.opens - latest.start)
  end = min(axes.column(draft.closes() - latest.start) + 1, axes.end())
  for column in first..end {
    for row in 1..=axes.row(shortest_eruption) { frame.put(column, row, "░", styles.draft) }
  }

  first < end
}

fn draw_legend(edit frame: Frame, app: App, is_draft_shaded: Bool) {
  frame.put(1, frame.rows - 1, "Meanwhile {app.compared.title} erupted:", styles.compared)
  for kind in Kind.all { frame.append(" {kind.glyph} {kind.word} ", kind.style) }
  frame.append(" ━ waited ", styles.faint)
  frame.append(if is_draft_shaded { " ░ draft" } else { " draft →" }, styles.draft)
}

// Lists the latest eruptions, newest first.
fn draw_log(edit frame: Frame, cycles: [Cycle], latest: Eruption, now: Size) {
  column = frame.columns - log_columns + 2
  frame.put(column, 0, "began  lasted  next", styles.faint)
  frame.put(
    column,
    1,
    log_line(latest, if latest.covers(now) { "now" } else { "?" }),
    styles.strong,
  )
  for at, cycle in cycles.last_items(frame.rows - rows_around_log).reversed() {
    frame.put(
      column,
      2 + at,
      log_line(cycle.eruption, clock.hours_and_minutes(cycle.interval)),
      styles.plain,
    )
  }
}

fn log_line(eruption: Eruption, next: Str) -> Text {
  "{clock.time_of_day(eruption.start)}{"{eruption.duration} min".pad_start(8)}{next.pad_start(6)}"
}
