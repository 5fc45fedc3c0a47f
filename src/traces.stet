// The notebook's traces of one spring's pool and temperature, with the other springs' eruptions
// below them. A theft shows as a dip.
import extra/tui { Frame, Style }
import ./app { App }
import ./chamber { Store, full }
import ./notebook { Notebook, trace_minutes }
import ./springs { Spring }
import ./styles
import ./surface

const label_columns = 7

pub fn draw(edit frame: Frame, app: App) {
  notebook = app.season.notebook
  now = app.season.now()
  height = (frame.rows - 4) / 2
  pool_bottom = height
  heat_bottom = 2 * height + 1

  frame.put(1, 0, "{app.selected.title}: the last six hours. ", styles.strong)
  frame.append("Marked: while {app.compared.title} was erupting", styles.compared)
  frame.put(1, 1, " brim", styles.faint)
  frame.put(1, pool_bottom, " Pool", styles.water)
  frame.put(1, pool_bottom + 2, " {surface.celsius(full)}°", styles.faint)
  frame.put(1, heat_bottom, " Temp", styles.heat)
  frame.put(1, heat_bottom + 1, "Others", styles.faint)

  columns = min(frame.columns - label_columns - 1, trace_minutes)
  for hours in 1..=trace_minutes / 60 {
    column = label_columns + columns * (trace_minutes - 60 * hours) / trace_minutes
    frame.put(column, heat_bottom + 2, "{hours}h ago", styles.faint)
  }

  for at in 0..columns {
    // A column covers the minutes from `first` to `last`, and shows the gauges at the end of them.
    first = now - trace_minutes + at * trace_minutes / columns + 1
    last = now - trace_minutes + (at + 1) * trace_minutes / columns
    reading = notebook.reading(app.selected, now - last) else panic("the traces are always full")
    others = Spring.all.filter(it => it != app.selected and was_erupting(notebook, it, first, last))
    is_marked = others.has(app.compared)

    column = label_columns + at
    (pool, heat) = if is_marked {
      (styles.compared, styles.compared)
    } else {
      (styles.water, styles.heat)
    }

    draw_bar(edit frame, column, pool_bottom, height, reading.water, pool)
    draw_bar(edit frame, column, heat_bottom, height, reading.heat, heat)
    if is_marked {
      frame.put(column, pool_bottom + 1, "┊", styles.compared)
      frame.put(column, heat_bottom + 1, app.compared.letter, styles.compared)
    } else if others.first() is some(other) {
      frame.put(column, heat_bottom + 1, other.letter, styles.plain)
    }
  }
}

fn was_erupting(notebook: Notebook, spring: Spring, first: Int, last: Int) -> Bool {
  // Only the last eruption to have started by then can reach into these minutes.
  latest =
    notebook.eruptions(spring).last_where(eruption => eruption.start <= last) else return false
  latest.end() > first
}

fn draw_bar(edit frame: Frame, column: Int, bottom: Int, height: Size, store: Store, style: Style) {
  eighths = surface.level(store, 8 * height)
  for rows_up in 0..height {
    frame.put(column, bottom - rows_up, surface.bar_cell(eighths, rows_up), style)
  }
}
