import ./game_time { Clocked }
import ./history { History }
import ./plumbing { Link }

// The page's rows on the smallest screen. Each trace is four rows high.
const pool_top_row = 1
const marks_row = 5
const heat_top_row = 6
const others_row = 10
const hours_row = 11

// Returns the page's cells, by row and then by column.
fn page(app: App) -> List<List<Char>> {
  var frame = Frame.new((80, 12))
  draw(edit frame, app)
  frame.text().lines().map(line => line.pad_end(80).char_list())
}

fn bar_height(cells: [List<Char>], link: Link, column: Int) -> Int {
  top = if link is :water { pool_top_row } else { heat_top_row }
  cells[top..top + 4].sum(row => " ▁▂▃▄▅▆▇█".char_list().find(row[column]) else panic("not a bar"))
}

test "a trace dips only under an eruption of the spring itself, or of one that shares that store" {
  var app = App.new(u32(each(0..8)), 1), stolen_dips = 0
  for spring in Spring.all {
    app.select(spring)
    for link in Link.all {
      thief =
        Spring.all.first_where(other => app.season.field.plumbing.between(spring, other) == link)
      if thief is some(other) { app.compared = other }
      cells = page(app)
      for column in 8..79 {
        if bar_height(cells, link, column) >= bar_height(cells, link, column - 1) { continue }

        // An eruption's last minute is paid for in the minute after, which may be in the next
        // column.
        last = app.season.now() - (78 - column) * 5
        if was_erupting(app.season.notebook, spring, last - 5, last) { continue }
        expect thief is not none and cells[marks_row][column - 1..column + 1].has('┊')
        stolen_dips += 1
      }
    }
  }

  expect stolen_dips >= 6
}

// At 80 columns, each of the 72 from column 7 on covers five minutes.
test "the traces show the real gauges, and who else was really erupting" (
  seed: u32,
  minutes_played: u8,
  selected: Spring,
) {
  var app = App.new(seed, 1)
  app.run_for(minutes_played)
  app.select(selected)
  history = History.new(seed, app.season.now())
  for _ in 0..4 {
    app.compare_next()
    cells = page(app)
    for column in 7..79 {
      last = app.season.now() - (78 - column) * 5
      chamber = history.fields[last].chambers[Int(selected)]
      expect bar_height(cells, :water, column) == chamber.water * 32 / 10_000
      expect bar_height(cells, :heat, column) == chamber.heat * 32 / 10_000

      others = Spring.all.filter(
        it => it != selected and [0, 1, 2, 3, 4].any(ago => history.is_erupting(it, last - ago))
      )
      shown = if others.has(app.compared) { some(app.compared) } else { others.first() }
      expect cells[marks_row][column] == if others.has(app.compared) { '┊' } else { ' ' }
      expect "{cells[others_row][column]}"
        == if shown is some(other) { other.title[..1] } else { " " }
    }
  }
}

test "the hours are marked where they begin" {
  var frame = Frame.new((80, 12))
  draw(edit frame, App.new(1, 1))
  expect frame.text().lines()[hours_row]
    == "       6h ago      5h ago      4h ago      3h ago      2h ago      1h ago"
}
