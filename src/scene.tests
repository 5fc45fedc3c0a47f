import ./game_time { Clocked }
import ./window { Window }

// The picture's rows on the smallest screen.
const mid_sky_row = 3
const low_sky_row = 6
const sky_rows = 8
const boardwalk_row = 10
const signs_row = 11

fn picture(season: Season) -> List<Text> {
  var frame = Frame.new((80, 12))
  draw(edit frame, season, :abbot)
  frame.text().lines().map(line => "{line}")
}

fn steam_cells(heat: Int, steam: Int) -> Int {
  var frame = Frame.new((20, 12)), rng = random.new(1)
  draw_steam(
    edit frame,
    Sky { rows: sky_rows, now: 0 },
    10,
    Chamber { water: 0, heat, steam },
    edit rng,
  )
  frame.text().count("░") + frame.text().count("▒")
}

test "the steam thickens with heat, and with trapped steam" {
  expect steam_cells(2000, 0) < steam_cells(9500, 0) < steam_cells(9500, 8000)
}

// Returns the steam in one geyser's part of a row, without the landscape.
fn steam_near(line: Str, middle: Int) -> List<Char> {
  line.pad_end(80)
    .char_list()[middle - 8..middle + 8]
    .map(it => if it is '░' | '▒' { it } else { ' ' })
}

test "a pool shows its level" {
  var frame = Frame.new((12, 2))
  draw_pool(edit frame, 6, 0, Chamber { water: 7500, heat: 0 })
  expect frame.text().lines() == ["  ▟█▄▄▄▄█▙", "▄██████████▄"]
}

test "visitors wait on the boardwalk, and cheer under the plume" {
  var season = Season.new(1, 1), future = copy season.field
  spring = Spring.all.min_by(it => future.chamber(it).water) else panic("there are five springs")
  while not future.chamber(spring).is_erupting { future = future.next() }
  season.post(spring, Window { opens: future.now, width: :five })
  expect picture(season)[boardwalk_row].is_blank()

  season.run_until(future.now - 1)
  expect picture(season)[boardwalk_row].trim() == "iiiiiiii 30"

  season.pass_minute()
  expect picture(season)[boardwalk_row].trim() == "YYYYYYYY 30"
  expect picture(season)[mid_sky_row].contains("██")
    and picture(season)[signs_row].contains("{spring.title} 100°")

  while season.field.chamber(spring).is_erupting { season.pass_minute() }
  expect picture(season)[boardwalk_row].is_blank()
}

// Two spaces or more set the crowds apart, so it's plain whose each number is.
fn expect_whole_numbers(columns: Int, crowds: [u8], is_cheering: Bool) {
  var frame = Frame.new((columns, 1))
  for at, visitors in crowds {
    draw_visitors(edit frame, columns * (2 * at + 1) / 10, 0, visitors, is_cheering)
  }

  line = frame.text().pad_end(columns)
  figure = if is_cheering { "Y" } else { "i" }
  groups = line.split_text("  ").filter(group => not group.is_blank())
  expect groups.map(group => group.trim().replace(figure, ""))
    == crowds.filter(visitors => visitors > 0).map(visitors => " {visitors}")

  for at, visitors in crowds {
    middle = columns * (2 * at + 1) / 10
    expect line[middle..middle + 1] == if visitors > 0 { figure } else { " " }
  }
}

test "each crowd has its whole number beside it, whatever the others and at any width" (
  crowds: [u8; 5],
  extra_columns: u8,
  is_cheering: Bool,
) {
  expect_whole_numbers(80 + Int(extra_columns), crowds, is_cheering)
}

test "five equal crowds of any size have their whole numbers, where room is shortest" {
  for columns in 80..=130 {
    for visitors in 0..=120 { expect_whole_numbers(columns, [u8(visitors); 5], false) }
  }
}

test "each geyser shows its own pool and temperature, and a plume just while it erupts" (
  seed: u32,
  minutes_played: u8,
) {
  var season = Season.new(seed, 1)
  season.run_for(minutes_played)
  lines = picture(season)
  bars = " ▁▂▃▄▅▆▇█".char_list()
  for at, chamber in season.field.chambers {
    cells = lines.map(line => line.pad_end(80).char_list()[8 + 16 * at])
    expect cells[sky_rows..boardwalk_row].sum(cell => bars.find(cell) else panic("not a bar"))
      == chamber.water * 16 / 10_000
    expect lines[signs_row].contains(" {Spring.all[at].title} {70 + chamber.heat * 30 / 10_000}°")
    expect (cells[low_sky_row] == '█') == chamber.is_erupting
  }
}

test "the steam over each geyser is its own chamber's" (seed: u32, minutes_played: u8) {
  var season = Season.new(seed, 1)
  season.run_for(minutes_played)
  lines = picture(season)
  for at, chamber in season.field.chambers {
    if chamber.is_erupting { continue }
    middle = 8 + 16 * at
    var alone = Frame.new((80, 12)), rng = random.stream(season.now(), at)
    draw_steam(edit alone, Sky { rows: sky_rows, now: 0 }, middle, chamber, edit rng)
    for row in 0..sky_rows {
      expect steam_near(lines[row], middle) == steam_near(alone.text().lines()[row], middle)
    }
  }
}
