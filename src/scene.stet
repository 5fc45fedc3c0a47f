// The view from the warden's hut: pools, steam, plumes and visitors under the midnight sun.
import math { tau }
import random
import extra/tui { Color, Frame, Style }
import ./chamber { Chamber, full, max_steam }
import ./season { Season, minutes_per_day }
import ./springs { Spring, spring_count }
import ./surface

// Below the sky are two rows of cones, the boardwalk and the signs.
const ground_rows = 4

const hill = Color.rgb(58, 84, 70)
const sinter = Color.rgb(205, 190, 160)
const basin = Color.rgb(40, 36, 34)
const planks = Color.rgb(74, 54, 36)
const white = Color.rgb(245, 250, 255)

const coats = [
  Color.rgb(255, 120, 100),
  :rgb(255, 215, 90),
  :rgb(130, 215, 255),
  :rgb(240, 240, 240),
]

const visitors_per_figure = 4

pub fn draw(edit frame: Frame, season: Season, selected: Spring) {
  sky = Sky { rows: frame.rows - ground_rows, now: season.now() }
  draw_landscape(edit frame, sky)
  for spring in Spring.all {
    middle = frame.columns * (2 * Int(spring) + 1) / (2 * spring_count)
    chamber = season.field.chamber(spring)
    stand = season.stand(spring)

    // These numbers only ruffle the picture. Seeding them by the minute keeps a paused one still.
    var rng = random.stream(season.now(), Int(spring))
    if chamber.is_erupting {
      draw_plume(edit frame, sky, middle, edit rng)
    } else {
      draw_steam(edit frame, sky, middle, chamber, edit rng)
    }

    draw_pool(edit frame, middle, sky.rows, chamber)
    visitors = stand.crowd.size() + if chamber.is_erupting { stand.audience } else { 0 }
    draw_visitors(edit frame, middle, sky.rows + 2, visitors, chamber.is_erupting)

    sign = " {spring.title} {surface.celsius(chamber.heat)}° "
    style = Style { color: white, background: planks, bold: true, reverse: spring == selected }
    frame.put(middle - sign.char_count() / 2, sky.rows + 3, sign, style)
  }
}

data Sky { rows: Int, now: Size }

// Runs from 0 at midnight to 1 at noon.
fn Sky.daylight(self) -> F64 { (1.0 - (tau * F64(@now) / F64(minutes_per_day)).cos()) / 2.0 }

fn Sky.color(self, row: Int) -> Color {
  down = F64(row) / F64(@rows)
  midnight = mix([24.0, 22.0, 66.0], [170.0, 88.0, 84.0], down)
  noon = mix([28.0, 76.0, 150.0], [92.0, 146.0, 196.0], down)
  color_of(mix(midnight, noon, @daylight()))
}

fn Sky.paint(self, edit frame: Frame, column: Int, row: Int, glyph: Str, color: Color) {
  frame.put(column, row, glyph, Style { color, background: @color(row) })
}

fn mix(from: [F64; 3], to: [F64; 3], share: F64) -> [F64; 3] {
  var mixed = from
  for at, edit channel in mixed { channel += (to[at] - channel) * share }
  mixed
}

fn color_of(channels: [F64; 3]) -> Color {
  :rgb(channel_byte(channels[0]), channel_byte(channels[1]), channel_byte(channels[2]))
}

fn channel_byte(channel: F64) -> u8 { u8(channel.to_int_clamped(0, 255)) }

fn draw_landscape(edit frame: Frame, sky: Sky) {
  for row in 0..frame.rows {
    background = if row < sky.rows {
      sky.color(row)
    } else if row < sky.rows + 2 {
      hill
    } else {
      planks
    }

    frame.put(0, row, " ".repeat(frame.columns), Style { background })
  }

  sun_column = frame.columns * (sky.now % minutes_per_day) / minutes_per_day
  sun_row = ((1.0 - sky.daylight()) * F64(sky.rows - 2)).round().to_int_clamped(0, frame.rows)
  sky.paint(edit frame, sun_column, sun_row, "●", :rgb(255, 225, 120))
  for column in 0..frame.columns {
    ridge = 4.0 + 2.5 * (F64(column) / 6.0).sin() + 1.5 * (F64(column) / 2.3).sin()
    sky.paint(
      edit frame,
      column,
      sky.rows - 1,
      surface.bar_cell(ridge.to_int_clamped(0, 8), 0),
      hill,
    )
  }
}

// The steam climbs as the chamber heats up, and thickens with what's trapped there.
fn draw_steam(edit frame: Frame, sky: Sky, middle: Int, chamber: Chamber, edit rng: random.Rng) {
  height = 1 + (sky.rows - 3) * chamber.heat * chamber.heat / (full * full)
  thickness = 0.15 + 0.45 * F64(chamber.heat) / F64(full) + F64(chamber.steam) / F64(max_steam)
  for up in 0..height {
    // The wind bends it to the east.
    for offset in (up / 2 - 2)..(up + 2).clamp(0, 7) {
      density = thickness * (1.0 - 0.6 * F64(up) / F64(height)) - rng.float()
      if density <= 0.0 { continue }
      sky.paint(
        edit frame,
        middle + offset,
        sky.rows - 1 - up,
        if density > 0.5 { "▒" } else { "░" },
        white,
      )
    }
  }
}

// A jet that spreads toward the top, with spray falling around it.
fn draw_plume(edit frame: Frame, sky: Sky, middle: Int, edit rng: random.Rng) {
  height = sky.rows - rng.below(2)
  for up in 0..height {
    radius = 1 + 4 * up * up / (height * height)
    for offset in -7..7 {
      distance = if offset < 0 { -offset } else { offset + 1 }
      glyph = if distance <= radius and up < height - 1 {
        ["█", "▓"][rng.below(min(distance, 2))]
      } else if distance <= radius + 1 {
        ["▒", "░"][rng.below(2)]
      } else if up > 0 and rng.chance(0.16) {
        ["'", "·", ":"][rng.below(3)]
      } else {
        continue
      }

      sky.paint(edit frame, middle + offset, sky.rows - 1 - up, glyph, white)
    }
  }
}

// The cone is cut away to show its pool, which turns from deep blue to turquoise as it warms.
fn draw_pool(edit frame: Frame, middle: Int, top: Int, chamber: Chamber) {
  frame.put(middle - 4, top, "▟█    █▙", Style { color: sinter, background: hill })
  frame.put(middle - 6, top + 1, "▄███    ███▄", Style { color: sinter, background: hill })
  water = color_of(mix([30.0, 80.0, 220.0], [90.0, 235.0, 225.0], F64(chamber.heat) / F64(full)))
  for rows_up in 0..2 {
    cell = surface.bar_cell(surface.level(chamber.water, 16), rows_up)
    frame.put(middle - 2, top + 1 - rows_up, cell.repeat(4), Style {
      color: water,
      background: basin,
    })
  }
}

// The figures fill the boardwalk from the middle, and throw up their arms at an eruption.
fn draw_visitors(edit frame: Frame, middle: Int, row: Int, visitors: Size, is_cheering: Bool) {
  if visitors == 0 { return }

  // They give way to their number, which has to end within this geyser's share of the boardwalk.
  number = " {visitors}"
  room_each_side = frame.columns / (2 * spring_count) - number.size
  figures = min(visitors.ceil_div(visitors_per_figure), 2 * room_each_side)
  frame.put(middle + (figures + 1) / 2, row, number, Style { color: sinter, background: planks })
  for figure in 0..figures {
    offset = if figure % 2 == 0 { figure / 2 } else { -1 - figure / 2 }
    style = Style { color: coats[figure * 3 / 2 % coats.size], background: planks, bold: true }
    frame.put(middle + offset, row, if is_cheering { "Y" } else { "i" }, style)
  }
}
