// The styles that several parts of the screen share.
import extra/tui { Frame, Style }
import ./springs { Spring }

pub const plain = Style {}
pub const faint = Style { dim: true }
pub const strong = Style { bold: true }
pub const good = Style { color: :green, bold: true }
pub const bad = Style { color: :red, bold: true }
pub const draft = Style { color: :yellow }
pub const compared = Style { color: :magenta, bold: true }
pub const water = Style { color: :cyan }
pub const heat = Style { color: :red }

pub const name_columns = 11

// Begins a row of the board or the report with its spring's name.
pub fn put_name(edit frame: Frame, row: Int, spring: Spring, selected: Spring) {
  pointer = if spring == selected { "▸" } else { " " }
  name = "{pointer}{spring.title.pad_end(name_columns - 2)}"
  frame.put(0, row, name, Style { reverse: spring == selected })
}
