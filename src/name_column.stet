// The column of springs' names, at the left of the board and the report.
import extra/tui { Frame, Style }
import ./springs { Spring }

// This includes the pointer before a name, and the gap after it.
pub const width = 11

// Begins a row with its spring's name.
pub fn put_name(edit frame: Frame, row: Int, spring: Spring, selected: Spring) {
  pointer = if spring == selected { "▸" } else { " " }
  name = "{pointer}{spring.title.pad_end(width - 2)}"
  frame.put(0, row, name, Style { reverse: spring == selected })
}
