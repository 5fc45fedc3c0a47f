// What the gauges make of a chamber's water and heat.
import ./chamber { Store, full }

// Returns how many of a gauge's steps are covered. It reaches the top only when the store is full.
pub fn level(store: Store, steps: Size) -> Size {
  claim result <= steps and (steps == 0 or (result == steps) == (store == full))

  store * steps / full
}

pub fn celsius(heat: Store) -> Int {
  claim 70 <= result <= 100 and (result == 100) == (heat == full)

  70 + level(heat, 30)
}

// A cell that's filled from the bottom, by eighths.
const blocks = [" ", "▁", "▂", "▃", "▄", "▅", "▆", "▇", "█"]

// Returns the cell that's this many rows up a bar whose height is in eighths of a row.
pub fn bar_cell(eighths: Int, rows_up: Int) -> Str { blocks[(eighths - 8 * rows_up).clamp(0, 8)] }

expect celsius(0) == 70 and celsius(full - 1) == 99 and celsius(full) == 100
expect [0, 1, 2].map(rows_up => bar_cell(11, rows_up)).join("") == "█▃ "
