// What a test sees on the screen, by the names of its parts. The rows and columns are those of a
// terminal of 80 by 24, and are written out here so that they check the layout too.
import ./springs { Spring }

const header_row = 0
const first_page_row = 2
const hours_row = 14
const first_geyser_row = 15
const draft_row = 20
const news_row = 21
const first_hints_row = 22

const timeline_column = 11
const timeline_end = 60
const status_column = 61

pub fn geyser_row(spring: Spring) -> Int { first_geyser_row + Int(spring) }

pub data Screen { text: Text, is_season_over: Bool }

pub fn Screen.contains(self, words: Str) -> Bool { @text.contains(words) }

pub fn Screen.header(self) -> Text { @text.lines()[header_row] }

// Returns the rows between the tabs and the board, or the report that takes its place.
pub fn Screen.page(self) -> List<Text> {
  @text.lines()[first_page_row..hours_row + @extra_page_rows()].map(line => "{line}")
}

pub fn Screen.hours(self) -> Text { @below_page(hours_row) }

// Returns the whole of a geyser's row of the board or the report.
pub fn Screen.geyser(self, spring: Spring) -> Text { @below_page(geyser_row(spring)) }

pub fn Screen.timeline(self, spring: Spring) -> Text {
  text_of(@geyser(spring).char_list()[timeline_column..timeline_end])
}

pub fn Screen.status(self, spring: Spring) -> Text {
  text_of(@geyser(spring).char_list()[status_column..])
}

pub fn Screen.draft_line(self) -> Text { @after_margin(draft_row) }

pub fn Screen.news(self) -> Text { @after_margin(news_row) }

pub fn Screen.first_hints(self) -> Text { @after_margin(first_hints_row) }

// After the season there's one row of hints and not two, and the page grows to fill the screen.
fn Screen.extra_page_rows(self) -> Int {
  if @is_season_over { 1 } else { 0 }
}

fn Screen.below_page(self, row: Int) -> Text { @text.lines()[row + @extra_page_rows()] }

fn Screen.after_margin(self, row: Int) -> Text {
  line = @below_page(row)
  line.strip_prefix(" ") else panic("row {row} has no margin")
}

pub fn text_of(cells: [Char]) -> Text { cells.map(cell => "{cell}").join("") }
