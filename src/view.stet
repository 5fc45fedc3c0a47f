// What the screen shows, and what each key does.
import extra/term_ui as ui
import extra/tui { Style }
import ./app { App, Page, step_minutes }
import ./board
import ./clock
import ./guide
import ./intervals
import ./report
import ./scene
import ./season { Season }
import ./section
import ./styles
import ./traces

const min_columns = 80
const min_rows = 24

const quit_question = "Leave in the middle of the season?"
const quit_warning = "It won't be saved."

// An answer's name is its key's help.
table Answer | key: Char {
  leave      | 'y'
  stay       | 'n'
}

// This runs again after every key or timer, so it changes the state only inside a handler.
pub fn show(edit app: App) {
  // Until the season is over, it takes a y to leave.
  claim before ui.quit() {
    Season.is_over returned true or ui.is_pressed(key: :char('y')) returned true
  }

  ui.with_size((columns, rows) => {
    if columns >= min_columns and rows >= min_rows {
      play(edit app)
    } else {
      too_small(edit app, columns, rows)
    }
  })
}

// The clock's timer isn't asked for here, so the game waits.
fn too_small(edit app: App, columns: Size, rows: Size) {
  if app.is_confirming_quit {
    // There may be no room for a box, or even for each part to have a row of its own.
    answers = Answer.all.map(answer => "{answer.key} {answer.name}").join("  ")
    parts = [quit_question, quit_warning, answers]
    has_room = columns >= quit_question.size and rows >= parts.size
    ui.text(parts.join(if has_room { "\n" } else { " " }))
    return answer_keys(edit app)
  }

  ui.text(
    "The field needs {min_columns} columns and {min_rows} rows. Enlarge the terminal, or press q to quit."
  )
  quit_key(edit app)
}

fn play(edit app: App) {
  header(app)
  tabs(app)
  ui.canvas((edit frame) => match app.page {
    :field => scene.draw(edit frame, app.season, app.selected)
    :intervals => intervals.draw(edit frame, app)
    :traces => traces.draw(edit frame, app)
    :survey => section.draw(edit frame, app)
    :guide => guide.draw(edit frame)
  })

  if app.season.is_over() { after_season(edit app) } else { in_season(edit app) }
}

fn in_season(edit app: App) {
  ui.canvas(height: :fixed(board.rows), (edit frame) => board.draw(edit frame, app))
  news(app)
  ui.label(
    " ↑↓ geyser  ←→ move  +- width  f forecast  Enter post  x take down  l last calls",
    style: styles.faint,
  )
  ui.label(
    " n next eruption  Space run/pause  Tab page  c compare  m mark  q quit",
    style: styles.faint,
  )
  if app.is_confirming_quit { return confirm_quit(edit app) }

  draft_keys(edit app)
  notebook_keys(edit app)
  if ui.is_pressed(:char('m')) { app.cycle_mark() }
  if ui.is_pressed(:char(' ')) { app.toggle_pause() }
  if ui.is_pressed(:char('n')) { app.seek_next_stop() }
  if ui.is_pressed(:char('l')) { app.toggle_last_calls() }
  quit_key(edit app)
  if app.minute_length() is some(length) and ui.every("minute", length) { app.pass_minute() }
}

fn after_season(edit app: App) {
  ui.canvas(
    height: :fixed(board.rows),
    (edit frame) => report.draw(edit frame, app.season, app.selected),
  )
  news(app)
  ui.label(" ↑↓ geyser  Tab page  c compare  q quit", style: styles.faint)
  notebook_keys(edit app)
  quit_key(edit app)
}

// The box keeps clear of the page, where it could hide part of a crowd's number.
fn confirm_quit(edit app: App) {
  ui.overlay(
    :bottom_left,
    width: :fill,
    () => ui.panel(quit_question, padding: (1, 0), border_style: styles.strong, () => {
      ui.label(quit_warning)
      answer_keys(edit app)
      ui.key_help()
    }),
  )
}

fn quit_key(edit app: App) {
  if not ui.is_pressed(:char('q')) { return }
  if app.season.is_over() { ui.quit() } else { app.is_confirming_quit = true }
}

fn answer_keys(edit app: App) {
  if is_answered(:leave) { ui.quit() }
  if is_answered(:stay) or ui.is_pressed(:escape) { app.is_confirming_quit = false }
}

fn is_answered(answer: Answer) -> Bool { ui.is_pressed(:char(answer.key), help: answer.name) }

fn draft_keys(edit app: App) {
  if ui.is_pressed(:left) { app.move_draft(-step_minutes) }
  if ui.is_pressed(:right) { app.move_draft(step_minutes) }
  if ui.is_pressed(:char(',')) { app.move_draft(-1) }
  if ui.is_pressed(:char('.')) { app.move_draft(1) }
  if ui.is_pressed(:char('<')) { app.move_draft(-30) }
  if ui.is_pressed(:char('>')) { app.move_draft(30) }
  if ui.is_pressed(:char('-')) { app.resize_draft(-1) }
  if ui.is_pressed(:char('+')) or ui.is_pressed(:char('=')) { app.resize_draft(1) }
  if ui.is_pressed(:char('f')) { app.center_draft() }
  if ui.is_pressed(:enter) { app.post() }
  if ui.is_pressed(:char('x')) { app.withdraw() }
}

fn notebook_keys(edit app: App) {
  for page in Page.all {
    if ui.is_pressed(:char(page.key)) { app.page = page }
  }

  if ui.is_pressed(:tab) { app.turn_page() }
  if ui.is_pressed(:char('c')) { app.compare_next() }
  if ui.is_pressed(:up) { app.select(app.selected.shifted(-1)) }
  if ui.is_pressed(:down) { app.select(app.selected.shifted(1)) }
}

fn tabs(app: App) {
  ui.row(
    () => for page in Page.all {
      is_shown = page == app.page
      ui.label(" {page.key} {page.title} ", style: Style { reverse: is_shown, dim: not is_shown })
    }
  )
}

fn header(app: App) {
  season = app.season
  ui.row(gap: 2, () => {
    ui.label(" NEXT ERUPTION EXPECTED AT", style: styles.strong)
    ui.label(clock.day_and_time(season.now()), style: styles.strong)
    if not season.is_over() { ui.label(app.pace.name, style: styles.faint) }
    ui.spacer()
    ui.label("Trust {season.trust}%")
    ui.label("Score {season.points()} ", style: styles.strong)
  })
}

fn news(app: App) {
  style = match app.news.tone {
    :plain => styles.plain
    :good => styles.good
    :bad => styles.bad
  }

  ui.label(" {app.news.text}", style: style)
}
