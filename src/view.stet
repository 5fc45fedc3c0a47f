// What the screen shows, and what each key does.
import extra/term_ui as ui
import ./app { App }
import ./chamber
import ./springs { Spring }

// This runs again after every key or timer, so it changes the state only inside a handler.
pub fn show(edit app: App) {
  for spring in Spring.all {
    below = app.season.field.chamber(spring)
    ui.label(if below.is_erupting { "{spring.title} is erupting" } else { spring.title })
    ui.progress_bar(below.water, chamber.full)
    ui.progress_bar(below.heat, chamber.full)
  }

  ui.label(app.news.text)
  if app.minute_length() is some(length) and ui.every("minute", length) { app.pass_minute() }
  if ui.is_pressed(:char(' '), help: "run") { app.toggle_pause() }
  if ui.is_pressed(:char('q'), help: "quit") { ui.quit() }
  ui.key_help()
}
