// What the screen shows, and what each key does.
import extra/term_ui as ui
import ./app { App }
import ./chamber

// This runs again after every key or timer, so it changes the state only inside a handler.
pub fn show(edit app: App) {
  ui.label(if app.chamber.is_erupting { "Erupting" } else { "Resting" })
  ui.progress_bar(app.chamber.water, chamber.full)
  ui.progress_bar(app.chamber.heat, chamber.full)
  if ui.every("minute", 250ms) { app.tick() }
  if ui.is_pressed(:char('q'), help: "quit") { ui.quit() }
  ui.key_help()
}
