// What the screen shows, and what each key does.
import extra/term_ui as ui

pub fn show() {
  ui.panel("Receipt Watch", height: :fill, () => ui.label("No messages yet."))
  if ui.is_pressed(:char('q'), help: "quit") { ui.quit() }
  ui.key_help()
}
