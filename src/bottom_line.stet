// The prompt, a message, or else the main keys.
import extra/term_ui as ui
import ./app { App }
import ./headline { spelled_out }
import ./look

const key_line = "←→ step  n/p cluster  ↑↓ select  Tab rules/characters  ? help  q quit"

pub fn show(app: App) {
  if app.prompt is some(text) { return ui.label("Find: {spelled_out(text)}") }
  match app.finding {
    some(:found(number, total)) => {
      ui.label("Found {spelled_out(app.last_search)}: {number} of {total}", style: look.good)
    }
    some(:not_found) => ui.label("Not found: {spelled_out(app.last_search)}", style: look.caution)
    none if app.notice.is_empty() => ui.label(key_line, style: look.muted)
    none => ui.text(app.notice, style: look.caution)
  }
}
