// How the panels are laid out, and what each key does.
import extra/term_ui as ui
import extra/tui { Key }
import ./app { App }
import ./headline_panel
import ./look
import ./step_panel

const key_line = "←→ step  n/p cluster  q quit"

pub fn show(edit app: App) {
  ui.intercept_keys(event => event is :key(key, :plain) and press(edit app, key))
  headline_panel.show(app)
  step_panel.show(app)
  ui.spacer()
  ui.label(key_line, style: look.muted)
}

// Returns false for a key that's left to the widgets.
fn press(edit app: App, key: Key) -> Bool {
  match key {
    :right | :char('l' | ' ') => app.step_forward()
    :left | :char('h') => app.step_back()
    :char('n') => app.next_cluster()
    :char('p') => app.previous_cluster()
    :char('q') => ui.quit()
    else => return false
  }

  true
}
