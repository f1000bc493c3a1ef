// How the panels are laid out, and what each key does.
import extra/term_ui as ui
import extra/tui { Key }
import ./app { App }
import ./characters_panel
import ./headline_panel
import ./look
import ./rules_panel
import ./step_panel

const key_line = "←→ step  n/p cluster  ↑↓ select  Tab rules/characters  r reload  q quit"
const list_width = 31
const scroll_rows = 4

pub fn show(edit app: App) {
  ui.intercept_keys(event => {
    app.notice.clear()
    event is :key(key, :plain) and press(edit app, key)
  })

  headline_panel.show(app)
  step_panel.show(app)
  ui.row(height: :fill, () => match app.pane {
    :rules => {
      ui.panel("Rules", width: :fixed(list_width), () => rules_panel.show_list(edit app))
      show_details("Why", app, () => rules_panel.show_details(app))
    }
    :characters => {
      ui.panel("Characters", width: :fixed(list_width), () => characters_panel.show_list(edit app))
      show_details("Trace", app, () => characters_panel.show_details(app))
    }
  })

  if app.notice.is_empty() {
    ui.label(key_line, style: look.muted)
  } else {
    ui.text(app.notice, style: look.caution)
  }
}

fn show_details(title: Str, app: App, content: fn()) {
  ui.panel(title, width: :fill, padding: (1, 0), () => {
    // The component's name makes each new subject start at its top.
    ui.component(
      "{app.cluster_index} {app.steps_done} {app.rule_index} {app.character_index} {title}",
      () => { ui.scroll("details", takes_focus: false, content) },
    )
  })
}

// Returns false for a key that's left to the widgets.
fn press(edit app: App, key: Key) -> Bool {
  match key {
    :right | :char('l' | ' ') => app.step_forward()
    :left | :char('h') => app.step_back()
    :char('n') => app.next_cluster()
    :char('p') => app.previous_cluster()
    :tab => app.switch_pane()
    :enter if app.pane is :rules => app.go_to_nearest_step()
    :page_down => ui.scroll_by("details", scroll_rows)
    :page_up => ui.scroll_by("details", -scroll_rows)
    :char('q') => ui.quit()
    else => return false
  }

  true
}
