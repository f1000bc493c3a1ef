// How the panels are laid out, and what each key does.
import extra/term_ui as ui
import extra/tui { Event, Key }
import ./app { App }
import ./bottom_line
import ./characters_panel
import ./headline_panel
import ./loading
import ./look
import ./rules_panel
import ./step_panel

const list_width = 31

// The step panel leaves rows for the headline, for the lists and for the bottom line.
const rows_beside_step = 4 + 5 + 1

const help = """
  → l Space   Next step, and then the next cluster
  ← h         Previous step
  n p         Next or previous cluster
  /           Find a cluster by a name, or by a piece of the headline
  ↑ ↓         Select a rule or a character
  Enter       Go to the step where the rule comes nearest to firing
  a           List all the rules that match at this step
  f           Switch the selected rule's feature off, or on again
  Tab         Switch between rules and characters
  PgUp PgDn   Scroll the explanation
  r           Read the rules file again
  q           Quit

  ka.half(1-2) is a glyph made from characters 1 and 2.
  fires       The earliest rule in play that matches at this step
  outranked   It matches too, but comes later in the file
  too late    It matches, but its feature is over, so it's not in play
  off         Its feature is switched off, so it's not in play
  blocked     Its pattern fails in just one place
  done        It has already shaped this glyph

  PgUp PgDn scroll. Press any other key to go back.
  """

// `rules_path` is the file that r reads again.
pub fn show(edit app: App, rules_path: Path) {
  // An open prompt or dialog comes first, so `press` never gets a key that was meant for one.
  ui.intercept_keys(event => {
    app.message = none
    if app.prompt is not none { return press_in_prompt(edit app, event) }
    :key(key, :plain) = event else return false
    if key is :page_up | :page_down { return false }
    if app.dialog is some(:matches) and key is :up | :down { return false }
    app.dialog.take() is not none or press(edit app, key, rules_path)
  })

  ui.with_size((columns, rows) => show_panels(edit app, columns, rows))
  match app.dialog {
    some(:help) => ui.dialog("help", "Help", width: :fixed(72), () => ui.text(help))
    some(:matches) => ui.dialog("matches", "Rules that match", width: :fixed(72), () => {
      step_panel.show_matches(app)
      ui.label("↑↓ PgUp PgDn scroll. Press any other key to go back.", style: look.muted)
    })
    none => {}
  }
}

fn show_panels(edit app: App, columns: Size, rows: Size) {
  headline_panel.show(app, columns)
  step_panel.show(app, columns, rows - rows_beside_step)
  ui.row(height: :fill, () => match app.pane {
    :rules => {
      ui.panel("Rules", width: :fixed(list_width), () => rules_panel.show_list(edit app))
      show_details("Why", app, () => rules_panel.show_details(app))
    }
    :characters => {
      ui.panel("Characters", width: :fixed(list_width), () => characters_panel.show_list(edit app))
      show_details("Trace", app, () => characters_panel.show_details(app))
    }
  })

  bottom_line.show(app, columns)
}

fn show_details(title: Str, app: App, content: fn()) {
  ui.panel(title, width: :fill, padding: (1, 0), () => ui.with_size((_, rows) => {
    if app.dialog is none { scroll_by_pages("details", rows) }

    // The component's name makes each new subject start at its top.
    ui.component(
      "{app.cluster_index} {app.steps_done} {app.rule_index} {app.character_index} {title}",
      () => { ui.scroll("details", takes_focus: false, content) },
    )
  }))
}

// Takes the page keys, which would otherwise go to the list that has the focus. A page keeps a row
// of the last one, if there's room.
fn scroll_by_pages(name: Str, rows: Size) {
  page = max(rows - 1, 1)
  ui.intercept_keys(event => {
    match event {
      :key(:page_down, :plain) => ui.scroll_by(name, page)
      :key(:page_up, :plain) => ui.scroll_by(name, -page)
      else => return false
    }

    true
  })
}

// Returns false for a key that's left to the widgets.
fn press(edit app: App, key: Key, rules_path: Path) -> Bool {
  match key {
    :right | :char('l' | ' ') => app.step_forward()
    :left | :char('h') => app.step_back()
    :char('n') => app.next_cluster()
    :char('p') => app.previous_cluster()
    :tab => app.switch_pane()
    :enter if app.pane is :rules => app.go_to_rule_step()
    :char('f') if app.pane is :rules => app.switch_selected_feature()
    :char('r') => reload(edit app, rules_path)
    :char('/') => app.prompt = ""
    :char('a') => app.dialog = :matches
    :char('?') => app.dialog = :help
    :char('q') => ui.quit()
    else => return false
  }

  true
}

fn reload(edit app: App, rules_path: Path) {
  font = loading.reload_font(rules_path) catch e {
    app.message = :reload_failed(e)
    return
  }

  app.replace_font(font) catch e { app.message = :reload_refused(e) }
}

// Takes every key but those that quit, suspend and redraw, so that none reaches a list.
fn press_in_prompt(edit app: App, event: Event) -> Bool {
  edit text = app.prompt else panic("the prompt is open")
  match event {
    :key(:char('c' | 'z' | 'l'), :ctrl) => return false
    :key(:char(char), :plain) => text.push_char(char)
    :paste(pasted) => text.add(pasted)
    // Some terminals send Ctrl-H for Backspace.
    :key(:backspace, _) | :key(:char('h'), :ctrl) => _ = text.pop()
    :key(:enter, _) => app.submit_prompt()
    :key(:escape, _) => app.prompt = none
    else => {}
  }

  true
}
