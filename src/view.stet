// What the screen shows, and what each key does.
import extra/term_ui as ui
import ./app { App }

pub fn show(edit app: App) {
  syllables = app.spans.map(span => app.letters[span.start..span.end].map(it => it.name).join(" "))
  ui.panel("Headline", height: :fill, () => ui.text(syllables.join(" │ ")))
  if ui.is_pressed(:char('q'), help: "quit") { ui.quit() }
  ui.key_help()
}
