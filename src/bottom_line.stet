// The prompt, a message, or else the main keys.
import extra/term_ui as ui
import ./app { App }
import ./headline { spelled_out }
import ./look

const key_line = "←→ step  n/p cluster  ↑↓ select  Tab rules/characters  ? help  q quit"

pub fn show(app: App, columns: Size) {
  if app.prompt is some(text) { return ui.label(one_row("Find: ", text, "", columns)) }
  match app.finding {
    some(:found(number, total)) => ui.label(
      one_row("Found ", app.last_search, ": {number} of {total}", columns),
      style: look.good,
    )
    some(:not_found) => {
      ui.label(one_row("Not found: ", app.last_search, "", columns), style: look.caution)
    }
    none if app.notice.is_empty() => ui.label(key_line, style: look.muted)
    none => ui.text(app.notice, style: look.caution)
  }
}

// Spells out the text between `before` and `after`. If it doesn't fit, it loses its start.
fn one_row(before: Str, text: Str, after: Str, columns: Size) -> Text {
  room = columns - before.size - after.size

  // Spelling out never shortens a text, so the start of a long one needn't be looked at.
  ending = text.last_bytes(room)
  whole = spelled_out(ending)
  if ending.size == text.size and whole.size <= room { return "{before}{whole}{after}" }

  var shown = ""
  for char in reverse ending.char_list() {
    longer = spelled_out("{char}") + shown
    if longer.size >= room { break }  // The ellipsis takes a column.
    shown = longer
  }

  "{before}…{shown}{after}"
}

expect one_row("<", "abcd", ">", 6) == "<abcd>"
expect one_row("<", "abcde", ">", 6) == "<…cde>"
expect one_row("<", "abcde", ">", each(0..4)) == "<…>"
expect one_row("", "कि", "", 16) == "<U+0915><U+093F>"
expect one_row("", "कि", "", each(9..16)) == "…<U+093F>"
