// The prompt, a message, or else the main keys. This puts every message into words.
import extra/term_ui as ui
import ./app { App }
import ./headline { spelled_out }
import ./look
import ./message { Changes, Message }

const key_line = "←→ step  n/p cluster  ↑↓ select  Tab rules/characters  ? help  q quit"

pub fn show(app: App, columns: Size) {
  if app.prompt is some(text) { return ui.label(one_row("Find: ", text, "", columns)) }
  message = app.message else return ui.label(key_line, style: look.muted)
  text = wording(app, message, columns)
  match message {
    :found(_, _) => ui.label(text, style: look.good)
    :not_found => ui.label(text, style: look.caution)
    else => ui.text(text, style: look.caution)
  }
}

// A search's text may be of any length, so its messages are cut to one row. The others may wrap.
pub fn wording(app: App, message: Message, columns: Size) -> Text {
  match message {
    :unknown_name(line, name, others) => {
      more = if others > 0 { " The file has {others} more like it." } else { "" }
      "Line {line} uses {name}, which isn't a class, a letter or a rule's result.{more}"
    }
    :reloaded => "Reloaded the rules."
    :reload_failed(error) => "Kept the old rules. {spelled_out(error.message)}"
    :reload_refused(runaway) => "Kept the old rules. {runaway.text()}"
    :no_features => "The rules file has no features."
    :switched(feature, changes) => {
      state = if app.shaped.off.has(feature) { "off" } else { "on" }
      "{changes_text(changes)} {app.shaped.font.features[feature].name} is {state}."
    }
    :switch_refused(runaway) => "Refused the switch. {runaway.text()}"
    :found(number, total) => one_row("Found ", app.last_search, ": {number} of {total}", columns)
    :not_found => one_row("Not found: ", app.last_search, "", columns)
  }
}

fn changes_text(changes: Changes?) -> Text {
  some(Changes { count, first }) = changes else return "0 clusters changed."
  if count == 1 { return "1 cluster changed, cluster {first + 1}." }
  "{count} clusters changed, the first being cluster {first + 1}."
}

// Spells out the text between `before` and `after`. If it doesn't fit, it loses its start.
fn one_row(before: Str, text: Str, after: Str, columns: Size) -> Text {
  room = columns - before.size - after.size

  // Spelling out never shortens a text, so the start of a long one needn't be looked at.
  ending = text.last_bytes(room)
  whole = spelled_out(ending)
  if ending.size == text.size and whole.size <= room { return "{before}{whole}{after}" }

  var shown = ""
  for char in reverse ending.char_list() {
    longer = spelled_out("{char}") + shown
    if longer.size >= room { break }  // The ellipsis takes a column.
    shown = longer
  }

  "{before}…{shown}{after}"
}

expect one_row("<", "abcd", ">", 6) == "<abcd>"
expect one_row("<", "abcde", ">", 6) == "<…cde>"
expect one_row("<", "abcde", ">", each(0..4)) == "<…>"
expect one_row("", "कि", "", 16) == "<U+0915><U+093F>"
expect one_row("", "कि", "", each(9..16)) == "…<U+093F>"
