// The styles and wording that the panels share.
import extra/tui { Run, Style }
import ./stage { Glyph }

pub const plain = Style {}
pub const muted = Style { dim: true }
pub const selected = Style { reverse: true }
pub const good = Style { color: :green, bold: true }
pub const caution = Style { color: :yellow }
pub const bad = Style { color: :red, bold: true }

pub fn run(text: Str, style: Style = plain) -> Run { Run { text, style } }

pub fn numbered_name(glyph: Glyph) -> Text { "{glyph.name}({character_numbers(glyph)})" }

// Returns the numbers of a glyph's characters, counting from 1, as in "2-4,7".
pub fn character_numbers(glyph: Glyph) -> Text {
  var text = ""
  for at in glyph.characters.keys().sorted() {
    continues_range = at > 0 and glyph.characters.has(at - 1)
    if not continues_range {
      text.add(if text.is_empty() { "{at + 1}" } else { ",{at + 1}" })
    } else if not glyph.characters.has(at + 1) {
      text.add("-{at + 1}")
    }
  }

  text
}

expect character_numbers(Glyph { name: "x", characters: Set.of([6, 1, 3, 2, 8, 9]) })
  == "2-4,7,9-10"
