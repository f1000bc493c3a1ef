// What the user is looking at. This module knows nothing about the screen.
import ./clusters { Span }
import ./font { Font }
import ./headline { Letter }

pub type App { pub readonly letters: List<Letter>, pub readonly spans: List<Span> }

pub fn App.new(font: Font, text: Str) -> App {
  letters = headline.letters_of(font, text)
  App { letters, spans: clusters.split(font.joins, letters) }
}
