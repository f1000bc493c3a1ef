// What the user is looking at. This module knows nothing about the screen.
import ./font { Font }
import ./headline { Letter }

pub type App { pub readonly letters: List<Letter> }

pub fn App.new(font: Font, text: Str) -> App { App { letters: headline.letters_of(font, text) } }
