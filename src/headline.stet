// A headline as a list of named characters.
import ./font { Font }

// `is_known` is false if the rules file doesn't list the character.
pub data Letter { char: Char, name: Text, is_known: Bool }

pub fn code_point(char: Char) -> Text { "U+{hex_digits(char)}" }

// Writes all but printable ASCII as code points, as in "ka<U+200C>", so that any terminal shows it.
pub fn spelled_out(text: Str) -> Text {
  var spelled = ""
  for char in text.chars {
    if char is ' '..='~' { spelled.push_char(char) } else { spelled.add("<{code_point(char)}>") }
  }

  spelled
}

fn hex_digits(char: Char) -> Text { Int(char).hex(4).upper_ascii() }

// The name that font tools give to a character that has no name of its own.
fn default_name(char: Char) -> Text {
  if Int(char) <= 0xffff { "uni{hex_digits(char)}" } else { "u{hex_digits(char)}" }
}

// Returns the character whose default name this is.
pub fn default_owner(name: Str) -> Char? {
  code = try name.trim_prefix("u").trim_prefix("ni").parse_digits(16)
  char = try Char.of(try u32.of(code))
  if default_name(char) == name { char } else { none }
}

// Says whether a character that the font doesn't list has this name. A listed one has lost its
// default name.
pub fn is_unlisted(font: Font, name: Str) -> Bool {
  default_owner(name) is some(char) and not font.letter_names.has(char)
}

// Returns a default name of each length that ends so, where there's one.
pub fn default_names_ending(ending: Str) -> List<Text> {
  ["uni0000", "u10000", "u100000"]
    .filter(it => it.size >= ending.size)
    .map(it => "{it[..it.size - ending.size]}{ending}")
    .filter(it => default_owner(it) is not none)
}

pub fn letters_of(font: Font, headline: Str) -> List<Letter> {
  headline.char_list().map(char => match font.letter_names.get(char) {
    some(name) => Letter { char, name, is_known: true }
    none => Letter { char, name: default_name(char), is_known: false }
  })
}

expect code_point('\u{94d}') == "U+094D"

test "a character that the font doesn't list is named after its code point" {
  letters = letters_of(Font { letter_names: Map.of_pairs([('क', "ka")]) }, "क\u{200c}\u{1f600}")
  expect letters.map(it => it.name) == ["ka", "uni200C", "u1F600"]
  expect letters.map(it => it.is_known) == [true, false, false]
}
