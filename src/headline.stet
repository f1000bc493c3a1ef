// A headline as a list of named characters.

pub data Letter { char: Char, name: Text }

pub fn code_point(char: Char) -> Text { "U+{hex_digits(char)}" }

fn hex_digits(char: Char) -> Text { Int(char).hex(4).upper_ascii() }

// The name that font tools give to a character that has no name of its own.
fn default_name(char: Char) -> Text {
  if Int(char) <= 0xffff { "uni{hex_digits(char)}" } else { "u{hex_digits(char)}" }
}

pub fn letters_of(headline: Str) -> List<Letter> {
  headline.char_list().map(char => Letter { char, name: default_name(char) })
}

expect code_point('\u{94d}') == "U+094D"
expect letters_of("A\u{200c}\u{1f600}").map(it => it.name) == ["uni0041", "uni200C", "u1F600"]
