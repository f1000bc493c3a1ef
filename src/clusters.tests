import ./font { Font }
import ./font_file
import ./headline
import ./samples

fn syllables(font: Font, text: Str) -> Text {
  letters = headline.letters_of(font, text)
  split(font.joins, letters)
    .map(span => letters[span.start..span.end].map(it => it.name).join(" "))
    .join(" | ")
}

test "consonants stay together across a virama, with the signs that follow them" {
  expect syllables(samples.devanagari(), "दिल्ली में")
    == "da i_sign | la virama la ii_sign | space | ma e_sign anusvara"
}

test "a joiner keeps the next consonant, and a non-joiner doesn't" {
  expect syllables(samples.devanagari(), "क्\u{200d}ष") == "ka virama zwj ssa"
  expect syllables(samples.devanagari(), "क्\u{200c}ष") == "ka virama zwnj | ssa"
}

test "a character that no join mentions is a cluster by itself" {
  expect syllables(samples.devanagari(), "क\u{200b}ि") == "ka | uni200B | i_sign"
  expect syllables(samples.devanagari(), "") == ""
}

test "a join sees only its own cluster" {
  across = font_file.parse("letters l: a=a b=b c=c\njoin x: a b + c")
  expect syllables(across, "abc") == "a | b | c"
  pairs = font_file.parse("letters l: a=a\njoin x: edge a + a")
  expect syllables(pairs, "aaaaa") == "a a | a a | a"
}
