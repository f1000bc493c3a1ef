// Which clusters are hits for a text. search_screen.tests has the keys and the messages.
import ./font_file
import ./samples
import ./shaping

// Returns the numbers of the hits, counting from 1.
fn numbers(shaped: Shaping, text: Str) -> List<Int> { hits(shaped, text).map(it => it + 1) }

test "a name must be whole, and in the same case" {
  shaped = shaping.shape(samples.devanagari(), "शिक्\u{200c}षा नीति")
  expect numbers(shaped, "i_sign") == [1, 6] and numbers(shaped, "zwnj") == [2]
  expect numbers(shaped, each("sign", "ZWNJ", "zwnj ", " zwnj", "ka virama")) == []
}

test "typed letters and drawn glyphs are found, but not classes, rules or glyphs between steps" {
  shaped = shaping.shape(samples.devanagari(), "र्कं")
  expect shaped.clusters[0].result.names() == "ka reph_anusvara"
  expect numbers(shaped, each("reph_anusvara", "virama")) == [1]
  expect numbers(shaped, each("reph", "consonant", "reph-last")) == []
}

test "a letter that the font doesn't list is found by its default name" {
  expect numbers(shaping.shape(samples.devanagari(), "क\u{200b}क"), "uni200B") == [2]
}

test "a piece is a hit where it begins, and isn't normalized" {
  shaped = shaping.shape(samples.devanagari(), "शिक्\u{200c}षा \u{958}")
  expect numbers(shaped, "\u{200c}षा ") == [2] and numbers(shaped, "ि") == [1]
  expect numbers(shaped, each("क्ष", "क\u{93c}", "\u{958}श")) == []
}

test "pieces may overlap, and a cluster counts once however many ways it's a hit" {
  shaped = shaping.shape(font_file.parse("letters l: a=a b=b\njoin j: b + b"), "aaabbb")
  expect numbers(shaped, "aa") == [1, 2] and numbers(shaped, "b") == [4]
}
