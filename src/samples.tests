// The example fonts, for tests.
import ./font { Font }
import ./font_file

pub const devanagari_file: [u8] = embed "../examples/devanagari.rules"

pub fn devanagari() -> Font { font_file.parse(devanagari_file.utf8_lossy()) }

const tamil_file: [u8] = embed "../examples/tamil.rules"

pub fn tamil() -> Font { font_file.parse(tamil_file.utf8_lossy()) }

// Returns a rules file whose rules, from s1 on line 2, each split every a in two.
pub fn doubling_file(rules: Size) -> Text {
  "letters l: a=a b=b\n" + List.filled_by(rules, i => "replace s{i + 1}: [a] -> * *\n").join("")
}

// The second feature makes the glyph that the first one's rule needs.
pub const three_features = """
  letters l: a=a
  feature one:
  replace early: [c] -> d
  feature two:
  replace bc: [b] -> c
  replace ab: [a] -> b
  feature three:
  replace last: [a|c] -> * e
  """

// Only the feature `guard` keeps the rules of `split` from running away. s10 is on line 14.
pub fn guarded_file() -> Text {
  "letters l: a=a\nfeature guard:\nremove drop: [a]\nfeature split:\n"
    + List.filled_by(13, i => "replace s{i + 1}: [a] -> * *\n").join("")
}

// The rule on line 4 adds .alt to its target, and a.alt is a class.
pub fn file_with_alt(target: Str) -> Text {
  """
    letters l: a=a b=b
    join j: l + l
    class a.alt: b
    replace alt: {target} -> *.alt
    replace next: a.alt [b] -> c
    """
}
