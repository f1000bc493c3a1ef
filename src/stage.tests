import ./font_file
import ./headline

// Fires `line` at `at` in the cluster `text`, which follows one other character.
fn fired(line: Str, text: Str, at: Size) -> Stage {
  font = font_file.parse("letters l: a=a b=b c=c d=d\n{line}")
  letters = headline.letters_of(font, "a{text}")
  Stage.typed(letters, Span { start: 1, end: letters.size }).after(font.rules[0], 7, at)
}

fn Stage.traces(self) -> Text {
  @glyphs.map(it => "{it.name}={it.characters.keys().sorted().map(n => "{n}").join("+")}").join(" ")
}

test "a joined glyph stands for all of its target" {
  expect fired("replace x: [b c] -> b_c", "abcd", 1).traces() == "a=1 b_c=2+3 d=4"
}

test "each part of a split glyph stands for it" {
  expect fired("replace x: [b] -> c *.alt *", "ab", 1).traces() == "a=1 c=2 b.alt=2 b=2"
}

test "a removed glyph is kept with the rule that removed it" {
  stage = fired("remove x: [b c]", "abc", 1)
  expect stage.traces() == "a=1"
  expect stage.removals.map(it => "{it.glyph.name} {it.rule_index}") == ["b 7", "c 7"]
}

test "a move stops at the first glyph that it may not pass" {
  expect fired("move x: [d] -> left over a|b", "acabd", 4).traces() == "a=1 c=2 d=5 a=3 b=4"
  expect fired("move x: [c d] -> right over a", "cdaaba", 0).traces() == "a=3 a=4 c=1 d=2 b=5 a=6"
}

test "a move stops at the cluster's edge, even if it may pass anything" {
  expect fired("move x: [d] -> left over *|edge", "abd", 2).traces() == "d=3 a=1 b=2"
  expect fired("move x: [d] -> right over *|edge", "dab", 0).traces() == "a=2 b=3 d=1"
}

test "only the target counts as shaped by the rule" {
  stage = fired(each("move x: [b] -> left over a", "replace x: [b] -> b"), "abc", 1)
  expect stage.glyphs.filter(it => it.shaped_by.has(7)).map(it => it.name) == ["b"]
}
