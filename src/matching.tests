import ./clusters { Span }
import ./font_file
import ./headline
import ./stage { Stage }

// Returns each rule that matches the cluster `text`, and where.
fn found(lines: Str, text: Str) -> List<(Int, Int)> {
  font = font_file.parse("letters l: a=a b=b c=c\n{lines}")
  typed = Stage.typed(headline.letters_of(font, text), Span { start: 0, end: text.size })
  off = Set<Size>()
  all_matches(font.rules, typed.glyphs, Play { reached: 0, off }).0
    .map(it => (it.rule_index, it.at))
}

test "the supplied order counts, and not the place or the length of a match" {
  expect found("remove x: [c]\nremove y: [b b]\nremove z: [a b c]", "abcc") == [(0, 2), (2, 0)]
}

test "both neighbors have to fit" {
  expect found("remove x: a [b] c", "bcabaabc") == [(0, 6)]
  expect found("remove x: edge [a] !b", each("a", "ac")) == [(0, 0)]
  expect found("remove x: edge [a] !b", each("ab", "ca")).is_empty()
}

test "the edge can't be a target" { expect found("remove x: [a !b]", "a").is_empty() }

test "a move matches only if it has a glyph to pass" {
  expect found("move x: [b] -> left over !c", "bcbab") == [(0, 4)]
}
