// Splits a headline into syllable clusters.
import ./font { Join }
import ./headline { Letter }

// The positions of a cluster's letters in the headline.
pub data Span { start: Size, end: Size } where start < end

// Returns whether `join` keeps the letter at `at` in the cluster that begins at `start`.
pub fn keeps(join: Join, letters: [Letter], start: Size, at: Size) -> Bool {
  for index, wanted in join.before {
    position = at - join.before.size + index
    name: Str? = if position >= start { letters[position].name } else { none }
    if not wanted.accepts(name) { return false }
  }

  join.next.accepts(letters[at].name)
}

pub fn split(joins: [Join], letters: [Letter]) -> List<Span> {
  // The clusters are the whole headline, in order, with no gap or overlap.
  claim result.is_empty() == letters.is_empty()
  claim if result.size > 0 {
    result[0].start == 0 and result[result.size - 1].end == letters.size
  }

  claim every i in 1..result.size { result[i].start == result[i - 1].end }
  claim every span in result { span.end <= letters.size }

  var spans = List<Span>(), start: Size = 0
  for end in 1..=letters.size {
    if end < letters.size and joins.any(join => keeps(join, letters, start, end)) { continue }
    spans.push(Span { start, end })
    start = end
  }

  spans
}
