// Splits a headline into syllable clusters.
import ./font { Join }
import ./headline { Letter }

// The positions of a cluster's letters in the headline.
pub data Span { start: Size, end: Size } where start < end

// Returns whether `join` keeps the letter at `at` in the cluster that begins at `start`.
fn keeps(join: Join, letters: [Letter], start: Size, at: Size) -> Bool {
  for index, wanted in join.before {
    position = at - join.before.size + index
    name: Str? = if position >= start { letters[position].name } else { none }
    if not wanted.accepts(name) { return false }
  }

  join.next.accepts(letters[at].name)
}

// Says that the spans are the whole headline, in order, with no gap or overlap.
pub spec fn covers(spans: [Span], size: Int) -> Bool {
  if spans.size == 0 { return size == 0 }
  spans[0].start == 0
    and spans[spans.size - 1].end == size
    and (every i in 1..spans.size { spans[i].start == spans[i - 1].end })
    and every span in spans { span.end <= size }
}

pub fn split(joins: [Join], letters: [Letter]) -> List<Span> {
  claim covers(result, letters.size)

  var spans = List<Span>(), start: Size = 0
  for end in 1..=letters.size {
    if end < letters.size and joins.any(join => keeps(join, letters, start, end)) { continue }
    spans.push(Span { start, end })
    start = end
  }

  spans
}
