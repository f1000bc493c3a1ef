// Splits a headline into syllable clusters.
import ./font { Join }
import ./headline { Letter }

// The positions of a cluster's letters in the headline.
pub data Span { start: Size, end: Size } where start < end

// Returns whether `join` keeps the letter at `at` in the cluster that begins at `start`.
fn keeps(join: Join, letters: [Letter], start: Size, at: Size) -> Bool {
  claim if start <= at { result == allows(join, letters, start, at) }

  for index, wanted in join.before {
    position = at - join.before.size + index
    name: Str? = if position >= start { letters[position].name } else { none }
    if not wanted.accepts(name) { return false }
  }

  join.next.accepts(letters[at].name)
}

// Says that the spans are the whole headline, in order, with no gap or overlap.
pub spec fn covers(spans: [Span], size: Int) -> Bool {
  if spans.size == 0 { return size == 0 }
  spans[0].start == 0
    and spans[spans.size - 1].end == size
    and (every i in 1..spans.size { spans[i].start == spans[i - 1].end })
    and every span in spans { span.end <= size }
}

// Says that a join keeps each of the span's letters but the first, and that none keeps the next.
pub spec fn is_cluster(span: Span, joins: [Join], letters: [Letter]) -> Bool {
  span.end <= letters.size
    and (every at in span.start + 1..span.end { is_joined(joins, letters, span.start, at) })
    and (span.end == letters.size or not is_joined(joins, letters, span.start, span.end))
}

spec fn is_joined(joins: [Join], letters: [Letter], start: Int, at: Int) -> Bool {
  any join in joins { allows(join, letters, start, at) }
}

// A join sees only its own cluster, so all that's before `start` is the edge.
spec fn allows(join: Join, letters: [Letter], start: Int, at: Int) -> Bool {
  from = at - join.before.size
  0 <= start <= at < letters.size
    and join.next.accepts(letters[at].name)
    and every i, wanted in join.before {
      if from + i < start { wanted.accepts(none) } else { wanted.accepts(letters[from + i].name) }
    }
}

pub fn split(joins: [Join], letters: [Letter]) -> List<Span> {
  claim covers(result, letters.size)
  claim every span in result { is_cluster(span, joins, letters) }

  var spans = List<Span>(), start: Size = 0
  for end in 1..=letters.size {
    if end < letters.size and joins.any(join => keeps(join, letters, start, end)) { continue }
    spans.push(Span { start, end })
    start = end
  }

  spans
}
