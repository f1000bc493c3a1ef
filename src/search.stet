// Finds clusters by a name, or by a piece of the headline.
import ./headline { Letter }
import ./history { Cluster }
import ./shaping { Shaping }

// Returns the positions of the clusters that are hits for the text, in order.
pub fn hits(shaped: Shaping, text: Str) -> List<Size> {
  claim every index in result { index < shaped.clusters.size }
  claim every i, index in result {
    every earlier in 0..i { result[earlier] < index }
  }

  claim every index, cluster in shaped.clusters {
    result.has(index) == is_hit(cluster, shaped.letters, text)
  }

  typed = shaped.letters.map(it => it.char)
  piece = text.char_list()
  var found = List<Size>()
  for index, cluster in shaped.clusters {
    if has_name(cluster, shaped.letters, text) or begins_in(cluster, typed, piece) {
      found.push(index)
    }
  }

  found
}

pub spec fn is_hit(cluster: Cluster, letters: [Letter], text: Str) -> Bool {
  is_named(cluster, letters, text)
    or occurs_from(cluster, letters.map(it => it.char), text.char_list())
}

// Says that one of the cluster's letters has the name, or one of the glyphs that it's drawn as.
spec fn is_named(cluster: Cluster, letters: [Letter], name: Str) -> Bool {
  span = cluster.result.span
  (any at, letter in letters { span.start <= at < span.end and letter.name == name })
    or any glyph in cluster.result.glyphs { glyph.name == name }
}

// Says that the piece occurs in the headline, beginning at one of the cluster's characters.
spec fn occurs_from(cluster: Cluster, typed: [Char], piece: [Char]) -> Bool {
  any at in cluster.result.span.start..cluster.result.span.end {
    at + piece.size <= typed.size and typed[at..at + piece.size] == piece
  }
}

// A glyph that's there only between steps doesn't count.
fn has_name(cluster: Cluster, letters: [Letter], name: Str) -> Bool {
  claim result == is_named(cluster, letters, name)

  span = cluster.result.span
  letters[span.start..span.end].any(it => it.name == name)
    or cluster.result.glyphs.any(it => it.name == name)
}

// The piece may run on into later clusters.
fn begins_in(cluster: Cluster, typed: [Char], piece: [Char]) -> Bool {
  claim result == occurs_from(cluster, typed, piece)

  for at in cluster.result.span.start..cluster.result.span.end {
    if typed[at..].starts_with(piece) { return true }
  }

  false
}
