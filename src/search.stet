// Finds clusters by a name, or by a piece of the headline.
import ./headline { Letter }
import ./shaping { Cluster, Shaping }

// Returns the positions of the clusters that are hits for the text, in order.
pub fn hits(shaped: Shaping, text: Str) -> List<Size> {
  typed = shaped.letters.map(it => it.char)
  piece = text.char_list()
  var found = List<Size>()
  for index, cluster in shaped.clusters {
    if has_name(cluster, shaped.letters, text) or begins_in(cluster, typed, piece) {
      found.push(index)
    }
  }

  found
}

// A glyph that's there only between steps doesn't count.
fn has_name(cluster: Cluster, letters: [Letter], name: Str) -> Bool {
  span = cluster.result.span
  letters[span.start..span.end].any(it => it.name == name)
    or cluster.result.glyphs.any(it => it.name == name)
}

// The piece may run on into later clusters.
fn begins_in(cluster: Cluster, typed: [Char], piece: [Char]) -> Bool {
  for at in cluster.result.span.start..cluster.result.span.end {
    if typed[at..].starts_with(piece) { return true }
  }

  false
}
