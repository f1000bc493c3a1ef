// Follows one character of the headline through its cluster's steps.
import ./rule { Rule }
import ./shaping { Cluster }
import ./stage { Stage, holds, was_removed }

// A character that was split can be in several glyphs, and have lost some of its parts.
pub data Fate { glyphs: List<Text>, removed_by: List<Size> }

pub fn fate(stage: Stage, character: Size) -> Fate {
  claim result.glyphs.is_empty() != holds(stage.glyphs, character)
  claim result.removed_by.is_empty() != was_removed(stage.removals, character)

  // There's an answer for each of the cluster's characters, and for no other.
  claim (stage.span.start <= character < stage.span.end)
    == (result.glyphs.size + result.removed_by.size > 0)

  Fate {
    glyphs: stage.glyphs.filter(it => it.characters.has(character)).map(it => it.name),
    removed_by: stage.removals.filter(it => it.glyph.characters.has(character)).map(it => it.rule),
  }
}

// Returns the positions of the steps whose targets held the character.
pub fn steps_changing(cluster: Cluster, rules: [Rule], character: Size) -> List<Size> {
  var found = List<Size>()
  for at, step in cluster.steps {
    if step.target(rules).any(it => it.characters.has(character)) { found.push(at) }
  }

  found
}
