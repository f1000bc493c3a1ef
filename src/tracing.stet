// Follows one character of the headline through its cluster's steps.
import ./effects { is_effect, is_move }
import ./history { Cluster, Step }
import ./rule { Rule }
import ./stage { Glyph, Stage, holds, was_removed }

// A character that was split can be in several glyphs, and have lost some of its parts.
pub data Fate { glyphs: List<Text>, removed_by: List<Size> }

pub fn fate(stage: Stage, character: Size) -> Fate {
  claim result.glyphs.is_empty() != holds(stage.glyphs, character)
  claim result.removed_by.is_empty() != was_removed(stage.removals, character)

  // It names just the glyphs that hold the character, and just the rules that removed one.
  claim every name: Text {
    result.glyphs.has(name)
      == any glyph in stage.glyphs { glyph.name == name and glyph.characters.has(character) }
  }

  claim every rule_index: Size {
    result.removed_by.has(rule_index) == any removal in stage.removals {
      removal.rule_index == rule_index and removal.glyph.characters.has(character)
    }
  }

  // There's an answer for each of the cluster's characters, and for no other.
  claim (stage.span.start <= character < stage.span.end)
    == (result.glyphs.size + result.removed_by.size > 0)

  Fate {
    glyphs: stage.glyphs.filter(it => it.characters.has(character)).map(it => it.name),
    removed_by: stage.removals
      .filter(it => it.glyph.characters.has(character))
      .map(it => it.rule_index),
  }
}

// Returns the positions of the steps whose targets held the character.
pub fn steps_changing(cluster: Cluster, rules: [Rule], character: Size) -> List<Size> {
  claim every at in result { at < cluster.steps.size }
  claim every i in 1..result.size { result[i - 1] < result[i] }
  claim every at, step in cluster.steps { result.has(at) == targets(step, rules, character) }

  var found = List<Size>()
  for at, step in cluster.steps {
    if step.target(rules).any(it => it.characters.has(character)) { found.push(at) }
  }

  found
}

spec fn targets(step: Step, rules: [Rule], character: Size) -> Bool {
  first = step.in_play[0]
  holds(step.before.glyphs[first.at..first.at + rules[first.rule_index].target_size], character)
}

// A trace has no gaps: a step that it leaves out does nothing to the glyphs that hold the
// character, gives it to no other glyph, and doesn't remove it.
pub proof fn other_steps_leave_it_alone(
  before: Stage,
  after: Stage,
  rule: Rule,
  rule_index: Size,
  at: Size,
  character: Size,
) {
  require is_effect(before, after, rule, rule_index, at)
  require not holds(before.glyphs[at..at + rule.target_size], character)

  claim identical(holders(after.glyphs, character), holders(before.glyphs, character))
  claim identical(
    after.removals.filter(it => it.glyph.characters.has(character)),
    before.removals.filter(it => it.glyph.characters.has(character)),
  )

  // With the target cut out of both, the glyphs before and after the step are the same.
  cut_out(before.glyphs, at, at + rule.target_size, character)
  match rule.action {
    :replace(outputs) => cut_out(after.glyphs, at, at + outputs.size, character)
    :move(_, _) => prove every landing in 0..before.glyphs.size {
      if is_move(before.glyphs, after.glyphs, at, at + rule.target_size, landing, rule_index) {
        identical(holders(after.glyphs, character), holders(before.glyphs, character))
      }
    } by {
      cut_out(after.glyphs, landing, landing + rule.target_size, character)
    }
    :remove => {}
  }
}

pub spec fn holders(glyphs: [Frozen<Glyph>], character: Size) -> [Frozen<Glyph>] {
  glyphs.filter(it => it.characters.has(character))
}

proof fn cut_out(glyphs: [Frozen<Glyph>], at: Int, end: Int, character: Size) {
  require 0 <= at <= end <= glyphs.size, not holds(glyphs[at..end], character)
  claim identical(holders(glyphs, character), holders(glyphs[..at] + glyphs[end..], character))
}
