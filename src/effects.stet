// Says, for claims, exactly what firing a rule does to a cluster. It's written from README.md, and
// uses none of the code that fires one.
//
// The rule's target is the glyphs in `at..end`, and `rule_index` is the rule's position in the
// font.
import ./glyph_set { GlyphSet }
import ./rule { Direction, Output, Rule }
import ./stage { Glyph, Removal, Stage, holds }

pub spec fn is_effect(before: Stage, after: Stage, rule: Rule, rule_index: Size, at: Int) -> Bool {
  end = at + rule.target_size
  if at < 0 or end > before.glyphs.size { return false }
  match rule.action {
    :replace(outputs) => identical(after.removals, before.removals)
      and is_replacement(before.glyphs, after.glyphs, at, end, outputs, rule_index)
    :move(direction, crossed) => identical(after.removals, before.removals)
      and any landing in 0..before.glyphs.size {
        lands_at(before.glyphs, at, end, direction, crossed, landing)
          and is_move(before.glyphs, after.glyphs, at, end, landing, rule_index)
      }
    :remove => identical(after.glyphs, before.glyphs[..at] + before.glyphs[end..])
      and records_removal(before.removals, after.removals, before.glyphs[at..end], rule_index)
  }
}

// The outputs take the target's place, and the glyphs on either side are untouched.
pub spec fn is_replacement(
  before: [Frozen<Glyph>],
  after: [Frozen<Glyph>],
  at: Int,
  end: Int,
  outputs: [Output],
  rule_index: Size,
) -> Bool {
  0 <= at < end <= before.size
    and after.size == at + outputs.size + before.size - end
    and identical(after[..at], before[..at])
    and identical(after[at + outputs.size..], before[end..])
    and every i, output in outputs {
      is_named(after[at + i].name, output, before[at].name)
        and stands_for(after[at + i].value, before[at..end], rule_index)
    }
}

spec fn is_named(name: Str, output: Output, first_target: Str) -> Bool {
  match output {
    :named(given) => name == given
    :suffixed(ending) => name.bytes == first_target.bytes + ending.bytes
  }
}

// The glyph has all of the target's characters and no others, and remembers the rules that shaped
// them.
pub spec fn stands_for(glyph: Glyph, target: [Frozen<Glyph>], rule_index: Size) -> Bool {
  (every character: Size { glyph.characters.has(character) == holds(target, character) })
    and every other: Size {
      glyph.shaped_by.has(other) == (other == rule_index or was_shaped_by(target, other))
    }
}

pub spec fn was_shaped_by(glyphs: [Frozen<Glyph>], rule_index: Size) -> Bool {
  any glyph in glyphs { glyph.shaped_by.has(rule_index) }
}

// A move passes every glyph of the given kind that's in its way, and stops at the first other one
// or at the cluster's edge. `landing` is where the target then begins.
pub spec fn lands_at(
  glyphs: [Frozen<Glyph>],
  at: Int,
  end: Int,
  direction: Direction,
  crossed: GlyphSet,
  landing: Int,
) -> Bool {
  landing_end = landing + end - at
  0 <= at < end <= glyphs.size and match direction {
    :left => 0 <= landing <= at
      and (every i in landing..at { crossed.accepts(glyphs[i].name) })
      and (landing == 0 or not crossed.accepts(glyphs[landing - 1].name))
    :right => end <= landing_end <= glyphs.size
      and (every i in end..landing_end { crossed.accepts(glyphs[i].name) })
      and (landing_end == glyphs.size or not crossed.accepts(glyphs[landing_end].name))
  }
}

// Each glyph of the target keeps its name and characters. The others are untouched, and in order.
pub spec fn is_move(
  before: [Frozen<Glyph>],
  after: [Frozen<Glyph>],
  at: Int,
  end: Int,
  landing: Int,
  rule_index: Size,
) -> Bool {
  landing_end = landing + end - at
  0 <= at < end <= before.size
    and 0 <= landing
    and landing_end <= after.size == before.size
    and identical(after[..landing] + after[landing_end..], before[..at] + before[end..])
    and every i in 0..end - at {
      is_marked(after[landing + i].value, before[at + i].value, rule_index)
    }
}

pub spec fn is_marked(after: Glyph, before: Glyph, rule_index: Size) -> Bool {
  after.name == before.name
    and identical(after.characters, before.characters)
    and every other: Size {
      after.shaped_by.has(other) == (other == rule_index or before.shaped_by.has(other))
    }
}

// Each glyph of the target is put down to this rule, and the earlier removals stay as they were.
pub spec fn records_removal(
  before: [Removal],
  after: [Removal],
  target: [Frozen<Glyph>],
  rule_index: Size,
) -> Bool {
  after.size == before.size + target.size
    and identical(after[..before.size], before)
    and every i, glyph in target {
      identical(after[before.size + i].glyph, glyph)
        and after[before.size + i].rule_index == rule_index
    }
}
