// Finds where rules match in a cluster. `rule_index` is a rule's position in the font.
import ./play { Play, is_in_play }
import ./rule { Rule, Slot }
import ./stage { Glyph }

// Why a place in a pattern isn't satisfied.
pub type Fault =
  | wrong_glyph
  | cluster_ends    // it needs a glyph, but is beyond the cluster's edge
  | already_shaped  // the rule has changed this glyph before, and may not again

pub data Match { rule_index: Size, at: Size }

pub spec fn fits(slot: Slot, rule_index: Size, glyphs: [Frozen<Glyph>], at: Int) -> Bool {
  position = at + slot.offset
  if 0 <= position < glyphs.size {
    slot.wanted.accepts(glyphs[position].name)
      and not (slot.role is :target and glyphs[position].shaped_by.has(rule_index))
  } else {
    slot.role is :neighbor and slot.wanted.accepts(none)
  }
}

pub spec fn matches_at(rule: Rule, rule_index: Size, glyphs: [Frozen<Glyph>], at: Int) -> Bool {
  0 <= at <= glyphs.size - rule.target_size
    and every slot in rule.slots { fits(slot, rule_index, glyphs, at) }
}

pub spec fn matches(rule: Rule, rule_index: Size, glyphs: [Frozen<Glyph>]) -> Bool {
  any at in 0..glyphs.size { matches_at(rule, rule_index, glyphs, at) }
}

pub spec fn first_matches_at(
  rule: Rule,
  rule_index: Size,
  glyphs: [Frozen<Glyph>],
  at: Int,
) -> Bool {
  matches_at(rule, rule_index, glyphs, at)
    and every earlier in 0..at { not matches_at(rule, rule_index, glyphs, earlier) }
}

// Says that `reason` is really why the slot doesn't fit.
pub spec fn is_fault(
  reason: Fault,
  slot: Slot,
  rule_index: Size,
  glyphs: [Frozen<Glyph>],
  at: Int,
) -> Bool {
  position = at + slot.offset
  is_inside = 0 <= position < glyphs.size
  not fits(slot, rule_index, glyphs, at) and match reason {
    :cluster_ends => not is_inside
    :wrong_glyph => is_inside and not slot.wanted.accepts(glyphs[position].name)
    :already_shaped => is_inside
      and slot.wanted.accepts(glyphs[position].name)
      and glyphs[position].shaped_by.has(rule_index)
  }
}

// Returns what's wrong with one place in a pattern, if the rule's target begins at `at`.
pub fn fault(slot: Slot, rule_index: Size, glyphs: [Frozen<Glyph>], at: Int) -> Fault? {
  claim (result is none) == fits(slot, rule_index, glyphs, at)
  claim if result is some(reason) { is_fault(reason, slot, rule_index, glyphs, at) }

  glyph = glyphs.get(at + slot.offset) else {
    return if slot.role is :neighbor and slot.wanted.accepts(none) { none } else { :cluster_ends }
  }

  if not slot.wanted.accepts(glyph.name) { return :wrong_glyph }
  if slot.role is :target and glyph.shaped_by.has(rule_index) { return :already_shaped }
  none
}

// Returns the leftmost place where the rule matches.
pub fn first_place(rule: Rule, rule_index: Size, glyphs: [Frozen<Glyph>]) -> Size? {
  claim (result is not none) == matches(rule, rule_index, glyphs)
  claim if result is some(at) { first_matches_at(rule, rule_index, glyphs, at) }

  for at in 0..glyphs.size - rule.target_size + 1 {
    if rule.slots.all(slot => fault(slot, rule_index, glyphs, at) is none) { return at }
  }

  none
}

// Says that `found` lists just the rules in play that match, and `idle` just the others that do.
// Both are in the supplied order, with each rule at its leftmost match.
pub spec fn lists_matches(
  found: [Match],
  idle: [Match],
  rules: [Rule],
  glyphs: [Frozen<Glyph>],
  play: Play,
) -> Bool {
  lists_group(found, true, rules, glyphs, play) and lists_group(idle, false, rules, glyphs, play)
}

spec fn lists_group(
  group: [Match],
  in_play: Bool,
  rules: [Rule],
  glyphs: [Frozen<Glyph>],
  play: Play,
) -> Bool {
  (every one in group {
    one.rule_index < rules.size
      and is_in_play(rules[one.rule_index], play) == in_play
      and first_matches_at(rules[one.rule_index], one.rule_index, glyphs, one.at)
  })
    and (every rule_index in 0..rules.size {
      if is_in_play(rules[rule_index], play) == in_play
          and matches(rules[rule_index], rule_index, glyphs) {
        any one in group { one.rule_index == rule_index }
      }
    })
    and every i in 1..group.size { group[i - 1].rule_index < group[i].rule_index }
}

// Returns the matches of the rules in play, and those of the others.
pub fn all_matches(
  rules: [Rule],
  glyphs: [Frozen<Glyph>],
  play: Play,
) -> (List<Match>, List<Match>) {
  claim lists_matches(result.0, result.1, rules, glyphs, play)

  // No rule in play is passed over for a later one.
  claim every rule_index in 0..rules.size {
    if is_in_play(rules[rule_index], play) and matches(rules[rule_index], rule_index, glyphs) {
      result.0.size > 0 and result.0[0].rule_index <= rule_index
    }
  }

  var found = List<Match>(), idle = List<Match>()
  for rule_index, rule in rules {
    at = first_place(rule, rule_index, glyphs) else continue
    one = Match { rule_index, at }
    if play.has(rule) { found.push(one) } else { idle.push(one) }
  }

  (found, idle)
}
