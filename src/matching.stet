// Finds where rules match in a cluster. A rule is known by `index`, its position in the font.
import ./rule { Rule, Slot }
import ./stage { Glyph }

// Why a place in a pattern isn't satisfied.
pub type Fault =
  | wrong_glyph
  | cluster_ends    // it needs a glyph, but is beyond the cluster's edge
  | already_shaped  // the rule has changed this glyph before, and may not again

pub data Match { rule: Size, at: Size }

pub spec fn fits(slot: Slot, index: Size, glyphs: [Frozen<Glyph>], at: Int) -> Bool {
  position = at + slot.offset
  if 0 <= position < glyphs.size {
    slot.wanted.accepts(glyphs[position].name)
      and not (slot.role is :target and glyphs[position].shaped_by.has(index))
  } else {
    slot.role is :neighbor and slot.wanted.accepts(none)
  }
}

pub spec fn matches_at(rule: Rule, index: Size, glyphs: [Frozen<Glyph>], at: Int) -> Bool {
  0 <= at <= glyphs.size - rule.target_size
    and every slot in rule.slots { fits(slot, index, glyphs, at) }
}

pub spec fn matches(rule: Rule, index: Size, glyphs: [Frozen<Glyph>]) -> Bool {
  any at in 0..glyphs.size { matches_at(rule, index, glyphs, at) }
}

pub spec fn first_matches_at(rule: Rule, index: Size, glyphs: [Frozen<Glyph>], at: Int) -> Bool {
  matches_at(rule, index, glyphs, at)
    and every earlier in 0..at { not matches_at(rule, index, glyphs, earlier) }
}

// Says that `reason` is really why the slot doesn't fit.
pub spec fn is_fault(
  reason: Fault,
  slot: Slot,
  index: Size,
  glyphs: [Frozen<Glyph>],
  at: Int,
) -> Bool {
  position = at + slot.offset
  is_inside = 0 <= position < glyphs.size
  not fits(slot, index, glyphs, at) and match reason {
    :cluster_ends => not is_inside
    :wrong_glyph => is_inside and not slot.wanted.accepts(glyphs[position].name)
    :already_shaped => is_inside
      and slot.wanted.accepts(glyphs[position].name)
      and glyphs[position].shaped_by.has(index)
  }
}

// Returns what's wrong with one place in a pattern, if the rule's target begins at `at`.
pub fn fault(slot: Slot, index: Size, glyphs: [Frozen<Glyph>], at: Int) -> Fault? {
  claim (result is none) == fits(slot, index, glyphs, at)
  claim if result is some(reason) { is_fault(reason, slot, index, glyphs, at) }

  glyph = glyphs.get(at + slot.offset) else {
    return if slot.role is :neighbor and slot.wanted.accepts(none) { none } else { :cluster_ends }
  }

  if not slot.wanted.accepts(glyph.name) { return :wrong_glyph }
  if slot.role is :target and glyph.shaped_by.has(index) { return :already_shaped }
  none
}

// Returns the leftmost place where the rule matches.
pub fn first_place(rule: Rule, index: Size, glyphs: [Frozen<Glyph>]) -> Size? {
  claim (result is not none) == matches(rule, index, glyphs)
  claim if result is some(at) { first_matches_at(rule, index, glyphs, at) }

  for at in 0..glyphs.size - rule.target_size + 1 {
    if rule.slots.all(slot => fault(slot, index, glyphs, at) is none) { return at }
  }

  none
}

// Says that `found` lists just the rules that match, in the supplied order, each at its leftmost
// match.
pub spec fn lists_matches(found: [Match], rules: [Rule], glyphs: [Frozen<Glyph>]) -> Bool {
  (every one in found {
    one.rule < rules.size and first_matches_at(rules[one.rule], one.rule, glyphs, one.at)
  })
    and (every index in 0..rules.size {
      if matches(rules[index], index, glyphs) {
        any one in found { one.rule == index }
      }
    })
    and every i in 1..found.size { found[i - 1].rule < found[i].rule }
}

pub fn all_matches(rules: [Rule], glyphs: [Frozen<Glyph>]) -> List<Match> {
  claim lists_matches(result, rules, glyphs)

  // No rule is passed over for a later one.
  claim every index in 0..rules.size {
    if matches(rules[index], index, glyphs) { result.size > 0 and result[0].rule <= index }
  }

  var found = List<Match>()
  for index, rule in rules {
    if first_place(rule, index, glyphs) is some(at) { found.push(Match { rule: index, at }) }
  }

  found
}
