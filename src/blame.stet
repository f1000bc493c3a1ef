// Says, for claims, what may be blamed when a rule doesn't match. It's written from NOTES.md, and
// uses none of the code that finds the blame.
//
// The rule's target would begin at `at`, and `rule_index` is the rule's position in the font.
import ./diagnosis { NearMiss }
import ./matching { fits, is_fault, matches, matches_at }
import ./rule { Rule, Slot }
import ./stage { Glyph }

// Says that the slot is in the brackets, and that the glyph it asks for is there.
pub spec fn is_present(slot: Slot, glyphs: [Frozen<Glyph>], at: Int) -> Bool {
  position = at + slot.offset
  slot.role is :target
    and 0 <= position < glyphs.size
    and slot.wanted.accepts(glyphs[position].name)
}

pub spec fn has_target_at(rule: Rule, glyphs: [Frozen<Glyph>], at: Int) -> Bool {
  any slot in rule.slots { is_present(slot, glyphs, at) }
}

// Says that some glyph of the cluster is one that the brackets ask for.
pub spec fn has_target(rule: Rule, glyphs: [Frozen<Glyph>]) -> Bool {
  any slot in rule.slots {
    slot.role is :target and any glyph in glyphs { slot.wanted.accepts(glyph.name) }
  }
}

// Some of the target is there, and the blamed slot fails for the reason that's given. No other that
// fails is nearer to the first glyph of the target that's there.
pub spec fn really_blocks(
  miss: NearMiss,
  rule: Rule,
  rule_index: Size,
  glyphs: [Frozen<Glyph>],
) -> Bool {
  rule.slots.has(miss.blocker)
    and is_fault(miss.fault, miss.blocker, rule_index, glyphs, miss.at)
    and any first in rule.slots {
      is_present(first, glyphs, miss.at) and every slot in rule.slots {
        (not is_present(slot, glyphs, miss.at) or first.offset <= slot.offset)
          and (fits(slot, rule_index, glyphs, miss.at)
            or gap(miss.blocker, first) <= gap(slot, first))
      }
    }
}

spec fn gap(a: Slot, b: Slot) -> Int { max(a.offset - b.offset, b.offset - a.offset) }

// Says that every blame is just, that no place is left out, and that the nearest comes first.
pub spec fn explains(
  misses: [NearMiss],
  rule: Rule,
  rule_index: Size,
  glyphs: [Frozen<Glyph>],
) -> Bool {
  (every miss in misses { really_blocks(miss, rule, rule_index, glyphs) })
    and lists_places(misses, rule, rule_index, glyphs, glyphs.size)
    and every i in 1..misses.size {
      is_nearer(misses[0].at, misses[i].at, rule, rule_index, glyphs)
    }
}

// Says that `misses` has each place before `end` where some of the target is, but no match.
pub spec fn lists_places(
  misses: [NearMiss],
  rule: Rule,
  rule_index: Size,
  glyphs: [Frozen<Glyph>],
  end: Int,
) -> Bool {
  every at in 1 - rule.target_size..end {
    if has_target_at(rule, glyphs, at) and not matches_at(rule, rule_index, glyphs, at) {
      any miss in misses { miss.at == at }
    }
  }
}

// The nearer place has fewer faults in its brackets, or else fewer in all, or else is further left.
pub spec fn is_nearer(
  a: Int,
  b: Int,
  rule: Rule,
  rule_index: Size,
  glyphs: [Frozen<Glyph>],
) -> Bool {
  (target_faults(rule, rule_index, glyphs, a), faults(rule, rule_index, glyphs, a), a)
    < (target_faults(rule, rule_index, glyphs, b), faults(rule, rule_index, glyphs, b), b)
}

pub spec fn faults(rule: Rule, rule_index: Size, glyphs: [Frozen<Glyph>], at: Int) -> Int {
  failing_places(rule.slots, rule_index, glyphs, at)
}

// A place that fails is counted once, however many slots it has.
pub spec fn failing_places(
  slots: [Slot],
  rule_index: Size,
  glyphs: [Frozen<Glyph>],
  at: Int,
) -> Int {
  last = slots.last() else return 0
  earlier = slots[..slots.size - 1]
  is_counted = any slot in earlier {
    slot.offset == last.offset and not fits(slot, rule_index, glyphs, at)
  }

  is_new = not fits(last, rule_index, glyphs, at) and not is_counted
  failing_places(earlier, rule_index, glyphs, at) + if is_new { 1 } else { 0 }
}

pub spec fn target_faults(rule: Rule, rule_index: Size, glyphs: [Frozen<Glyph>], at: Int) -> Int {
  rule.slots.count(slot => slot.role is :target and not fits(slot, rule_index, glyphs, at))
}

// Says that somewhere the brackets fit, and so does all else but one neighbor, which may be the
// edge. This doesn't rely on how faults are counted.
pub spec fn has_one_wrong_neighbor(rule: Rule, rule_index: Size, glyphs: [Frozen<Glyph>]) -> Bool {
  any at in 0..glyphs.size {
    any wrong in rule.slots {
      wrong.role is not :target
        and fails_only_at(rule.slots, wrong.offset, rule_index, glyphs, at)
        and not fits(wrong, rule_index, glyphs, at)
    }
  }
}

spec fn fails_only_at(
  slots: [Slot],
  offset: Int,
  rule_index: Size,
  glyphs: [Frozen<Glyph>],
  at: Int,
) -> Bool {
  every slot in slots { slot.offset == offset or fits(slot, rule_index, glyphs, at) }
}

// Nobody is sent after an innocent glyph: while what's blamed stays where it is, no change to the
// rest of the cluster makes the rule match there.
pub proof fn blocker_is_enough(
  miss: NearMiss,
  rule: Rule,
  rule_index: Size,
  glyphs: [Frozen<Glyph>],
  changed: [Frozen<Glyph>],
) {
  require really_blocks(miss, rule, rule_index, glyphs)
  require identical(
    changed.get(miss.at + miss.blocker.offset),
    glyphs.get(miss.at + miss.blocker.offset),
  )

  claim not matches_at(rule, rule_index, changed, miss.at)
}

pub proof fn target_has_a_place(rule: Rule, rule_index: Size, glyphs: [Frozen<Glyph>]) {
  claim has_target(rule, glyphs)
    == any at in 1 - rule.target_size..glyphs.size { has_target_at(rule, glyphs, at) }
  claim if matches(rule, rule_index, glyphs) { has_target(rule, glyphs) }

  prove every slot in rule.slots {
    every position, glyph in glyphs {
      if slot.role is :target and slot.wanted.accepts(glyph.name) {
        is_present(slot, glyphs, position - slot.offset)
          and has_target_at(rule, glyphs, position - slot.offset)
      }
    }
  }
}

// If just one neighbor is wrong somewhere, the nearest place has just one fault.
pub proof fn one_neighbor_is_one_fault(
  misses: [NearMiss],
  rule: Rule,
  rule_index: Size,
  glyphs: [Frozen<Glyph>],
) {
  require explains(misses, rule, rule_index, glyphs), misses.size > 0
  claim if has_one_wrong_neighbor(rule, rule_index, glyphs) {
    faults(rule, rule_index, glyphs, misses[0].at) == 1
  }

  prove every at in 0..glyphs.size {
    every wrong in rule.slots {
      if fails_only_at(rule.slots, wrong.offset, rule_index, glyphs, at) {
        faults(rule, rule_index, glyphs, at) <= 1
      }
    }
  } by {
    counts_one_place(rule.slots, wrong.offset, rule_index, glyphs, at)
  }

  counts_one_place(rule.slots, 0, rule_index, glyphs, misses[0].at)
}

proof fn counts_one_place(
  slots: [Slot],
  offset: Int,
  rule_index: Size,
  glyphs: [Frozen<Glyph>],
  at: Int,
) {
  claim failing_places(slots, rule_index, glyphs, at) >= 0
  claim (failing_places(slots, rule_index, glyphs, at) == 0)
    == every slot in slots { fits(slot, rule_index, glyphs, at) }
  claim if fails_only_at(slots, offset, rule_index, glyphs, at) {
    failing_places(slots, rule_index, glyphs, at) <= 1
  }

  if slots.size > 0 {
    counts_one_place(slots[..slots.size - 1], offset, rule_index, glyphs, at)
  }
}
