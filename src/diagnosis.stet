// Works out why a rule does or doesn't fire. `rule_index` is a rule's position in the font.
import ./blame
import ./matching {
  Fault, Match, fault, first_matches_at, fits, lists_matches, matches, matches_at,
}
import ./play { Play, is_in_play }
import ./rule { Rule, Slot }
import ./stage { Glyph }

// A place where some of a rule's target is present, but the pattern doesn't match. `at` is negative
// if the target would have to begin before the cluster does.
pub data NearMiss { at: Int, blocker: Slot, fault: Fault }

pub type Verdict =
  | fires(at: Size)
  | outranked(at: Size, winner: Size)
  | idle(at: Size)       // it matches, but is too late or off
  | blocked(NearMisses)  // the nearest comes first
  | absent               // none of its target is in the cluster

pub type NearMisses = List<NearMiss> where it.size > 0

pub fn NearMiss.blocker_position(self) -> Int { @at + @blocker.offset }

// Judges a rule at the step that's about to be taken on `glyphs`.
pub fn verdict(rules: [Rule], rule_index: Size, glyphs: [Frozen<Glyph>], play: Play) -> Verdict {
  require rule_index < rules.size

  claim ranks_rightly(result, rules, rule_index, glyphs, play)
  claim if result is :blocked(misses) {
    blame.explains(misses, rules[rule_index], rule_index, glyphs)
  }

  claim (result is :absent) != blame.has_target(rules[rule_index], glyphs)

  rule = rules[rule_index]
  proof blame.target_has_a_place(rule, rule_index, glyphs)
  at = matching.first_place(rule, rule_index, glyphs) else {
    misses = NearMisses.of(near_misses(rule, rule_index, glyphs)) else return :absent
    return :blocked(misses)
  }

  if not play.has(rule) { return :idle(at) }
  for earlier in 0..rule_index {
    if play.has(rules[earlier])
        and matching.first_place(rules[earlier], earlier, glyphs) is not none {
      return :outranked(at, earlier)
    }
  }

  :fires(at)
}

// A rule that matches is never called blocked, and one that doesn't is never said to match. It
// fires if it's the earliest in play that matches, and otherwise that one outranks it, unless it's
// out of play itself.
pub spec fn ranks_rightly(
  verdict: Verdict,
  rules: [Rule],
  rule_index: Size,
  glyphs: [Frozen<Glyph>],
  play: Play,
) -> Bool {
  rule_index < rules.size and match verdict {
    :fires(at) => first_matches_at(rules[rule_index], rule_index, glyphs, at)
      and wins(rules, rule_index, glyphs, play)
    :outranked(at, winner) => first_matches_at(rules[rule_index], rule_index, glyphs, at)
      and is_in_play(rules[rule_index], play)
      and winner < rule_index
      and wins(rules, winner, glyphs, play)
    :idle(at) => first_matches_at(rules[rule_index], rule_index, glyphs, at)
      and not is_in_play(rules[rule_index], play)
    :blocked(_) | :absent => not matches(rules[rule_index], rule_index, glyphs)
  }
}

spec fn wins(rules: [Rule], rule_index: Size, glyphs: [Frozen<Glyph>], play: Play) -> Bool {
  rule_index < rules.size
    and is_in_play(rules[rule_index], play)
    and matches(rules[rule_index], rule_index, glyphs)
    and every earlier in 0..rule_index {
      not (is_in_play(rules[earlier], play) and matches(rules[earlier], earlier, glyphs))
    }
}

// Says that a verdict tells the same story as a step's matches: those in play, of which the first
// fires, and the idle ones.
pub spec fn agrees(verdict: Verdict, rule_index: Size, found: [Match], idle: [Match]) -> Bool {
  match verdict {
    :fires(at) => found.size > 0 and found[0].rule_index == rule_index and found[0].at == at
    :outranked(at, winner) => found.size > 0
      and found[0].rule_index == winner
      and any i in 1..found.size { found[i].rule_index == rule_index and found[i].at == at }
    :idle(at) => any one in idle { one.rule_index == rule_index and one.at == at }
    :blocked(_) | :absent => (every one in found { one.rule_index != rule_index })
      and every one in idle { one.rule_index != rule_index }
  }
}

pub proof fn verdict_agrees(
  verdict: Verdict,
  rule_index: Size,
  found: [Match],
  idle: [Match],
  rules: [Rule],
  glyphs: [Frozen<Glyph>],
  play: Play,
) {
  require ranks_rightly(verdict, rules, rule_index, glyphs, play)
  require lists_matches(found, idle, rules, glyphs, play)
  claim agrees(verdict, rule_index, found, idle)
}

fn near_misses(rule: Rule, rule_index: Size, glyphs: [Frozen<Glyph>]) -> List<NearMiss> {
  claim blame.explains(result, rule, rule_index, glyphs)

  var misses = List<NearMiss>()
  for at in 1 - rule.target_size..glyphs.size {
    invariant every i in 0..misses.size {
      every j in i + 1..misses.size { misses[i].at < misses[j].at }
    }

    if near_miss(rule, rule_index, glyphs, at) is some(miss) { misses.push(miss) }
  }

  sorted = misses.sorted_by(miss => distance(rule, rule_index, glyphs, miss.at))

  // The sort is stable, so of two places that are as near, the left one comes first.
  prove every i in 1..sorted.size {
    distance(rule, rule_index, glyphs, sorted[0].at)
      <= distance(rule, rule_index, glyphs, sorted[i].at)
  }

  prove every i in 1..sorted.size {
    if distance(rule, rule_index, glyphs, sorted[0].at)
        == distance(rule, rule_index, glyphs, sorted[i].at) {
      sorted[0].at < sorted[i].at
    }
  }

  sorted
}

// Blames the failing place that's closest to the part of the target that's present.
fn near_miss(rule: Rule, rule_index: Size, glyphs: [Frozen<Glyph>], at: Int) -> NearMiss? {
  claim if result is some(miss) {
    miss.at == at and blame.really_blocks(miss, rule, rule_index, glyphs)
  }

  claim (result is not none)
    == (blame.has_target_at(rule, glyphs, at) and not matches_at(rule, rule_index, glyphs, at))

  present = try rule.slots.first_where(slot => {
    slot.role is :target and fault(slot, rule_index, glyphs, at) is none | some(:already_shaped)
  })

  rule.slots
    .filter_map(slot => NearMiss {
      at,
      blocker: slot,
      fault: try fault(slot, rule_index, glyphs, at),
    })
    .min_by(miss => (miss.blocker.offset - present.offset).abs())
}

// How far a place is from matching: its faults in the target, and then its faults in all.
fn distance(rule: Rule, rule_index: Size, glyphs: [Frozen<Glyph>], at: Int) -> (Int, Int) {
  claim result.0 == blame.target_faults(rule, rule_index, glyphs, at)
  claim result.1 == blame.faults(rule, rule_index, glyphs, at)

  (
    rule.slots.count(
      slot => slot.role is :target and fault(slot, rule_index, glyphs, at) is not none
    ),
    fault_count(rule, rule_index, glyphs, at),
  )
}

// Counts the places that fail. A move may ask two things of one place, and their slots are
// adjacent.
pub fn fault_count(rule: Rule, rule_index: Size, glyphs: [Frozen<Glyph>], at: Int) -> Int {
  claim result == blame.faults(rule, rule_index, glyphs, at)

  var count = 0, last_failed: Int? = none
  for i, slot in rule.slots {
    // The count is right so far, and `last_failed` is the rightmost place that has failed.
    invariant count == blame.failing_places(rule.slots[..i], rule_index, glyphs, at)
    invariant every done in rule.slots[..i] {
      fits(done, rule_index, glyphs, at) or (last_failed is some(offset) and done.offset <= offset)
    }

    invariant if last_failed is some(offset) {
      any done in rule.slots[..i] {
        done.offset == offset and not fits(done, rule_index, glyphs, at)
      }
    }

    if slot.offset != last_failed and fault(slot, rule_index, glyphs, at) is not none {
      count += 1
      last_failed = slot.offset
    }
  }

  count
}

// Returns how far a rule's nearest miss is from matching, or none if it has no miss.
pub fn least_distance(rule: Rule, rule_index: Size, glyphs: [Frozen<Glyph>]) -> (Int, Int)? {
  [nearest, ..] = near_misses(rule, rule_index, glyphs) else return none
  distance(rule, rule_index, glyphs, nearest.at)
}
