// Why shaping ends. Each glyph has a budget of steps, which depends on the rules that haven't yet
// shaped it. Every step leaves a cluster with a smaller budget than it had.
import ./effects { is_effect, is_move, is_replacement }
import ./matching { matches_at }
import ./rule { Rule }
import ./stage { Glyph, Stage }

// The most steps that a cluster can take.
pub spec fn most_steps(rules: [Rule], letters: Int) -> Int {
  letters * rules.size * all_parts(rules)
}

// Rules that only undo each other can't make shaping slow. That takes rules that split glyphs.
pub proof fn without_splits(rules: [Rule], letters: Size) {
  require every rule in rules { parts(rule) == 1 }
  claim most_steps(rules, letters) == letters * rules.size

  if rules.size > 0 { without_splits(rules[..rules.size - 1], 1) }
}

// The product of every rule's `parts`.
pub spec fn all_parts(rules: [Rule]) -> Int {
  last = rules.last() else return 1
  all_parts(rules[..rules.size - 1]) * parts(last)
}

// How many glyphs a rule can make from one.
pub spec fn parts(rule: Rule) -> Int {
  claim result >= 1

  if rule.action is :replace(outputs) { outputs.size } else { 1 }
}

pub spec fn budget(rules: [Rule], glyphs: [Frozen<Glyph>]) -> Int {
  claim result >= 0

  glyphs.sum(glyph => glyph_budget(rules, glyph.shaped_by))
}

// A rule that shapes a glyph takes 1 from the first factor, and divides the second by its `parts`.
spec fn glyph_budget(rules: [Rule], shaped_by: Set<Size>) -> Int {
  opaque

  claim result >= 0

  rules_left(rules, shaped_by) * parts_left(rules, shaped_by)
}

spec fn rules_left(rules: [Rule], shaped_by: Set<Size>) -> Int {
  claim result >= 0

  if rules.size == 0 { return 0 }
  last = rules.size - 1
  rules_left(rules[..last], shaped_by) + if has_shaped(shaped_by, last) { 0 } else { 1 }
}

spec fn parts_left(rules: [Rule], shaped_by: Set<Size>) -> Int {
  claim result >= 1

  if rules.size == 0 { return 1 }
  last = rules.size - 1
  parts_left(rules[..last], shaped_by)
    * if has_shaped(shaped_by, last) { 1 } else { parts(rules[last]) }
}

spec fn has_shaped(shaped_by: Set<Size>, rule_index: Int) -> Bool {
  Size.of(rule_index) is some(position) and shaped_by.has(position)
}

pub proof fn typed_budget(rules: [Rule], glyphs: [Frozen<Glyph>]) {
  require every glyph in glyphs { glyph.shaped_by.size == 0 }
  claim budget(rules, glyphs) == most_steps(rules, glyphs.size)

  prove every glyph in glyphs {
    glyph_budget(rules, glyph.shaped_by) == rules.size * all_parts(rules)
  } by {
    nothing_spent(rules, glyph.shaped_by)
  }
}

proof fn nothing_spent(rules: [Rule], shaped_by: Set<Size>) {
  require shaped_by.size == 0
  claim rules_left(rules, shaped_by) == rules.size
  claim parts_left(rules, shaped_by) == all_parts(rules)

  if rules.size > 0 { nothing_spent(rules[..rules.size - 1], shaped_by) }
}

pub proof fn step_spends(rules: [Rule], rule_index: Size, at: Size, before: Stage, after: Stage) {
  require rule_index < rules.size, matches_at(rules[rule_index], rule_index, before.glyphs, at)
  require is_effect(before, after, rules[rule_index], rule_index, at)
  claim budget(rules, after.glyphs) < budget(rules, before.glyphs)

  rule = rules[rule_index]
  end = at + rule.target_size
  prove every i in 0..rule.target_size { not before.glyphs[at + i].shaped_by.has(rule_index) }
  cut_out(rules, before.glyphs, at, end)
  first = before.glyphs[at].shaped_by
  match rule.action {
    :replace(outputs) => {
      made = after.glyphs[at..at + outputs.size]
      parts_cost_less(rules, rule_index, first, made)
    }
    :move(_, _) => prove every landing in 0..before.glyphs.size {
      if is_move(before.glyphs, after.glyphs, at, end, landing, rule_index) {
        budget(rules, after.glyphs) < budget(rules, before.glyphs)
      }
    } by {
      cut_out(rules, after.glyphs, landing, landing + rule.target_size)
      marked_cost_less(
        rules,
        rule_index,
        before.glyphs[at..end],
        after.glyphs[landing..landing + rule.target_size],
      )
    }
    :remove => has_budget(rules, rule_index, first)
  }
}

proof fn cut_out(rules: [Rule], glyphs: [Frozen<Glyph>], at: Int, end: Int) {
  require 0 <= at < end <= glyphs.size
  claim budget(rules, glyphs)
    == budget(rules, glyphs[..at] + glyphs[end..]) + budget(rules, glyphs[at..end])
  claim budget(rules, glyphs[at..end]) >= glyph_budget(rules, glyphs[at].shaped_by)
}

// Says that `later` has the rule at `rule_index`, and all that `earlier` has, which lacks that one.
spec fn adds(later: Set<Size>, earlier: Set<Size>, rule_index: Size) -> Bool {
  later.has(rule_index)
    and not earlier.has(rule_index)
    and every other: Size { later.has(other) or not earlier.has(other) }
}

// All the glyphs that a rule makes have less between them than its target's first glyph had.
proof fn parts_cost_less(rules: [Rule], rule_index: Size, first: Set<Size>, made: [Frozen<Glyph>]) {
  require rule_index < rules.size, made.size == parts(rules[rule_index])
  require every glyph in made { adds(glyph.shaped_by, first, rule_index) }
  claim budget(rules, made) < glyph_budget(rules, first)

  prove every glyph in made {
    made.size * glyph_budget(rules, glyph.shaped_by) <= glyph_budget(rules, first) - 1
  } by {
    shaping_costs(rules, rule_index, first, glyph.shaped_by)
  }

  shares_add_up(rules, made, made.size, glyph_budget(rules, first) - 1)
}

proof fn shares_add_up(rules: [Rule], made: [Frozen<Glyph>], count: Int, whole: Int) {
  require every glyph in made { count * glyph_budget(rules, glyph.shaped_by) <= whole }
  claim count * budget(rules, made) <= made.size * whole

  if made.size > 0 { shares_add_up(rules, made[..made.size - 1], count, whole) }
}

proof fn marked_cost_less(
  rules: [Rule],
  rule_index: Size,
  target: [Frozen<Glyph>],
  moved: [Frozen<Glyph>],
) {
  require rule_index < rules.size, moved.size == target.size
  require every i in 0..target.size { adds(moved[i].shaped_by, target[i].shaped_by, rule_index) }
  claim budget(rules, moved) + target.size <= budget(rules, target)

  if target.size > 0 {
    last = target.size - 1
    marked_cost_less(rules, rule_index, target[..last], moved[..last])
    shaping_costs(rules, rule_index, target[last].shaped_by, moved[last].shaped_by)
  }
}

proof fn shaping_costs(rules: [Rule], rule_index: Size, earlier: Set<Size>, later: Set<Size>) {
  require rule_index < rules.size, adds(later, earlier, rule_index)
  claim parts(rules[rule_index]) * glyph_budget(rules, later) < glyph_budget(rules, earlier)
  claim glyph_budget(rules, later) < glyph_budget(rules, earlier)

  less_is_left(rules, rule_index, earlier, later)
  prove rules_left(rules, later) * (parts(rules[rule_index]) * parts_left(rules, later))
    <= rules_left(rules, later) * parts_left(rules, earlier)
}

proof fn less_is_left(rules: [Rule], rule_index: Size, earlier: Set<Size>, later: Set<Size>) {
  require adds(later, earlier, rule_index)
  claim rules_left(rules, later) + (if rule_index < rules.size { 1 } else { 0 })
    <= rules_left(rules, earlier)
  claim parts_left(rules, later)
      * (if rule_index < rules.size { parts(rules[rule_index]) } else { 1 })
    <= parts_left(rules, earlier)

  if rules.size > 0 {
    less_is_left(rules[..rules.size - 1], rule_index, earlier, later)
  }
}

proof fn has_budget(rules: [Rule], rule_index: Size, shaped_by: Set<Size>) {
  require rule_index < rules.size, not shaped_by.has(rule_index)
  claim rules_left(rules, shaped_by) >= 1
  claim glyph_budget(rules, shaped_by) >= 1

  if rule_index < rules.size - 1 { has_budget(rules[..rules.size - 1], rule_index, shaped_by) }
}
