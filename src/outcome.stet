// What becomes of a rule over all of a cluster's steps, and which step shows that best.
import ./diagnosis
import ./history { Cluster }
import ./rule { Rule }
import ./shaping_spec { has_passed, lists_in_play }

// The first of these that's true is a rule's outcome.
pub type Outcome =
  | fires(steps: List<Size>)
  | loses(last: Size)         // it matches in play, and this is the last step where it does
  | out_of_play(first: Size)  // it matches only while too late or off, first after this many steps
  | never_matches

pub fn outcome_of(cluster: Cluster, rule_index: Size) -> Outcome {
  won = cluster.steps_won_by(rule_index)
  if not won.is_empty() { return :fires(won) }
  if cluster.last_step_matching(rule_index) is some(last) { return :loses(last) }
  for steps_done in 0..=cluster.steps.size {
    if cluster.has_match(rule_index, steps_done) { return :out_of_play(steps_done) }
  }

  :never_matches
}

// Returns how many steps are done where Enter goes. It's none if no part of the rule's target is
// ever in the cluster.
//
// An outcome may name a step after the rule's last chance. Enter never goes there, since what
// stopped the rule can only be seen while it could still fire.
pub fn step_to_show(rules: [Rule], rule_index: Size, cluster: Cluster) -> Size? {
  require rule_index < rules.size
  claim if result is some(steps_done) {
    not has_passed(cluster, steps_done, rules[rule_index], rules)
      or (steps_done < cluster.steps.size and lists_in_play(cluster.steps[steps_done], rule_index))
  }

  claim if (every step in cluster.steps { step.in_play[0].rule_index != rule_index })
      and cluster.last_step_matching(rule_index) is some(blamed) {
    result == blamed
  }

  rule = rules[rule_index]
  deadline = last_chance(rules, rule_index, cluster)
  match outcome_of(cluster, rule_index) {
    :fires(steps) => steps[0]
    :loses(last) => last
    :out_of_play(first) if first <= deadline => first
    // With no miss to show, what stopped the rule is that its target wasn't there by the deadline.
    :out_of_play(_) => nearest_miss(rule, rule_index, cluster, deadline) else deadline
    :never_matches => nearest_miss(rule, rule_index, cluster, deadline) else {
      if misses_after(rule, rule_index, cluster, deadline) { deadline } else { none }
    }
  }
}

// Returns how many steps are done at the first step of a later feature, or else at the result.
fn last_chance(rules: [Rule], rule_index: Size, cluster: Cluster) -> Size {
  require rule_index < rules.size
  claim result <= cluster.steps.size
  claim every steps_done in 0..cluster.steps.size + 1 {
    has_passed(cluster, steps_done, rules[rule_index], rules) == (steps_done > result)
  }

  cluster.steps.find_where(it => rules[it.winner().rule_index].feature > rules[rule_index].feature)
    else cluster.steps.size
}

// Returns how many steps are done when a rule first comes nearest to matching, up to `deadline`.
fn nearest_miss(rule: Rule, rule_index: Size, cluster: Cluster, deadline: Size) -> Size? {
  claim if result is some(steps_done) { steps_done <= deadline }

  var nearest: (Size, (Int, Int))? = none
  for steps_done in 0..=deadline {
    gap = diagnosis.least_distance(rule, rule_index, cluster.stage(steps_done).glyphs) else continue
    if nearest is not some((_, best)) or gap < best { nearest = (steps_done, gap) }
  }

  nearest?.0
}

// Says whether some of a rule's target is in the cluster after `deadline`, without matching.
fn misses_after(rule: Rule, rule_index: Size, cluster: Cluster, deadline: Size) -> Bool {
  for steps_done in deadline + 1..cluster.steps.size + 1 {
    glyphs = cluster.stage(steps_done).glyphs
    if diagnosis.least_distance(rule, rule_index, glyphs) is not none { return true }
  }

  false
}
