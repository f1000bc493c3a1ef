// What follows from the claims on a Shaping.
import ./matching { matches }
import ./shaping { Shaping }
import ./shaping_spec {
  feature_fired, has_passed, is_shaped, lists_in_play, reached, records_match,
}

pub proof fn records_are_true(
  shaped: Shaping,
  cluster_index: Size,
  rule_index: Size,
  steps_done: Size,
) {
  require cluster_index < shaped.clusters.size, rule_index < shaped.font.rules.size
  require steps_done <= shaped.clusters[cluster_index].steps.size

  spec cluster = shaped.clusters[cluster_index]
  claim records_match(cluster, rule_index, steps_done)
    == matches(shaped.font.rules[rule_index], rule_index, cluster.stage(steps_done).glyphs)
}

// A step lists a rule among those in play only while that rule's feature isn't over.
pub proof fn listed_is_in_time(
  shaped: Shaping,
  cluster_index: Size,
  rule_index: Size,
  steps_done: Size,
) {
  require cluster_index < shaped.clusters.size, rule_index < shaped.font.rules.size

  spec cluster = shaped.clusters[cluster_index]
  spec rules = shaped.font.rules
  claim if steps_done < cluster.steps.size
      and lists_in_play(cluster.steps[steps_done], rule_index) {
    not has_passed(cluster, steps_done, rules[rule_index], rules)
  }
}

// Nobody is sent after a rule that only made theirs wait: a rule matches in play just before the
// step that's blamed, and never again. No step is blamed only if it never matches in play.
pub proof fn blamed_step_is_final(
  shaped: Shaping,
  cluster_index: Size,
  rule_index: Size,
  steps_done: Size,
) {
  require cluster_index < shaped.clusters.size, rule_index < shaped.font.rules.size
  require steps_done <= shaped.clusters[cluster_index].steps.size

  // This looks at the glyphs themselves, and not at what the step recorded.
  spec cluster = shaped.clusters[cluster_index]
  spec rules = shaped.font.rules
  spec matches_in_play = matches(rules[rule_index], rule_index, cluster.stage(steps_done).glyphs)
    and not shaped.off.has(rules[rule_index].feature)
    and not has_passed(cluster, steps_done, rules[rule_index], rules)
  spec blamed = cluster.last_step_matching(rule_index)
  claim if blamed == steps_done { matches_in_play }
  claim if matches_in_play { blamed is some(at) and steps_done <= at }

  prove is_shaped(cluster, shaped.letters, rules, shaped.off)
  prove has_passed(cluster, steps_done, rules[rule_index], rules)
    == (rules[rule_index].feature < reached(cluster.steps, steps_done, rules))
  prove matches_in_play
    == (steps_done < cluster.steps.size and lists_in_play(cluster.steps[steps_done], rule_index))
}

// No rule is robbed of its turn: a feature that's on isn't left while one of its rules matches.
pub proof fn no_feature_ends_early(
  shaped: Shaping,
  cluster_index: Size,
  rule_index: Size,
  steps_done: Size,
) {
  require cluster_index < shaped.clusters.size, rule_index < shaped.font.rules.size
  require steps_done < shaped.clusters[cluster_index].steps.size

  spec cluster = shaped.clusters[cluster_index]
  spec rules = shaped.font.rules
  spec step = cluster.steps[steps_done]
  spec is_waiting = matches(rules[rule_index], rule_index, step.before.glyphs)
    and not shaped.off.has(rules[rule_index].feature)
    and not has_passed(cluster, steps_done, rules[rule_index], rules)
  claim if is_waiting { feature_fired(step, rules) <= rules[rule_index].feature }

  prove if is_waiting { lists_in_play(step, rule_index) }
  prove every i in 1..step.in_play.size {
    step.in_play[i - 1].rule_index < step.in_play[i].rule_index
  }
}

// A font without features has all of its rules in play throughout.
pub proof fn without_features(shaped: Shaping, cluster_index: Size) {
  require cluster_index < shaped.clusters.size, shaped.off.size == 0
  require every rule in shaped.font.rules { rule.feature == 0 }

  spec cluster = shaped.clusters[cluster_index]
  claim every step in cluster.steps { step.idle.size == 0 }
  claim every rule_index, rule in shaped.font.rules {
    not matches(rule, rule_index, cluster.result.glyphs)
  }

  spec rules = shaped.font.rules
  prove is_shaped(cluster, shaped.letters, rules, shaped.off)
  prove every step in cluster.steps {
    if step.idle.size > 0 { step.idle[0].rule_index >= rules.size }
  }
}
