// What follows from the claims on a Shaping.
import ./matching { matches }
import ./shaping { Shaping }
import ./shaping_spec { feature_fired, has_passed, is_shaped, lists_rule, reached, records_match }

pub proof fn records_are_true(shaped: Shaping, index: Size, rule: Size, count: Size) {
  require index < shaped.clusters.size, rule < shaped.font.rules.size
  require count <= shaped.clusters[index].steps.size

  spec cluster = shaped.clusters[index]
  claim records_match(cluster, rule, count)
    == matches(shaped.font.rules[rule], rule, cluster.stage(count).glyphs)
}

// A step lists a rule among those in play only while that rule's feature isn't over.
pub proof fn listed_is_in_time(shaped: Shaping, index: Size, rule: Size, count: Size) {
  require index < shaped.clusters.size, rule < shaped.font.rules.size

  spec cluster = shaped.clusters[index]
  spec rules = shaped.font.rules
  claim if count < cluster.steps.size and lists_rule(cluster.steps[count], rule) {
    not has_passed(cluster, count, rules[rule], rules)
  }
}

// Nobody is sent after a rule that only made theirs wait: a rule matches in play just before the
// step that's blamed, and never again. No step is blamed only if it never matches in play.
pub proof fn blamed_step_is_final(shaped: Shaping, index: Size, rule: Size, count: Size) {
  require index < shaped.clusters.size, rule < shaped.font.rules.size
  require count <= shaped.clusters[index].steps.size

  // This looks at the glyphs themselves, and not at what the step recorded.
  spec cluster = shaped.clusters[index]
  spec rules = shaped.font.rules
  spec matches_in_play = matches(rules[rule], rule, cluster.stage(count).glyphs)
    and not shaped.off.has(rules[rule].feature)
    and not has_passed(cluster, count, rules[rule], rules)
  spec blamed = cluster.last_step_matching(rule)
  claim if blamed == count { matches_in_play }
  claim if matches_in_play { blamed is some(at) and count <= at }

  prove is_shaped(cluster, shaped.letters, rules, shaped.off)
  prove has_passed(cluster, count, rules[rule], rules)
    == (rules[rule].feature < reached(cluster.steps, count, rules))
  prove matches_in_play == (count < cluster.steps.size and lists_rule(cluster.steps[count], rule))
}

// No rule is robbed of its turn: a feature that's on isn't left while one of its rules matches.
pub proof fn no_feature_ends_early(shaped: Shaping, index: Size, rule: Size, count: Size) {
  require index < shaped.clusters.size, rule < shaped.font.rules.size
  require count < shaped.clusters[index].steps.size

  spec cluster = shaped.clusters[index]
  spec rules = shaped.font.rules
  spec step = cluster.steps[count]
  spec is_waiting = matches(rules[rule], rule, step.before.glyphs)
    and not shaped.off.has(rules[rule].feature)
    and not has_passed(cluster, count, rules[rule], rules)
  claim if is_waiting { feature_fired(step, rules) <= rules[rule].feature }

  prove if is_waiting { lists_rule(step, rule) }
  prove every i in 1..step.matches.size { step.matches[i - 1].rule < step.matches[i].rule }
}

// A font without features has all of its rules in play throughout.
pub proof fn without_features(shaped: Shaping, index: Size) {
  require index < shaped.clusters.size, shaped.off.size == 0
  require every rule in shaped.font.rules { rule.feature == 0 }

  spec cluster = shaped.clusters[index]
  claim every step in cluster.steps { step.idle.size == 0 }
  claim every at, rule in shaped.font.rules { not matches(rule, at, cluster.result.glyphs) }

  spec rules = shaped.font.rules
  prove is_shaped(cluster, shaped.letters, rules, shaped.off)
  prove every step in cluster.steps {
    if step.idle.size > 0 { step.idle[0].rule >= rules.size }
  }
}
