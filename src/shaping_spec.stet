// Says, for claims, what a cluster's steps must be, and when rules may be refused. It uses none of
// the code that shapes a cluster.
import ./budget
import ./clusters { Span, covers, is_cluster }
import ./effects { is_effect }
import ./font { Font }
import ./headline { Letter }
import ./history { Cluster, Step }
import ./matching { lists_matches, matches }
import ./play { Play, is_in_play }
import ./refusal { Runaway }
import ./rule { Rule }
import ./stage { Stage, is_typed }

pub spec fn is_shaped(cluster: Cluster, letters: [Letter], rules: [Rule], off: Set<Size>) -> Bool {
  span = cluster.result.span
  is_bounded = cluster.steps.size <= budget.most_steps(rules, span.end - span.start)
  follows_rules(cluster, letters, rules, off)
    and is_finished(cluster, rules, off)
    and lists_idle(cluster, rules, off)
    and is_bounded
}

pub spec fn follows_rules(
  cluster: Cluster,
  letters: [Letter],
  rules: [Rule],
  off: Set<Size>,
) -> Bool {
  // With Stage's claim, this keeps each character traceable and in its own cluster.
  keeps_span = every step in cluster.steps { step.before.span == cluster.result.span }
  starts_as_typed = is_typed(cluster.stage(0), letters)

  // Each step lists the rules that matched, and fires the earliest in play at its leftmost match.
  lists_all = every i, step in cluster.steps {
    play = Play { reached: reached(cluster.steps, i, rules), off }
    lists_matches(step.in_play, step.idle, rules, step.before.glyphs, play)
  }

  fires_first = every i, step in cluster.steps { follows(cluster.stage(i + 1), step, rules) }

  keeps_span and starts_as_typed and lists_all and fires_first
}

pub spec fn is_finished(cluster: Cluster, rules: [Rule], off: Set<Size>) -> Bool {
  play = Play { reached: reached(cluster.steps, cluster.steps.size, rules), off }
  every rule_index, rule in rules {
    not (is_in_play(rule, play) and matches(rule, rule_index, cluster.result.glyphs))
  }
}

spec fn lists_idle(cluster: Cluster, rules: [Rule], off: Set<Size>) -> Bool {
  play = Play { reached: reached(cluster.steps, cluster.steps.size, rules), off }
  lists_matches([], cluster.idle, rules, cluster.result.glyphs, play)
}

pub spec fn reached(steps: [Step], steps_done: Int, rules: [Rule]) -> Size {
  last = steps.get(steps_done - 1) else return 0
  feature_fired(last, rules)
}

pub spec fn feature_fired(step: Step, rules: [Rule]) -> Size {
  rules.get(step.in_play[0].rule_index)?.feature else 0
}

pub spec fn is_in_feature_order(rules: [Rule]) -> Bool {
  every i, rule in rules {
    every earlier in 0..i { rules[earlier].feature <= rule.feature }
  }
}

// No rule fires while its feature is off, or after a later feature's rule has. This doesn't rely on
// what's said to be in play.
pub spec fn keeps_to_features(steps: [Step], rules: [Rule], off: Set<Size>) -> Bool {
  every i, step in steps {
    not off.has(feature_fired(step, rules)) and every earlier in 0..i {
      feature_fired(steps[earlier], rules) <= feature_fired(step, rules)
    }
  }
}

spec fn follows(next: Stage, step: Step, rules: [Rule]) -> Bool {
  first = step.in_play[0]
  first.rule_index < rules.size
    and is_effect(step.before, next, rules[first.rule_index], first.rule_index, first.at)
}

pub spec fn lists_in_play(step: Step, rule_index: Size) -> Bool {
  any one in step.in_play { one.rule_index == rule_index }
}

pub spec fn records_match(cluster: Cluster, rule_index: Size, steps_done: Int) -> Bool {
  step = cluster.steps.get(steps_done)
    else return any one in cluster.idle { one.rule_index == rule_index }
  lists_in_play(step, rule_index) or any one in step.idle { one.rule_index == rule_index }
}

// Says that a rule of a later feature than `rule`'s fires in the cluster's first `steps_done`
// steps.
pub spec fn has_passed(cluster: Cluster, steps_done: Int, rule: Rule, rules: [Rule]) -> Bool {
  any i, step in cluster.steps { i < steps_done and feature_fired(step, rules) > rule.feature }
}

// Says that the refusal's cluster runs away, and that each one before it ends within the limit.
pub spec fn is_just(refusal: Runaway, font: Font, letters: [Letter], off: Set<Size>) -> Bool {
  any spans: List<Span> {
    covers(spans, letters.size)
      and (every span in spans { is_cluster(span, font.joins, letters) })
      and refusal.cluster_index < spans.size
      and runs_away(refusal, spans[refusal.cluster_index], letters, font.rules, off)
      and every earlier in 0..refusal.cluster_index {
        ends_in_time(spans[earlier], letters, font.rules, off)
      }
  }
}

spec fn ends_in_time(span: Span, letters: [Letter], rules: [Rule], off: Set<Size>) -> Bool {
  any cluster: Cluster {
    cluster.result.span == span
      and is_shaped(cluster, letters, rules, off)
      and cluster.steps.size <= 1000
  }
}

// Says that a rule in play still matches after the cluster's first 1,000 steps, and that the
// refusal names the rule that fired most often in them.
pub spec fn runs_away(
  refusal: Runaway,
  span: Span,
  letters: [Letter],
  rules: [Rule],
  off: Set<Size>,
) -> Bool {
  any so_far: Cluster {
    so_far.result.span == span
      and so_far.steps.size == 1000
      and follows_rules(so_far, letters, rules, off)
      and not is_finished(so_far, rules, off)
      and any rule_index, rule in rules {
        is_busiest(rule_index, rules, so_far.steps)
          and rule.name == refusal.rule_name
          and rule.line == refusal.line
      }
  }
}

pub spec fn is_busiest(rule_index: Int, rules: [Rule], steps: [Step]) -> Bool {
  0 <= rule_index < rules.size
    and (every earlier in 0..rule_index { firings(earlier, steps) < firings(rule_index, steps) })
    and every later in rule_index..rules.size {
      firings(later, steps) <= firings(rule_index, steps)
    }
}

spec fn firings(rule_index: Int, steps: [Step]) -> Int {
  steps.count(it => it.in_play[0].rule_index == rule_index)
}
