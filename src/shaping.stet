// Runs a headline through a font's rules, and keeps every step.
//
// The terms in the claims are defined in shaping_spec.stet, and shaping_proofs.stet has what
// follows from them.
import ./budget
import ./clusters { Span, covers, is_cluster }
import ./font { Font }
import ./headline { Letter }
import ./history { Cluster, Step }
import ./matching
import ./play { Play }
import ./refusal { Runaway, busiest_rule, max_steps }
import ./rule { Rule }
import ./shaping_spec {
  follows_rules, is_finished, is_in_feature_order, is_just, is_shaped, keeps_to_features, runs_away,
}
import ./stage { Stage }

pub type Shaping {
  pub readonly font: Font,
  // The positions of the features that are switched off.
  pub readonly off: Set<Size>,
  pub readonly letters: List<Letter>,
  pub readonly clusters: List<Cluster>,
}
  // The clusters are the whole headline, in order. They break where the font's joins say, and
  // each is shaped by its rules.
  claim covers(@clusters.map(it => it.result.span), @letters.size)
  claim every cluster in @clusters { is_cluster(cluster.result.span, @font.joins, @letters) }
  claim every cluster in @clusters { is_shaped(cluster, @letters, @font.rules, @off) }
  // The screen shows only a Shaping, so no rules can make it wait for more steps than this.
  claim every cluster in @clusters { cluster.steps.size <= 1000 }
  claim is_in_feature_order(@font.rules)
  claim every cluster in @clusters { keeps_to_features(cluster.steps, @font.rules, @off) }

pub fn shape(take font: Font, text: Str, off: Set<Size> = Set()) -> Shaping {
  require every i in 1..font.rules.size { font.rules[i - 1].feature <= font.rules[i].feature }

  claim if succeeds { result.letters.map(it => it.char) == text.char_list() }
  claim if succeeds {
    identical(result.font, old font) and identical(result.off, off)
  }

  claim terminates

  // It refuses only for a cluster that really needs more steps, and names the first of those.
  claim if fails Runaway(refusal) {
    is_just(refusal, old font, headline.letters_of(old font, text), off)
  }

  letters = headline.letters_of(font, text)
  spans = clusters.split(font.joins, letters)
  var shaped = List<Cluster>()
  for cluster_index, span in spans {
    shaped.push(shape_cluster(font.rules, off, letters, span, cluster_index))
  }

  Shaping { font, off, letters, clusters: shaped }
}

fn shape_cluster(
  rules: [Rule],
  off: Set<Size>,
  letters: [Letter],
  span: Span,
  cluster_index: Size,
) -> Cluster {
  claim if succeeds {
    result.result.span == span
      and is_shaped(result, letters, rules, off)
      and result.steps.size <= 1000
  }

  claim if succeeds { keeps_to_features(result.steps, rules, off) }
  claim if fails Runaway(refusal) {
    refusal.cluster_index == cluster_index and runs_away(refusal, span, letters, rules, off)
  }

  var steps = List<Step>(), current = Stage.typed(letters, span)
  proof budget.typed_budget(rules, current.glyphs)
  loop {
    invariant steps.size + budget.budget(rules, current.glyphs)
      <= budget.most_steps(rules, span.end - span.start)
    decreases budget.budget(rules, current.glyphs)

    play = Play { reached: feature_reached(steps, steps.size, rules), off }
    (in_play, idle) = matching.all_matches(rules, current.glyphs, play)
    winner = in_play.first() else return Cluster { steps, result: current, idle }
    if steps.size == max_steps {
      busiest = rules[busiest_rule(rules, steps)]
      spec so_far = Cluster { steps, result: current, idle }
      prove follows_rules(so_far, letters, rules, off) and not is_finished(so_far, rules, off)
      fail Runaway { cluster_index, rule_name: busiest.name, line: busiest.line }
    }

    next = current.after(rules[winner.rule_index], winner.rule_index, winner.at)
    proof budget.step_spends(rules, winner.rule_index, winner.at, current, next)
    steps.push(Step { before: replace(edit current, next), in_play, idle })
  }
}

pub fn Shaping.is_off(self, rule_index: Size) -> Bool { @off.has(@font.rules[rule_index].feature) }

// Returns the names of the features that are off, in the file's order.
pub fn Shaping.off_names(self) -> List<Text> {
  @off.keys().sorted().map(it => @font.features[it].name)
}

// Returns what's in play after `steps_done` of a cluster's steps.
pub fn Shaping.play(self, cluster: Cluster, steps_done: Size) -> Play {
  Play { reached: feature_reached(cluster.steps, steps_done, @font.rules), off: @off }
}

// Returns the feature that a cluster has reached after `steps_done` of its steps.
fn feature_reached(steps: [Step], steps_done: Size, rules: [Rule]) -> Size {
  if steps_done == 0 { 0 } else { rules[steps[steps_done - 1].winner().rule_index].feature }
}
