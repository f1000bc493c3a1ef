// Runs a headline through a font's rules, and keeps every step.
import ./budget
import ./clusters { Span, covers, is_cluster }
import ./effects { is_effect }
import ./font { Font }
import ./headline { Letter }
import ./matching { Match, lists_matches, matches }
import ./rule { Rule }
import ./stage { Glyph, Stage, is_typed }

// The most steps that a cluster may take. The claims spell it out, so that they check it too.
const max_steps = 1000

// `matches` has every rule that matched `before`. The first of them fired.
pub data Step { before: Stage, matches: List<Match> } where matches.size > 0

pub data Cluster { steps: List<Step>, result: Stage }

pub type Shaping {
  pub readonly font: Font,
  pub readonly letters: List<Letter>,
  pub readonly clusters: List<Cluster>,
}
  // The clusters are the whole headline, in order. They break where the font's joins say, and
  // each is shaped by its rules.
  claim covers(@clusters.map(it => it.result.span), @letters.size)
  claim every cluster in @clusters { is_cluster(cluster.result.span, @font.joins, @letters) }
  claim every cluster in @clusters { is_shaped(cluster, @letters, @font.rules) }
  // The screen shows only a Shaping, so no rules can make it wait for more steps than this.
  claim every cluster in @clusters { cluster.steps.size <= 1000 }

// Refuses a font for a headline. It has the first cluster that needs too many steps, and the rule
// that fired most often in it.
pub data Runaway { cluster_index: Size, rule_name: Text, line: Int }

// This is terse so that it fits in the bottom line, after "Kept the old rules."
pub Runaway is Shown {
  fn text(self) -> Text {
    cluster = @cluster_index + 1
    "Cluster {cluster} tops {max_steps.with_commas()} steps: {@rule_name}, line {@line}"
  }
}

pub fn Step.winner(self) -> Match { @matches[0] }

// Returns the glyphs that the step changes.
pub fn Step.target(self, rules: [Rule]) -> [Frozen<Glyph>] {
  winner = @winner()
  @before.glyphs[winner.at..winner.at + rules[winner.rule].target_size]
}

// Returns the cluster as it was after `count` steps.
pub fn Cluster.stage(self, count: Size) -> read Stage {
  require count <= @steps.size

  // Other claims use this function, so a slip here would change what they mean.
  claim identical(result, (@steps.map(it => it.before) + [@result])[count])

  if count < @steps.size { @steps[count].before } else { @result }
}

// Returns the positions of the steps at which a rule fires.
pub fn Cluster.steps_won_by(self, rule: Size) -> List<Size> {
  claim every at in result { at < @steps.size }
  claim every i in 1..result.size { result[i - 1] < result[i] }
  claim every at, step in @steps { result.has(at) == (step.matches[0].rule == rule) }

  var won = List<Size>()
  for at, step in @steps {
    if step.winner().rule == rule { won.push(at) }
  }

  won
}

pub fn Cluster.first_step_matching(self, rule: Size) -> Size? {
  claim if result is some(at) { at < @steps.size and lists_rule(@steps[at], rule) }
  claim every earlier in 0..(result else @steps.size) { not lists_rule(@steps[earlier], rule) }

  @steps.find_where(step => step.matches.any(it => it.rule == rule))
}

spec fn lists_rule(step: Step, rule: Size) -> Bool {
  any one in step.matches { one.rule == rule }
}

pub fn shape(take font: Font, text: Str) -> Shaping {
  claim if succeeds { result.letters.map(it => it.char) == text.char_list() }
  claim if succeeds { identical(result.font, old font) }
  claim terminates

  // It refuses only for a cluster that really needs more steps, and names the first of those.
  claim if fails Runaway(refusal) {
    is_just(refusal, old font, headline.letters_of(old font, text))
  }

  letters = headline.letters_of(font, text)
  spans = clusters.split(font.joins, letters)
  var shaped = List<Cluster>()
  for index, span in spans { shaped.push(shape_cluster(font.rules, letters, span, index)) }
  Shaping { font, letters, clusters: shaped }
}

fn shape_cluster(rules: [Rule], letters: [Letter], span: Span, index: Size) -> Cluster {
  claim if succeeds {
    result.result.span == span and is_shaped(result, letters, rules) and result.steps.size <= 1000
  }

  claim if fails Runaway(refusal) {
    refusal.cluster_index == index and runs_away(refusal, span, letters, rules)
  }

  var steps = List<Step>(), current = Stage.typed(letters, span)
  proof budget.typed_budget(rules, current.glyphs)
  loop {
    invariant steps.size + budget.budget(rules, current.glyphs)
      <= budget.most_steps(rules, span.end - span.start)
    decreases budget.budget(rules, current.glyphs)

    found = matching.all_matches(rules, current.glyphs)
    winner = found.first() else return Cluster { steps, result: current }
    if steps.size == max_steps {
      busiest = rules[busiest_rule(rules, steps)]
      spec so_far = Cluster { steps, result: current }
      prove follows_rules(so_far, letters, rules) and not is_finished(so_far, rules)
      fail Runaway { cluster_index: index, rule_name: busiest.name, line: busiest.line }
    }

    next = current.after(rules[winner.rule], winner.rule, winner.at)
    proof budget.step_spends(rules, winner.rule, winner.at, current, next)
    steps.push(Step { before: replace(edit current, next), matches: found })
  }
}

// Returns the rule that fires at the most steps, or the earliest of those that tie.
fn busiest_rule(rules: [Rule], steps: [Step]) -> Size {
  claim is_busiest(result, rules, steps)

  counts = List.filled_by(rules.size, rule => steps.count(it => it.winner().rule == rule))
  counts.find_max_by(it => it) else panic("a rule has fired")
}

spec fn is_busiest(index: Int, rules: [Rule], steps: [Step]) -> Bool {
  0 <= index < rules.size
    and (every earlier in 0..index { firings(earlier, steps) < firings(index, steps) })
    and every later in index..rules.size { firings(later, steps) <= firings(index, steps) }
}

spec fn firings(index: Int, steps: [Step]) -> Int { steps.count(it => it.matches[0].rule == index) }

// Says that the refusal's cluster runs away, and that each one before it ends within the limit.
spec fn is_just(refusal: Runaway, font: Font, letters: [Letter]) -> Bool {
  any spans: List<Span> {
    covers(spans, letters.size)
      and (every span in spans { is_cluster(span, font.joins, letters) })
      and refusal.cluster_index < spans.size
      and runs_away(refusal, spans[refusal.cluster_index], letters, font.rules)
      and every earlier in 0..refusal.cluster_index {
        ends_in_time(spans[earlier], letters, font.rules)
      }
  }
}

spec fn ends_in_time(span: Span, letters: [Letter], rules: [Rule]) -> Bool {
  any cluster: Cluster {
    cluster.result.span == span
      and is_shaped(cluster, letters, rules)
      and cluster.steps.size <= 1000
  }
}

// Says that a rule still matches after the cluster's first 1,000 steps, and that the refusal names
// the rule that fired most often in them.
spec fn runs_away(refusal: Runaway, span: Span, letters: [Letter], rules: [Rule]) -> Bool {
  any so_far: Cluster {
    so_far.result.span == span
      and so_far.steps.size == 1000
      and follows_rules(so_far, letters, rules)
      and not is_finished(so_far, rules)
      and any index, rule in rules {
        is_busiest(index, rules, so_far.steps)
          and rule.name == refusal.rule_name
          and rule.line == refusal.line
      }
  }
}

spec fn is_shaped(cluster: Cluster, letters: [Letter], rules: [Rule]) -> Bool {
  span = cluster.result.span
  is_bounded = cluster.steps.size <= budget.most_steps(rules, span.end - span.start)
  follows_rules(cluster, letters, rules) and is_finished(cluster, rules) and is_bounded
}

spec fn follows_rules(cluster: Cluster, letters: [Letter], rules: [Rule]) -> Bool {
  // With Stage's claim, this keeps each character traceable and in its own cluster.
  keeps_span = every step in cluster.steps { step.before.span == cluster.result.span }
  starts_as_typed = is_typed(cluster.stage(0), letters)

  // Each step lists the rules that matched, and fires the earliest at its leftmost match.
  lists_all = every step in cluster.steps { lists_matches(step.matches, rules, step.before.glyphs) }
  fires_first = every i, step in cluster.steps { follows(cluster.stage(i + 1), step, rules) }

  keeps_span and starts_as_typed and lists_all and fires_first
}

spec fn is_finished(cluster: Cluster, rules: [Rule]) -> Bool {
  every index, rule in rules { not matches(rule, index, cluster.result.glyphs) }
}

spec fn follows(next: Stage, step: Step, rules: [Rule]) -> Bool {
  first = step.matches[0]
  first.rule < rules.size and is_effect(step.before, next, rules[first.rule], first.rule, first.at)
}
