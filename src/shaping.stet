// Runs a headline through a font's rules, and keeps every step.
import ./budget
import ./clusters { Span, covers, is_cluster }
import ./effects { is_effect }
import ./font { Font }
import ./headline { Letter }
import ./matching { Match, lists_matches, matches }
import ./play { Play, is_in_play }
import ./rule { Rule }
import ./stage { Glyph, Stage, is_typed }

// The most steps that a cluster may take. The claims spell it out, so that they check it too.
const max_steps = 1000

// `matches` has every rule in play that matched `before`. The first of them fired. `idle` has the
// rules that matched it too, but were too late or off.
pub data Step { before: Stage, matches: List<Match>, idle: List<Match> } where matches.size > 0

// `idle` has the rules that match the result, which are all too late or off.
pub data Cluster { steps: List<Step>, result: Stage, idle: List<Match> }

pub type Shaping {
  pub readonly font: Font,
  // The positions of the features that are switched off.
  pub readonly off: Set<Size>,
  pub readonly letters: List<Letter>,
  pub readonly clusters: List<Cluster>,
}
  // The clusters are the whole headline, in order. They break where the font's joins say, and
  // each is shaped by its rules.
  claim covers(@clusters.map(it => it.result.span), @letters.size)
  claim every cluster in @clusters { is_cluster(cluster.result.span, @font.joins, @letters) }
  claim every cluster in @clusters { is_shaped(cluster, @letters, @font.rules, @off) }
  // The screen shows only a Shaping, so no rules can make it wait for more steps than this.
  claim every cluster in @clusters { cluster.steps.size <= 1000 }
  claim is_in_feature_order(@font.rules)
  claim every cluster in @clusters { keeps_to_features(cluster.steps, @font.rules, @off) }

// Refuses a font for a headline. It has the first cluster that needs too many steps, and the rule
// that fired most often in it.
pub data Runaway { cluster_index: Size, rule_name: Text, line: Int }

// This is terse so that it fits in the bottom line, after "Kept the old rules."
pub Runaway is Shown {
  fn text(self) -> Text {
    cluster = @cluster_index + 1
    "Cluster {cluster} tops {max_steps.with_commas()} steps: {@rule_name}, line {@line}"
  }
}

pub fn Step.winner(self) -> Match { @matches[0] }

// Returns the glyphs that the step changes.
pub fn Step.target(self, rules: [Rule]) -> [Frozen<Glyph>] {
  winner = @winner()
  @before.glyphs[winner.at..winner.at + rules[winner.rule].target_size]
}

// Returns the cluster as it was after `count` steps.
pub fn Cluster.stage(self, count: Size) -> read Stage {
  require count <= @steps.size

  // Other claims use this function, so a slip here would change what they mean.
  claim identical(result, (@steps.map(it => it.before) + [@result])[count])

  if count < @steps.size { @steps[count].before } else { @result }
}

pub fn Shaping.is_off(self, rule: Size) -> Bool { @off.has(@font.rules[rule].feature) }

// Returns the names of the features that are off, in the file's order.
pub fn Shaping.off_names(self) -> List<Text> {
  @off.keys().sorted().map(it => @font.features[it].name)
}

// Returns what's in play after `count` of a cluster's steps.
pub fn Shaping.play(self, cluster: Cluster, count: Size) -> Play {
  Play { reached: feature_reached(cluster.steps, count, @font.rules), off: @off }
}

// Returns the feature that a cluster has reached after `count` of its steps.
fn feature_reached(steps: [Step], count: Size, rules: [Rule]) -> Size {
  if count == 0 { 0 } else { rules[steps[count - 1].winner().rule].feature }
}

// Returns the positions of the steps at which a rule fires.
pub fn Cluster.steps_won_by(self, rule: Size) -> List<Size> {
  claim every at in result { at < @steps.size }
  claim every i in 1..result.size { result[i - 1] < result[i] }
  claim every at, step in @steps { result.has(at) == (step.matches[0].rule == rule) }

  var won = List<Size>()
  for at, step in @steps {
    if step.winner().rule == rule { won.push(at) }
  }

  won
}

// Returns the last step at which a rule matches in play. If the rule never fires, this step's
// winner is what stopped it, since the earlier ones only made it wait.
pub fn Cluster.last_step_matching(self, rule: Size) -> Size? {
  claim if result is some(at) { at < @steps.size and lists_rule(@steps[at], rule) }
  claim every at, step in @steps {
    if lists_rule(step, rule) { result is some(last) and at <= last }
  }

  @steps.find_last_where(step => step.matches.any(it => it.rule == rule))
}

pub spec fn lists_rule(step: Step, rule: Size) -> Bool {
  any one in step.matches { one.rule == rule }
}

// Returns the rules in play that match after `count` steps.
pub fn Cluster.in_play_after(self, count: Size) -> [Match] {
  if count < @steps.size { @steps[count].matches } else { [] }
}

// Returns the rules that match after `count` steps, but are too late or off.
pub fn Cluster.idle_after(self, count: Size) -> [Match] {
  if count < @steps.size { @steps[count].idle } else { @idle }
}

// Says whether a rule matches after `count` steps, in play or not.
pub fn Cluster.has_match(self, rule: Size, count: Size) -> Bool {
  claim result == records_match(self, rule, count)

  @idle_after(count).any(it => it.rule == rule) or @in_play_after(count).any(it => it.rule == rule)
}

pub spec fn records_match(cluster: Cluster, rule: Size, count: Int) -> Bool {
  step = cluster.steps.get(count) else return any one in cluster.idle { one.rule == rule }
  lists_rule(step, rule) or any one in step.idle { one.rule == rule }
}

pub proof fn records_are_true(shaped: Shaping, index: Size, rule: Size, count: Size) {
  require index < shaped.clusters.size, rule < shaped.font.rules.size
  require count <= shaped.clusters[index].steps.size

  spec cluster = shaped.clusters[index]
  claim records_match(cluster, rule, count)
    == matches(shaped.font.rules[rule], rule, cluster.stage(count).glyphs)
}

// A step lists a rule among those in play only while that rule's feature isn't over.
pub proof fn listed_is_in_time(shaped: Shaping, index: Size, rule: Size, count: Size) {
  require index < shaped.clusters.size, rule < shaped.font.rules.size

  spec cluster = shaped.clusters[index]
  spec rules = shaped.font.rules
  claim if count < cluster.steps.size and lists_rule(cluster.steps[count], rule) {
    not has_passed(cluster, count, rules[rule], rules)
  }
}

// Nobody is sent after a rule that only made theirs wait: a rule matches in play just before the
// step that's blamed, and never again. No step is blamed only if it never matches in play.
pub proof fn blamed_step_is_final(shaped: Shaping, index: Size, rule: Size, count: Size) {
  require index < shaped.clusters.size, rule < shaped.font.rules.size
  require count <= shaped.clusters[index].steps.size

  // This looks at the glyphs themselves, and not at what the step recorded.
  spec cluster = shaped.clusters[index]
  spec rules = shaped.font.rules
  spec matches_in_play = matches(rules[rule], rule, cluster.stage(count).glyphs)
    and not shaped.off.has(rules[rule].feature)
    and not has_passed(cluster, count, rules[rule], rules)
  spec blamed = cluster.last_step_matching(rule)
  claim if blamed == count { matches_in_play }
  claim if matches_in_play { blamed is some(at) and count <= at }

  prove is_shaped(cluster, shaped.letters, rules, shaped.off)
  prove has_passed(cluster, count, rules[rule], rules)
    == (rules[rule].feature < reached(cluster.steps, count, rules))
  prove matches_in_play == (count < cluster.steps.size and lists_rule(cluster.steps[count], rule))
}

// No rule is robbed of its turn: a feature that's on isn't left while one of its rules matches.
pub proof fn no_feature_ends_early(shaped: Shaping, index: Size, rule: Size, count: Size) {
  require index < shaped.clusters.size, rule < shaped.font.rules.size
  require count < shaped.clusters[index].steps.size

  spec cluster = shaped.clusters[index]
  spec rules = shaped.font.rules
  spec step = cluster.steps[count]
  spec is_waiting = matches(rules[rule], rule, step.before.glyphs)
    and not shaped.off.has(rules[rule].feature)
    and not has_passed(cluster, count, rules[rule], rules)
  claim if is_waiting { feature_fired(step, rules) <= rules[rule].feature }

  prove if is_waiting { lists_rule(step, rule) }
  prove every i in 1..step.matches.size { step.matches[i - 1].rule < step.matches[i].rule }
}

// A font without features has all of its rules in play throughout.
pub proof fn without_features(shaped: Shaping, index: Size) {
  require index < shaped.clusters.size, shaped.off.size == 0
  require every rule in shaped.font.rules { rule.feature == 0 }

  spec cluster = shaped.clusters[index]
  claim every step in cluster.steps { step.idle.size == 0 }
  claim every at, rule in shaped.font.rules { not matches(rule, at, cluster.result.glyphs) }

  spec rules = shaped.font.rules
  prove is_shaped(cluster, shaped.letters, rules, shaped.off)
  prove every step in cluster.steps {
    if step.idle.size > 0 { step.idle[0].rule >= rules.size }
  }
}

// Says that a rule of a later feature than `rule`'s fires in the cluster's first `count` steps.
pub spec fn has_passed(cluster: Cluster, count: Int, rule: Rule, rules: [Rule]) -> Bool {
  any i, step in cluster.steps { i < count and feature_fired(step, rules) > rule.feature }
}

pub fn shape(take font: Font, text: Str, off: Set<Size> = Set()) -> Shaping {
  require every i in 1..font.rules.size { font.rules[i - 1].feature <= font.rules[i].feature }

  claim if succeeds { result.letters.map(it => it.char) == text.char_list() }
  claim if succeeds {
    identical(result.font, old font) and identical(result.off, off)
  }

  claim terminates

  // It refuses only for a cluster that really needs more steps, and names the first of those.
  claim if fails Runaway(refusal) {
    is_just(refusal, old font, headline.letters_of(old font, text), off)
  }

  letters = headline.letters_of(font, text)
  spans = clusters.split(font.joins, letters)
  var shaped = List<Cluster>()
  for index, span in spans {
    shaped.push(shape_cluster(font.rules, off, letters, span, index))
  }

  Shaping { font, off, letters, clusters: shaped }
}

fn shape_cluster(
  rules: [Rule],
  off: Set<Size>,
  letters: [Letter],
  span: Span,
  index: Size,
) -> Cluster {
  claim if succeeds {
    result.result.span == span
      and is_shaped(result, letters, rules, off)
      and result.steps.size <= 1000
  }

  claim if succeeds { keeps_to_features(result.steps, rules, off) }
  claim if fails Runaway(refusal) {
    refusal.cluster_index == index and runs_away(refusal, span, letters, rules, off)
  }

  var steps = List<Step>(), current = Stage.typed(letters, span)
  proof budget.typed_budget(rules, current.glyphs)
  loop {
    invariant steps.size + budget.budget(rules, current.glyphs)
      <= budget.most_steps(rules, span.end - span.start)
    decreases budget.budget(rules, current.glyphs)

    play = Play { reached: feature_reached(steps, steps.size, rules), off }
    (found, idle) = matching.all_matches(rules, current.glyphs, play)
    winner = found.first() else return Cluster { steps, result: current, idle }
    if steps.size == max_steps {
      busiest = rules[busiest_rule(rules, steps)]
      spec so_far = Cluster { steps, result: current, idle }
      prove follows_rules(so_far, letters, rules, off) and not is_finished(so_far, rules, off)
      fail Runaway { cluster_index: index, rule_name: busiest.name, line: busiest.line }
    }

    next = current.after(rules[winner.rule], winner.rule, winner.at)
    proof budget.step_spends(rules, winner.rule, winner.at, current, next)
    steps.push(Step { before: replace(edit current, next), matches: found, idle })
  }
}

// Returns the rule that fires at the most steps, or the earliest of those that tie.
fn busiest_rule(rules: [Rule], steps: [Step]) -> Size {
  claim is_busiest(result, rules, steps)

  counts = List.filled_by(rules.size, rule => steps.count(it => it.winner().rule == rule))
  counts.find_max_by(it => it) else panic("a rule has fired")
}

spec fn is_busiest(index: Int, rules: [Rule], steps: [Step]) -> Bool {
  0 <= index < rules.size
    and (every earlier in 0..index { firings(earlier, steps) < firings(index, steps) })
    and every later in index..rules.size { firings(later, steps) <= firings(index, steps) }
}

spec fn firings(index: Int, steps: [Step]) -> Int { steps.count(it => it.matches[0].rule == index) }

// Says that the refusal's cluster runs away, and that each one before it ends within the limit.
spec fn is_just(refusal: Runaway, font: Font, letters: [Letter], off: Set<Size>) -> Bool {
  any spans: List<Span> {
    covers(spans, letters.size)
      and (every span in spans { is_cluster(span, font.joins, letters) })
      and refusal.cluster_index < spans.size
      and runs_away(refusal, spans[refusal.cluster_index], letters, font.rules, off)
      and every earlier in 0..refusal.cluster_index {
        ends_in_time(spans[earlier], letters, font.rules, off)
      }
  }
}

spec fn ends_in_time(span: Span, letters: [Letter], rules: [Rule], off: Set<Size>) -> Bool {
  any cluster: Cluster {
    cluster.result.span == span
      and is_shaped(cluster, letters, rules, off)
      and cluster.steps.size <= 1000
  }
}

// Says that a rule in play still matches after the cluster's first 1,000 steps, and that the
// refusal names the rule that fired most often in them.
spec fn runs_away(
  refusal: Runaway,
  span: Span,
  letters: [Letter],
  rules: [Rule],
  off: Set<Size>,
) -> Bool {
  any so_far: Cluster {
    so_far.result.span == span
      and so_far.steps.size == 1000
      and follows_rules(so_far, letters, rules, off)
      and not is_finished(so_far, rules, off)
      and any index, rule in rules {
        is_busiest(index, rules, so_far.steps)
          and rule.name == refusal.rule_name
          and rule.line == refusal.line
      }
  }
}

spec fn is_shaped(cluster: Cluster, letters: [Letter], rules: [Rule], off: Set<Size>) -> Bool {
  span = cluster.result.span
  is_bounded = cluster.steps.size <= budget.most_steps(rules, span.end - span.start)
  follows_rules(cluster, letters, rules, off)
    and is_finished(cluster, rules, off)
    and lists_idle(cluster, rules, off)
    and is_bounded
}

spec fn follows_rules(cluster: Cluster, letters: [Letter], rules: [Rule], off: Set<Size>) -> Bool {
  // With Stage's claim, this keeps each character traceable and in its own cluster.
  keeps_span = every step in cluster.steps { step.before.span == cluster.result.span }
  starts_as_typed = is_typed(cluster.stage(0), letters)

  // Each step lists the rules that matched, and fires the earliest in play at its leftmost match.
  lists_all = every i, step in cluster.steps {
    play = Play { reached: reached(cluster.steps, i, rules), off }
    lists_matches(step.matches, step.idle, rules, step.before.glyphs, play)
  }

  fires_first = every i, step in cluster.steps { follows(cluster.stage(i + 1), step, rules) }

  keeps_span and starts_as_typed and lists_all and fires_first
}

spec fn is_finished(cluster: Cluster, rules: [Rule], off: Set<Size>) -> Bool {
  play = Play { reached: reached(cluster.steps, cluster.steps.size, rules), off }
  every index, rule in rules {
    not (is_in_play(rule, play) and matches(rule, index, cluster.result.glyphs))
  }
}

spec fn lists_idle(cluster: Cluster, rules: [Rule], off: Set<Size>) -> Bool {
  play = Play { reached: reached(cluster.steps, cluster.steps.size, rules), off }
  lists_matches([], cluster.idle, rules, cluster.result.glyphs, play)
}

spec fn reached(steps: [Step], count: Int, rules: [Rule]) -> Size {
  last = steps.get(count - 1) else return 0
  feature_fired(last, rules)
}

pub spec fn feature_fired(step: Step, rules: [Rule]) -> Size {
  rules.get(step.matches[0].rule)?.feature else 0
}

spec fn is_in_feature_order(rules: [Rule]) -> Bool {
  every i, rule in rules {
    every earlier in 0..i { rules[earlier].feature <= rule.feature }
  }
}

// No rule fires while its feature is off, or after a later feature's rule has. This doesn't rely on
// what's said to be in play.
spec fn keeps_to_features(steps: [Step], rules: [Rule], off: Set<Size>) -> Bool {
  every i, step in steps {
    not off.has(feature_fired(step, rules)) and every earlier in 0..i {
      feature_fired(steps[earlier], rules) <= feature_fired(step, rules)
    }
  }
}

spec fn follows(next: Stage, step: Step, rules: [Rule]) -> Bool {
  first = step.matches[0]
  first.rule < rules.size and is_effect(step.before, next, rules[first.rule], first.rule, first.at)
}
