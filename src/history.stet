// What shaping records of one cluster, and what can be asked of that record.
import ./matching { Match }
import ./rule { Rule }
import ./shaping_spec { lists_rule, records_match }
import ./stage { Glyph, Stage }

// `matches` has every rule in play that matched `before`. The first of them fired. `idle` has the
// rules that matched it too, but were too late or off.
pub data Step { before: Stage, matches: List<Match>, idle: List<Match> } where matches.size > 0

// `idle` has the rules that match the result, which are all too late or off.
pub data Cluster { steps: List<Step>, result: Stage, idle: List<Match> }

pub fn Step.winner(self) -> Match { @matches[0] }

// Returns the glyphs that the step changes.
pub fn Step.target(self, rules: [Rule]) -> [Frozen<Glyph>] {
  winner = @winner()
  @before.glyphs[winner.at..winner.at + rules[winner.rule].target_size]
}

// Returns the cluster as it was after `count` steps.
pub fn Cluster.stage(self, count: Size) -> read Stage {
  require count <= @steps.size

  // Other claims use this function, so a slip here would change what they mean.
  claim identical(result, (@steps.map(it => it.before) + [@result])[count])

  if count < @steps.size { @steps[count].before } else { @result }
}

// Returns the positions of the steps at which a rule fires.
pub fn Cluster.steps_won_by(self, rule: Size) -> List<Size> {
  claim every at in result { at < @steps.size }
  claim every i in 1..result.size { result[i - 1] < result[i] }
  claim every at, step in @steps { result.has(at) == (step.matches[0].rule == rule) }

  var won = List<Size>()
  for at, step in @steps {
    if step.winner().rule == rule { won.push(at) }
  }

  won
}

// Returns the last step at which a rule matches in play. If the rule never fires, this step's
// winner is what stopped it, since the earlier ones only made it wait.
pub fn Cluster.last_step_matching(self, rule: Size) -> Size? {
  claim if result is some(at) { at < @steps.size and lists_rule(@steps[at], rule) }
  claim every at, step in @steps {
    if lists_rule(step, rule) { result is some(last) and at <= last }
  }

  @steps.find_last_where(step => step.matches.any(it => it.rule == rule))
}

// Returns the rules in play that match after `count` steps.
pub fn Cluster.in_play_after(self, count: Size) -> [Match] {
  if count < @steps.size { @steps[count].matches } else { [] }
}

// Returns the rules that match after `count` steps, but are too late or off.
pub fn Cluster.idle_after(self, count: Size) -> [Match] {
  if count < @steps.size { @steps[count].idle } else { @idle }
}

// Says whether a rule matches after `count` steps, in play or not.
pub fn Cluster.has_match(self, rule: Size, count: Size) -> Bool {
  claim result == records_match(self, rule, count)

  @idle_after(count).any(it => it.rule == rule) or @in_play_after(count).any(it => it.rule == rule)
}
