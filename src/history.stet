// What shaping records of one cluster, and what can be asked of that record.
//
// `rule_index` is a rule's position in the font. `steps_done` counts the steps that have been
// taken, so it's also the position of the next one.
import ./matching { Match }
import ./rule { Rule }
import ./shaping_spec { lists_in_play, records_match }
import ./stage { Glyph, Stage }

// `in_play` has every rule in play that matched `before`. The first of them fired. `idle` has the
// rules that matched it too, but were too late or off.
pub data Step { before: Stage, in_play: List<Match>, idle: List<Match> } where in_play.size > 0

// `idle` has the rules that match the result, which are all too late or off.
pub data Cluster { steps: List<Step>, result: Stage, idle: List<Match> }

pub fn Step.winner(self) -> Match { @in_play[0] }

// Returns the glyphs that the step changes.
pub fn Step.target(self, rules: [Rule]) -> [Frozen<Glyph>] {
  winner = @winner()
  @before.glyphs[winner.at..winner.at + rules[winner.rule_index].target_size]
}

// Returns the cluster as it was after `steps_done` steps.
pub fn Cluster.stage(self, steps_done: Size) -> read Stage {
  require steps_done <= @steps.size

  // Other claims use this function, so a slip here would change what they mean.
  claim identical(result, (@steps.map(it => it.before) + [@result])[steps_done])

  if steps_done < @steps.size { @steps[steps_done].before } else { @result }
}

// Returns the positions of the steps at which a rule fires.
pub fn Cluster.steps_won_by(self, rule_index: Size) -> List<Size> {
  claim every at in result { at < @steps.size }
  claim every i in 1..result.size { result[i - 1] < result[i] }
  claim every at, step in @steps { result.has(at) == (step.in_play[0].rule_index == rule_index) }

  var won = List<Size>()
  for at, step in @steps {
    if step.winner().rule_index == rule_index { won.push(at) }
  }

  won
}

// Returns the last step at which a rule matches in play. If the rule never fires, this step's
// winner is what stopped it, since the earlier ones only made it wait.
pub fn Cluster.last_step_matching(self, rule_index: Size) -> Size? {
  claim if result is some(at) { at < @steps.size and lists_in_play(@steps[at], rule_index) }
  claim every at, step in @steps {
    if lists_in_play(step, rule_index) { result is some(last) and at <= last }
  }

  @steps.find_last_where(step => step.in_play.any(it => it.rule_index == rule_index))
}

// Returns the rules in play that match after `steps_done` steps.
pub fn Cluster.in_play_after(self, steps_done: Size) -> [Match] {
  if steps_done < @steps.size { @steps[steps_done].in_play } else { [] }
}

// Returns the rules that match after `steps_done` steps, but are too late or off.
pub fn Cluster.idle_after(self, steps_done: Size) -> [Match] {
  if steps_done < @steps.size { @steps[steps_done].idle } else { @idle }
}

// Says whether a rule matches after `steps_done` steps, in play or not.
pub fn Cluster.has_match(self, rule_index: Size, steps_done: Size) -> Bool {
  claim result == records_match(self, rule_index, steps_done)

  @idle_after(steps_done).any(it => it.rule_index == rule_index)
    or @in_play_after(steps_done).any(it => it.rule_index == rule_index)
}
