// Runs a headline through a font's rules, and keeps every step.
import ./clusters { Span }
import ./font { Font }
import ./headline { Letter }
import ./matching { Match, lists_matches, matches }
import ./rule { Rule }
import ./stage { Glyph, Stage }

// `matches` has every rule that matched `before`. The first of them fired.
pub data Step { before: Stage, matches: List<Match> } where matches.size > 0

pub data Cluster { steps: List<Step>, result: Stage }

pub data Shaping { font: Font, letters: List<Letter>, clusters: List<Cluster> }

pub fn Step.winner(self) -> Match { @matches[0] }

// Returns the glyphs that the step changes.
pub fn Step.target(self, rules: [Rule]) -> [Frozen<Glyph>] {
  winner = @winner()
  @before.glyphs[winner.at..winner.at + rules[winner.rule].target_size]
}

// Returns the cluster as it was after `count` steps.
pub fn Cluster.stage(self, count: Size) -> read Stage {
  require count <= @steps.size

  if count < @steps.size { @steps[count].before } else { @result }
}

// Returns the positions of the steps at which a rule fires.
pub fn Cluster.steps_won_by(self, rule: Size) -> List<Size> {
  var won = List<Size>()
  for at, step in @steps {
    if step.winner().rule == rule { won.push(at) }
  }

  won
}

pub fn Cluster.first_step_matching(self, rule: Size) -> Size? {
  @steps.find_where(step => step.matches.any(it => it.rule == rule))
}

pub fn shape(take font: Font, text: Str) -> Shaping {
  letters = headline.letters_of(font, text)
  spans = clusters.split(font.joins, letters)
  shaped = spans.map(span => shape_cluster(font.rules, letters, span))
  Shaping { font, letters, clusters: shaped }
}

// This ends because a step replaces its target with glyphs that one more rule has shaped, and no
// rule changes a glyph that it has shaped.
fn shape_cluster(rules: [Rule], letters: [Letter], span: Span) -> Cluster {
  // With Stage's claim, this keeps each character traceable and in its own cluster.
  claim result.result.span == span and every step in result.steps { step.before.span == span }

  // Each step lists the rules that matched, and fires the earliest. At the end none matches.
  claim every step in result.steps { lists_matches(step.matches, rules, step.before.glyphs) }
  claim every i, step in result.steps { follows(result.stage(i + 1), step, rules) }
  claim every index, rule in rules { not matches(rule, index, result.result.glyphs) }

  var steps = List<Step>(), current = Stage.typed(letters, span)
  loop {
    found = matching.all_matches(rules, current.glyphs)
    winner = found.first() else return Cluster { steps, result: current }
    next = current.after(rules[winner.rule], winner.rule, winner.at)
    steps.push(Step { before: replace(edit current, next), matches: found })
  }
}

spec fn follows(next: Stage, step: Step, rules: [Rule]) -> Bool {
  winner = step.matches[0]
  identical(next, step.before.after(rules[winner.rule], winner.rule, winner.at))
}
