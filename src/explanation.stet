// Puts a diagnosis into words.
import ./diagnosis { NearMiss }
import ./headline
import ./history { Cluster, Step }
import ./look
import ./outcome { outcome_of }
import ./rule { Rule }
import ./shaping { Shaping }
import ./stage { Glyph, Stage, names_of }

// Says in a few words what's in the way.
pub fn blocker_name(stage: Stage, miss: NearMiss) -> Text {
  glyph = stage.glyphs.get(miss.blocker_position()) else {
    return if miss.blocker_position() < 0 { "the cluster's start" } else { "the cluster's end" }
  }

  look.numbered_name(glyph.value)
}

// Says what's wrong with the blocker, and how it came to be there.
pub fn blocker_reason(shaped: Shaping, stage: Stage, miss: NearMiss) -> Text {
  position = miss.blocker_position()
  needs = match miss.blocker.role {
    :target | :neighbor => "The rule needs {miss.blocker.wanted.text} there."
    :crossed => "The rule only moves over {miss.blocker.wanted.text}."
  }

  match miss.fault {
    :wrong_glyph => "{needs} {origin(shaped, stage.glyphs[position].value)}"
    :cluster_ends => "{needs} {beyond_edge(shaped, stage, is_start: position < 0)}"
    :already_shaped => "This rule has already shaped that glyph, and never does so twice."
  }
}

fn origin(shaped: Shaping, glyph: Glyph) -> Text {
  rules = glyph.shaped_by.keys().sorted().map(it => shaped.font.rules[it].name)
  if rules.is_empty() {
    return "It found {character(shaped, glyph.characters.key_at(0))}."
  }

  "It found {glyph.name}, which was shaped by {rules.join(", ")}."
}

fn beyond_edge(shaped: Shaping, stage: Stage, is_start: Bool) -> Text {
  span = stage.span
  if is_start {
    if span.start == 0 { return "The headline starts here." }
    "No join ties this cluster to {character(shaped, span.start - 1)}."
  } else {
    if span.end == shaped.letters.size { return "The headline ends here." }
    "No join ties this cluster to {character(shaped, span.end)}."
  }
}

pub fn character(shaped: Shaping, at: Size) -> Text {
  letter = shaped.letters[at]
  warning = if letter.is_known { "" } else { ", which the rules file doesn't list" }
  "character {at + 1}, {letter.name} ({headline.code_point(letter.char)}){warning}"
}

// Says what becomes of a rule over all of a cluster's steps.
pub fn rule_outcome(shaped: Shaping, cluster: Cluster, rule_index: Size) -> Text {
  match outcome_of(cluster, rule_index) {
    :fires(steps) => {
      noun = if steps.size == 1 { "step" } else { "steps" }
      "In this cluster it fires at {noun} {step_numbers(steps)}."
    }
    :loses(last) => {
      winner = shaped.font.rules[cluster.steps[last].winner().rule_index].name
      "It never fires in this cluster: it last matches at step {last + 1}, where {winner} wins."
    }
    :out_of_play(first) if shaped.is_off(rule_index) => {
      when = if first < cluster.steps.size { "step {first + 1}" } else { "the result" }
      "In this cluster it would first match at {when}."
    }
    :out_of_play(_) => "In this cluster it never matches in time."
    :never_matches => "It never matches in this cluster."
  }
}

pub fn step_numbers(steps: [Size]) -> Text { steps.map(it => "{it + 1}").join(",") }

// Says what a step does to its target, as in "ka virama becomes ka.half".
pub fn change(rules: [Rule], step: Step, after: Stage) -> Text {
  at = step.winner().at
  fired = rules[step.winner().rule_index]
  target = names_of(step.target(rules))
  match fired.action {
    :replace(outputs) => "{target} becomes {names_of(after.glyphs[at..at + outputs.size])}"
    :move(direction, _) => {
      landing = step.before.landing(fired, at)
      crossed = match direction {
        :left => step.before.glyphs[landing..at]
        :right => after.glyphs[at..landing]
      }

      "{target} moves {direction.name} over {names_of(crossed)}"
    }
    :remove => "{target} is removed"
  }
}
