// A rule's state at the step that's on the screen, and the word for it.
import extra/tui { Style }
import ./app { App }
import ./blame
import ./diagnosis
import ./look
import ./matching

pub table RuleState | word: Str   | style: Style {
  fires             | "fires"     | look.good
  outranked         | "outranked" | look.caution
  too_late          | "too late"  | look.caution
  off               | "off"       | look.muted
  blocked           | "blocked"   | look.bad
  done              | "done"      | look.muted
  no_match          | "no match"  | look.muted
}

// Most rules share a virama with most clusters, so "blocked" is kept for those that fail in just
// one place.
pub fn state_of(app: App, rule_index: Size) -> RuleState {
  // Nobody passes over a rule that one stray glyph has stopped.
  claim if blame.has_one_wrong_neighbor(
    app.shaped.font.rules[rule_index],
    rule_index,
    app.stage().glyphs,
  ) {
    result.word != "no match"
  }

  spec is_off = app.shaped.off.has(app.shaped.font.rules[rule_index].feature)
  spec is_match =
    matching.matches(app.shaped.font.rules[rule_index], rule_index, app.stage().glyphs)
  claim (result.word == "off") == is_off
  claim (result.word == "too late") == (is_match and not is_off and app.has_passed(rule_index))
  claim if is_match { result.word != "blocked" and result.word != "no match" }

  if app.shaped.is_off(rule_index) { return :off }
  match app.verdict(rule_index) {
    :fires(_) | :outranked(_, _) | :idle(_) => state_of_match(app, rule_index)
    :blocked(misses) => {
      if misses[0].fault is :already_shaped { return :done }
      rule = app.shaped.font.rules[rule_index]
      proof blame.one_neighbor_is_one_fault(misses, rule, rule_index, app.stage().glyphs)
      faults = diagnosis.fault_count(rule, rule_index, app.stage().glyphs, misses[0].at)
      if faults == 1 { :blocked } else { :no_match }
    }
    :absent => :no_match
  }
}

// This is for a rule that's known to match, so it needn't search the cluster.
pub fn state_of_match(app: App, rule_index: Size) -> RuleState {
  if app.shaped.is_off(rule_index) { return :off }
  play = app.shaped.play(app.cluster(), app.steps_done)
  if not play.has(app.shaped.font.rules[rule_index]) { return :too_late }
  winner = app.cluster().steps[app.steps_done].winner()
  if winner.rule_index == rule_index { :fires } else { :outranked }
}
