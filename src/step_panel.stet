// One step of the current cluster: the rule that fires, what it does, and the rules that it beat.
import extra/term_ui as ui
import extra/tui { Run, Style }
import ./app { App }
import ./look { run }
import ./rule { Rule }
import ./shaping { Step }
import ./stage { Glyph, Stage }

// In a very long cluster, only this many glyphs are shown on each side of a change.
const glyphs_in_view = 12

pub fn show(app: App) {
  steps = app.cluster().steps
  if steps.get(app.steps_done) is some(step) {
    title = "Step {app.steps_done + 1} of {steps.size}"
    ui.panel(title, padding: (1, 0), () => show_step(app, step))
  } else {
    ui.panel(
      "Result after {steps.size.with_noun("step", "steps")}",
      padding: (1, 0),
      () => show_result(app),
    )
  }
}

fn show_step(app: App, step: Step) {
  rules = app.shaped.font.rules
  winner = step.winner()
  fired = rules[winner.rule]
  after = app.cluster().stage(app.steps_done + 1)
  others = step.matches[1..].map(it => rules[it.rule].name)

  field("rule", [run(fired.name, look.good), run("  {fired.text}")])
  field("before", glyph_runs(step.before, winner.at, fired.target_size))
  field("after", glyph_runs(after, step.before.landing(fired, winner.at), result_size(fired)))
  if others.is_empty() {
    field("also", [run("no other rule matches", look.muted)])
  } else {
    field("also", [run(others.join(", "), look.caution), run("  (later in the file)", look.muted)])
  }
}

// How many glyphs a rule leaves for its target.
fn result_size(fired: Rule) -> Size {
  match fired.action {
    :replace(outputs) => outputs.size
    :move(_, _) => fired.target_size
    :remove => 0
  }
}

fn show_result(app: App) {
  cluster = app.cluster()
  rules = app.shaped.font.rules
  removals = cluster.result.removals.first_items(glyphs_in_view).map(it => {
    "{look.numbered_name(it.glyph.value)} by {rules[it.rule].name}"
  })

  field("rule", [run("no rule matches", look.muted)])
  field("typed", glyph_runs(cluster.stage(0), 0, none))
  field("drawn", glyph_runs(cluster.result, 0, none))
  if removals.is_empty() {
    field("gone", [run("nothing was removed", look.muted)])
  } else {
    field("gone", [
      run(removals.join(", ")),
      left_out(cluster.result.removals.size - removals.size),
    ])
  }
}

fn field(name: Str, take runs: List<Run>) {
  ui.row(gap: 2, () => {
    ui.label(name, style: look.muted, width: :fixed(6))
    ui.styled_text(runs, width: :fill)
  })
}

// Lists the glyphs around `start`, with brackets around the `changed` ones that begin there.
fn glyph_runs(stage: Stage, start: Size, changed: Size?) -> List<Run> {
  end = start + (changed else 0)
  first = max(start - glyphs_in_view, 0)
  last = min(end + glyphs_in_view, stage.glyphs.size)
  var words = List<List<Run>>()
  if first > 0 { words.push([run("({first} more)", look.muted)]) }
  for glyph in stage.glyphs[first..start] { words.push(one_glyph(glyph.value, look.plain)) }
  if changed is not none {
    inside = stage.glyphs[start..end].map(it => one_glyph(it.value, look.good)).join([run(" ")])
    words.push([run("[", look.good)] + inside + [run("]", look.good)])
  }

  for glyph in stage.glyphs[end..last] { words.push(one_glyph(glyph.value, look.plain)) }
  words.join([run(" ")]) + [left_out(stage.glyphs.size - last)]
}

fn one_glyph(glyph: Glyph, style: Style) -> List<Run> {
  [run(glyph.name, style), run("({look.character_numbers(glyph)})", look.muted)]
}

fn left_out(count: Int) -> Run {
  run(if count > 0 { " ({count} more)" } else { "" }, look.muted)
}
