// One step of the current cluster: the rule that fires, what it does, and the rules that it beat.
import extra/term_ui as ui
import extra/tui { Run, Style }
import ./app { App }
import ./history { Step }
import ./look { run }
import ./matching { Match }
import ./rule { Rule }
import ./rule_state { state_of_match }
import ./stage { Glyph, Removal, Stage }

// In a very long cluster, only this many glyphs are shown on each side of a change.
const glyphs_in_view = 12

const name_width = 6
const name_gap = 2

// The most rows that the rule may take, and that the rules that it beat may.
const rows_for_rules = 2

// The space that a field's text may take.
type Room { columns: Size, rows: Size }

// Draws the panel in at most `rows`, unless that's less than a row for each field. Whatever has no
// room is counted, so that no field can push another off the screen.
pub fn show(app: App, columns: Size, rows: Int) {
  // There's a border all around, and a blank column at each side.
  room = Room { columns: max(columns - 4 - name_width - name_gap, 1), rows: max(rows - 2, 4) }
  steps = app.cluster().steps
  if steps.get(app.steps_done) is some(step) {
    title = "Step {app.steps_done + 1} of {steps.size}"
    ui.panel(title, padding: (1, 0), () => show_step(app, step, room))
  } else {
    ui.panel(
      "Result after {steps.size.with_noun("step", "steps")}",
      padding: (1, 0),
      () => show_result(app, room),
    )
  }
}

fn show_step(app: App, step: Step, room: Room) {
  rules = app.shaped.font.rules
  winner = step.winner()
  fired = rules[winner.rule_index]
  after = app.cluster().stage(app.steps_done + 1)
  landing = step.before.landing(fired, winner.at)

  rule_room = Room { ..room, rows: min(room.rows / 4, rows_for_rules) }
  rule = [run(app.shaped.font.full_name(fired), look.good), run("  {fired.text}")]
  also = loser_runs(app, step.in_play[1..], step.idle, rule_room)
  rows_left = room.rows - rule_room.rows_taken_by(rule) - rule_room.rows_taken_by(also)
  glyph_room = Room { ..room, rows: rows_left / 2 }

  field("rule", rule, rule_room)
  field("before", glyph_runs(step.before, winner.at, fired.target_size, glyph_room), glyph_room)
  field("after", glyph_runs(after, landing, result_size(fired), glyph_room), glyph_room)
  field("also", also, rule_room)
}

fn loser_runs(app: App, outranked: [Match], idle: [Match], room: Room) -> List<Run> {
  total = outranked.size + idle.size
  if total == 0 { return [run("no other rule matches", look.muted)] }

  // Each name takes at least three cells, with its comma.
  room.longest_fit(min(total, room.columns * room.rows / 3), count => {
    shown = first_losers(app, outranked, idle, count)
    if count == total { return shown }
    gap = if count == 0 { "" } else { "  " }
    shown + [run("{gap}({total - count} more: press a for all)", look.muted)]
  })
}

// Names `count` rules, beginning with those in play.
fn first_losers(app: App, outranked: [Match], idle: [Match], count: Size) -> List<Run> {
  rules = app.shaped.font.rules
  names = outranked.first_items(count).map(it => rules[it.rule_index].name)
  var runs: List<Run> = [run(names.join(", "), look.caution)]
  if not names.is_empty() and count == outranked.size + idle.size {
    runs.push(run("  (later in the file)", look.muted))
  }

  for i, one in idle[..count - names.size] {
    gap = if i > 0 { ", " } else if names.is_empty() { "" } else { "; " }
    runs.push(run("{gap}{rules[one.rule_index].name}", look.caution))
    runs.push(run(" ({state_of_match(app, one.rule_index).word})", look.muted))
  }

  runs
}

// Lists every rule that matches at this step, however many there are.
pub fn show_matches(app: App) {
  cluster = app.cluster()
  all = cluster.in_play_after(app.steps_done) + cluster.idle_after(app.steps_done)
  if all.is_empty() { return ui.text("No rule matches.") }
  ui.scroll_list("matches", all.size, i => {
    rule = app.shaped.font.rules[all[i].rule_index]
    state = state_of_match(app, all[i].rule_index)
    style = if state is :fires { look.good } else { look.caution }
    ui.styled_text([run(rule.name, style), run(" on line {rule.line}, {state.word}", look.muted)])
  })
}

// How many glyphs a rule leaves for its target.
fn result_size(fired: Rule) -> Size {
  match fired.action {
    :replace(outputs) => outputs.size
    :move(_, _) => fired.target_size
    :remove => 0
  }
}

fn show_result(app: App, room: Room) {
  cluster = app.cluster()

  // The rules that are too late or off take the place of the row that says that none matches.
  also_room = Room { ..room, rows: min(room.rows / 4, rows_for_rules) }
  also = loser_runs(app, [], cluster.idle, also_room)
  rule_rows = if cluster.idle.is_empty() { 1 } else { also_room.rows_taken_by(also) }
  share = Room { ..room, rows: (room.rows - rule_rows) / 3 }

  if cluster.idle.is_empty() {
    field("rule", [run("no rule matches", look.muted)], Room { ..room, rows: 1 })
  }

  field("typed", glyph_runs(cluster.stage(0), 0, none, share), share)
  field("drawn", glyph_runs(cluster.result, 0, none, share), share)
  field("gone", removal_runs(cluster.result.removals, app.shaped.font.rules, share), share)
  if not cluster.idle.is_empty() { field("also", also, also_room) }
}

fn removal_runs(removals: [Removal], rules: [Rule], room: Room) -> List<Run> {
  if removals.is_empty() { return [run("nothing was removed", look.muted)] }
  room.longest_fit(min(removals.size, glyphs_in_view), count => {
    shown = removals[..count].map(it => {
      "{look.numbered_name(it.glyph.value)} by {rules[it.rule_index].name}"
    })

    [run(shown.join(", ")), left_out(removals.size - count)]
  })
}

fn field(name: Str, take runs: List<Run>, room: Room) {
  ui.row(height: :at_most(room.rows), gap: name_gap, () => {
    ui.label(name, style: look.muted, width: :fixed(name_width))
    ui.styled_text(runs, width: :fill)
  })
}

fn Room.rows_taken_by(self, runs: [Run]) -> Int { min(tui.wrap(runs, @columns).size, @rows) }

// Returns the text for the largest count, up to `most`, that has room.
fn Room.longest_fit(self, most: Size, text_for: fn(Size) -> List<Run>) -> List<Run> {
  for count in reverse 1..most + 1 {
    runs = text_for(count)
    if tui.wrap(runs, @columns).size <= @rows { return runs }
  }

  text_for(0)
}

// Lists the glyphs around `start`, with brackets around the `changed` ones that begin there.
fn glyph_runs(stage: Stage, start: Size, changed: Size?, room: Room) -> List<Run> {
  room.longest_fit(glyphs_in_view, count => glyphs_around(stage, start, changed, count))
}

fn glyphs_around(stage: Stage, start: Size, changed: Size?, each_side: Size) -> List<Run> {
  end = start + (changed else 0)
  first = max(start - each_side, 0)
  last = min(end + each_side, stage.glyphs.size)
  var words = List<List<Run>>()
  if first > 0 { words.push([run("({first} more)", look.muted)]) }
  for glyph in stage.glyphs[first..start] { words.push(one_glyph(glyph.value, look.plain)) }
  if changed is not none {
    inside = stage.glyphs[start..end].map(it => one_glyph(it.value, look.good)).join([run(" ")])
    words.push([run("[", look.good)] + inside + [run("]", look.good)])
  }

  for glyph in stage.glyphs[end..last] { words.push(one_glyph(glyph.value, look.plain)) }
  words.join([run(" ")]) + [left_out(stage.glyphs.size - last)]
}

fn one_glyph(glyph: Glyph, style: Style) -> List<Run> {
  [run(glyph.name, style), run("({look.character_numbers(glyph)})", look.muted)]
}

fn left_out(count: Int) -> Run {
  run(if count > 0 { " ({count} more)" } else { "" }, look.muted)
}
