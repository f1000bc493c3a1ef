// The current cluster's characters, and the path that the selected one takes.
import extra/term_ui as ui
import ./app { App }
import ./explanation
import ./look { run }
import ./tracing

const columns = [
  ui.TableColumn { title: "No.", width: :fit },
  ui.TableColumn { title: "Letter", width: :fill },
  ui.TableColumn { title: "Becomes", width: :weighted(2) },
]

pub fn show_list(edit app: App) {
  span = app.stage().span
  count = span.end - span.start
  chosen = ui.table_list("characters", columns, count, app.character_index, (row, column) => {
    character = span.start + row
    match column {
      0 => ui.label("{character + 1}")
      1 => ui.label(app.shaped.letters[character].name)
      else => {
        glyphs = tracing.fate(app.cluster().result, character).glyphs
        ui.label(if glyphs.is_empty() { "(removed)" } else { glyphs.join(" ") })
      }
    }
  })

  app.select_character(chosen)
}

pub fn show_details(app: App) {
  character = app.character()
  cluster = app.cluster()
  rules = app.shaped.font.rules
  ui.text("This is {explanation.character(app.shaped.value, character)}.")

  steps = tracing.steps_changing(cluster, rules, character)
  if steps.is_empty() { ui.text("No rule changes it.", style: look.muted) }
  for at in steps {
    step = cluster.steps[at]
    ui.styled_text([
      run(
        "Step {at + 1}, {rules[step.winner().rule_index].name}: ",
        if at == app.steps_done { look.good } else { look.muted },
      ),
      run(explanation.change(rules, step, cluster.stage(at + 1))),
    ])
  }

  fate = tracing.fate(cluster.result, character)
  removers = Set.of(fate.removed_by).map(it => rules[it].name).join(", ")
  if fate.glyphs.is_empty() {
    return ui.text("It's removed by {removers}.", style: look.caution)
  }

  ui.text("It's drawn as {fate.glyphs.join(" and ")}.", style: look.good)
  if not removers.is_empty() {
    ui.text("Part of it is removed by {removers}.", style: look.caution)
  }
}
