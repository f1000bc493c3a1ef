// The font's rules, and why the selected one does or doesn't fire at the current step.
import extra/term_ui as ui
import ./app { App }
import ./diagnosis { NearMisses }
import ./explanation
import ./look
import ./matching
import ./rule_state { state_of }

const columns = [
  ui.TableColumn { title: "Rule" },
  ui.TableColumn { title: "Now", width: :fixed(9) },
  ui.TableColumn { title: "Fires", width: :fixed(5) },
]

pub fn show_list(edit app: App) {
  count = app.shaped.font.rules.size
  chosen = ui.table_list("rules", columns, count, app.rule_index, (row, column) => match column {
    0 => ui.label(app.shaped.font.rules[row].name)
    1 => {
      state = state_of(app, row)
      ui.label(state.word, style: state.style)
    }
    else => ui.label(explanation.step_numbers(app.cluster().steps_won_by(row)))
  })

  app.select_rule(chosen)
}

pub fn show_details(app: App) {
  rules = app.shaped.font.rules
  rule = rules.get(app.rule_index) else return ui.text("The rules file has no shaping rules.")

  // The list may have cut the name short.
  ui.styled_text([
    look.run(app.shaped.font.full_name(rule)),
    look.run(", line {rule.line}: ", look.muted),
    look.run(rule.text),
  ])

  is_off = app.shaped.is_off(app.rule_index)
  if is_off {
    ui.text("{app.shaped.font.feature_name(rule)} is off.", style: look.caution)
  }

  match app.verdict(app.rule_index) {
    :fires(at) => {
      has_earlier =
        app.cluster().idle_after(app.steps_done).any(it => it.rule_index < app.rule_index)
      ui.text(
        "Fires: no earlier rule {if has_earlier { "in play " } else { "" }}matches.",
        style: look.good,
      )
      show_comparison(app, at)
    }
    :outranked(at, winner) => {
      ui.text(
        "Matches, but {rules[winner].name} is earlier, on line {rules[winner].line}.",
        style: look.caution,
      )
      show_comparison(app, at)
    }
    :idle(at) => {
      if is_off { ui.text("The rule would match.") } else { show_too_late(app) }
      show_comparison(app, at)
    }
    :blocked(misses) => show_misses(app, misses)
    :absent => ui.text("Nothing that it changes is in the cluster now.")
  }

  ui.text(explanation.rule_outcome(app.shaped.value, app.cluster(), app.rule_index))
}

fn show_too_late(app: App) {
  font = app.shaped.font
  feature = font.feature_name(font.rules[app.rule_index])
  ui.text("Matches too late: {feature} is over.", style: look.caution)

  step = app.cause_of_match(app.rule_index) else panic("it didn't match when its feature ended")
  cause = font.rules[app.cluster().steps[step].winner().rule_index]
  ui.text("It was made to match by step {step + 1}, {font.full_name(cause)}.")
}

fn show_misses(app: App, misses: NearMisses) {
  stage = app.stage()
  nearest = misses[0]

  // Several places may have the same blocker, which is named just once.
  blockers = Set.of(misses.map(it => explanation.blocker_name(stage, it))).keys()
  ui.text("Blocked by {blockers[0]}.", style: look.bad)
  ui.text(explanation.blocker_reason(app.shaped.value, stage, nearest))
  show_comparison(app, nearest.at)

  others = blockers[1..]
  if not others.is_empty() {
    ui.text("Elsewhere, blocked by {others.join(", ")}.", style: look.muted)
  }
}

// Sets each place in the selected rule's pattern beside what the cluster has there.
fn show_comparison(app: App, at: Int) {
  slots = app.shaped.font.rules[app.rule_index].slots
  glyphs = app.stage().glyphs
  wanted = slots.map(slot => match slot.role {
    :target => "[{slot.wanted.text}]"
    :neighbor => "{slot.wanted.text}"
    :crossed => "over {slot.wanted.text}"
  })

  // What's found comes first, so that a long pattern can't push it out of sight.
  found = slots.map(slot => match glyphs.get(at + slot.offset) {
    some(glyph) => look.numbered_name(glyph.value)
    none => "(edge)"
  })

  width = (found.map(it => it.size) + ["finds".size]).max() else panic("it has the heading")
  ui.label("      {"finds".pad_end(width)}  needs", style: look.muted)
  for i, slot in slots {
    is_met = matching.fault(slot, app.rule_index, glyphs, at) is none
    row = "  {if is_met { "ok" } else { "NO" }}  {found[i].pad_end(width)}  {wanted[i]}"
    ui.label(row, style: if is_met { look.plain } else { look.bad })
  }
}
