// The headline's clusters side by side, as they were typed and as they're drawn.
import extra/term_ui as ui
import extra/tui { Frame }
import ./app { App }
import ./look
import ./shaping { Shaping }

const divider = " │ "
const divider_width = 3

// Names are ASCII, so a text's size is its width.
type Cell { typed: Text, drawn: Text, has_unknown_letter: Bool }

fn Cell.width(self) -> Int { max(@typed.size, @drawn.size) }

pub fn show(app: App, columns: Size) {
  position = "Cluster {app.cluster_index + 1} of {app.shaped.clusters.size}"

  // A title has a corner and a blank at each side.
  title = position + off_note(app.shaped.off_names(), columns - 4 - position.size)
  ui.panel(title, padding: (1, 0), () => ui.row(gap: 2, () => {
    ui.text("typed\ndrawn", style: look.muted, width: :fixed(6))
    ui.canvas(
      height: :fixed(2),
      (edit frame) => draw(edit frame, app.shaped.value, app.cluster_index),
    )
  }))
}

// Names the features that are off, in at most `room` columns, and counts those that don't fit.
fn off_note(names: [Text], room: Int) -> Text {
  if names.is_empty() { return "" }
  whole = listing(names, 0)
  if whole.size <= room { return whole }

  var shown = List<Text>()
  for name in names {
    shown.push(name)
    if listing(shown, names.size - shown.size).size > room { _ = shown.pop() }
  }

  if shown.is_empty() { ", {names.size} off" } else { listing(shown, names.size - shown.size) }
}

fn listing(names: [Text], others: Int) -> Text {
  ", off: {names.join(", ")}{if others > 0 { " ({others} more)" } else { "" }}"
}

fn cell_for(shaped: Shaping, index: Size) -> Cell {
  cluster = shaped.clusters[index]
  span = cluster.result.span
  Cell {
    typed: cluster.stage(0).names(),
    drawn: if cluster.result.glyphs.is_empty() { "(nothing)" } else { cluster.result.names() },
    has_unknown_letter: shaped.letters[span.start..span.end].any(it => not it.is_known),
  }
}

// Draws the current cluster in the middle, or further left if there's little before it.
fn draw(edit frame: Frame, shaped: Shaping, current: Size) {
  middle = max((frame.columns - cell_for(shaped, current).width()) / 2, 0)
  var first = current, width_before = 0
  while first > 0 and width_before < middle {
    first -= 1
    width_before += cell_for(shaped, first).width() + divider_width
  }

  var column = min(middle - width_before, 0)
  is_cut_at_left = first > 0 or column < 0
  for index in first..shaped.clusters.size {
    if column > frame.columns + divider_width { break }
    cell = cell_for(shaped, index)
    draw_cell(edit frame, column, cell, index == current)
    column += cell.width() + divider_width
  }

  for row in 0..2 {
    if is_cut_at_left and middle > 0 { frame.put(0, row, "…", look.muted) }
    if column - divider_width > frame.columns { frame.put(frame.columns - 1, row, "…", look.muted) }
  }
}

fn draw_cell(edit frame: Frame, column: Int, cell: Cell, is_current: Bool) {
  style = if is_current {
    look.selected
  } else if cell.has_unknown_letter {
    look.caution
  } else {
    look.plain
  }

  for row, names in [cell.typed, cell.drawn] {
    frame.put(column, row, names.pad_end(cell.width()), style)
    frame.put(column + cell.width(), row, divider, look.muted)
  }
}
