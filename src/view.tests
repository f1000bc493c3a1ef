// A Session runs the view with no terminal.
import ./samples

test "the headline is shown by glyph names" {
  var app = App.new(samples.devanagari(), "किला"), session = ui.Session.new((80, 24))
  frame = session.render((edit provider) => with ui.View = edit provider { show(edit app) })
  expect frame.text().contains("ka i_sign │ la aa_sign")
}
