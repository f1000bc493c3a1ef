// A Session runs the view with no terminal.
import extra/tui { Frame }
import ./samples

const right = "\x1b[C"
const left = "\x1b[D"

fn render(edit session: ui.Session, edit app: App) -> Frame {
  session.render((edit provider) => with ui.View = edit provider { show(edit app) })
}

fn frame_after(headline: Str, keys: Str) -> Frame {
  var app = App.new(samples.devanagari(), headline), session = ui.Session.new((80, 24))
  session.send_keys(keys)
  render(edit session, edit app)
}

fn screen_after(headline: Str, keys: Str) -> Text { frame_after(headline, keys).text() }

test "the headline is shown in clusters, as typed and as drawn" {
  screen = screen_after("किला", "")
  expect screen.contains("typed   ka i_sign │ la aa_sign")
  expect screen.contains("drawn   i_sign ka │ la aa_sign")
}

test "a step shows its rule, the change and the rules that lost" {
  screen = screen_after("क्षि", "")
  expect screen.contains("Step 1 of 2") and screen.contains("kssa  [ka virama ssa] -> k_ssa")
  expect screen.contains("before  [ka(1) virama(2) ssa(3)] i_sign(4)")
  expect screen.contains("after   [k_ssa(1-3)] i_sign(4)")
  expect screen.contains("also    half, i-first  (later in the file)")
}

test "a move's brackets follow the glyph" {
  screen = screen_after("क्षि", right)
  expect screen.contains("before  k_ssa(1-3) [i_sign(4)]")
  expect screen.contains("after   [i_sign(4)] k_ssa(1-3)")
    and screen.contains("no other rule matches")
}

test "a removal leaves empty brackets, and the result names its rule" {
  expect screen_after("क्\u{200d}ष", "l").contains("after   ka.half(1-2) [] ssa(4)")
  screen = screen_after("क्\u{200d}ष", "ll")
  expect screen.contains("Result after 2 steps") and screen.contains("gone    zwj(3) by joiners")
}

test "stepping runs through the clusters, and stops at each end" {
  expect screen_after("किला", "  ").contains("Cluster 2 of 2")
  expect screen_after("किला", "     n") == screen_after("किला", "n")
  expect screen_after("किला", "n{left}") == screen_after("किला", right)
  expect screen_after("किला", "nphhp") == screen_after("किला", "")
}

test "the current cluster stays in view in a long headline" {
  frame = frame_after("{"ला".repeat(30)}कि{"ला".repeat(30)}", "n".repeat(30))
  expect ui.highlighted_text(frame).starts_with("ka i_sign\ni_sign ka")
  expect frame.text().contains("typed   …") and frame.text().contains("… │")
}

test "a very long cluster is shown around its change" {
  screen = screen_after("क{"\u{902}".repeat(40)}\u{200d}{"\u{902}".repeat(40)}", "")
  expect screen.contains("(29 more) anusvara(30)") and screen.contains("[zwj(42)]")
  expect screen.contains("(28 more)")
}
