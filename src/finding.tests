// Searching with /, at 80 columns and 24 rows unless a test says otherwise.
import extra/term_ui as ui
import ./app { App }
import ./font { Font }
import ./font_file
import ./samples
import ./view

const down = "\x1b[B"
const escape = "\x1b"
const backspace = "\x7f"
const again = "/\r"
const to_kssa = down + down

// It has six clusters, and a non-joiner in the second.
const troubled = "शिक्\u{200c}षा नीति"

type Screen { app: App, session: ui.Session }

fn Screen.new(headline: Str, font: Font = samples.devanagari()) -> Screen {
  Screen { app: App.new(font, headline), session: ui.Session.new((80, 24)) }
}

// Returns the rows after the keys.
fn Screen.press(edit self, keys: Str) -> List<Text> {
  @session.send_keys(keys)
  frame = @session.render((edit provider) => with ui.View = edit provider { view.show(edit @app) })
  frame.text().lines().map(it => copy it.trim_end())
}

fn Screen.bottom_line(edit self, keys: Str) -> Text { @press(keys)[23] }

// Returns the cluster's number, the count of steps that are done, and the bottom line.
fn Screen.search(edit self, text: Str) -> (Int, Int, Text) {
  line = @bottom_line("/{text}\r")
  (@app.cluster_index + 1, @app.steps_done, line)
}

fn pasted(text: Str) -> Text { "\x1b[200~{text}\x1b[201~" }

test "a search opens its hit at the first step, even in the current cluster, and keeps the rule" {
  var screen = Screen(troubled)
  found = screen.press("{to_kssa}/zwnj\r")
  expect found[0].contains("Cluster 2 of 6") and found[4].contains("Step 1 of 1")
  expect found.any(it => it.contains("kssa in conjuncts, line 36"))
  expect found[23] == "Found zwnj: 1 of 1"

  expect screen.press("l")[4].contains("Result after 1 step")
  expect screen.press(again) == found
}

test "a search wraps around, and stays in the list of characters" {
  var screen = Screen(troubled)
  _ = screen.press("\t{down}")
  expect screen.search("i_sign") == (6, 0, "Found i_sign: 2 of 2")
  expect screen.press("").any(it => it.contains("This is character 11, ta"))
  expect screen.search("") == (1, 0, "Found i_sign: 1 of 2")
  expect screen.search("sign") == (1, 0, "Not found: sign")
  expect screen.search("ZWNJ") == (1, 0, "Not found: ZWNJ")
  expect screen.search(" ") == (4, 0, "Found  : 1 of 1")
}

test "a search sees the glyphs as they're drawn now, and leaves a feature off" {
  var screen = Screen("शिक्षा नीति")
  expect screen.search("k_ssa") == (2, 0, "Found k_ssa: 1 of 1")
  at_result = screen.press("{to_kssa}fl")
  expect at_result[4].contains("Result after 1 step")
  expect screen.press(again) == at_result[..23] + ["Not found: k_ssa"]
  expect screen.search("ka.half") == (2, 0, "Found ka.half: 1 of 1")
  expect screen.app.shaped.off_names() == ["conjuncts"]
}

test "a search that found nothing is the one that's repeated, even after a reload" {
  var screen = Screen(troubled)
  expect screen.search("zwnj").0 == 2 and screen.search("x").2 == "Not found: x"
  expect screen.search("") == (2, 0, "Not found: x")
  _ = screen.press("l")
  screen.app.replace_font(font_file.parse("letters l: x=U+0020"))
  expect screen.search("") == (8, 0, "Found x: 1 of 1")
}

test "before any search, Enter only closes the prompt" {
  var screen = Screen(troubled)
  before = screen.press("")
  expect before[23].ends_with("q quit") and screen.press(again) == before
}

test "keys are only text in the prompt, and Esc changes nothing" {
  var screen = Screen(troubled)
  before = screen.press("")
  expect screen.press("/qrf?n{backspace}") == before[..23] + ["Find: qrf?"]
  expect screen.press(escape) == before and not screen.session.has_quit()
  expect screen.press("n")[0].contains("Cluster 2 of 6")
}

test "Esc keeps the last search" {
  var screen = Screen(troubled)
  _ = screen.press("/i_sign\r/zwnj{escape}")
  expect screen.search("") == (1, 0, "Found i_sign: 1 of 2")
}

test "keys that aren't text do nothing in the prompt, and nor does Backspace in an empty one" {
  var screen = Screen(troubled)
  before = screen.press(each("", "\t"))
  key = each(down, "\x1b[C", "\x1b[F", "\x1b[6~", "\t", "\x1b[Z", "\x0e", "\x1bn", backspace)
  expect screen.press("/{key}") == before[..23] + ["Find:"]
  expect screen.press(escape) == before
}

test "a click on a list selects nothing while the prompt is open" {
  click = "\x1b[<0;5;14M\x1b[<0;5;14m"
  var screen = Screen(troubled)
  before = screen.press(each("", "\t"))
  _ = screen.press("/{click}")
  expect screen.press(escape) == before and screen.press(click) != before
}

test "a piece of the headline may run on into later clusters" {
  var screen = Screen("abbab", font_file.parse("letters l: x=a y=b\njoin j: x + y"))
  expect screen.search("ba") == (2, 0, "Found ba: 1 of 1")
  expect screen.search("bb") == (1, 0, "Found bb: 1 of 1")
  expect screen.search("b") == (2, 0, "Found b: 2 of 3")
  expect screen.search("x") == (3, 0, "Found x: 2 of 2")
  expect screen.search("abbabb") == (3, 0, "Not found: abbabb")
}

test "a piece that's typed or pasted is shown as code points, and Backspace takes back one" {
  var screen = Screen(troubled)
  piece = each("\u{200c}षि", pasted("\u{200c}षि"))
  expect screen.bottom_line("/{piece}") == "Find: <U+200C><U+0937><U+093F>"
  expect screen.bottom_line("{each(backspace, "\x08")}\r") == "Found <U+200C><U+0937>: 1 of 1"
  expect screen.search(piece) == (2, 0, "Not found: <U+200C><U+0937><U+093F>")
}

test "a paste is added whole, and a line break in it doesn't start the search" {
  var screen = Screen(troubled)
  expect screen.bottom_line("/a{pasted(" b\rq")}c") == "Find: a b<U+000D>qc"
}

test "a long text loses its start, and no panel moves" {
  var screen = Screen(troubled)
  panels = screen.press("")[..23]
  expect screen.press("/{"x".repeat(200)}end") == panels + ["Find: …{"x".repeat(70)}end"]
  expect screen.press("\r") == panels + ["Not found: …{"x".repeat(65)}end"]
}

test "a long hit keeps its count, and is fitted again when the terminal is resized" {
  text = "{"x".repeat(100)}end"
  var screen = Screen(text)
  expect screen.search(text) == (1, 0, "Found …{"x".repeat(62)}end: 1 of 1")
  screen.session.resize((120, 24))
  expect screen.bottom_line("") == "Found {text}: 1 of 1"
}

test "a search's message stays until the next key, and gives way to another" {
  var screen = Screen(troubled)
  expect screen.bottom_line("/zwnj\rx").ends_with("q quit")
  expect screen.bottom_line("/zwnj\rf").ends_with("conjuncts is off.")
}

test "the help gives the key, and still fits the screen" {
  var screen = Screen(troubled)
  help = screen.press("?").join(" ").words().list().join(" ")
  expect help.contains("/ Find a cluster") and help.contains("Press any other key to go back.")
}

test "any text at any width takes one row of ASCII" (text: Text, columns: u8) {
  piece = "कि{text}"
  var screen = Screen(each(piece, "क"))
  screen.session.resize((columns, 24))
  for keys in ["", "\r"] {
    _ = screen.press("/")
    screen.session.send_event(:paste(piece))
    rows = screen.press(keys)
    expect rows.join("").char_list().all(it => it is ' '..='~' or "╭╮╰╯─│┃…".contains("{it}"))
    expect screen.press(escape).first_items(23) == rows.first_items(23)
  }
}
