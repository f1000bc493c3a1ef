// The prompt that / opens, where a search goes and what it says, at 80 columns and 24 rows unless a
// test says otherwise.
import ./font_file
import ./samples
import ./screen { Screen, backspace, down, end_key, escape, page_down, right }

const again = "/\r"

// It has six clusters, and a non-joiner in the second.
const troubled = "शिक्\u{200c}षा नीति"

// Returns the cluster's number, the count of steps that are done, and the bottom line.
fn Screen.search(edit self, text: Str) -> (Int, Int, Text) {
  line = @press("/{text}\r").bottom_line()
  (@app.cluster_index + 1, @app.steps_done, line)
}

fn pasted(text: Str) -> Text { "\x1b[200~{text}\x1b[201~" }

test "a search opens its hit at the first step, even in the current cluster, and keeps the rule" {
  var screen = Screen(samples.devanagari(), troubled, rule: "kssa")
  found = screen.press("/zwnj\r").rows()
  expect found[0].contains("Cluster 2 of 6") and found[4].contains("Step 1 of 1")
  expect found.any(it => it.contains("kssa in conjuncts, line 36"))
  expect found[23] == "Found zwnj: 1 of 1"

  expect screen.press("l").rows()[4].contains("Result after 1 step")
  expect screen.press(again).rows() == found
}

test "a search wraps around, and stays in the list of characters" {
  var screen = Screen(samples.devanagari(), troubled)
  _ = screen.press("\t{down}")
  expect screen.search("i_sign") == (6, 0, "Found i_sign: 2 of 2")
  expect screen.look().rows().any(it => it.contains("This is character 11, ta"))
  expect screen.search("") == (1, 0, "Found i_sign: 1 of 2")
  expect screen.search("sign") == (1, 0, "Not found: sign")
  expect screen.search("ZWNJ") == (1, 0, "Not found: ZWNJ")
  expect screen.search(" ") == (4, 0, "Found  : 1 of 1")
}

test "a search sees the glyphs as they're drawn now, and leaves a feature off" {
  var screen = Screen(samples.devanagari(), "शिक्षा नीति")
  expect screen.search("k_ssa") == (2, 0, "Found k_ssa: 1 of 1")
  _ = screen.select("kssa")
  at_result = screen.press("fl").rows()
  expect at_result[4].contains("Result after 1 step")
  expect screen.press(again).rows() == at_result[..23] + ["Not found: k_ssa"]
  expect screen.search("ka.half") == (2, 0, "Found ka.half: 1 of 1")
  expect screen.app.shaped.off_names() == ["conjuncts"]
}

test "a search that found nothing is the one that's repeated, even after a reload" {
  var screen = Screen(samples.devanagari(), troubled)
  expect screen.search("zwnj").0 == 2 and screen.search("x").2 == "Not found: x"
  expect screen.search("") == (2, 0, "Not found: x")
  _ = screen.press("l")
  screen.app.replace_font(font_file.parse("letters l: x=U+0020"))
  expect screen.search("") == (8, 0, "Found x: 1 of 1")
}

test "before any search, Enter only closes the prompt" {
  var screen = Screen(samples.devanagari(), troubled)
  before = screen.look().rows()
  expect before[23].ends_with("q quit") and screen.press(again).rows() == before
}

test "keys are only text in the prompt, and Esc changes nothing" {
  var screen = Screen(samples.devanagari(), troubled)
  before = screen.look().rows()
  expect screen.press("/qrf?n{backspace}").rows() == before[..23] + ["Find: qrf?"]
  expect screen.press(escape).rows() == before and not screen.session.has_quit()
  expect screen.press("n").rows()[0].contains("Cluster 2 of 6")
}

test "Esc keeps the last search" {
  var screen = Screen(samples.devanagari(), troubled)
  _ = screen.press("/i_sign\r/zwnj{escape}")
  expect screen.search("") == (1, 0, "Found i_sign: 1 of 2")
}

test "keys that aren't text do nothing in the prompt, and nor does Backspace in an empty one" {
  var screen = Screen(samples.devanagari(), troubled)
  before = screen.press(each("", "\t")).rows()
  key = each(down, right, end_key, page_down, "\t", "\x1b[Z", "\x0e", "\x1bn", backspace)
  expect screen.press("/{key}").rows() == before[..23] + ["Find:"]
  expect screen.press(escape).rows() == before
}

test "a click on a list selects nothing while the prompt is open" {
  click = "\x1b[<0;5;14M\x1b[<0;5;14m"
  var screen = Screen(samples.devanagari(), troubled)
  before = screen.press(each("", "\t")).rows()
  _ = screen.press("/{click}")
  expect screen.press(escape).rows() == before and screen.press(click).rows() != before
}

test "a piece of the headline may run on into later clusters" {
  var screen = Screen(font_file.parse("letters l: x=a y=b\njoin j: x + y"), "abbab")
  expect screen.search("ba") == (2, 0, "Found ba: 1 of 1")
  expect screen.search("bb") == (1, 0, "Found bb: 1 of 1")
  expect screen.search("b") == (2, 0, "Found b: 2 of 3")
  expect screen.search("x") == (3, 0, "Found x: 2 of 2")
  expect screen.search("abbabb") == (3, 0, "Not found: abbabb")
}

test "a piece that's typed or pasted is shown as code points, and Backspace takes back one" {
  var screen = Screen(samples.devanagari(), troubled)
  piece = each("\u{200c}षि", pasted("\u{200c}षि"))
  expect screen.press("/{piece}").bottom_line() == "Find: <U+200C><U+0937><U+093F>"
  expect screen.press("{each(backspace, "\x08")}\r").bottom_line()
    == "Found <U+200C><U+0937>: 1 of 1"
  expect screen.search(piece) == (2, 0, "Not found: <U+200C><U+0937><U+093F>")
}

test "a paste is added whole, and a line break in it doesn't start the search" {
  var screen = Screen(samples.devanagari(), troubled)
  expect screen.press("/a{pasted(" b\rq")}c").bottom_line() == "Find: a b<U+000D>qc"
}

test "a long text loses its start, and no panel moves" {
  var screen = Screen(samples.devanagari(), troubled)
  panels = screen.look().rows()[..23]
  expect screen.press("/{"x".repeat(200)}end").rows() == panels + ["Find: …{"x".repeat(70)}end"]
  expect screen.press("\r").rows() == panels + ["Not found: …{"x".repeat(65)}end"]
}

test "a long hit keeps its count, and is fitted again when the terminal is resized" {
  text = "{"x".repeat(100)}end"
  var screen = Screen(samples.devanagari(), text)
  expect screen.search(text) == (1, 0, "Found …{"x".repeat(62)}end: 1 of 1")
  screen.session.resize((120, 24))
  expect screen.look().bottom_line() == "Found {text}: 1 of 1"
}

test "a search's message stays until the next key, and gives way to another" {
  var screen = Screen(samples.devanagari(), troubled)
  expect screen.press("/zwnj\rx").bottom_line().ends_with("q quit")
  expect screen.press("/zwnj\rf").bottom_line().ends_with("conjuncts is off.")
}

test "the help gives the key, and still fits the screen" {
  var screen = Screen(samples.devanagari(), troubled)
  help = screen.press("?").squeezed()
  expect help.contains("/ Find a cluster") and help.contains("Press any other key to go back.")
}

test "any text at any width takes one row of ASCII" (text: Text, columns: u8) {
  piece = "कि{text}"
  var screen = Screen(samples.devanagari(), each(piece, "क"))
  screen.session.resize((columns, 24))
  for keys in ["", "\r"] {
    _ = screen.press("/")
    screen.session.send_event(:paste(piece))
    rows = screen.press(keys).rows()
    expect rows.join("").char_list().all(it => it is ' '..='~' or "╭╮╰╯─│┃…".contains("{it}"))
    expect screen.press(escape).rows().first_items(23) == rows.first_items(23)
  }
}
