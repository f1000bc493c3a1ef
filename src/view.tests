// A Session runs the view with no terminal.
import extra/tui { Frame }
import ./font { Font }
import ./font_file
import ./samples

const right = "\x1b[C"
const left = "\x1b[D"
const down = "\x1b[B"
const page_up = "\x1b[5~"
const page_down = "\x1b[6~"

fn render(edit session: ui.Session, edit app: App) -> Frame {
  session.render((edit provider) => with ui.View = edit provider { show(edit app) })
}

fn frame_after(headline: Str, keys: Str, rows: Int = 24) -> Frame {
  var app = App.new(samples.devanagari(), headline), session = ui.Session.new((80, rows))
  session.send_keys(keys)
  render(edit session, edit app)
}

fn screen_after(headline: Str, keys: Str) -> Text { frame_after(headline, keys).text() }

test "the headline is shown in clusters, as typed and as drawn" {
  screen = screen_after("किला", "")
  expect screen.contains("typed   ka i_sign │ la aa_sign")
  expect screen.contains("drawn   i_sign ka │ la aa_sign")
}

test "a step shows its rule, the change and the rules that lost" {
  screen = screen_after("क्षि", "")
  expect screen.contains("Step 1 of 2")
    and screen.contains("kssa in conjuncts  [ka virama ssa] -> k_ssa")
  expect screen.contains("before  [ka(1) virama(2) ssa(3)] i_sign(4)")
  expect screen.contains("after   [k_ssa(1-3)] i_sign(4)")
  expect screen.contains("also    half, i-first  (later in the file)")
}

test "a move's brackets follow the glyph" {
  screen = screen_after("क्षि", right)
  expect screen.contains("before  k_ssa(1-3) [i_sign(4)]")
  expect screen.contains("after   [i_sign(4)] k_ssa(1-3)")
    and screen.contains("no other rule matches")
}

test "a removal leaves empty brackets, and the result names its rule" {
  expect screen_after("क्\u{200d}ष", "l").contains("after   ka.half(1-2) [] ssa(4)")
  screen = screen_after("क्\u{200d}ष", "ll")
  expect screen.contains("Result after 2 steps") and screen.contains("gone    zwj(3) by joiners")
}

test "stepping runs through the clusters, and stops at each end" {
  expect screen_after("किला", "  ").contains("Cluster 2 of 2")
  expect screen_after("किला", "     n") == screen_after("किला", "n")
  expect screen_after("किला", "n{left}") == screen_after("किला", right)
  expect screen_after("किला", "nphhp") == screen_after("किला", "")
}

test "the current cluster stays in view in a long headline" {
  frame = frame_after("{"ला".repeat(30)}कि{"ला".repeat(30)}", "n".repeat(30))
  expect ui.highlighted_text(frame).starts_with("ka i_sign\ni_sign ka")
  expect frame.text().contains("typed   …") and frame.text().contains("… │")
}

test "a very long cluster is shown around its change" {
  headline = "क{"\u{902}".repeat(40)}\u{200d}{"\u{902}".repeat(40)}"
  screen = frame_after(headline, "", rows: 30).text()
  expect screen.contains("(29 more) anusvara(30)") and screen.contains("[zwj(42)]")
  expect screen.contains("(28 more)")

  short = screen_after(headline, "")
  expect short.contains("(30 more) anusvara(31)") and short.contains("anusvara(53) (29 more)")
}

fn to_rule(name: Str) -> Text {
  down.repeat(
    samples.devanagari().rules.find_where(it => it.name == name) else panic("it's a rule")
  )
}

// Returns the panel at the bottom right as one line, without its border or scrollbar.
fn details_of(screen: Str) -> Text {
  screen.lines()
    .filter_map(line => line.split_text("││").get(1))
    .join(" ")
    .replace("│", "")
    .replace("┃", "")
    .words()
    .list()
    .join(" ")
}

fn details_after(headline: Str, keys: Str) -> Text { details_of(screen_after(headline, keys)) }

test "a blocked rule names the neighbor, and shows the whole pattern" {
  expect details_after("क्\u{200c}ष", to_rule("kssa")).ends_with(
    "[ka virama ssa] -> k_ssa Blocked by zwnj(3). "
      + "The rule needs ssa there. It found character 3, zwnj (U+200C). "
      + "finds needs ok ka(1) [ka] ok virama(2) [virama] NO zwnj(3) [ssa] "
      + "It never matches in this cluster."
  )
}

test "a neighbor that a rule made names that rule" {
  expect details_after("क्र्ष", "l" + to_rule("kssa"))
    .contains("The rule needs ka there. It found ka.rakar, which was shaped by rakar.")
}

test "a cluster's edge names the character beyond it" {
  details = details_after("क\u{200b}ि", "nn" + to_rule("i-first"))
  expect details.contains("Blocked by the cluster's start. The rule only moves over base|half")
  expect details.contains("character 2, uni200B (U+200B), which the rules file doesn't list.")
  expect details_after("क्", to_rule("half")).contains("The headline ends here.")
  expect details_after("क्\u{200b}ष", to_rule("half"))
    .contains("No join ties this cluster to character 3, uni200B")
}

test "an outranked rule names the winner, and Enter goes back to where it lost" {
  later = details_after("क्षि", "l" + to_rule("half"))
  expect later.contains("it last matches at step 1, where kssa wins.")
  expect details_after("क्षि", "l" + to_rule("half") + "\r").contains("Matches, but kssa is earlier")
}

// Opens a headline with the rule of this name selected, and returns the screen after the keys.
fn screen_for_rule(font: Font, name: Str, headline: Str, keys: Str = "", off: [Text] = []) -> Text {
  var app = App.new(font, headline, font.features_named(off)), session = ui.Session.new((80, 24))
  index = font.rules.find_where(it => it.name == name) else panic("it's a rule")
  session.send_keys(down.repeat(index) + keys)
  render(edit session, edit app).text()
}

test "a rule that never fires names the rule that took its letters, and Enter goes there" {
  steps = right.repeat(each(0..4))
  expect details_of(screen_for_rule(samples.tamil(), "pulli", "க்ஷ\u{bcb}", steps + page_down))
    .ends_with("It never fires in this cluster: it last matches at step 2, where kssa wins.")
  expect screen_for_rule(samples.tamil(), "pulli", "க்ஷ\u{bcb}", steps + "\r")
    .contains("Step 2 of 3")
}

test "a rule that's off still goes to the first step where it would match" {
  result = screen_for_rule(samples.tamil(), "pulli", "க்ஷ\u{bc7}", right, off: ["forms"])
  expect result.contains("Result after 1 step")
  expect details_of(result).ends_with("In this cluster it would first match at step 1.")
  expect screen_for_rule(samples.tamil(), "pulli", "க்ஷ\u{bc7}", right + "\r", off: ["forms"])
    .contains("Step 1 of 1")
}

test "the last match is named, whether a rule loses many times or just once" {
  font = font_file.parse("""
    letters l: a=a b=b c=c
    join j: l + l
    replace one: [a] b -> x
    replace two: [c] -> y
    replace three: y [a] -> z
    replace late: [a] -> w
    """)
  (headline, step, winner) = each(("abca", 3, "three"), ("ab", 1, "one"))
  screen = screen_for_rule(font, "late", headline, "\r")
  expect details_of(screen).ends_with("it last matches at step {step}, where {winner} wins.")
  expect screen.contains("Step {step} of")
}

test "a blocker that's already named isn't listed again as elsewhere" {
  details = details_after("क\u{200c}\u{94d}ष", to_rule("kssa"))
  expect details.contains("Blocked by zwnj(2).")
  expect details_after("क\u{200c}\u{94d}ष", to_rule("kssa") + page_down)
    .ends_with("[ssa] In this cluster it never matches in time.")
}

test "the other blockers are still listed" {
  font = font_file.parse("letters l: a=a b=b x=x y=y\njoin j: l + l\nreplace r: [a b] -> c")
  details = details_of(screen_for_rule(font, "r", "axbayb"))
  expect details.contains("Blocked by x(2).") and details.contains("Elsewhere, blocked by y(5).")
}

test "the list gives each rule's state, and the steps where it fires" {
  rows = screen_after("क्षि", "").lines().map(it => it.words().list().join(" "))
  expect rows.any(it => it.contains("kssa fires 1"))
    and rows.any(it => it.contains("nukta blocked"))
}

test "a long explanation scrolls" {
  font = font_file.parse("letters l: a=a\nremove long: [a] {"edge ".repeat(12)} a")
  var app = App.new(font, "a"), session = ui.Session.new((80, 24))
  expect not render(edit session, edit app).text().contains("It never matches")
  session.send_keys(page_down.repeat(3))
  expect render(edit session, edit app).text().contains("It never matches")
  session.send_keys(page_up.repeat(3))
  expect render(edit session, edit app).text().contains("line 2: [a] edge")
}

test "Page Down skips no row of an explanation that has only three" {
  headline = "क{"\u{902}".repeat(40)}\u{200d}{"\u{902}".repeat(40)}"
  expect details_after(headline, to_rule("kssa") + page_down).contains("character 2, anusvara")
}

test "the help scrolls on a short screen" {
  expect frame_after("कि", "?{page_down}", rows: 16).text().contains("already shaped this glyph")
}

// Each name has a row of its own in the first rule's comparison, and another in the trace.
test "paging shows all of an explanation, in either direction and at any height" {
  names = List.filled_by(20, n => "w{n}_")
  var file = "letters l: a=a\nremove long: [a] {names.map(it => "!{it}").join(" ")} a\n"
  for name in names { file.add("replace {name}: [*] -> *\n") }

  (pane_key, rows) = each(("", names.map(it => "  !{it}")), ("\t", names.map(it => ", {it}:")))
  var app = App.new(font_file.parse(file), "a"), session = ui.Session.new((80, each(14..26)))
  session.send_keys(pane_key)
  for key in [page_down, page_up] {
    var seen = render(edit session, edit app).text()
    for _ in 0..40 {
      session.send_keys(key)
      seen.add(render(edit session, edit app).text())
    }

    for row in rows { expect seen.contains(row) }
  }
}

test "paging shows all of the help, at any height" {
  var app = App.new(samples.devanagari(), "कि"), session = ui.Session.new((80, each(6..26)))
  var seen = ""
  for key in ["?"] + List.filled(20, page_down) {
    session.send_keys(key)
    seen.add(render(edit session, edit app).text())
  }

  for line in help.lines() { expect seen.contains(line) }
}

test "two blocked rules with long, similar names can be told apart" {
  font = font_file.parse("""
    letters l: a=a b=b
    remove akhand-ligature-kssa: [a] a
    remove akhand-ligature-jnya: [a] b
    """)
  var app = App.new(font, "a"), session = ui.Session.new((80, 24))
  session.send_keys(down)
  expect render(edit session, edit app).text().contains("akhand-ligature-jnya")
}

test "whatever a list cuts short, the explanation gives whole" {
  name = "n".repeat(each(1, 12, 13, 44, 45, 46, 100))
  pattern = each("[*]", "[a]", "[*] a", "[b]")  // It fires, loses, is blocked or is absent.
  first = if pattern == "[a]" { "remove first: [*]" } else { "remove first: [b]" }
  font = font_file.parse("letters l: a=a b=b l{name}=c\n{first}\nremove r{name}: {pattern}")
  var app = App.new(font, "ac"), session = ui.Session.new((80, 30))
  for (keys, selected) in [(down, "r{name},"), ("n\t", "l{name}(U+0063)")] {
    session.send_keys(keys)
    expect details_of(render(edit session, edit app).text()).replace(" ", "").contains(selected)
  }
}

test "a font needn't have rules" {
  var app = App.new(font_file.parse(""), "a"), session = ui.Session.new((80, 24))
  session.send_keys("{down}\r")
  expect render(edit session, edit app).text().contains("The rules file has no shaping rules.")
}

test "only a rule that fails in one place is listed as blocked" {
  screen = screen_after("क्\u{200c}ष", "").words().list().join(" ")
  expect screen.contains("kssa blocked") and screen.contains("jnya no match")
  expect screen_after("कि", "l" + to_rule("i-first"))
    .words()
    .list()
    .join(" ")
    .contains("i-first done 1")
}

// Returns the screen after the keys, for a font with one move that has this pattern.
fn screen_with_move(pattern: Str, headline: Str, keys: Str = "", later_rules: Str = "") -> Text {
  font = font_file.parse("""
    letters consonant: ka=U+0915 ga=U+0917
    letters mark: i_sign=U+093F zwnj=U+200C
    join all: * + *
    move i-first: {pattern} -> left over consonant
    {later_rules}
    """)
  var app = App.new(font, headline), session = ui.Session.new((80, 24))
  session.send_keys(keys)
  render(edit session, edit app).text().words().list().join(" ")
}

test "a neighbor that fails twice is one fault, and has both of its rows" {
  (headline, blocker, found) =
    each(("क\u{200c}ि", "zwnj(2)", "zwnj(2)"), ("ि", "the cluster's start", "(edge)"))

  screen = screen_with_move("ka [i_sign]", headline)
  expect screen.contains("i-first blocked") and screen.contains("Blocked by {blocker}.")
  expect screen.contains("NO {found} ka") and screen.contains("NO {found} over consonant")
}

test "a neighbor that fails twice is as near as one that fails once, so the left is explained" {
  expect screen_with_move("ka [i_sign]", "क\u{200c}िगि").contains("Blocked by zwnj(2).")
}

test "two places that fail are two faults, even beyond the same edge" {
  expect screen_with_move("ka [i_sign] ga", "क\u{200c}ि").contains("i-first no match")
  expect screen_with_move("ga ka [i_sign]", "ि").contains("i-first no match")
}

test "Enter goes to the first step with one wrong neighbor, though it fails twice there" {
  screen = screen_with_move("ka [i_sign]", "ग\u{200c}ि", "l\r", "remove joiner: [zwnj]")
  expect screen.contains("Step 1 of 1") and screen.contains("Blocked by zwnj(2).")
}

test "a character's trace lists each step that changes it" {
  expect details_after("आर्थिक", "n\t{down}")
    == "This is character 3, virama (U+094D). Step 1, reph: ra virama becomes reph "
      + "Step 2, reph-last: reph moves right over tha i_sign It's drawn as reph."
  expect details_after("स्थि", "\t{down.repeat(3)}").contains("i_sign moves left over sa.half tha")
}

test "a removed character names the rule that removed it" {
  screen = screen_after("क्\u{200d}ष", "\t{down}{down}")
  expect screen.contains("(removed)")
  expect details_of(screen).ends_with("Step 2, joiners: zwj is removed It's removed by joiners.")
}

test "a character that's split and loses a part names its glyphs and that rule" {
  font = font_file.parse("letters l: a=a\nreplace split: [a] -> x y z\nremove lost: [y]")
  var app = App.new(font, "a"), session = ui.Session.new((80, 24))
  session.send_keys("\t")
  expect details_of(render(edit session, edit app).text())
    == "This is character 1, a (U+0061). Step 1, split: a becomes x y z Step 2, lost: y is removed "
      + "It's drawn as x and z. Part of it is removed by lost."
}

test "another cluster starts at its first character, and keeps the selected rule" {
  expect details_after("स्थिक", "\t{down.repeat(3)}n").starts_with("This is character 5, ka")
  expect details_after("स्थिक", to_rule("kssa") + "\tn\t{down}").contains("[ja virama nya]")
}

test "a reload stays on the same character and rule, though the clusters have changed" {
  var app = App.new(samples.devanagari(), "कस्थि"), session = ui.Session.new((80, 24))
  session.send_keys(to_rule("half") + "nl\t{down}{down}")
  _ = render(edit session, edit app)
  app.replace_font(font_file.parse("remove first: [uni093F]\nremove half: [uni094D]"))
  screen = render(edit session, edit app).text()
  expect screen.contains("Cluster 4 of 5") and screen.contains("This is character 4")
  expect screen.contains("Reloaded the rules.") and app.rule_index == 1

  session.send_keys("x")
  expect render(edit session, edit app).text().contains("q quit")
}

test "a misspelled name is pointed out at the start" {
  var app = App.new(font_file.parse("remove x: [zwjj|zwnjj]"), "a")
  var session = ui.Session.new((100, 24))
  expect render(edit session, edit app)
    .text()
    .contains(
      "Line 1 uses zwjj, which isn't a class, a letter or a rule's result. The file has 1 more like it."
    )
}

test "any key but a page key closes the help, and does nothing else" {
  expect screen_after("किला", "?").contains("Press any other key to go back.")
  expect screen_after("किला", "?{each("n", "?", down, "\r")}") == screen_after("किला", "")
}

// Returns a font in which `count` rules all remove a b that comes before an a, named `a_name`.
fn crowded_font(count: Size, a_name: Str = "a") -> Font {
  var file = "letters l: {a_name}=a b=b\njoin all: l + l\n"
  for n in 1..count + 1 { file.add("remove akhand-ligature-{n}: [b] {a_name}\n") }
  font_file.parse(file)
}

test "each rule that loses is named or counted, and the lists keep their rows" {
  count = each(2, 5, 6, 7, 60, 1000)
  a_name = "a".repeat(each(1, 30, 300))
  size = each((80, 24), (50, 17), (200, 60))
  var app = App.new(crowded_font(count, a_name), "{"a".repeat(30)}b{"a".repeat(30)}")
  var session = ui.Session.new(size)
  screen = render(edit session, edit app).text()
  expect screen.contains("[b(31)]") and screen.contains("q quit") == (size.0 >= 80)
  expect screen.contains("fires     1") and screen.contains("outranked")

  // A name may be wrapped at a hyphen, so the spaces are left out.
  (_, some(below)) = screen.cut_text("│ also") else panic("the step has an also line")
  also = below.cut_text("╰").0.replace("│", "").words().list().join("")
  named = also.count("akhand")
  rest = if named == count - 1 { "laterinthefile" } else { "{count - 1 - named}more:pressaforall" }
  expect also == "{List.filled_by(named, i => "akhand-ligature-{i + 2}").join(",")}({rest})"
}

test "a lists every rule that matches, however many there are" {
  var app = App.new(crowded_font(60), "ba"), session = ui.Session.new((80, 24))
  expect render(edit session, edit app).text().contains("(54 more: press a for all)")

  (scroll_key, presses) = each((page_down, 2), (down, 39))
  var seen = ""
  for key in ["a"] + List.filled(presses, scroll_key) {
    session.send_keys(key)
    seen.add(render(edit session, edit app).text())
  }

  expect seen.contains("akhand-ligature-1 on line 3, fires")
  for n in 2..=60 {
    expect seen.contains("akhand-ligature-{n} on line {n + 2}, outranked")
  }
}

test "the list of matches has only this step's, and closes without changing anything else" {
  screen = screen_after("क्षि", "a")
  expect screen.count(" on line ") == 3 and screen.contains("kssa on line 36, fires")
  expect screen_after("क्षि", "lla").contains("No rule matches.")
  expect screen_after("क्षि", "la{down}n") == screen_after("क्षि", "l")
  expect screen_after("क्षि", "{down}aa{down}") == screen_after("क्षि", down + down)
}

test "a result counts the removals that have no room" {
  var app = App.new(font_file.parse("join all: * + *\nremove x: [*]"), "a".repeat(40))
  var session = ui.Session.new((80, 24))
  session.send_keys("l".repeat(40))
  expect render(edit session, edit app).text().contains("uni0061(11) by x (29 more)")
}

test "any keys at any size show only ASCII and borders" (
  picks: List<u8>,
  keys: List<u8>,
  columns: u8,
  rows: u8,
) {
  letters = "कषरतिु\u{94d}\u{94d}\u{902}\u{93c}\u{200c}\u{200d}\u{200b} \n\x1bঅ😀".char_list()
  all_keys = [
    "l",
    "l",
    "h",
    "n",
    "p",
    down,
    down,
    "\x1b[A",
    "\x1b[F",
    "\r",
    "\t",
    "?",
    "a",
    "f",
    page_down,
  ]
  var text = "र"
  for pick in picks.first_items(30) { text.push_char(letters[pick % letters.size]) }

  var app = App.new(samples.devanagari(), text)
  var session = ui.Session.new((columns % 100, rows % 40))
  for key in keys.first_items(30) {
    session.send_keys(all_keys[key % all_keys.size])
    screen = render(edit session, edit app).text()
    expect screen.char_list().all(it => Int(it) < 128 or "╭╮╰╯─│┃…←→↑↓".contains("{it}"))
  }
}
