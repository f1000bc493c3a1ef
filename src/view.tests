// What the panels show, at 80 columns and 24 rows unless a test says otherwise.
import ./font { Font }
import ./font_file
import ./samples
import ./screen { Screen, backspace, down, end_key, escape, left, page_down, page_up, right, up }

fn hindi(headline: Str, size: (Size, Size) = (80, 24), rule: Str? = none) -> Screen {
  Screen(samples.devanagari(), headline, size, rule: rule)
}

test "the headline is shown in clusters, as typed and as drawn" {
  shown = hindi("किला").look().text()
  expect shown.contains("typed   ka i_sign │ la aa_sign")
  expect shown.contains("drawn   i_sign ka │ la aa_sign")
}

test "a step shows its rule, the change and the rules that lost" {
  shown = hindi("क्षि").look().text()
  expect shown.contains("Step 1 of 2")
    and shown.contains("kssa in conjuncts  [ka virama ssa] -> k_ssa")
  expect shown.contains("before  [ka(1) virama(2) ssa(3)] i_sign(4)")
  expect shown.contains("after   [k_ssa(1-3)] i_sign(4)")
  expect shown.contains("also    half, i-first  (later in the file)")
}

test "a move's brackets follow the glyph" {
  shown = hindi("क्षि").press(right).text()
  expect shown.contains("before  k_ssa(1-3) [i_sign(4)]")
  expect shown.contains("after   [i_sign(4)] k_ssa(1-3)")
    and shown.contains("no other rule matches")
}

test "a removal leaves empty brackets, and the result names its rule" {
  expect hindi("क्\u{200d}ष").press("l").text().contains("after   ka.half(1-2) [] ssa(4)")
  shown = hindi("क्\u{200d}ष").press("ll").text()
  expect shown.contains("Result after 2 steps") and shown.contains("gone    zwj(3) by joiners")
}

test "a cluster that's removed whole is drawn as nothing" {
  result = hindi("\u{200d}").press("l").text()
  expect result.contains("drawn   (nothing)") and result.contains("gone    zwj(1) by joiners")
}

test "stepping runs through the clusters, and stops at each end" {
  expect hindi("किला").press("  ").text().contains("Cluster 2 of 2")
  expect hindi("किला").press("     n").text() == hindi("किला").press("n").text()
  expect hindi("किला").press("n{left}").text() == hindi("किला").press(right).text()
  expect hindi("किला").press("nphhp").text() == hindi("किला").look().text()
}

test "the current cluster stays in view in a long headline" {
  frame = hindi("{"ला".repeat(30)}कि{"ला".repeat(30)}").press("n".repeat(30)).frame
  expect ui.highlighted_text(frame).starts_with("ka i_sign\ni_sign ka")
  expect frame.text().contains("typed   …") and frame.text().contains("… │")
}

test "a very long cluster is shown around its change" {
  headline = "क{"\u{902}".repeat(40)}\u{200d}{"\u{902}".repeat(40)}"
  shown = hindi(headline, (80, 30)).look().text()
  expect shown.contains("(29 more) anusvara(30)") and shown.contains("[zwj(42)]")
  expect shown.contains("(28 more)")

  short = hindi(headline).look().text()
  expect short.contains("(30 more) anusvara(31)") and short.contains("anusvara(53) (29 more)")
}

test "a blocked rule names the neighbor, and shows the whole pattern" {
  expect hindi("क्\u{200c}ष", rule: "kssa")
    .look()
    .details()
    .ends_with(
      "[ka virama ssa] -> k_ssa Blocked by zwnj(3). "
        + "The rule needs ssa there. It found character 3, zwnj (U+200C). "
        + "finds needs ok ka(1) [ka] ok virama(2) [virama] NO zwnj(3) [ssa] "
        + "It never matches in this cluster."
    )
}

test "a neighbor that a rule made names that rule" {
  expect hindi("क्र्ष", rule: "kssa")
    .press("l")
    .details()
    .contains("The rule needs ka there. It found ka.rakar, which was shaped by rakar.")
}

test "a cluster's edge names the character beyond it" {
  details = hindi("क\u{200b}ि", rule: "i-first").press("nn").details()
  expect details.contains("Blocked by the cluster's start. The rule only moves over base|half")
  expect details.contains("character 2, uni200B (U+200B), which the rules file doesn't list.")
  expect hindi("क्", rule: "half").look().details().contains("The headline ends here.")
  expect hindi("क्\u{200b}ष", rule: "half")
    .look()
    .details()
    .contains("No join ties this cluster to character 3, uni200B")
}

test "a move is blocked by the headline's start, and later by the glyph that it has moved" {
  var screen = hindi("ि", rule: "i-first")
  expect screen.look()
    .details()
    .contains(
      "Blocked by the cluster's start. "
        + "The rule only moves over base|half|dotted_circle. The headline starts here."
    )

  result = screen.press("ll")
  expect result.text().contains("Result after 2 steps")
  expect result.details().contains(
    "Blocked by i_sign(1). This rule has already shaped that glyph, and never does so twice."
  )
}

test "an outranked rule names the winner, and Enter goes back to where it lost" {
  later = hindi("क्षि", rule: "half").press("l").details()
  expect later.contains("it last matches at step 1, where kssa wins.")
  expect hindi("क्षि", rule: "half").press("l\r").details().contains("Matches, but kssa is earlier")
}

test "a rule that never fires names the rule that took its letters, and Enter goes there" {
  var screen = Screen(samples.tamil(), "க்ஷ\u{bcb}", rule: "pulli")
  expect screen.press(right.repeat(each(0..4)) + page_down)
    .details()
    .ends_with("It never fires in this cluster: it last matches at step 2, where kssa wins.")
  expect screen.press("\r").text().contains("Step 2 of 3")
}

test "a rule that's off still goes to the first step where it would match" {
  var screen = Screen(samples.tamil(), "க்ஷ\u{bc7}", off: ["forms"], rule: "pulli")
  result = screen.press(right)
  expect result.text().contains("Result after 1 step")
  expect result.details().ends_with("In this cluster it would first match at step 1.")
  expect screen.press("\r").text().contains("Step 1 of 1")
}

test "the last match is named, whether a rule loses many times or just once" {
  font = font_file.parse("""
    letters l: a=a b=b c=c
    join j: l + l
    replace one: [a] b -> x
    replace two: [c] -> y
    replace three: y [a] -> z
    replace late: [a] -> w
    """)
  (headline, step, winner) = each(("abca", 3, "three"), ("ab", 1, "one"))
  shot = Screen(font, headline, rule: "late").press("\r")
  expect shot.details().ends_with("it last matches at step {step}, where {winner} wins.")
  expect shot.text().contains("Step {step} of")
}

test "a blocker that's already named isn't listed again as elsewhere" {
  details = hindi("क\u{200c}\u{94d}ष", rule: "kssa").look().details()
  expect details.contains("Blocked by zwnj(2).")
  expect hindi("क\u{200c}\u{94d}ष", rule: "kssa")
    .press(page_down)
    .details()
    .ends_with("[ssa] In this cluster it never matches in time.")
}

test "the other blockers are still listed" {
  font = font_file.parse("letters l: a=a b=b x=x y=y\njoin j: l + l\nreplace r: [a b] -> c")
  details = Screen(font, "axbayb").look().details()
  expect details.contains("Blocked by x(2).") and details.contains("Elsewhere, blocked by y(5).")
}

test "the list gives each rule's state, and the steps where it fires" {
  shown = hindi("क्षि").look().squeezed()
  expect shown.contains("kssa fires 1") and shown.contains("nukta blocked")
}

test "a long explanation scrolls" {
  font = font_file.parse("letters l: a=a\nremove long: [a] {"edge ".repeat(12)} a")
  var screen = Screen(font, "a")
  expect not screen.look().text().contains("It never matches")
  expect screen.press(page_down.repeat(3)).text().contains("It never matches")
  expect screen.press(page_up.repeat(3)).text().contains("line 2: [a] edge")
}

test "Page Down skips no row of an explanation that has only three" {
  headline = "क{"\u{902}".repeat(40)}\u{200d}{"\u{902}".repeat(40)}"
  expect hindi(headline, rule: "kssa").press(page_down).details().contains("character 2, anusvara")
}

test "the help scrolls on a short screen" {
  expect hindi("कि", (80, 16)).press("?{page_down}").text().contains("already shaped this glyph")
}

// Each name has a row of its own in the first rule's comparison, and another in the trace.
test "paging shows all of an explanation, in either direction and at any height" {
  names = List.filled_by(20, n => "w{n}_")
  var file = "letters l: a=a\nremove long: [a] {names.map(it => "!{it}").join(" ")} a\n"
  for name in names { file.add("replace {name}: [*] -> *\n") }

  (pane_key, rows) = each(("", names.map(it => "  !{it}")), ("\t", names.map(it => ", {it}:")))
  var screen = Screen(font_file.parse(file), "a", (80, each(14..26)))
  _ = screen.press(pane_key)
  for key in [page_down, page_up] {
    var seen = screen.look().text()
    for _ in 0..40 { seen.add(screen.press(key).text()) }

    for row in rows { expect seen.contains(row) }
  }
}

test "paging shows all of the help, at any height" {
  var screen = hindi("कि", (80, each(6..26)))
  var seen = ""
  for key in ["?"] + List.filled(20, page_down) { seen.add(screen.press(key).text()) }

  for line in help.lines() { expect seen.contains(line) }
}

test "two blocked rules with long, similar names can be told apart" {
  font = font_file.parse("""
    letters l: a=a b=b
    remove akhand-ligature-kssa: [a] a
    remove akhand-ligature-jnya: [a] b
    """)
  var screen = Screen(font, "a")
  expect screen.press(down).text().contains("akhand-ligature-jnya")
}

test "whatever a list cuts short, the explanation gives whole" {
  name = "n".repeat(each(1, 12, 13, 44, 45, 46, 100))
  pattern = each("[*]", "[a]", "[*] a", "[b]")  // It fires, loses, is blocked or is absent.
  first = if pattern == "[a]" { "remove first: [*]" } else { "remove first: [b]" }
  font = font_file.parse("letters l: a=a b=b l{name}=c\n{first}\nremove r{name}: {pattern}")
  var screen = Screen(font, "ac", (80, 30))
  for (keys, selected) in [(down, "r{name},"), ("n\t", "l{name}(U+0063)")] {
    expect screen.press(keys).details().replace(" ", "").contains(selected)
  }
}

test "a font needn't have rules" {
  var screen = Screen(font_file.parse(""), "a")
  expect screen.press("{down}\r").text().contains("The rules file has no shaping rules.")
}

test "only a rule that fails in one place is listed as blocked" {
  shown = hindi("क्\u{200c}ष").look().squeezed()
  expect shown.contains("kssa blocked") and shown.contains("jnya no match")
  expect hindi("कि", rule: "i-first").press("l").squeezed().contains("i-first done 1")
}

// Returns a font whose first rule is a move with this pattern.
fn font_with_move(pattern: Str, later_rules: Str = "") -> Font {
  font_file.parse("""
    letters consonant: ka=U+0915 ga=U+0917
    letters mark: i_sign=U+093F zwnj=U+200C
    join all: * + *
    move i-first: {pattern} -> left over consonant
    {later_rules}
    """)
}

test "a neighbor that fails twice is one fault, and has both of its rows" {
  (headline, blocker, found) =
    each(("क\u{200c}ि", "zwnj(2)", "zwnj(2)"), ("ि", "the cluster's start", "(edge)"))

  shown = Screen(font_with_move("ka [i_sign]"), headline).look().squeezed()
  expect shown.contains("i-first blocked") and shown.contains("Blocked by {blocker}.")
  expect shown.contains("NO {found} ka") and shown.contains("NO {found} over consonant")
}

test "a neighbor that fails twice is as near as one that fails once, so the left is explained" {
  expect Screen(font_with_move("ka [i_sign]"), "क\u{200c}िगि")
    .look()
    .squeezed()
    .contains("Blocked by zwnj(2).")
}

test "two places that fail are two faults, even beyond the same edge" {
  expect Screen(font_with_move("ka [i_sign] ga"), "क\u{200c}ि")
    .look()
    .squeezed()
    .contains("i-first no match")
  expect Screen(font_with_move("ga ka [i_sign]"), "ि")
    .look()
    .squeezed()
    .contains("i-first no match")
}

test "Enter goes to the first step with one wrong neighbor, though it fails twice there" {
  font = font_with_move("ka [i_sign]", "remove joiner: [zwnj]")
  shown = Screen(font, "ग\u{200c}ि").press("l\r").squeezed()
  expect shown.contains("Step 1 of 1") and shown.contains("Blocked by zwnj(2).")
}

test "a character's trace lists each step that changes it" {
  expect hindi("आर्थिक").press("n\t{down}").details()
    == "This is character 3, virama (U+094D). Step 1, reph: ra virama becomes reph "
      + "Step 2, reph-last: reph moves right over tha i_sign It's drawn as reph."
  expect hindi("स्थि")
    .press("\t{down.repeat(3)}")
    .details()
    .contains("i_sign moves left over sa.half tha")
}

test "a character that no rule changes says so" {
  result = hindi("किला").press("n\t")
  expect result.text().contains("gone    nothing was removed")
  expect result.details()
    == "This is character 3, la (U+0932). No rule changes it. It's drawn as la."
}

test "a removed character names the rule that removed it" {
  shot = hindi("क्\u{200d}ष").press("\t{down}{down}")
  expect shot.text().contains("(removed)")
  expect shot.details().ends_with("Step 2, joiners: zwj is removed It's removed by joiners.")
}

test "a character that's split and loses a part names its glyphs and that rule" {
  font = font_file.parse("letters l: a=a\nreplace split: [a] -> x y z\nremove lost: [y]")
  var screen = Screen(font, "a")
  expect screen.press("\t").details()
    == "This is character 1, a (U+0061). Step 1, split: a becomes x y z Step 2, lost: y is removed "
      + "It's drawn as x and z. Part of it is removed by lost."
}

test "another cluster starts at its first character, and keeps the selected rule" {
  expect hindi("स्थिक").press("\t{down.repeat(3)}n").details().starts_with("This is character 5, ka")
  expect hindi("स्थिक", rule: "kssa").press("\tn\t{down}").details().contains("[ja virama nya]")
}

test "any key but a page key closes the help, and does nothing else" {
  expect hindi("किला").press("?").text().contains("Press any other key to go back.")
  expect hindi("किला").press("?{each("n", "?", down, "\r")}").text() == hindi("किला").look().text()
}

// Returns a font in which `count` rules all remove a b that comes before an a, named `a_name`.
fn crowded_font(count: Size, a_name: Str = "a") -> Font {
  var file = "letters l: {a_name}=a b=b\njoin all: l + l\n"
  for n in 1..count + 1 { file.add("remove akhand-ligature-{n}: [b] {a_name}\n") }
  font_file.parse(file)
}

test "each rule that loses is named or counted, and the lists keep their rows" {
  count = each(2, 5, 6, 7, 60, 1000)
  a_name = "a".repeat(each(1, 30, 300))
  size = each((80, 24), (50, 17), (200, 60))
  var screen = Screen(crowded_font(count, a_name), "{"a".repeat(30)}b{"a".repeat(30)}", size)
  shown = screen.look().text()
  expect shown.contains("[b(31)]") and shown.contains("q quit") == (size.0 >= 80)
  expect shown.contains("fires     1") and shown.contains("outranked")

  // A name may be wrapped at a hyphen, so the spaces are left out.
  (_, some(below)) = shown.cut_text("│ also") else panic("the step has an also line")
  also = below.cut_text("╰").0.replace("│", "").words().list().join("")
  named = also.count("akhand")
  rest = if named == count - 1 { "laterinthefile" } else { "{count - 1 - named}more:pressaforall" }
  expect also == "{List.filled_by(named, i => "akhand-ligature-{i + 2}").join(",")}({rest})"
}

test "a lists every rule that matches, however many there are" {
  var screen = Screen(crowded_font(60), "ba")
  expect screen.look().text().contains("(54 more: press a for all)")

  (scroll_key, presses) = each((page_down, 2), (down, 39))
  var seen = ""
  for key in ["a"] + List.filled(presses, scroll_key) { seen.add(screen.press(key).text()) }

  expect seen.contains("akhand-ligature-1 on line 3, fires")
  for n in 2..=60 {
    expect seen.contains("akhand-ligature-{n} on line {n + 2}, outranked")
  }
}

test "the list of matches has only this step's, and closes without changing anything else" {
  shown = hindi("क्षि").press("a").text()
  expect shown.count(" on line ") == 3 and shown.contains("kssa on line 36, fires")
  expect hindi("क्षि").press("lla").text().contains("No rule matches.")
  expect hindi("क्षि").press("la{down}n").text() == hindi("क्षि").press("l").text()
  expect hindi("क्षि").press("{down}aa{down}").text() == hindi("क्षि").press(down + down).text()
}

test "a result counts the removals that have no room" {
  var screen = Screen(font_file.parse("join all: * + *\nremove x: [*]"), "a".repeat(40))
  expect screen.press("l".repeat(40)).text().contains("uni0061(11) by x (29 more)")
}

test "any keys at any size show only ASCII and borders" (
  picks: List<u8>,
  keys: List<u8>,
  columns: u8,
  rows: u8,
) {
  letters = "कषरतिु\u{94d}\u{94d}\u{902}\u{93c}\u{200c}\u{200d}\u{200b} \n\x1bঅ😀".char_list()
  plain_keys = [
    "l",
    "l",
    "h",
    "n",
    "p",
    down,
    down,
    up,
    end_key,
    "\r",
    "\t",
    "?",
    "a",
    "f",
    page_down,
  ]

  // An open prompt takes the other keys as text, so they're also tried without it.
  prompt_keys = ["/", "/", "ि", backspace, escape]
  all_keys = plain_keys[..] + prompt_keys[..each(0, prompt_keys.size)]
  var text = "र"
  for pick in picks.first_items(30) { text.push_char(letters[pick % letters.size]) }

  var screen = hindi(text, (columns % 100, rows % 40))
  for key in keys.first_items(30) {
    shown = screen.press(all_keys[key % all_keys.size]).text()
    expect shown.char_list().all(it => Int(it) < 128 or "╭╮╰╯─│┃…←→↑↓".contains("{it}"))
  }
}
