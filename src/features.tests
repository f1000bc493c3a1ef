// What the screen says about features, at 80 columns and 24 rows unless a test says otherwise.
import ./font_file
import ./samples
import ./screen { Screen, down, page_down }

test "a step and an explanation name their rule's feature" {
  var screen = Screen(font_file.parse(samples.three_features), "aa")
  expect screen.look().squeezed().contains("rule ab in two [a] -> b")
  expect screen.look().details().starts_with("early in one, line 3: [c] -> d")
}

test "a rule is too late once it matches, and names the step that made it match" {
  var screen = Screen(font_file.parse(samples.three_features), "aa")
  for keys in [each("", "n"), "l"] {
    expect screen.press(keys).squeezed().contains("│early no match")
  }

  for title in ["Step 3 of 3", "Result after 3 steps"] {
    shown = screen.press("l").squeezed()
    expect shown.contains(title) and shown.contains("│early too late")
    expect shown.contains("also early (too late) │") and not shown.contains("rule matches")
    expect screen.look()
      .details()
      .contains("too late: one is over. It was made to match by step 2, bc in two.")
    expect screen.look().details().ends_with("In this cluster it never matches in time.")
  }
}

test "the cause is the latest so far, for a rule that matches, stops and matches again" {
  font = font_file.parse("""
    letters l: a=a
    feature one:
    replace early: [a|c] edge -> x
    remove late: [b]
    feature two:
    replace first: [x] -> b
    replace undo: [b] -> c
    replace again: [c] -> b
    """)
  var screen = Screen(font, "a", rule: "late")
  expect screen.press("ll").details().contains("by step 2, first")
  expect screen.press("l").squeezed().contains("│late no match")
    and screen.look().squeezed().contains("│early done")
  expect screen.press("l").details().contains("by step 4, again")
}

test "the rules in play come before those that are too late" {
  var screen = Screen(font_file.parse(samples.three_features + "\nremove rival: [c]"), "a")
  expect screen.press("ll")
    .squeezed()
    .contains("also rival (later in the file); early (too late) │")
  expect screen.select("last").details().contains("Fires: no earlier rule in play matches.")

  listed = screen.press("a").rows().filter(it => it.contains(" on line "))
  expect listed.size == 3 and listed[0].contains("last on line 8, fires")
  expect listed[1].contains("rival on line 9, outranked")
  expect listed[2].contains("early on line 3, too late")
}

test "a crowded result names or counts each rule that's too late, and a lists them all" {
  rules = List.filled_by(60, n => "remove late{n}: [b]\n").join("")
  font = font_file.parse("feature one:\n{rules}feature two:\nreplace make: [*] -> b")
  var screen = Screen(font, "a", each((80, 24), (50, 15), (200, 60)))
  shown = screen.press("l").squeezed().replace("│ │ ", "")
  expect shown.contains("({60 - shown.count("(too late)")} more: press a for all)")
  expect shown.contains("drawn b(1)") and shown.contains("│late0 too late")

  var seen = screen.press("a").squeezed()
  for _ in 0..6 { seen.add(screen.press(page_down).squeezed()) }
  for n in 0..60 { expect seen.contains("late{n} on line {n + 2}, too late") }
}

test "Enter stops at the first step of a later feature, though the rule gets nearer after it" {
  font = font_file.parse("""
    letters l: a=a b=b c=c
    join all: l + l
    feature one:
    remove goal: [x y z]
    replace ax: [a] -> x
    feature two:
    replace by: [b] -> y
    {each("", "replace cz: [c] -> z")}
    """)
  var screen = Screen(font, "abc")
  expect screen.press("{each("", "ll")}\r").squeezed().contains("Step 2 of")
  expect screen.look().details().contains("Blocked by b(2).")
}

test "Enter shows that a glyph which came too late wasn't there in time" {
  var screen = Screen(font_file.parse(samples.three_features), "a")
  expect screen.press("lll\r").squeezed().contains("Step 1 of 3")
  expect screen.look().details().contains("Nothing that it changes is in the cluster now.")
}

test "removing a stray joiner doesn't hide the conjunct that it stopped" {
  var screen = Screen(samples.devanagari(), "क\u{200c}\u{94d}ष")
  expect screen.look().squeezed().contains("Step 1 of 1")
  expect screen.look().squeezed().contains("rule joiners in reorder")

  result = screen.press("l").squeezed()
  expect result.contains("drawn ka(1) virama(3) ssa(4) │") and result.contains("│kssa too late")
  expect result.contains("also kssa (too late), half (too late) │")
  listed = screen.press("a").squeezed()
  expect listed.contains("kssa on line 36, too late")
    and listed.contains("half on line 46, too late")
  _ = screen.press("a")
  expect screen.select("half").squeezed().contains("│half too late")
  expect screen.select("kssa")
    .details()
    .contains("conjuncts is over. It was made to match by step 1, joiners in reorder.")

  stopped = screen.press("\r").squeezed()
  expect stopped.contains("Step 1 of 1") and stopped.contains("│kssa blocked")
  expect stopped.contains("Blocked by zwnj(2).")
}

test "a stray joiner keeps a Tamil u from its letter" {
  var screen = Screen(samples.tamil(), "க\u{200c}\u{bc1}")
  result = screen.press("l").squeezed()
  expect result.contains("drawn ka(1) u_sign(3) │") and result.contains("│with-u too late")
}

fn Screen.drawn(self) -> Text {
  @app.shaped.clusters.map(it => it.result.names()).join(" | ")
}

const education_policy = "शिक्षा नीति"

test "features that are off don't shape, and are named at every step" {
  var screen = Screen(samples.devanagari(), education_policy, off: ["reorder", "conjuncts"])
  expect screen.drawn() == "sha i_sign | ka.half ssa aa_sign | space | na ii_sign | ta i_sign"
  for keys in ["", "l", "l", "\t", "n"] {
    expect screen.press(keys).rows()[0].contains(" of 5, off: conjuncts, reorder ─")
  }
}

test "a rule that's off still says whether it would match, or what blocks it" {
  (headline, reason) = each(
    ("क्ष", "The rule would match."),
    ("क्\u{200c}ष", "Blocked by zwnj(3)."),
    ("न", "Nothing that it changes"),
  )

  var screen = Screen(samples.devanagari(), headline, off: ["conjuncts"])
  expect screen.select("kssa").squeezed().contains("│kssa off")
  expect screen.look().details().contains("conjuncts is off. {reason}")
}

test "Enter stops at the first step of a later feature, though a rule that's off matches after it" {
  font = font_file.parse("""
    letters l: a=a
    feature one:
    remove w: [b]
    feature two:
    replace make: [a] -> b
    """)
  outcome = "In this cluster it would first match at the result."
  var screen = Screen(font, "a", off: ["one"], rule: "w")
  at_result = screen.press("l").details()
  expect at_result.contains("The rule would match.") and at_result.ends_with(outcome)

  entered = screen.press("\r")
  expect entered.text().contains("Step 1 of 1")
  expect entered.details().ends_with("Nothing that it changes is in the cluster now. {outcome}")
}

test "rules that are off and too late are one group, in the file's order" {
  font = font_file.parse("""
    feature one:
    remove w: [b]
    feature two:
    remove x: [b]
    feature three:
    replace make: [*] -> b
    feature four:
    remove y: [b]
    """)
  var screen = Screen(font, "a", off: ["one", "four"])
  expect screen.press("l").squeezed().contains("also w (off), x (too late), y (off) │")
  expect screen.look().details().ends_with("it would first match at the result.")
  expect screen.press("a").squeezed().contains("w on line 2, off")
}

test "each feature that's off is named in full, or counted" {
  first = "F".repeat(each(1, 52, 53, 200))
  names = [first] + List.filled_by(each(0, 1, 7, 300), n => "feat{n}")
  font = font_file.parse(names.map(it => "feature {it}:\n").join(""))
  var screen = Screen(font, "a", (each(30, 79, 80, 81), 24), off: names)
  title =
    screen.look().rows()[0].replace("─", "").trim_prefix("╭ Cluster 1 of 1, ").trim_suffix(" ╮")

  shown = names.filter(name => title.replace(",", "").words().has(name))
  rest = if shown.size < names.size { " ({names.size - shown.size} more)" } else { "" }
  expect title
    == if shown.is_empty() { "{names.size} off" } else { "off: {shown.join(", ")}{rest}" }
}

test "a reload keeps features off by name, and forgets those that are gone" {
  file = samples.devanagari_file.utf8_lossy()
  var screen = Screen(samples.devanagari(), education_policy, off: ["conjuncts"])
  screen.app.replace_font(font_file.parse("feature new:\n{file}"))
  expect screen.look().rows()[0].contains("off: conjuncts ─") and screen.drawn().contains("ka.half")

  for edited in [file.replace("feature conjuncts", "feature akhn"), file] {
    screen.app.replace_font(font_file.parse(edited))
    expect not screen.look().squeezed().contains("off") and screen.drawn().contains("k_ssa")
  }
}

test "f switches the selected rule's feature off, and on again" {
  var screen = Screen(samples.devanagari(), education_policy)
  expect screen.press("n").squeezed().contains("│kssa fires")
  expect screen.press("a").squeezed().contains("half on line 46, outranked")
  expect screen.press("al").squeezed().contains("drawn k_ssa(3-5) aa_sign(6) │")

  _ = screen.select("kssa")
  switched = screen.press("f").squeezed()
  expect switched.contains("Cluster 2 of 5") and switched.contains("Step 1 of 1")
  expect switched.contains("rule half in forms") and switched.contains("also kssa (off) │")
  expect switched.contains("│kssa off") and switched.contains("│jnya off")
  expect screen.look().details().starts_with("kssa in conjuncts")
  expect screen.look().bottom_line() == "1 cluster changed, cluster 2. conjuncts is off."
  expect screen.press("l").squeezed().contains("drawn ka.half(3-4) ssa(5) aa_sign(6) │")
  expect screen.press("n").squeezed().contains("off: conjuncts")

  expect screen.press("f").bottom_line() == "1 cluster changed, cluster 2. conjuncts is on."
  expect screen.drawn().contains("k_ssa") and not screen.look().squeezed().contains("off")
}

test "f counts the clusters whose order changed, and leaves the other features alone" {
  var screen = Screen(samples.devanagari(), education_policy, off: ["conjuncts", "reorder"])
  _ = screen.select("i-first")
  expect screen.press("f").bottom_line()
    == "2 clusters changed, the first being cluster 1. reorder is on."
  screen.app.replace_font(samples.devanagari())
  expect screen.look().rows()[0].contains("off: conjuncts ─")
}

test "a cluster hasn't changed if only its steps and its glyphs' characters have" {
  font = font_file.parse("join all: * + *\nfeature one:\nmove swap: edge [*] -> right over *")
  var screen = Screen(font, "aa")
  expect screen.press("f").bottom_line() == "0 clusters changed. one is off."
}

test "f keeps the selected character, and does nothing in the list of characters" {
  var screen = Screen(samples.devanagari(), education_policy)
  before = screen.press("n\t{down}{down}").squeezed()
  expect screen.press("f").squeezed() == before
  expect screen.press("\tf\t").details().starts_with("This is character 5, ssa")
}

test "a switch that needs too many steps changes only the bottom line" {
  both: List<Text> = ["guard", "split"]
  (off, rule, keys) = each((List<Text>(), "drop", "l"), (both, "s1", ""))
  var screen = Screen(font_file.parse(samples.guarded_file()), "a", off: off, rule: rule)
  before = screen.press(keys).rows()
  expect before[4].contains("Result after {if off.is_empty() { 1 } else { 0 }} step")
  expect screen.press("f").rows()
    == before[..23] + ["Refused the switch. Cluster 1 tops 1,000 steps: s10, line 14"]
}

test "without features, f only says so" {
  var screen = Screen(font_file.parse(each("", "remove x: [*]")), "a")
  before = screen.press("l").rows()
  expect screen.press("f").rows() == before[..23] + ["The rules file has no features."]
}

test "with no rule to select, f does nothing" {
  var screen = Screen(font_file.parse("feature empty:"), "a")
  before = screen.look().squeezed()
  expect screen.press("f").squeezed() == before
}

test "the help explains the key and the words" {
  var screen = Screen(samples.devanagari(), "कि")
  help = screen.press("?").squeezed()
  for words in ["f Switch", "too late It", "off Its", "in play"] { expect help.contains(words) }
}
