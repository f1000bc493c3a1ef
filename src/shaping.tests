import ./font_file
import ./samples

fn Shaping.drawn(self) -> Text { @clusters.map(it => it.result.names()).join(" | ") }

// Returns the rules that matched at each step of the first cluster.
fn Shaping.contests(self) -> List<Text> {
  @clusters[0].steps.map(step => step.in_play.map(it => @font.rules[it.rule_index].name).join(" "))
}

fn hindi(text: Str) -> Text { shape(samples.devanagari(), text).drawn() }

fn with_rules(lines: Str, text: Str) -> Shaping {
  shape(font_file.parse("letters l: a=a b=b c=c\njoin all: l + l\n{lines}"), text)
}

test "the i sign is drawn before its own consonants, and no further" {
  expect hindi("कवि") == "ka | i_sign va"
  expect hindi("स्थिति") == "i_sign sa.half tha | i_sign ta"
  expect hindi("क्\u{200c}षि") == "ka virama | i_sign ssa"
}

test "consonants join" {
  expect hindi("राष्ट्र") == "ra aa_sign | ssa.half tta.rakar"
  expect hindi("लक्ष्मी") == "la | k_ssa.half ma ii_sign"
  expect hindi("क्\u{200d}ष") == "ka.half ssa"
  expect hindi("ज\u{93c}\u{094d}यादा") == "ja.nukta.half ya aa_sign | da aa_sign"
}

test "a leading ra is drawn last" {
  expect hindi("आर्थिक") == "aa | i_sign tha reph | ka"
  expect hindi("वर्षों") == "va | ssa o_sign reph_anusvara"
}

test "a sign with no letter gets a dotted circle" {
  expect hindi("क\u{200b}ि") == "ka | uni200B | i_sign dotted_circle"
}

test "the earliest rule wins, and the others are kept" {
  expect shape(samples.devanagari(), "क्षि").contests() == ["kssa half i-first", "i-first"]
}

test "an earlier rule fires as soon as a later one makes it match" {
  shaped = with_rules("replace x: [a c] -> a_c\nremove y: [b]", "abcb")
  expect shaped.contests() == ["y", "x y", "y"] and shaped.drawn() == "a_c"
}

test "rules that undo or feed each other still end" {
  expect with_rules("replace x: [a] -> b\nreplace y: [b] -> a", "a").contests() == ["x", "y"]
  expect with_rules("replace x: [a] -> a a", "aa").drawn() == "a a a a"
  swaps = "move x: [a] -> left over b\nmove y: [b] -> left over a"
  expect with_rules(swaps, "ba").contests() == ["x", "y"]
}

test "a ring of 40 rules goes round once for each letter, which is the most that it could" {
  var ring = "replace r0: [a] -> g1\n"
  for n in 1..39 { ring.add("replace r{n}: [g{n}] -> g{n + 1}\n") }
  shaped = with_rules(ring + "replace r39: [g39] -> a", "a".repeat(25))
  expect shaped.clusters[0].steps.size == 40 * 25 and shaped.drawn() == "a ".repeat(25).trim()
}

test "rules that split and join each other's glyphs end" {
  expect with_rules("replace x: [a] -> b c\nreplace y: [b c] -> a", "a").contests() == ["x", "y"]

  var doubling = ""
  for n in 0..8 { doubling.add("replace r{n}: [*] -> * *\n") }
  cluster = with_rules(doubling, "a").clusters[0]
  expect cluster.steps.size == 255 and cluster.result.glyphs.size == 256
}

test "a cluster can end up empty" { expect with_rules("remove x: [*]", "abc").drawn() == "" }

test "a Tamil vowel sign is split around its letter" {
  expect samples.tamil().unknown_names.is_empty()
  expect shape(samples.tamil(), "கொழும்பு").drawn() == "e_sign ka aa_sign | llla.u | ma.pulli | pa.u"
  expect shape(samples.tamil(), "க்ஷோஸ்ரீ").drawn() == "ee_sign k_ssa aa_sign | sh_rii"
}

test "each cluster's steps are counted by themselves" {
  shaped = shape(font_file.parse(samples.doubling_file(9)), "baa")
  expect shaped.clusters.map(it => it.steps.size) == [0, 511, 511]
}

// The rules fire 500 times each, `late` first. Step 1,001 would be its turn again.
test "of rules that fired as often, a refusal names the earliest in the file" {
  expect with_rules(
    "replace early: [b] -> c\nreplace late: [a] -> b",
    "a".repeat(501),
  ) fails Runaway { cluster_index: 0, rule_name: "early", line: 3 }
}

test "a cluster goes through the features in order, and never goes back" {
  shaped = shape(font_file.parse(samples.three_features), "aa")
  expect shaped.contests() == ["ab last", "bc", "last"] and shaped.drawn() == "c e | c e"

  plain = samples.three_features.lines().filter(it => not it.starts_with("feature")).join("\n")
  as_one = shape(font_file.parse(plain), "aa")
  expect as_one.contests() == ["ab last", "bc", "early last"] and as_one.drawn() == "d | d"
}

test "a feature that's off is passed over" {
  shaped = shape(font_file.parse(samples.three_features), "a", off: Set.of([1]))
  expect shaped.contests() == ["last"] and shaped.drawn() == "a e"
}

// `early` matches the result, but isn't in play.
test "the limit counts the steps of all features together, and nothing else" {
  file = """
    feature one:
    remove early: [c]
    replace x: [a] -> b
    feature empty:
    feature two:
    replace y: [b] -> c
    """
  expect with_rules(file, "a".repeat(500)).clusters[0].steps.size == 1000
  expect with_rules(file, "a".repeat(500) + "b") fails Runaway { rule_name: "x", .. }
}
