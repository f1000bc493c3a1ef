// The warnings about names that aren't given, and the endings that give a reserved name.
import random
import ./font_file { parse }
import ./model_names {
  all_names, clashes, file_for, given_names, pick, produced_names, results, some_makers, typed,
}
import ./samples
import ./screen { Screen }
import ./shaping
import ./statement { Problem }

const letters = "letters consonant: ka=U+0915 ssa=U+0937\nletters sign: virama=U+094D\n"

fn message_for(file: Str) -> Text { Screen(parse(file), "a").message() }

fn warning(line: Int, name: Str) -> Text {
  "Line {line} uses {name}, which isn't a class, a letter or a rule's result."
}

test "a misspelled name is warned of at the start" {
  var screen = Screen(parse("remove x: [zwjj|zwnjj]"), "a", (100, 24))
  expect screen.look()
    .text()
    .contains(
      "Line 1 uses zwjj, which isn't a class, a letter or a rule's result. The file has 1 more like it."
    )
}

test "the warning names the first word in the file, and wraps if it's too long for a row" {
  font = parse("""
    letters l: a=a
    move m: zz[a]!yy|zz -> right over ww|l
    join j: yy+vv
    class k: zz
    """)
  expect Screen(font, "a").look().rows()[22..] == [
    "Line 2 uses zz, which isn't a class, a letter or a rule's result. The file has 3",
    "more like it.",
  ]
}

test "a name that isn't given is warned of where it's first used" {
  parsed = parse(
    letters + """
      class half: *.hlaf kaa.half
      replace a: [ka viram] !consonnant|ssa -> *.half
      move b: [viram] -> left over halves
      join c: uni915 + sing
      """
  )
  expect parsed.unknown_names == [
    (3, "*.hlaf"),
    (3, "kaa.half"),
    (4, "viram"),
    (4, "consonnant"),
    (5, "halves"),
    (6, "uni915"),
    (6, "sing"),
  ]
}

test "names that rules make, and those of unlisted characters, are given" {
  file = letters + """
    remove a: edge [ka.alt.half|k.alt|*.half|*.alt.half|uni200B|u1F600] *
    replace b: [ka] -> *.alt *.half k *
    """
  expect parse(file).unknown_names == [(3, "ka.alt.half"), (3, "k.alt")]
  expect parse(file.replace("[ka]", "[ka|k|*.alt]")).unknown_names.is_empty()
  expect samples.devanagari().unknown_names.is_empty()
  expect parse("remove x: [*]").unknown_names.is_empty()
}

test "a listed letter's default name is warned of, since it isn't given" {
  expect parse("letters l: zwnj=U+200C\nremove x: [uni200C]").unknown_names == [(2, "uni200C")]
}

test "an ending is warned of unless names and endings can make all of it" {
  expect parse("{letters}replace h: [ka] -> *.half\nremove x: [*.nukat.half]").unknown_names
    == [(4, "*.nukat.half")]
  expect parse("remove x: [*200B]").unknown_names.is_empty()
}

test "a name that a rule makes isn't warned of because a longer ending fits it too" {
  parsed =
    parse("letters l: ka.alt=k\nreplace a: [*] -> *.half *.alt.half\nremove b: [ka.alt.half]")
  expect parsed.unknown_names.is_empty()
}

test "a name is warned of if its endings are in an order that no rules give" {
  file = samples.devanagari_file.utf8_lossy()
  for name in ["ja.half.nukta", "virama.half", "ka.half.half"] {
    expect message_for("{file}replace z-alt: [{name}] -> z_alt") == warning(55, name)
  }

  for name in ["ja.nukta.half", "k_ssa.rakar.half", "ka.rakar.rakar", "*.half.nukta"] {
    expect message_for("{file}replace z-alt: [{name}] -> z_alt") == ""
  }
}

test "both examples open with no warning" {
  expect Screen(each(samples.devanagari(), samples.tamil()), "a").message() == ""
}

test "an ending is added only to what fits the first place in its rule's brackets" {
  file = "letters l: a=a b=b\nreplace two: [b.alt] -> c\nreplace one: "
  for target in ["[a]", "[a b]", "[!b]"] {
    expect message_for("{file}{target} -> *.alt") == warning(2, "b.alt")
  }

  for target in ["[b a]", "[l]", "[!a]", "[*]"] {
    expect message_for("{file}{target} -> *.alt") == ""
  }
}

test "a character's default name is warned of just when a rule for it doesn't fire" {
  (char, name) = each(("a", "uni0061"), ("\u{200c}", "uni200C"), ("😀", "u1F600"))
  listing = each("", "letters l: other=b", "letters l: listed={char}", "letters l: {name}={char}")
  wanted = each(name, "*{name}", "{name}.alt")
  font = parse("{listing}\nremove r: [{wanted}]\nreplace alt: [*] -> *.alt")
  is_removed = shaping.shape(font, char).clusters[0].result.glyphs.is_empty()
  expect font.unknown_names.is_empty() == is_removed
}

// With just two letters, names and endings often overlap.
type Part = List<Bool> where 1 <= it.size <= 3
type Parts = List<Part> where 1 <= it.size <= 3

fn spelled(part: [Bool]) -> Text {
  part.map(it => if it { "x" } else { "y" }).join("")
}

test "if a rule takes any glyph, a name or an ending is warned of just when it isn't given" (
  stem_parts: Parts,
  ending_parts: Parts,
) {
  stems = stem_parts.map(it => spelled(it))
  endings = ending_parts.map(it => spelled(it))
  names = all_names(stems, endings, 10)
  words = all_names(["x", "y"], ["x", "y"], 4).keys()

  outputs = stems + endings.map(it => "*{it}")
  wanted = words + words.map(it => "*{it}")
  font = parse("replace r: [*] -> {outputs.join(" ")}\nclass c: {wanted.join(" ")}")
  expect font.unknown_names.map(it => it.1)
    == words.filter(word => not names.has(word))
      + words.filter(word => not names.any(it => it.ends_with(word))).map(it => "*{it}")
}

// Returns those of the names that are warned of, if a class lists them all.
fn warned_of(file: Str, names: [Text]) -> List<Text> {
  unknown = parse("class asked: {names.join(" ")}\n{file}").unknown_names
  unknown.filter(it => it.0 == 1).map(it => it.1)
}

test "a glyph's name is warned of just when it isn't given" {
  var rng = random.new(u64.wrap(each(0..300)))
  makers = some_makers(edit rng, results)
  endings = ["", ".x", ".y", ".", "x"]
  var names = typed + ["n", "z", "uni0061"]
  for _ in 0..2 {
    names = Set.of(names.flat_map(name => endings.map(it => "{name}{it}"))).keys()
  }

  given = given_names(makers)
  expect warned_of(file_for(makers), names) == names.filter(it => not given.has(it))
}

test "no name that a headline produces is warned of" {
  var rng = random.new(u64.wrap(each(0..100)))
  file = file_for(some_makers(edit rng, results))
  expect warned_of(file, produced_names(file).keys()).is_empty()
}

// Returns whether the file was refused.
fn compare_clashes(seed: Int) -> Bool {
  var rng = random.new(u64.wrap(seed))
  makers = some_makers(edit rng, results + ["*ge"])
  classes = Set.of(pick(edit rng, ["a.y", "b.x.y", "a.x.x", "n.x", "ed.x", "uni0063.y", "ax"]))
  file =
    file_for(makers) + classes.map(it => "{["class", "letters"][rng.below(2)]} {it}:\n").join("")
  reserved = classes.keys() + ["edge"]

  expected = clashes(makers, reserved)
  produced = produced_names(file) catch Problem(problem) {
    expect expected.has(problem.text())
    return true
  }

  expect not reserved.any(it => produced.has(it))
  expect expected.is_empty()
  false
}

test "no glyph has a class's name or edge, and just the files that give one are refused" {
  refused = List.filled_by(200, seed => compare_clashes(seed)).count(it => it)
  expect 40 <= refused <= 160  // Both outcomes are well tried.
}
