import tasks
import ./samples
import ./statement { Keyword }

const letters = "letters consonant: ka=U+0915 ssa=U+0937\nletters sign: virama=U+094D\n"

// Returns what's wrong with a file that has these lines after the two of `letters`.
fn problem_in(lines: Str) -> Text {
  _ = parse(letters + lines) catch e { return e.text() }
  "no problem"
}

test "a letter is given by its code point or by itself" {
  parsed =
    parse("\u{feff}# Two letters.\r\n\r\nletters consonant: ka=U+0915 kha=ख  # ka and kha\r\n")
  expect parsed.letter_names == Map.of_pairs([('क', "ka"), ('ख', "kha")])
}

test "a line has a keyword and a name" {
  expect problem_in("ka virama") == "line 3: expected KEYWORD NAME: ..."
  expect problem_in("\nclass: ka") == "line 4: expected KEYWORD NAME: ..."
  expect problem_in("group a: ka").starts_with("line 3: 'group' isn't one of letters, class")
  expect problem_in("class क: ka").starts_with("line 3: '<U+0915>' isn't a name")
  expect problem_in("class edge: ka") == "line 3: 'edge' is reserved for the edge of a cluster"
}

test "a letter has to be one character" {
  expect problem_in("letters a: b") == "line 3: expected a letter such as ka=U+0915, but found 'b'"
  code = each("", "कि", "U+", "U+D800", "U+110000", "U+FFFFFFFFFFFFFFFFFF", "0915")
  shown = code.replace("कि", "<U+0915><U+093F>")
  expect problem_in("letters a: b={code}")
    == "line 3: '{shown}' isn't one character, or a code point such as U+0915"
}

test "a name or a character has one meaning" {
  expect problem_in("letters a: ka=U+0916") == "line 3: two letters are named 'ka'"
  expect problem_in("letters a: k=क") == "line 3: 'k' is the same character as 'ka'"
  expect problem_in("letters a: sign=x") == "line 3: 'sign' is a class, so it can't be a glyph"
  expect problem_in("letters ka: x=x") == "line 3: 'ka' is a glyph, so it can't be a class"
  expect problem_in("class ka: ssa") == "line 3: 'ka' is a glyph, so it can't be a class"
  expect problem_in("class sign: ka") == "line 3: there's already a class named 'sign'"
}

test "a class can use any letter, and the classes above it" {
  expect problem_in("class a: sign x *.half\nclass b: a\nletters sign: x=x") == "no problem"
  expect problem_in("class b: a\nclass a: ka")
    == "line 4: the class 'a' has to come before the classes that use it"
  expect problem_in("class a: ka a") == "line 3: the class 'a' can't include itself"
}

test "a place in a pattern can have alternatives, and be negated" {
  [join] = parse(letters + "join x: !sign|edge *.half|ka + *").joins else panic("there's one")
  [first, second] = join.before else panic("there are two")
  expect first.accepts("ka") and not first.accepts("virama") and not first.accepts(none)
  expect second.accepts("ka") and second.accepts("ssa.half") and not second.accepts("ssa")
  expect join.next.accepts("anything") and not join.next.accepts(none)
}

test "a join adds one letter" {
  expect problem_in("join x: {each("ka", "ka +", "ka + ka ka")}")
    == "line 3: expected one letter or class after a +, as in virama + consonant"
  expect problem_in("join x: ka| + ka").starts_with("line 3: '' isn't a name")
}

fn layout(line: Str) -> Text {
  [only] = parse(letters + line).rules else panic("there's one")
  only.slots.map(slot => "{slot.offset} {slot.role.name} {slot.wanted.text}").join(", ")
}

test "a pattern's places count from its target" {
  expect layout("replace x: edge [ka virama] !ssa -> k")
    == "-1 neighbor edge, 0 target ka, 1 target virama, 2 neighbor !ssa"
  expect layout("remove x:[sign]") == "0 target sign"
}

test "a move's pattern includes the first glyph that it passes" {
  expect layout("move x: [sign] edge -> left over ka")
    == "-1 crossed ka, 0 target sign, 1 neighbor edge"
  expect layout("move x: [ka sign] -> right over ssa")
    == "0 target ka, 1 target sign, 2 crossed ssa"
}

test "rules keep the file's order, whatever their kinds" {
  rules = parse("remove c: [ka]\nreplace a:  [ka]   -> *.alt x\n{letters}remove b: [ssa]").rules
  expect rules.map(it => "{it.line} {it.name} {it.text}")
    == ["1 c [ka]", "2 a [ka] -> *.alt x", "5 b [ssa]"]
  expect rules[1].action == :replace([:suffixed(".alt"), :named("x")])
}

test "a rule needs a target" {
  expect problem_in("remove x: {each("", "ka", "[]", "[ka", "ka]", "]ka[")}")
    == "line 3: expected the glyphs to change in brackets, as in [ka virama] ssa"
}

test "a rule's action has to suit its keyword" {
  expect problem_in("replace x: [ka]{each("", " ->")}")
    == "line 3: expected -> and the glyphs to put there"
  expect problem_in("move x: [ka] -> {each("up over ka", "left", "left over ka ssa")}")
    == "line 3: expected -> left over GLYPHS, or -> right over GLYPHS"
  expect problem_in("remove x: [ka] -> ssa") == "line 3: a remove rule has no ->"
}

test "a rule has its own name, and makes glyphs and not classes" {
  expect problem_in("remove x: [ka]\nremove x: [ssa]")
    == "line 4: line 3 already has a rule named 'x'"
  expect problem_in("replace x: [ka] -> sign")
    == "line 3: 'sign' is a class, so it can't be a glyph"
  expect problem_in("remove x: [ka] [ssa]").starts_with("line 3: '[ssa]' isn't a name")
}

test "a feature has the rules down to the next, and may be empty or share a name" {
  font = parse(
    letters + """
      join above: ka + ka
      feature x:  # a rule's name
      remove x: [ka]
      class both: ka ssa
      remove y: [both|late]
      feature sign:
      feature ka:
      letters late: z=z
      join below: ka + ssa
      remove z: [ssa]
      """
  )
  expect font.features.map(it => it.name) == ["x", "sign", "ka"]
  expect font.rules.map(it => it.feature) == [0, 0, 2]
  expect font.joins.size == 2 and font.unknown_names.is_empty()
}

test "a feature has its own name and nothing after its colon, and no rule is above the first" {
  (number, line, problem) = each(
    (7, "feature one:", "line 7: line 2 already has a feature named 'one'"),
    (4, "feature two: bc", "line 4: only a comment may follow a feature's colon"),
    (2, "", "line 3: the rule 'early' is above the first feature"),
    // The rule below a broken first feature isn't blamed.
    (2, "feature one: x", "line 2: only a comment may follow a feature's colon"),
    (2, "feature one", "line 2: expected KEYWORD NAME: ..."),
  )

  var lines = samples.three_features.lines()
  lines[number - 1] = line
  _ = parse(lines.join("\n")) catch e {
    expect e.text() == problem
    return
  }

  panic("it has a mistake")
}

test "a rule above the first feature is reported before a mistake after that feature's colon" {
  expect problem_in("remove x: [ka]\nfeature f: x").starts_with("line 3: the rule 'x' is above")
}

test "a mistake in a letter is reported before a later line's missing colon" {
  expect parse("letters l: a=zz\nreplace r [a] -> b") fails Problem { line: 1, .. }
}

// One for each point at which the reader can notice a mistake.
const bad_lines: List<Text> = [
  "replace r [ka] -> b",
  "letters l: a=zz",
  "class c: ka!",
  "join j: ka",
  "feature f: ka",
  "replace r: [ka]",
  "move m: [ka] -> up",
  "remove d: ka",
]

test "of two mistakes of any kinds, the first is reported" {
  first = bad_lines[each(0..bad_lines.size)]
  second = bad_lines[each(0..bad_lines.size)]
  expect problem_in(first).starts_with("line 3: ")
  expect problem_in("{first}\n{second}") == problem_in(first)
}

test "of an ending that gives a class's name and any other mistake, the first is reported" {
  clash = "replace clash: [{each("*", "!sign")}] -> *nant conso"
  other = bad_lines[each(0..bad_lines.size)]
  expect problem_in(clash) == "line 3: 'consonant' is a class, so it can't be a glyph"
  expect problem_in("{clash}\n{other}").starts_with("line 3: ")
  expect problem_in("{other}\n{clash}") == problem_in(other)
}

test "a good line isn't blamed because a line that it uses has a mistake" {
  users = "replace r: [early] late -> x\nclass early: more\n"
  broken = each("letters more: m=zz", "letters more m=m", "class late: early ka!", "class late ka")
  expect problem_in(users + broken).starts_with("line 5: ")
}

test "an ending isn't blamed for taking a glyph that a class with a mistake would rule out" {
  users = "replace r: [!ssa|{each("late", "later")}] -> *.alt\nclass ka.alt:\n"
  broken = each("class late: ka ka!", "class late ka", "clas late: ka", "class late:ka late")
  expect problem_in("{users}{broken}\nclass later: late").starts_with("line 5: ")
  expect problem_in("{users}class late: ka\nclass later: late") == "no problem"
}

test "any line is read or refused" (keyword: Keyword, picks: List<u8>) {
  pieces = ["[", "]", " ", "->", "ka", "sign", "!", "|", "*", "+", "=", "edge", "left over ", "क"]
  problem = problem_in("{keyword.name} x: {picks.map(it => pieces[it % pieces.size]).join("")}")
  expect problem == "no problem" or problem.starts_with("line 3: ")
}

test "a letter can't have another character's default name" {
  expect problem_in("letters joiner: uni200C=U+200D")
    == "line 3: 'uni200C' is reserved for the character U+200C"
}

test "a file is refused just when it gives a character's default name another meaning" {
  defaults = [("\u{200c}", "uni200C"), ("\u{200d}", "uni200D"), ("😀", "u1F600")]
  (char, own_name) = defaults[each(0..defaults.size)]
  name = each("uni200C", "uni200D", "u1F600", "uni200c", "u200C", "joiner")
  is_default = defaults.any(it => it.1 == name)
  (line, is_clash) = each(
    ("letters l: {name}={char}", is_default and name != own_name),
    ("letters {name}: x={char}", is_default),
    ("class {name}: ka", is_default),
    ("replace r: [ka] -> {name}", false),  // A rule may make any character's glyph.
  )

  expect (problem_in(line) != "no problem") == is_clash
}

// Reads a class `l` of 1,000 letters, and 1,000 lines that use it, in too little memory to copy it
// for each.
fn expect_little_memory(keyword: Str, body: Str) {
  var file = "letters l:"
  for n in 0..1000 { file.add(" g{n}=U+{(0x4e00 + n).hex(4)}") }
  for n in 0..1000 { file.add("\n{keyword} r{n}: {body.replace("N", "{n}")}") }

  lines = tasks.isolated(limits: tasks.Limits { memory: 16 << 20 }, () => {
    font = parse(file)
    font.rules.size + font.joins.size
  })

  expect lines == 1000
}

test "a large font's rules don't each take as much memory as its classes" {
  expect_little_memory("replace", "l [gN l] l -> xN")
}

test "a class isn't copied, wherever a pattern uses it" {
  wanted = each("l", "!l", "l|xN")
  (keyword, body) = each(
    ("remove", "{wanted} [gN]"),
    ("remove", "[{wanted}]"),
    ("remove", "[gN] {wanted}"),
    ("move", "[gN] -> left over {wanted}"),
    ("join", "{wanted} + gN"),
    ("join", "gN + {wanted}"),
  )

  expect_little_memory(keyword, body)
}
