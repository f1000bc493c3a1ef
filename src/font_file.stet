// Reads a rules file. README.md describes the format.
import ./font { Feature, Font, Join }
import ./given { GivenNames }
import ./glyph_set { GlyphSet, Members }
import ./headline
import ./rule { Action, Direction, Output, Outputs, Pattern, Rule }

pub data Problem { line: Int, message: Text }

pub Problem is Shown {
  fn text(self) -> Text { "line {@line}: {headline.spelled_out(@message)}" }
}

// A problem whose line isn't known yet.
type Mistake { message: Text }

// A line can use what an earlier pass has read, wherever that is in the file.
table Keyword | pass: Int {
  letters     | 0
  class       | 1
  join        | 2
  feature     | 2
  replace     | 2
  move        | 2
  remove      | 2
}

// A line of the form `KEYWORD NAME: BODY`.
type Statement { line: Int, keyword: Keyword, name: Str, body: Str }

type Reader {
  // Whether any line of the file starts a feature, even one that's still to be read.
  has_features: Bool,
  font: Font = Font {},
  // The classes of letters, while more lines may still add to them. Then they move to `classes`.
  growing: Map<Text, Members> = Map(),
  classes: Map<Text, Frozen<Members>> = Map(),
  // The names of the letters, and of the glyphs that rules make.
  glyphs: Set<Text> = Set(),
  // The endings that rules add to names.
  endings: Set<Text> = Set(),
}

const name_chars = ascii_set_where(c => c is 'a'..='z' | 'A'..='Z' | '0'..='9' | '_' | '.' | '-')

// Lines aren't read in the file's order, so this reads them all before it reports the first
// mistake.
pub fn parse(text: Str) -> Font {
  var problems = List<Problem>()
  all = statements(text, edit problems)
  var reader = Reader { has_features: all.any(it => it.keyword is :feature) }
  in_order = all.sorted_by(it => it.keyword.pass)
  for pass in in_order.chunks_by(it => it.keyword.pass) { reader.read_pass(pass, edit problems) }

  // `!class` takes too many glyphs if a mistake has cut the class short, and that isn't the fault
  // of the rule. A file with no mistake keeps all of its rules.
  unfinished = unfinished_classes(text, all, problems)
  reader.font.rules.retain(it => not negates_any(it.first_place(), unfinished))

  given = GivenNames(reader.font, reader.glyphs)
  problems.append(reader.ending_problems(given))
  if problems.min_by(it => it.line) is some(first) { fail first }
  unknown_names = reader.unknown_names(all, given)
  Font { ..reader.font, unknown_names }
}

fn statements(text: Str, edit problems: List<Problem>) -> List<Statement> {
  var found = List<Statement>()
  for index, line in text.trim_prefix("\u{feff}").lines() {
    code = line.cut('#').0.trim()
    if code.is_empty() { continue }
    statement = parse_statement(index + 1, code) catch e {
      problems.push(Problem { line: index + 1, message: e.message })
      continue
    }

    found.push(statement)
  }

  found
}

fn parse_statement(line: Int, code: Str) -> Statement {
  (head, some(body)) = code.cut(':') else fail Mistake { message: "expected KEYWORD NAME: ..." }
  [word, name] = head.words().list() else fail Mistake { message: "expected KEYWORD NAME: ..." }
  keyword = Keyword.from_name(word) else fail Mistake {
    message: "'{word}' isn't one of {Keyword.all.map(it => it.name).join(", ")}",
  }

  check_name(name)
  Statement { line, keyword, name, body: body.trim() }
}

// Names are ASCII so that any terminal can show them.
fn check_name(name: Str) {
  if name.is_empty() or not name.bytes.all(byte => name_chars.has(byte)) {
    fail Mistake { message: "'{name}' isn't a name: use ASCII letters, digits, _ . and -" }
  }

  if name == "edge" {
    fail Mistake { message: "'edge' is reserved for the edge of a cluster" }
  }
}

fn Reader.read_pass(edit self, pass: [Statement], edit problems: List<Problem>) {
  for statement in pass {
    @read(statement) catch e {
      problems.push(Problem { line: statement.line, message: e.message })
    }
  }

  for name, members in @growing { @classes[name] = Frozen.of(members) }
  @growing.clear()
}

fn Reader.read(edit self, statement: Statement) {
  match statement.keyword {
    :letters => @read_letters(statement)
    :class => @read_class(statement)
    :join => @read_join(statement)
    :feature => @read_feature(statement)
    :replace => {
      (pattern, outputs) = statement.body.cut_text("->")
      action: Action = :replace(@read_outputs(outputs else ""))
      @read_rule(statement, pattern, action)
    }
    :move => {
      (pattern, path) = statement.body.cut_text("->")
      @read_rule(statement, pattern, @parse_move(path else ""))
    }
    :remove => {
      if statement.body.contains("->") { fail Mistake { message: "a remove rule has no ->" } }
      @read_rule(statement, statement.body, :remove)
    }
  }
}

fn Reader.read_letters(edit self, statement: Statement) {
  @check_not_glyph(statement.name)
  _ = @growing.get_or_insert(statement.name, Members {})
  for word in statement.body.words() {
    (name, some(code)) = word.cut('=')
      else fail Mistake { message: "expected a letter such as ka=U+0915, but found '{word}'" }

    char = parse_char(code)
      else fail Mistake { message: "'{code}' isn't one character, or a code point such as U+0915" }

    if headline.default_owner(name) != char { check_not_default(name) }
    if @glyphs.has(name) { fail Mistake { message: "two letters are named '{name}'" } }
    if @font.letter_names.get(char) is some(other) {
      fail Mistake { message: "'{name}' is the same character as '{other}'" }
    }

    @add_glyph(name)
    @font.letter_names[char] = name
    edit class = @growing.get(statement.name) else panic("the class was added above")
    class.names.add(name)
  }
}

fn parse_char(code: Str) -> Char? {
  if code.char_list() is [char] { return char }
  digits = try code.strip_prefix("U+")
  Char.of(try u32.of(try digits.parse_digits(16)))
}

fn Reader.add_glyph(edit self, name: Str) {
  @check_glyph_name(name)
  @glyphs.add(name)
}

fn Reader.check_glyph_name(self, name: Str) {
  check_name(name)
  if @classes.has(name) or @growing.has(name) {
    fail Mistake { message: "'{name}' is a class, so it can't be a glyph" }
  }
}

fn check_not_default(name: Str) {
  owner = headline.default_owner(name) else return
  fail Mistake { message: "'{name}' is reserved for the character {headline.code_point(owner)}" }
}

fn Reader.check_not_glyph(self, class: Str) {
  check_not_default(class)
  if @glyphs.has(class) {
    fail Mistake { message: "'{class}' is a glyph, so it can't be a class" }
  }
}

fn Reader.read_class(edit self, statement: Statement) {
  name = statement.name
  @check_not_glyph(name)
  if @classes.has(name) {
    fail Mistake { message: "there's already a class named '{name}'" }
  }

  if @classes.any((_, class) => class.names.has(name)) {
    fail Mistake { message: "the class '{name}' has to come before the classes that use it" }
  }

  var class = Members {}
  for word in statement.body.words() { class.include(@parse_member(word).value) }
  if class.names.has(name) {
    fail Mistake { message: "the class '{name}' can't include itself" }
  }

  @classes[name] = Frozen.of(class)
}

fn Reader.read_join(edit self, statement: Statement) {
  (before, after) = statement.body.cut('+')
  [next] = (after else "").words().list() else fail Mistake {
    message: "expected one letter or class after a +, as in virama + consonant",
  }

  join = Join { name: statement.name, before: @parse_sets(before), next: @parse_set(next) }
  @font.joins.push(join)
}

fn Reader.read_feature(edit self, statement: Statement) {
  if @font.features.first_where(it => it.name == statement.name) is some(other) {
    fail Mistake { message: "line {other.line} already has a feature named '{other.name}'" }
  }

  if not statement.body.is_empty() {
    fail Mistake { message: "only a comment may follow a feature's colon" }
  }

  @font.features.push(Feature { name: statement.name, line: statement.line })
}

fn Reader.read_outputs(edit self, text: Str) -> Outputs {
  var outputs = List<Output>()
  for word in text.words() {
    if parse_ending(word) is some(ending) {
      @endings.add(ending)
      outputs.push(:suffixed(ending))
    } else {
      @add_glyph(word)
      outputs.push(:named(word))
    }
  }

  Outputs.of(outputs) else fail Mistake { message: "expected -> and the glyphs to put there" }
}

fn Reader.parse_move(self, text: Str) -> Action {
  if text.words().list() is [way, "over", crossed] and Direction.from_name(way) is some(direction) {
    return :move(direction, @parse_set(crossed))
  }

  fail Mistake { message: "expected -> left over GLYPHS, or -> right over GLYPHS" }
}

fn Reader.read_rule(edit self, statement: Statement, pattern: Str, take action: Action) {
  if @font.rules.first_where(it => it.name == statement.name) is some(other) {
    fail Mistake { message: "line {other.line} already has a rule named '{other.name}'" }
  }

  (before, rest) = pattern.cut('[')
  (inside, after) = (rest else "").cut(']')
  target = @parse_sets(inside)
  if target.is_empty() or after is none {
    fail Mistake { message: "expected the glyphs to change in brackets, as in [ka virama] ssa" }
  }

  places = Pattern { before: @parse_sets(before), target, after: @parse_sets(after else "") }
  if @has_features and @font.features.is_empty() {
    fail Mistake { message: "the rule '{statement.name}' is above the first feature" }
  }

  text = statement.body.words().list().join(" ")
  feature = if @has_features { @font.features.size - 1 } else { 0 }
  @font.rules.push(Rule.new(statement.name, statement.line, feature, text, places, action))
}

fn Reader.parse_sets(self, text: Str) -> List<GlyphSet> { text.words().map(it => @parse_set(it)) }

// Reads `a|b`, or `!a|b` for everything else.
fn Reader.parse_set(self, word: Str) -> GlyphSet {
  choices = word.trim_prefix("!").split('|').map(it => @parse_member(it))
  GlyphSet { text: word, choices, is_negated: word.starts_with("!") }
}

// Reads `edge`, `*`, `*ENDING`, a class or a glyph's name.
fn Reader.parse_member(self, word: Str) -> Frozen<Members> {
  if word == "edge" { return Frozen.of(Members { has_edge: true }) }
  if @classes.get(word) is some(class) { return class }
  if parse_ending(word) is some(ending) { return Frozen.of(Members { endings: Set.of([ending]) }) }

  check_name(word)
  Frozen.of(Members { names: Set.of([word]) })
}

// Returns what follows the star in `*ENDING`, or none if the word has no star.
fn parse_ending(word: Str) -> Text? {
  ending = try word.strip_prefix("*")
  if not ending.is_empty() { check_name(ending) }
  ending
}

// Finds the rules whose endings give a name that no glyph may have. That takes the whole file,
// since any rule may make the name that an ending is added to.
fn Reader.ending_problems(self, given: GivenNames) -> List<Problem> {
  var problems = List<Problem>()
  for name in @classes.keys() + ["edge"] {
    line = given.line_adding_ending(name) else continue
    @check_glyph_name(name) catch e { problems.push(Problem { line, message: e.message }) }
  }

  problems
}

// Returns the classes that may lack members, for a mistake in their line or in a class they list.
fn unfinished_classes(text: Str, all: [Statement], problems: [Problem]) -> Set<Text> {
  var names = Set<Text>()
  lines = text.lines()
  for problem in problems {
    [word, name, ..] = lines[problem.line - 1].cut(':').0.words().list() else continue
    if Keyword.from_name(word) is none | some(:letters | :class) { names.add(name) }
  }

  for statement in all {
    if statement.keyword is :class and statement.body.words().any(it => names.has(it)) {
      names.add(statement.name)
    }
  }

  names
}

fn negates_any(place: GlyphSet, classes: Set<Text>) -> Bool {
  place.text.strip_prefix("!") is some(words) and words.split('|').any(it => classes.has(it))
}

const separators = ascii_set(" \t\r\x0c[]|!+")

fn Reader.unknown_names(self, all: [Statement], given: GivenNames) -> List<(Int, Text)> {
  var first_lines = Map<Text, Int>()
  for statement in all {
    for word in wanted_words(statement) { _ = first_lines.get_or_insert(word, statement.line) }
  }

  first_lines.retain((word, _) => not @is_possible(word, given))
  first_lines.map((name, line) => (line, name))
}

// Returns the words of a line that stand for glyphs to look for.
fn wanted_words(statement: Statement) -> List<Str> {
  (pattern, action) = statement.body.cut_text("->")
  words = pattern.split_in(separators)
  wanted = match statement.keyword {
    :letters | :feature => List<Str>()
    :class | :join | :replace | :remove => words
    :move => words + (action else "").words().list()[2..].flat_map(it => it.split_in(separators))
  }

  wanted.filter(it => not it.is_empty())
}

fn Reader.is_possible(self, word: Str, given: GivenNames) -> Bool {
  if word == "edge" or @classes.has(word) { return true }
  ending = word.strip_prefix("*") else return given.has(word)

  // An ending may begin partway through a name, or through another ending. Unlike a whole name, it
  // isn't held to the glyphs that each rule takes.
  @stems_of(ending).any(stem => {
    @glyphs.any(it => it.ends_with(stem))
      or @endings.any(it => it.ends_with(stem))
      or headline.default_names_ending(stem).any(it => headline.is_unlisted(@font, it))
  })
}

// Returns the name, and each start of it from which rules could make it by adding their endings.
fn Reader.stems_of(self, name: Str) -> List<Str> {
  var stems: List<Str> = [name]
  for size in reverse 0..name.size {
    if stems.any(stem => @endings.has(stem[size..])) { stems.push(name[..size]) }
  }

  stems
}
