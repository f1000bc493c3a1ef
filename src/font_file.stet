// Makes a font of a rules file's statements. README.md describes the format.
import ./font { Feature, Font, Join }
import ./given { GivenNames }
import ./glyph_set { GlyphSet, Members }
import ./headline
import ./name_checks { Classes, check_glyph_name }
import ./rule { Action, Output, Outputs, Pattern, Rule }
import ./statement {
  Body, Mistake, Place, Problem, Statement, WrittenAction, WrittenLetter, WrittenRule, check_name,
  ending_of, split_file, split_letters,
}

type Reader {
  // Whether any line of the file starts a feature, even one that's still to be read.
  has_features: Bool,
  font: Font = Font {},
  classes: Classes = Map(),
  // Later lines may add to a class of letters, so it stays here until its pass is over. It can't
  // grow in `classes`, because editing a Frozen while a key is handled copies all of it. A reload
  // would then copy the class once for each letter.
  growing: Map<Text, Members> = Map(),
  // The names of the letters, and of the glyphs that rules make.
  glyphs: Set<Text> = Set(),
}

// Lines aren't read in the file's order, so this reads them all before it reports the first
// mistake.
pub fn parse(text: Str) -> Font {
  var problems = List<Problem>()
  all = split_file(text, edit problems)
  var reader = Reader { has_features: all.any(it => it.body is :feature(_)) }
  for pass in Pass.all { reader.read_pass(pass, all, edit problems) }

  given = GivenNames(reader.font, reader.glyphs, name_checks.rules_in_doubt(all, problems))
  problems.append(name_checks.ending_problems(reader.classes, given))
  if problems.min_by(it => it.line) is some(first) { fail first }
  unknown_names = name_checks.unknown_names(all, reader.classes, given)
  Font { ..reader.font, unknown_names }
}

// A line can use what an earlier pass has read, wherever that is in the file.
type Pass = letters | classes | the_rest

table pass_for(body: Body) -> Pass {
  :letters(_)                            => :letters
  :class(_)                              => :classes
  :join(_, _) or :feature(_) or :rule(_) => :the_rest
}

fn Reader.read_pass(edit self, pass: Pass, all: [Statement], edit problems: List<Problem>) {
  for statement in all {
    if pass_for(statement.body) != pass { continue }
    @read(statement) catch e {
      class: Text? = if pass is :letters | :classes { statement.name } else { none }
      problems.push(Problem { line: statement.line, message: e.message, class })
    }
  }

  for name, members in @growing { @classes[name] = Frozen.of(members) }
  @growing.clear()
}

fn Reader.read(edit self, statement: Statement) {
  match statement.body {
    :letters(text) => @read_letters(statement.name, split_letters(text))
    :class(members) => @read_class(statement.name, members)
    :join(before, next) => {
      @font.joins.push(Join { before: @sets_for(before), next: @set_for(next) })
    }
    :feature(has_body) => @read_feature(statement.name, statement.line, has_body)
    :rule(written) => @read_rule(statement.name, statement.line, written)
  }
}

fn Reader.read_letters(edit self, class_name: Str, letters: [WrittenLetter]) {
  @check_not_glyph(class_name)
  _ = @growing.get_or_insert(class_name, Members {})
  for letter in letters {
    name = letter.name
    code = letter.code
      else fail Mistake { message: "expected a letter such as ka=U+0915, but found '{name}'" }

    char = parse_char(code)
      else fail Mistake { message: "'{code}' isn't one character, or a code point such as U+0915" }

    if headline.default_owner(name) != char { check_not_default(name) }
    if @glyphs.has(name) { fail Mistake { message: "two letters are named '{name}'" } }
    if @font.letter_names.get(char) is some(other) {
      fail Mistake { message: "'{name}' is the same character as '{other}'" }
    }

    @add_glyph(name)
    @font.letter_names[char] = name
    edit class = @growing.get(class_name) else panic("the class was added above")
    class.names.add(name)
  }
}

fn parse_char(code: Str) -> Char? {
  if code.char_list() is [char] { return char }
  digits = try code.strip_prefix("U+")
  Char.of(try u32.of(try digits.parse_digits(16)))
}

fn Reader.add_glyph(edit self, name: Str) {
  check_glyph_name(name, is_class: @classes.has(name) or @growing.has(name))
  @glyphs.add(name)
}

fn check_not_default(name: Str) {
  owner = headline.default_owner(name) else return
  fail Mistake { message: "'{name}' is reserved for the character {headline.code_point(owner)}" }
}

fn Reader.check_not_glyph(self, class: Str) {
  check_not_default(class)
  if @glyphs.has(class) {
    fail Mistake { message: "'{class}' is a glyph, so it can't be a class" }
  }
}

fn Reader.read_class(edit self, name: Str, members: [Str]) {
  @check_not_glyph(name)
  if @classes.has(name) {
    fail Mistake { message: "there's already a class named '{name}'" }
  }

  if @classes.any((_, class) => class.names.has(name)) {
    fail Mistake { message: "the class '{name}' has to come before the classes that use it" }
  }

  var class = Members {}
  for word in members { class.include(@members_for(word).value) }
  if class.names.has(name) {
    fail Mistake { message: "the class '{name}' can't include itself" }
  }

  @classes[name] = Frozen.of(class)
}

fn Reader.read_feature(edit self, name: Str, line: Int, has_body: Bool) {
  if @font.features.first_where(it => it.name == name) is some(other) {
    fail Mistake { message: "line {other.line} already has a feature named '{name}'" }
  }

  if has_body {
    fail Mistake { message: "only a comment may follow a feature's colon" }
  }

  @font.features.push(Feature { name, line })
}

fn Reader.read_rule(edit self, name: Str, line: Int, written: WrittenRule) {
  action = @read_action(written.action)
  if @font.rules.first_where(it => it.name == name) is some(other) {
    fail Mistake { message: "line {other.line} already has a rule named '{name}'" }
  }

  target = @sets_for(written.target)
  if target.is_empty() or not written.has_brackets {
    fail Mistake { message: "expected the glyphs to change in brackets, as in [ka virama] ssa" }
  }

  pattern = Pattern { before: @sets_for(written.before), target, after: @sets_for(written.after) }
  if @has_features and @font.features.is_empty() {
    fail Mistake { message: "the rule '{name}' is above the first feature" }
  }

  feature = if @has_features { @font.features.size - 1 } else { 0 }
  @font.rules.push(Rule.new(name, line, feature, written.text, pattern, action))
}

fn Reader.read_action(edit self, action: WrittenAction) -> Action {
  match action {
    :replace(words) => :replace(@read_outputs(words))
    :move(direction, over) => :move(direction, @set_for(over))
    :remove => :remove
  }
}

fn Reader.read_outputs(edit self, words: [Str]) -> Outputs {
  var outputs = List<Output>()
  for word in words {
    if checked_ending(word) is some(ending) {
      outputs.push(:suffixed(ending))
    } else {
      @add_glyph(word)
      outputs.push(:named(word))
    }
  }

  Outputs.of(outputs) else fail Mistake { message: "expected -> and the glyphs to put there" }
}

fn Reader.sets_for(self, places: [Place]) -> List<GlyphSet> { places.map(it => @set_for(it)) }

fn Reader.set_for(self, place: Place) -> GlyphSet {
  choices = place.words.map(it => @members_for(it))
  GlyphSet { text: place.text, choices, is_negated: place.is_negated }
}

// Reads `edge`, `*`, `*ENDING`, a class or a glyph's name.
fn Reader.members_for(self, word: Str) -> Frozen<Members> {
  if word == "edge" { return Frozen.of(Members { has_edge: true }) }
  if @classes.get(word) is some(class) { return class }
  if checked_ending(word) is some(ending) {
    return Frozen.of(Members { endings: Set.of([ending]) })
  }

  check_name(word)
  Frozen.of(Members { names: Set.of([word]) })
}

fn checked_ending(word: Str) -> Text? {
  ending = try ending_of(word)
  if not ending.is_empty() { check_name(ending) }
  ending
}
