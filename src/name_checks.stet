// The checks on names that take the whole file, since any rule may make a name that another uses.
import ./given { GivenNames }
import ./glyph_set { Members }
import ./statement { Mistake, Problem, Statement, check_name, ending_of }

// The file's classes, by name.
pub type Classes = Map<Text, Frozen<Members>>

// Returns the words in classes and patterns that aren't given, each with the line of its first use.
pub fn unknown_names(all: [Statement], classes: Classes, given: GivenNames) -> List<(Int, Text)> {
  var first_lines = Map<Text, Int>()
  for statement in all {
    for word in statement.wanted_words() { _ = first_lines.get_or_insert(word, statement.line) }
  }

  first_lines.retain((word, _) => not is_known(word, classes, given))
  first_lines.map((name, line) => (line, name))
}

fn is_known(word: Str, classes: Classes, given: GivenNames) -> Bool {
  if word == "edge" or classes.has(word) { return true }
  if ending_of(word) is some(ending) { given.may_have_ending(ending) } else { given.has(word) }
}

// Finds the rules whose endings give a name that's kept for a class or the edge.
pub fn ending_problems(classes: Classes, given: GivenNames) -> List<Problem> {
  var problems = List<Problem>()
  for name in classes.keys() + ["edge"] {
    line = given.line_adding_ending(name) else continue
    check_glyph_name(name, is_class: classes.has(name)) catch e {
      problems.push(Problem { line, message: e.message })
    }
  }

  problems
}

pub fn check_glyph_name(name: Str, is_class: Bool) {
  check_name(name)
  if is_class {
    fail Mistake { message: "'{name}' is a class, so it can't be a glyph" }
  }
}

// Returns the lines of the rules whose first place is `!class`, where the class is unfinished. That
// place takes too many glyphs, through no fault of the rule. A file with no mistake has none.
pub fn rules_in_doubt(all: [Statement], problems: [Problem]) -> Set<Int> {
  unfinished = unfinished_classes(all, problems)
  var lines = Set<Int>()
  for statement in all {
    :rule(rule) = statement.body else continue
    first = rule.target.first() else continue
    if first.is_negated and first.words.any(it => unfinished.has(it)) { lines.add(statement.line) }
  }

  lines
}

// Returns the classes that may lack members, for a mistake in their line or in a class they list.
fn unfinished_classes(all: [Statement], problems: [Problem]) -> Set<Text> {
  var names = Set.of(problems.filter_map(it => it.class))
  for statement in all {
    if statement.body is :class(members) and members.any(it => names.has(it)) {
      names.add(statement.name)
    }
  }

  names
}
