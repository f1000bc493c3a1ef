// Takes a rules file apart, into lines, places and words. No other module splits its text.
//
// What the words mean is left to font_file.stet, and README.md describes the format.
import ./headline
import ./rule { Direction }

// `class` is the class that the line seems meant to give, which may therefore lack members.
pub data Problem { line: Int, message: Text, class: Text? = none }

pub Problem is Shown {
  fn text(self) -> Text { "line {@line}: {headline.spelled_out(@message)}" }
}

// A problem whose line isn't known yet.
pub data Mistake { message: Text }

pub type Keyword = letters | class | join | feature | replace | move | remove

// A line of the form `KEYWORD NAME: BODY`.
pub data Statement { line: Int, name: Str, body: Body }

// The large parts are boxed, since a file may have tens of thousands of short lines.
pub type Body =
  | letters(text: Str)  // for `split_letters`
  | class(members: List<Str>)
  | join(before: List<Place>, next: Box<Place>)
  | feature(has_body: Bool)
  | rule(Box<WrittenRule>)

// As in `ka=U+0915`. `code` is none if there's no `=`.
pub data WrittenLetter { name: Str, code: Str? }

// One place in a pattern: `a|b`, or `!a|b` for everything else.
pub data Place { text: Str, words: List<Str>, is_negated: Bool }

// As in `before [target] after -> action`.
pub data WrittenRule {
  text: Text,
  before: List<Place>,
  target: List<Place>,
  after: List<Place>,
  has_brackets: Bool,
  action: WrittenAction,
}

pub type WrittenAction = replace(outputs: List<Str>) | move(Direction, over: Place) | remove

// A line that can't be taken apart is left out, and added to `problems`.
pub fn split_file(text: Str, edit problems: List<Problem>) -> List<Statement> {
  var found = List<Statement>()
  for index, line in text.trim_prefix("\u{feff}").lines() {
    code = line.cut('#').0.trim()
    if code.is_empty() { continue }
    head = line.cut(':').0.words().list()
    statement = split_line(index + 1, head, code.cut(':').1) catch e {
      problems.push(Problem { line: index + 1, message: e.message, class: class_meant_by(head) })
      continue
    }

    found.push(statement)
  }

  found
}

// An unknown keyword may be a misspelling of `letters` or `class`.
fn class_meant_by(head: [Str]) -> Text? {
  [word, name, ..] = head else return none
  if Keyword.from_name(word) is none | some(:letters | :class) { name } else { none }
}

fn split_line(line: Int, head: [Str], after_colon: Str?) -> Statement {
  body = after_colon else fail Mistake { message: "expected KEYWORD NAME: ..." }
  [word, name] = head else fail Mistake { message: "expected KEYWORD NAME: ..." }
  keyword = Keyword.from_name(word) else fail Mistake {
    message: "'{word}' isn't one of {Keyword.all.map(it => it.name).join(", ")}",
  }

  check_name(name)
  Statement { line, name, body: split_body(keyword, body.trim()) }
}

fn split_body(keyword: Keyword, body: Str) -> Body {
  match keyword {
    :letters => :letters(body)
    :class => :class(body.words().list())
    :join => split_join(body)
    :feature => :feature(not body.is_empty())
    :replace => {
      (pattern, outputs) = body.cut_text("->")
      split_rule(body, pattern, :replace((outputs else "").words().list()))
    }
    :move => {
      (pattern, path) = body.cut_text("->")
      split_rule(body, pattern, split_move(path else ""))
    }
    :remove => {
      if body.contains("->") { fail Mistake { message: "a remove rule has no ->" } }
      split_rule(body, body, :remove)
    }
  }
}

// Only the reader needs a line's letters, so it asks for them then, and they aren't kept.
pub fn split_letters(text: Str) -> List<WrittenLetter> {
  text.words().map(word => {
    (name, code) = word.cut('=')
    WrittenLetter { name, code }
  })
}

fn split_join(body: Str) -> Body {
  (before, after) = body.cut('+')
  [next] = (after else "").words().list() else fail Mistake {
    message: "expected one letter or class after a +, as in virama + consonant",
  }

  :join(split_places(before), Box.of(split_place(next)))
}

fn split_move(text: Str) -> WrittenAction {
  if text.words().list() is [way, "over", crossed] and Direction.from_name(way) is some(direction) {
    return :move(direction, split_place(crossed))
  }

  fail Mistake { message: "expected -> left over GLYPHS, or -> right over GLYPHS" }
}

// Missing brackets aren't refused yet, since a bad name in the rule is reported first.
fn split_rule(body: Str, pattern: Str, take action: WrittenAction) -> Body {
  (before, rest) = pattern.cut('[')
  (inside, after) = (rest else "").cut(']')
  :rule(Box.of(WrittenRule {
    text: body.words().list().join(" "),
    before: split_places(before),
    target: split_places(inside),
    after: split_places(after else ""),
    has_brackets: after is not none,
    action,
  }))
}

fn split_places(text: Str) -> List<Place> { text.words().map(it => split_place(it)) }

fn split_place(text: Str) -> Place {
  Place { text, words: text.trim_prefix("!").split('|').list(), is_negated: text.starts_with("!") }
}

// Returns what follows the star in `*ENDING`, or none if the word has no star.
pub fn ending_of(word: Str) -> Str? { word.strip_prefix("*") }

const name_chars = ascii_set_where(c => c is 'a'..='z' | 'A'..='Z' | '0'..='9' | '_' | '.' | '-')

// Names are ASCII so that any terminal can show them.
pub fn check_name(name: Str) {
  if name.is_empty() or not name.bytes.all(byte => name_chars.has(byte)) {
    fail Mistake { message: "'{name}' isn't a name: use ASCII letters, digits, _ . and -" }
  }

  if name == "edge" {
    fail Mistake { message: "'edge' is reserved for the edge of a cluster" }
  }
}

// Returns the words that stand for glyphs to look for, from left to right.
pub fn Statement.wanted_words(self) -> List<Str> {
  match @body {
    :letters(_) | :feature(_) => []
    :class(members) => members
    :join(before, next) => words_of(before) + next.words
    :rule(rule) => {
      in_pattern = words_of(rule.before) + words_of(rule.target) + words_of(rule.after)
      if rule.action is :move(_, over) { in_pattern + over.words } else { in_pattern }
    }
  }
}

fn words_of(places: [Place]) -> List<Str> { places.flat_map(it => it.words) }
