// Walks through random fonts with the keys, and compares what the screen says with the model. The
// proofs stop before the screen, so this checks that it passes their answers on.
import extra/term_ui as ui
import ./app { App }
import ./font_file
import ./model { ModelRule, Piece, Snapshot }
import ./view

const up = "\x1b[A"
const down = "\x1b[B"

// Returns the screen after the keys, with each run of blanks as one space.
fn press(edit session: ui.Session, edit app: App, keys: Str) -> Text {
  session.send_keys(keys)
  frame = session.render((edit provider) => with ui.View = edit provider { view.show(edit app) })
  frame.text().words().list().join(" ")
}

// As in "a.x(2-3,5)".
fn Piece.shown(self) -> Text {
  var ranges = List<(Int, Int)>()
  for character in @characters {
    number = character + 1
    if edit ranges.last() is some(range) and range.1 == number - 1 {
      range.1 = number
    } else {
      ranges.push((number, number))
    }
  }

  numbers = ranges.map(((low, high)) => if low == high { "{low}" } else { "{low}-{high}" })
  "{@name}({numbers.join(",")})"
}

fn shown(pieces: [Piece]) -> Text { pieces.map(it => it.shown()).join(" ") }

// Returns a rule's word in the list, and the sentence that its explanation leads with.
fn wording(rules: [ModelRule], index: Int, pieces: [Piece], matching: [Int]) -> (Str, Text) {
  if matching.first() == index { return ("fires", "Fires: no earlier rule matches.") }
  if matching.has(index) {
    return ("outranked", "Matches, but r{matching[0]} is earlier")
  }

  [nearest, ..] = model.attempts(rules[index], index, pieces)
    else return ("no match", "Nothing that it changes is in the cluster now.")
  blamed = nearest.blamed
  edge = if blamed.position < 0 { "the cluster's start" } else { "the cluster's end" }
  sentence = "Blocked by {pieces.get(blamed.position).map(it => it.shown()) else edge}."
  if blamed.reason == "already_shaped" { return ("done", sentence) }
  (if nearest.faults() == 1 { "blocked" } else { "no match" }, sentence)
}

// Selects each rule in turn, and then the first again.
fn compare_rules(
  edit session: ui.Session,
  edit app: App,
  rules: [ModelRule],
  pieces: [Piece],
  matching: [Int],
) {
  for index in 0..rules.size {
    screen = press(edit session, edit app, if index == 0 { "" } else { down })
    (word, sentence) = wording(rules, index, pieces, matching)
    expect screen.contains("│r{index} {word} ") and screen.contains(sentence)
    expect screen.contains("Blocked by") == sentence.starts_with("Blocked by")

    // The comparison has a NO for each thing that's asked and fails, even two of one place.
    flaws = if matching.has(index) {
      0
    } else {
      model.attempts(rules[index], index, pieces).first()?.flaws.size else 0
    }

    expect screen.count("││ NO ") == flaws
  }

  _ = press(edit session, edit app, up.repeat(rules.size))
}

fn matching_rules(rules: [ModelRule], pieces: [Piece]) -> List<Int> {
  var matching = List<Int>()
  for index, rule in rules {
    if model.leftmost_match(rule, index, pieces) is not none { matching.push(index) }
  }

  matching
}

// Returns how many steps it compared.
fn walk_through(seed: Int) -> Int {
  sample = model.random_sample(seed, has_features: false)
  rules = sample.rules
  var app = App.new(font_file.parse(sample.file), sample.headline)
  var session = ui.Session.new((120, 32)), steps = 0
  for typed in sample.clusters {
    var pieces = typed
    loop {
      matching = matching_rules(rules, pieces)
      compare_rules(edit session, edit app, rules, pieces, matching)
      screen = press(edit session, edit app, "")
      _ = press(edit session, edit app, "l")
      [winner, ..] = matching else {
        expect screen.contains("rule no rule matches")
        break
      }

      at = model.leftmost_match(rules[winner], winner, pieces) else panic("it matched")
      losers = matching[1..].map(it => "r{it}").join(", ")
      also = if losers.is_empty() { "no other rule matches" } else { "{losers} (later" }
      target = "[{shown(pieces[at..at + rules[winner].target.size])}]"
      expect screen.contains("rule r{winner} ") and screen.contains("also {also}")
      expect screen.cut_text(" after ").0.replace("│ │ ", "").contains(target)

      next = model.fire(rules[winner], winner, pieces, at) else panic("it matched")
      made = match rules[winner].effect {
        :put(names) => shown(next[at..at + names.size])
        :go_left(_) | :go_right(_) => shown(pieces[at..at + rules[winner].target.size])
        :drop => ""
      }

      expect (screen.cut_text(" after ").1 else "").replace("│ │ ", "").contains("[{made}]")
      pieces = next
      steps += 1
    }
  }

  steps
}

test "the screen names the winner, the losers and the neighbor that the model does" {
  var steps = 0
  for seed in 0..100 { steps += walk_through(seed) }
  expect steps > 200
}

// Returns what the explanation ends with, and how many steps are done where Enter goes.
fn outcome(rules: [ModelRule], index: Int, history: [Snapshot]) -> (Text, Int?) {
  all = List.filled_by(history.size, done => done)
  won = all.filter(done => history[done].matching.first() == index)
  if won.first() is some(first) {
    numbers = won.map(it => "{it + 1}").join(",")
    return ("it fires at step{if won.size > 1 { "s" } else { "" }} {numbers}.", first)
  }

  if history.find_where(it => it.matching.has(index)) is some(lost) {
    return ("it matches at step {lost + 1}, but r{history[lost].matching[0]} wins.", lost)
  }

  misses = all.filter_map(done => {
    nearest = try model.attempts(rules[index], index, history[done].pieces).first()
    (nearest.distance(), done)
  })

  ("It never matches in this cluster.", misses.min()?.1)
}

test "the screen says what becomes of each rule, and Enter goes to the step that shows it" {
  sample = model.random_sample(each(0..200), has_features: false)
  var app = App.new(font_file.parse(sample.file), sample.headline)
  var session = ui.Session.new((400, 50))
  for typed in sample.clusters {
    history = sample.history(typed)
    for index in 0..sample.rules.size {
      (sentence, goal) = outcome(sample.rules, index, history)
      from = app.steps_done
      expect press(edit session, edit app, "\r").contains(sentence)
      expect app.steps_done == (goal else from)
      _ = press(edit session, edit app, down)
    }

    _ = press(edit session, edit app, "{up.repeat(sample.rules.size)}n")
  }
}
