// Walks through random fonts with the keys, and compares what the screen says with the model. The
// proofs stop before the screen, so this checks that it passes their answers on.
import ./font_file
import ./model { Attempt, Piece, Sample, Snapshot }
import ./screen { Screen }

fn open(sample: Sample, size: (Size, Size) = (80, 24)) -> Screen {
  Screen(font_file.parse(sample.file), sample.headline, size, off: sample.off.map(it => "f{it}"))
}

// As in "a.x(2-3,5)".
fn Piece.shown(self) -> Text {
  var ranges = List<(Int, Int)>()
  for character in @characters {
    number = character + 1
    if edit ranges.last() is some(range) and range.1 == number - 1 {
      range.1 = number
    } else {
      ranges.push((number, number))
    }
  }

  numbers = ranges.map(((low, high)) => if low == high { "{low}" } else { "{low}-{high}" })
  "{@name}({numbers.join(",")})"
}

fn shown(pieces: [Piece]) -> Text { pieces.map(it => it.shown()).join(" ") }

fn full_name(sample: Sample, index: Int) -> Text {
  if sample.features == 0 { "r{index}" } else { "r{index} in f{sample.rules[index].feature}" }
}

fn has_match(now: Snapshot, index: Int) -> Bool { now.matching.has(index) or now.idle.has(index) }

fn blocker_at(pieces: [Piece], position: Int) -> Text {
  edge = if position < 0 { "the cluster's start" } else { "the cluster's end" }
  pieces.get(position).map(it => it.shown()) else edge
}

// Returns the blockers that an explanation names, in order, from both of its sentences about them.
fn named_blockers(why: Str) -> List<Text> {
  ["Blocked by ", "Elsewhere, blocked by "]
    .filter_map(it => why.cut_text(it).1)
    .flat_map(it => it.cut_text(". ").0.split_text(", ").map(name => copy name))
}

// Returns a rule's word in the list, and the sentence that its explanation leads with, at the last
// snapshot of `so_far`. A rule that's off has that word instead.
fn wording(sample: Sample, index: Int, so_far: [Snapshot]) -> (Str, Text) {
  rules = sample.rules
  Snapshot { pieces, matching, idle } = so_far[so_far.size - 1]
  if idle.has(index) {
    if sample.is_off(index) { return ("off", "The rule would match.") }
    cause = so_far.find_last_where(it => not has_match(it, index)) else panic("it's too late")
    return ("too late", "by step {cause + 1}, {full_name(sample, so_far[cause].matching[0])}.")
  }

  if matching.first() == index {
    rivals = if (matching + idle).min() == index { "rule" } else { "rule in play" }
    return ("fires", "Fires: no earlier {rivals} matches.")
  }

  if matching.has(index) {
    return ("outranked", "Matches, but r{matching[0]} is earlier")
  }

  [nearest, ..] = model.attempts(rules[index], index, pieces)
    else return ("no match", "Nothing that it changes is in the cluster now.")
  blamed = nearest.blamed
  sentence = "Blocked by {blocker_at(pieces, blamed.position)}."
  if blamed.reason == "already_shaped" { return ("done", sentence) }
  (if nearest.faults() == 1 { "blocked" } else { "no match" }, sentence)
}

// Selects each rule in turn, and then the first again.
fn compare_rules(edit screen: Screen, sample: Sample, so_far: [Snapshot]) {
  rules = sample.rules
  now = so_far[so_far.size - 1]
  for index in 0..rules.size {
    shot = screen.select("r{index}")
    text = shot.squeezed()
    (word, sentence) = wording(sample, index, so_far)
    expect text.contains("│r{index} {if sample.is_off(index) { "off" } else { word }} ")
    expect text.contains("││ {full_name(sample, index)}, line") and text.contains(sentence)
    expect text.contains("f{rules[index].feature} is off.") == sample.is_off(index)
    expect text.contains("Blocked by") == sentence.starts_with("Blocked by")

    attempts = if has_match(now, index) {
      List<Attempt>()
    } else {
      model.attempts(rules[index], index, now.pieces)
    }

    // Every blocker is named just once, the nearest first.
    blockers = attempts.map(it => blocker_at(now.pieces, it.blamed.position))
    expect named_blockers(shot.details()) == Set.of(blockers).keys()

    // The comparison has a NO for each thing that's asked and fails, even two of one place.
    expect text.count("││ NO ") == (attempts.first()?.flaws.size else 0)
  }

  _ = screen.select("r0")
}

fn also_line(sample: Sample, now: Snapshot) -> Text {
  var groups = List<Text>()
  if now.matching.size > 1 {
    groups.push("{now.matching[1..].map(it => "r{it}").join(", ")} (later in the file)")
  }

  marked = now.idle.map(it => "r{it} ({if sample.is_off(it) { "off" } else { "too late" }})")
  if not marked.is_empty() { groups.push(marked.join(", ")) }
  if groups.is_empty() { "also no other rule matches │" } else { "also {groups.join("; ")} │" }
}

// Returns how many steps it compared.
fn walk_through(sample: Sample) -> Int {
  rules = sample.rules
  var screen = open(sample, (120, 32)), steps = 0
  for typed in sample.clusters {
    history = sample.history(typed)
    for done, now in history {
      pieces = now.pieces
      compare_rules(edit screen, sample, history[..done + 1])
      text = screen.look().squeezed()
      _ = screen.press("l")
      has_also = text.replace("│ │ ", "").contains(also_line(sample, now))
      [winner, ..] = now.matching else {
        expect text.contains("rule no rule matches") == now.idle.is_empty()
        expect has_also != now.idle.is_empty()
        break
      }

      at = model.leftmost_match(rules[winner], winner, pieces) else panic("it matched")
      target = "[{shown(pieces[at..at + rules[winner].target.size])}]"
      expect text.contains("rule {full_name(sample, winner)} ") and has_also
      expect text.cut_text(" after ").0.replace("│ │ ", "").contains(target)

      next = model.fire(rules[winner], winner, pieces, at) else panic("it matched")
      made = match rules[winner].effect {
        :put(names) => shown(next[at..at + names.size])
        :go_left(_) | :go_right(_) => shown(pieces[at..at + rules[winner].target.size])
        :drop => ""
      }

      expect (text.cut_text(" after ").1 else "").replace("│ │ ", "").contains("[{made}]")
      steps += 1
    }
  }

  steps
}

test "the screen names the winner, the losers and the neighbor that the model does" {
  var steps = 0
  for seed in 0..100 {
    steps += walk_through(model.random_sample(seed, has_features: false))
  }

  expect steps > 200
}

test "with features, the screen names what's too late or off, and the cause, as the model does" {
  _ = walk_through(model.random_sample(each(0..100), has_features: true))
}

// Returns what the explanation ends with, and how many steps are done where Enter goes.
fn outcome(sample: Sample, index: Int, history: [Snapshot]) -> (Text, Int?) {
  rules = sample.rules
  all = List.filled_by(history.size, done => done)
  won = all.filter(done => history[done].matching.first() == index)
  if won.first() is some(first) {
    numbers = won.map(it => "{it + 1}").join(",")
    return ("it fires at step{if won.size > 1 { "s" } else { "" }} {numbers}.", first)
  }

  if history.find_last_where(it => it.matching.has(index)) is some(lost) {
    return ("it last matches at step {lost + 1}, where r{history[lost].matching[0]} wins.", lost)
  }

  // A match is nearer than any miss.
  tries = all.filter_map(done => {
    if history[done].idle.has(index) { return ((0, 0), done) }
    nearest = try model.attempts(rules[index], index, history[done].pieces).first()
    (nearest.distance(), done)
  })

  limit = history.count(it => {
    it.matching.first() is some(winner) and rules[winner].feature <= rules[index].feature
  })

  goal: Int? = if tries.is_empty() {
    none
  } else {
    tries.filter(it => it.1 <= limit).min()?.1 else limit
  }

  first = history.find_where(it => it.idle.has(index))
    else return ("It never matches in this cluster.", goal)
  if not sample.is_off(index) { return ("it never matches in time.", goal) }
  if first == history.size - 1 { return ("it would first match at the result.", goal) }
  ("it would first match at step {first + 1}.", goal)
}

test "the screen says what becomes of each rule, and Enter goes to the step that shows it" {
  sample = model.random_sample(each(0..200), has_features: each(false, true))
  var screen = open(sample, (200, 36))
  for typed in sample.clusters {
    history = sample.history(typed)
    for index in 0..sample.rules.size {
      (sentence, goal) = outcome(sample, index, history)
      _ = screen.select("r{index}")
      from = screen.app.steps_done
      expect screen.press("\r").squeezed().contains(sentence)
      expect screen.app.steps_done == (goal else from)
    }

    _ = screen.press("n")
  }
}

fn drawn(sample: Sample, typed: [Piece]) -> List<Text> {
  history = sample.history(typed)
  history[history.size - 1].pieces.map(it => it.name)
}

test "f counts the clusters that the model draws differently" {
  var sample = model.random_sample(each(0..50), has_features: true)
  var screen = open(sample)
  for index, feature in sample.rules.map(it => it.feature) {
    _ = screen.select("r{index}")
    before = sample.clusters.map(it => drawn(sample, it))
    if sample.off.has(feature) {
      _ = sample.off.swap_remove(feature)
    } else {
      sample.off.add(feature)
    }

    changed = List
      .filled_by(before.size, i => i)
      .filter(i => drawn(sample, sample.clusters[i]) != before[i])

    text = screen.press("f").squeezed()
    expect text.contains("╯ {changed.size} cluster")
    if changed.first() is some(first) { expect text.contains("cluster {first + 1}. f{feature} is") }
  }
}

// Returns the numbers of the clusters that a search should find, counting from 1.
fn hits(sample: Sample, text: Str) -> List<Int> {
  var numbers = List<Int>()
  for index, typed in sample.clusters {
    names = typed.map(it => it.name) + drawn(sample, typed)
    begins_here = typed.any(it => sample.headline[it.characters[0]..].starts_with(text))
    if begins_here or names.any(it => it == text) { numbers.push(index + 1) }
  }

  numbers
}

test "repeating a search goes round the model's hits, and keeps the selection and what's off" {
  sample = model.random_sample(each(0..100), has_features: true)
  var screen = open(sample), current = 1
  if sample.rules.size > 1 { _ = screen.select("r1") }
  selected = screen.app.rule_index
  for text in ["a", "b", "c", "ab", "aa", "cab", "a.x", "b.x", ".x", sample.headline] {
    numbers = hits(sample, text)
    in_turn = numbers.filter(it => it > current) + numbers + numbers
    expect screen.press("/{text}\r").squeezed().ends_with("Not found: {text}") == numbers.is_empty()
    for turn, number in in_turn {
      shown = screen.press(if turn == 0 { "" } else { "/\r" }).squeezed()
      place = numbers.count(it => it <= number)
      expect shown.contains("Cluster {number} of") and screen.app.steps_done == 0
      expect shown.ends_with("Found {text}: {place} of {numbers.size}")
      current = number
    }

    expect screen.app.cluster_index + 1 == current
    expect screen.app.rule_index == selected and screen.app.shaped.off == sample.off
  }
}
