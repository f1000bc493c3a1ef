// Compares the program with a plain model, written from README.md and NOTES.md, on random
// fonts. The model shares no code with the program, which gets each font as the text of a rules
// file.
import random { Rng }
import ./diagnosis
import ./font_file
import ./history { Cluster }
import ./shaping { Shaping }
import ./stage { Stage }
import ./tracing

// In the model, the place beyond a cluster holds a glyph named "edge".
pub data Want { words: List<Text>, is_negated: Bool }
pub type Effect = put(List<Text>) | go_left(Want) | go_right(Want) | drop

pub data ModelRule {
  before: List<Want>,
  target: List<Want>,
  after: List<Want>,
  effect: Effect,
  feature: Int = 0,
}

type ModelJoin { before: List<Want>, next: Want }
pub data Piece { name: Text, characters: List<Int>, rules: List<Int> = [] }
type Change { rule: Int, target: List<Piece>, is_removal: Bool }

const words: List<Text> = ["a", "a", "b", "b", "c", "ab", "*", "*.x", "edge"]
const results: List<Text> = ["a", "b", "c", "*", "*.x"]
const declarations = "letters ab: a=a b=b\nletters other: c=c\n"

fn pick(edit rng: Rng, items: [Text], low: Int, high: Int) -> List<Text> {
  List.filled_by(rng.between(low, high), _ => items[rng.below(items.size)])
}

fn some_want(edit rng: Rng) -> Want {
  Want { words: pick(edit rng, words, 1, 2), is_negated: rng.chance(0.15) }
}

fn some_wants(edit rng: Rng, low: Int, high: Int) -> List<Want> {
  List.filled_by(rng.between(low, high), _ => some_want(edit rng))
}

fn some_rule(edit rng: Rng) -> ModelRule {
  effect: Effect = match rng.below(6) {
    0 => :go_left(some_want(edit rng))
    1 => :go_right(some_want(edit rng))
    2 => :drop
    else => :put(pick(edit rng, results, 1, 2))
  }

  context = rng.below(3)
  before = some_wants(edit rng, 0, context)
  target = some_wants(edit rng, 1, 2)
  ModelRule { before, target, after: some_wants(edit rng, 0, context), effect }
}

fn written(wants: [Want]) -> Text {
  wants.map(it => "{if it.is_negated { "!" } else { "" }}{it.words.join("|")}").join(" ")
}

fn file_for(joins: [ModelJoin], rules: [ModelRule], features: Int = 0) -> Text {
  var file: Text = declarations
  for join in joins {
    file.add("join j: {written(join.before)} + {written([join.next])}\n")
  }

  var started = 0
  for i, rule in rules {
    while features > 0 and started <= rule.feature {
      file.add("feature f{started}:\n")
      started += 1
    }

    pattern = "r{i}: {written(rule.before)} [{written(rule.target)}] {written(rule.after)}"
    file.add(match rule.effect {
      :put(names) => "replace {pattern} -> {names.join(" ")}\n"
      :go_left(want) => "move {pattern} -> left over {written([want])}\n"
      :go_right(want) => "move {pattern} -> right over {written([want])}\n"
      :drop => "remove {pattern}\n"
    })
  }

  for empty in started..features { file.add("feature f{empty}:\n") }
  file
}

fn Want.takes(self, name: Str) -> Bool {
  @is_negated != @words.any(word => match word {
    "*" => name != "edge"
    "*.x" => name.ends_with(".x")
    "ab" => name == "a" or name == "b"
    else => name == word
  })
}

fn lines_up(wants: [Want], pieces: [Piece], from: Int) -> Bool {
  for i, want in wants {
    if not want.takes(pieces.get(from + i)?.name else "edge") { return false }
  }

  true
}

fn model_clusters(joins: [ModelJoin], letters: [Text]) -> List<List<Piece>> {
  var clusters = List<List<Piece>>()
  for at, name in letters {
    is_joined = clusters.last() is some(last)
      and joins.any(
        it => it.next.takes(name) and lines_up(it.before, last, last.size - it.before.size)
      )
    if not is_joined { clusters.push([]) }
    clusters[clusters.size - 1].push(Piece { name, characters: [at] })
  }

  clusters
}

// Returns the pieces after the rule has fired at `at`, or none if it doesn't match there.
pub fn fire(rule: ModelRule, index: Int, pieces: [Piece], at: Int) -> List<Piece>? {
  end = at + rule.target.size
  if end > pieces.size or pieces[at..end].any(it => it.rules.has(index)) { return none }
  if not lines_up(rule.before + rule.target + rule.after, pieces, at - rule.before.size) {
    return none
  }

  var left = copy pieces[..at], right = copy pieces[end..]
  target = pieces[at..end].map(it => Piece { ..it, rules: it.rules + [index] })
  match rule.effect {
    :drop => return left + right
    :put(names) => return left
      + names.map(name => Piece {
        name: name.replace("*", target[0].name),
        characters: Set.of(target.flat_map(it => it.characters)).keys().sorted(),
        rules: target.flat_map(it => it.rules),
      })
      + right
    :go_left(want) => while left.size > 0 and want.takes(left[left.size - 1].name) {
      right.insert(0, left.remove(left.size - 1))
    }
    :go_right(want) => while right.size > 0 and want.takes(right[0].name) {
      left.push(right.remove(0))
    }
  }

  if left.size == at { none } else { left + target + right }
}

pub fn leftmost_match(rule: ModelRule, index: Int, pieces: [Piece]) -> Int? {
  for at in 0..pieces.size {
    if fire(rule, index, pieces, at) is not none { return at }
  }

  none
}

// A glyph or an edge that a rule can't accept, at `position` in the cluster.
pub data Flaw { position: Int, reason: Text, wanted: Text, is_in_brackets: Bool }

// A place where part of a rule's target is present.
pub data Attempt { at: Int, flaws: List<Flaw>, blamed: Flaw }

// `needs_glyph` is false for a neighbor, which may be the edge.
fn misfit(want: Want, pieces: [Piece], position: Int, needs_glyph: Bool) -> Text? {
  if pieces.get(position) is some(piece) {
    if want.takes(piece.name) { none } else { "wrong_glyph" }
  } else {
    if want.takes("edge") and not needs_glyph { none } else { "cluster_ends" }
  }
}

fn flaws_at(rule: ModelRule, index: Int, pieces: [Piece], at: Int) -> List<Flaw> {
  end = at + rule.target.size
  var flaws = List<Flaw>()
  for i, want in rule.before + rule.target + rule.after {
    position = at - rule.before.size + i
    is_in_brackets = at <= position < end
    is_done = is_in_brackets and pieces.get(position) is some(piece) and piece.rules.has(index)
    done: Text? = if is_done { "already_shaped" } else { none }
    reason = (misfit(want, pieces, position, is_in_brackets) else done) else continue
    flaws.push(Flaw { position, reason, wanted: written([want]), is_in_brackets })
  }

  (over, position) = match rule.effect {
    :go_left(want) => (want, at - 1)
    :go_right(want) => (want, end)
    :put(_) | :drop => return flaws
  }

  reason = misfit(over, pieces, position, true) else return flaws
  flaws + [Flaw { position, reason, wanted: written([over]), is_in_brackets: false }]
}

// A place that fails is one fault, however many flaws it has.
pub fn Attempt.faults(self) -> Int { Set.of(@flaws.map(it => it.position)).size }

pub fn Attempt.distance(self) -> (Int, Int) { (@flaws.count(it => it.is_in_brackets), @faults()) }

// Returns the attempts of a rule that doesn't match, in the order that NOTES.md gives.
pub fn attempts(rule: ModelRule, index: Int, pieces: [Piece]) -> List<Attempt> {
  var found = List<Attempt>()
  for at in -5..pieces.size + 5 {
    var present = List<Int>()
    for i, want in rule.target {
      if misfit(want, pieces, at + i, true) is none { present.push(at + i) }
    }

    first = present.first() else continue
    flaws = flaws_at(rule, index, pieces, at)
    blamed = flaws.min_by(it => ((it.position - first).abs(), it.position))
      else panic("the rule doesn't match")
    found.push(Attempt { at, flaws, blamed })
  }

  found.sorted_by(it => (it.distance(), it.at))
}

fn expect_same_glyphs(stage: Stage, pieces: [Piece]) {
  expect stage.glyphs.map(it => "{it.name} {it.characters.keys().sorted()}")
    == pieces.map(it => "{it.name} {it.characters}")
}

fn expect_same_fates(stage: Stage, pieces: [Piece], changes: [Change]) {
  for character in stage.span.start..stage.span.end {
    fate = tracing.fate(stage, character)
    expect fate.glyphs == pieces.filter(it => it.characters.has(character)).map(it => it.name)

    var removers = List<Int>()
    for change in changes {
      for piece in change.target {
        if change.is_removal and piece.characters.has(character) { removers.push(change.rule) }
      }
    }

    expect fate.removed_by.map(it => Int(it)) == removers
  }
}

// Returns how many steps it compared.
fn compare(sample: Sample, shaped: Shaping, typed: [Piece], cluster: Cluster) -> Int {
  real = shaped.font.rules
  rules = sample.rules
  history = sample.history(typed)
  expect history.size == cluster.steps.size + 1

  var changes = List<Change>()
  for done, now in history {
    pieces = now.pieces
    stage = cluster.stage(done)
    expect_same_glyphs(stage, pieces)
    expect_same_fates(stage, pieces, changes)

    // Each rule that matches, and where.
    var matching = List<(Int, Int)>(), idle = List<(Int, Int)>()
    for index, rule in rules {
      expected = if leftmost_match(rule, index, pieces) is some(at) {
        if now.idle.has(index) {
          idle.push((index, at))
          "idle at {at}"
        } else {
          matching.push((index, at))
          if matching.size == 1 { "fires at {at}" } else { "outranked at {at} by {matching[0].0}" }
        }
      } else if pieces.any(piece => rule.target.any(it => it.takes(piece.name))) {
        attempts(rule, index, pieces)
          .map(it => "{it.at}: {it.blamed.reason} at {it.blamed.position} for {it.blamed.wanted}")
          .join(", ")
      } else {
        "absent"
      }

      expect expected
        == match diagnosis.verdict(real, index, stage.glyphs, shaped.play(cluster, done)) {
          :fires(at) => "fires at {at}"
          :outranked(at, winner) => "outranked at {at} by {winner}"
          :idle(at) => "idle at {at}"
          :blocked(misses) => misses
            .map(
              it => "{it.at}: {it.fault.name} at {it.blocker_position()} for {it.blocker.wanted.text}"
            )
            .join(", ")
          :absent => "absent"
        }
    }

    recorded = if done < cluster.steps.size { cluster.steps[done].idle } else { cluster.idle }
    expect recorded.map(it => (Int(it.rule_index), Int(it.at))) == idle
    expect matching.is_empty() == (done == cluster.steps.size)
    (winner, place) = matching.first() else break
    expect cluster.steps[done].in_play.map(it => (Int(it.rule_index), Int(it.at))) == matching
    fired = rules[winner]
    target = copy pieces[place..place + fired.target.size]
    changes.push(Change { rule: winner, target, is_removal: fired.effect is :drop })
  }

  for character in cluster.result.span.start..cluster.result.span.end {
    var steps = List<Int>()
    for at, change in changes {
      if change.target.any(it => it.characters.has(character)) { steps.push(at) }
    }

    expect tracing.steps_changing(cluster, real, character).map(it => Int(it)) == steps
  }

  cluster.steps.size
}

// A font and a headline, and the clusters that the model makes of them.
pub data Sample {
  file: Text,
  headline: Text,
  rules: List<ModelRule>,
  clusters: List<List<Piece>>,
  features: Size,
  off: Set<Size>,
}

pub fn random_sample(seed: Int, has_features: Bool) -> Sample {
  var rng = random.new(u64.wrap(seed))
  joins = List.filled_by(rng.between(1, 5), _ => {
    before = some_wants(edit rng, 0, 2)
    ModelJoin { before, next: some_want(edit rng) }
  })

  // It takes more rules for some of them to be too late.
  most_rules = if has_features { 12 } else { 6 }
  var rules = List.filled_by(rng.between(1, most_rules), _ => some_rule(edit rng))
  letters = pick(edit rng, ["a", "b", "c"], 1, 12)
  clusters = model_clusters(joins, letters)

  var features = 0, off = Set<Size>()
  if has_features {
    features = rng.between(1, 6)
    owners = List.filled_by(rules.size, _ => rng.below(features)).sorted()
    for i, owner in owners { rules[i].feature = owner }
    for feature in 0..features {
      if rng.chance(0.2) { off.add(feature) }
    }
  }

  file = file_for(joins, rules, features)
  Sample { file, headline: letters.join(""), rules, clusters, features, off }
}

// A cluster before a step or after the last, and the rules that match it, in play and not.
pub data Snapshot { pieces: List<Piece>, matching: List<Int>, idle: List<Int> }

// The features before `current` are over.
fn Sample.snapshot(self, pieces: [Piece], current: Int) -> Snapshot {
  var now = Snapshot { pieces, matching: [], idle: [] }
  for index, rule in @rules {
    if leftmost_match(rule, index, pieces) is none { continue }
    if rule.feature < current or @is_off(index) {
      now.idle.push(index)
    } else {
      now.matching.push(index)
    }
  }

  now
}

pub fn Sample.is_off(self, rule: Int) -> Bool { @off.has(@rules[rule].feature) }

pub fn Sample.history(self, typed: [Piece]) -> List<Snapshot> {
  var history = List<Snapshot>(), pieces = copy typed
  features = max(@features, 1)
  for feature in 0..features {
    loop {
      now = @snapshot(pieces, feature)
      winner = now.matching.first_where(it => @rules[it].feature == feature) else break
      at = leftmost_match(@rules[winner], winner, pieces) else panic("it matched")
      pieces = fire(@rules[winner], winner, pieces, at) else panic("it matched")
      history.push(now)
    }
  }

  history + [@snapshot(pieces, features)]
}

// Returns how many steps it compared.
fn compare_random_font(seed: Int, has_features: Bool) -> Int {
  sample = random_sample(seed, has_features)
  shaped = shaping.shape(font_file.parse(sample.file), sample.headline, sample.off)
  expect shaped.clusters.size == sample.clusters.size

  var steps = 0
  for i, cluster in shaped.clusters {
    steps += compare(sample, shaped, sample.clusters[i], cluster)
  }

  steps
}

test "every step and verdict agrees with the model" (seed: Int) {
  for has_features in [false, true] { _ = compare_random_font(seed, has_features) }
}

test "the model is compared on thousands of steps" {
  has_features = each(false, true)
  var steps = 0
  for seed in 0..1000 { steps += compare_random_font(seed, has_features) }
  expect steps > 3000
}

test "even a hundred random fonts have many matches that are too late, and many that are off" {
  var late = 0, off = 0
  for seed in 0..100 {
    sample = random_sample(seed, has_features: true)
    for index in sample.clusters.flat_map(it => sample.history(it)).flat_map(it => it.idle) {
      if sample.is_off(index) { off += 1 } else { late += 1 }
    }
  }

  expect late > 50 and off > 50
}

// Returns the rule that fires at each of a cluster's steps, up to the first that's over the limit.
fn winners(rules: [ModelRule], typed: [Piece]) -> List<Int> {
  var fired = List<Int>(), pieces = copy typed
  while fired.size <= 1000 {
    all = List.filled_by(rules.size, index => index)
    winner = all.first_where(it => leftmost_match(rules[it], it, pieces) is not none) else break
    at = leftmost_match(rules[winner], winner, pieces) else panic("it matched")
    pieces = fire(rules[winner], winner, pieces, at) else panic("it matched")
    fired.push(winner)
  }

  fired
}

// Returns each cluster's count of steps, or else the refusal. The first rule is on `first_line`.
fn steps_or_refusal(rules: [ModelRule], clusters: [List<Piece>], first_line: Int) -> Text {
  var counts = List<Int>()
  for number, typed in clusters {
    fired = winners(rules, typed)
    if fired.size > 1000 {
      ranked = fired[..1000].group_by(it => it).map((index, steps) => (-steps.size, index))
      (_, most) = ranked.min() else panic("a rule fired")
      return "Cluster {number + 1} tops 1,000 steps: r{most}, line {first_line + most}"
    }

    counts.push(fired.size)
  }

  "{counts}"
}

// A random font never needs 1,000 steps, so this adds a ladder of rules to one. Each rung doubles a
// glyph, and the last removes it, which keeps the cluster short and the model quick.
fn ladder(from: Str, rungs: Size) -> List<ModelRule> {
  List
    .filled_by(rungs + 1, n => ModelRule {
      before: [],
      target: [Want { words: [if n == 0 { "{from}" } else { "{from}{n}" }], is_negated: false }],
      after: [],
      effect: if n == rungs { :drop } else { :put(List.filled(2, "{from}{n + 1}")) },
    })
    .reversed()
}

// Returns whether the font was refused.
fn compare_near_limit(seed: Int) -> Bool {
  var rng = random.new(u64.wrap(seed))
  joins = [ModelJoin { before: some_wants(edit rng, 0, 1), next: some_want(edit rng) }]
  rules = ladder("a", rng.between(7, 8))
    + ladder("b", rng.between(7, 8))
    + List.filled_by(2, _ => some_rule(edit rng))
  letters = pick(edit rng, ["a", "b", "c"], 3, 8)

  expected = steps_or_refusal(rules, model_clusters(joins, letters), first_line: 4)
  shaped = shaping.shape(font_file.parse(file_for(joins, rules)), letters.join("")) catch e {
    expect "{e}" == expected
    return true
  }

  expect "{shaped.clusters.map(it => it.steps.size)}" == expected
  false
}

test "fonts near the limit are refused just as the model says" {
  refused = List.filled_by(60, seed => compare_near_limit(seed)).count(it => it)
  expect 10 <= refused <= 50  // Both outcomes are well tried.
}
