import ./font { Font }
import ./samples
import ./shaping

fn index_of(font: Font, name: Str) -> Size {
  font.rules.find_where(it => it.name == name) else panic("the font has that rule")
}

// Judges a rule in the first cluster of `text`, after `done` steps.
fn judged(text: Str, name: Str, done: Size = 0, font: Font = samples.devanagari()) -> Text {
  shaped = shaping.shape(font, text)
  cluster = shaped.clusters[0]
  match verdict(
    font.rules,
    index_of(font, name),
    cluster.stage(done).glyphs,
    shaped.play(cluster, done),
  ) {
    :fires(at) => "fires at {at}"
    :outranked(_, winner) => "outranked by {font.rules[winner].name}"
    :idle(at) => "idle at {at}"
    :blocked(misses) => misses
      .map(it => "{it.fault.name} at {it.blocker_position()} for {it.blocker.wanted.text}")
      .join(", ")
    :absent => "absent"
  }
}

test "a rule that matches fires, or names the one that beat it" {
  expect judged("क्षि", "kssa") == "fires at 0"
  expect judged("क्षि", each("half", "i-first")) == "outranked by kssa"
}

test "a non-joiner is blamed, inside a target or beside it" {
  expect judged("क्\u{200c}ष", "kssa") == "wrong_glyph at 2 for ssa"
  expect judged("क्\u{200c}ष", "half") == "wrong_glyph at 2 for base|half|zwj"
}

test "a neighbor on the left is blamed" {
  expect judged("क्र्य", "reph").starts_with("wrong_glyph at 1 for edge")
}

test "the cluster's edges are blamed" {
  expect judged("क्", "kssa") == "cluster_ends at 2 for ssa"
  expect judged("ष", "kssa") == "cluster_ends at -1 for virama"
  expect judged("\u{93f}", "i-first") == "cluster_ends at -1 for base|half|dotted_circle"
}

test "the nearest miss comes first" {
  expect judged("त्क्\u{200d}ष", "kssa")
    == "wrong_glyph at 4 for ssa, wrong_glyph at 0 for ka, wrong_glyph at 4 for virama"
}

test "a rule that has had its turn says so" {
  expect judged("कि", "i-first", done: 1) == "already_shaped at 0 for i_sign"
}

test "a rule whose target isn't there blames nothing" { expect judged("कि", "jnya") == "absent" }
