// What the user is looking at. This module knows nothing about the screen.
import ./blame
import ./diagnosis { Verdict }
import ./font { Font }
import ./history { Cluster }
import ./matching { matches }
import ./message { Changes, Message }
import ./outcome
import ./search { is_hit }
import ./shaping { Shaping }
import ./shaping_proofs
import ./shaping_spec { records_match }
import ./stage { Stage }

pub type Headline = Text where not it.is_empty(), "can't be empty"

// What the lower half of the screen lists.
pub type Pane = rules | characters

pub type Dialog = help | matches

pub type App {
  // The App is copied for each key, so this is shared.
  pub readonly shaped: Frozen<Shaping>,
  pub readonly cluster_index: Size = 0,
  // How many of the cluster's steps are done. The screen shows the next one, or else the result.
  pub readonly steps_done: Size = 0,
  // The selected rule stays the same from one step or cluster to the next.
  pub readonly rule_index: Size = 0,
  // The selected character, counted from the start of the cluster.
  pub readonly character_index: Size = 0,
  pub readonly pane: Pane = :rules,
  pub dialog: Dialog? = none,
  // This stays until the next key.
  pub message: Message? = none,
  // What's been typed so far, while the prompt is open.
  pub prompt: Text? = none,
  // This is empty until there's been a search.
  pub readonly last_search: Text = "",
}

pub fn App.new(take font: Font, headline: Headline, off: Set<Size> = Set()) -> App {
  message = warning(font)
  App { shaped: Frozen.of(shaping.shape(font, headline, off)), message }
}

// A misspelled name would otherwise look like a rule that's blocked for no reason.
fn warning(font: Font) -> Message? {
  (line, name) = try font.unknown_names.first()
  :unknown_name(line, name, font.unknown_names.size - 1)
}

// Shapes the headline again with an edited font, staying on the same character and rule. Features
// stay off by their names.
pub fn App.replace_font(edit self, take font: Font) {
  // If the font is refused, the old one stays, and so do the cluster, the step and the selection.
  claim if fails { identical(self, old self) }
  claim if succeeds {
    every index, feature in @shaped.font.features {
      @shaped.off.has(index) == any before, known in (old @shaped).font.features {
        known.name == feature.name and (old @shaped).off.has(before)
      }
    }
  }

  character = @character()
  rule_name: Text? = @shaped.font.rules.get(@rule_index)?.name

  off = font.features_named(@shaped.off_names())
  @shaped = Frozen.of(shaping.shape(font, @headline(), off))
  index = @shaped.clusters.find_where(it => character < it.result.span.end)
  @open_cluster(index else panic("the clusters cover the headline"))
  @character_index = character - @stage().span.start
  @rule_index = @shaped.font.rules.find_where(it => it.name == rule_name) else 0
  @message = warning(@shaped.font) else :reloaded
}

// Switches the selected rule's feature off, or on again, and says what came of it.
pub fn App.switch_selected_feature(edit self) {
  if @shaped.font.features.is_empty() {
    @message = :no_features
    return
  }

  rule = @shaped.font.rules.get(@rule_index) else return
  @switch_feature(rule.feature) catch e { @message = :switch_refused(e) }
}

fn App.switch_feature(edit self, feature: Size) {
  claim if fails { identical(self, old self) }
  claim if succeeds {
    every other: Size {
      @shaped.off.has(other) == ((old @shaped).off.has(other) != (other == feature))
    }
  }

  claim identical(@shaped.font, (old @shaped).font)
  claim if succeeds {
    identical(self, App { ..old self, shaped: @shaped, steps_done: 0, message: @message })
  }

  var off = copy @shaped.off
  if off.has(feature) { _ = off.swap_remove(feature) } else { off.add(feature) }
  next = shaping.shape(@shaped.font, @headline(), off)

  @message = :switched(feature, changes(@shaped.clusters, next.clusters))
  @shaped = Frozen.of(next)
  @steps_done = 0
}

// Joins belong to no feature, so a switch leaves the clusters where they were.
fn changes(before: [Cluster], after: [Cluster]) -> Changes? {
  var changed = List<Size>()
  for index, cluster in before {
    if cluster.result.names() != after[index].result.names() { changed.push(index) }
  }

  Changes { count: changed.size, first: try changed.first() }
}

fn App.headline(self) -> Text {
  var text = ""
  for letter in @shaped.letters { text.push_char(letter.char) }
  text
}

pub fn App.cluster(self) -> read Cluster { @shaped.clusters[@cluster_index] }

pub fn App.stage(self) -> read Stage { @cluster().stage(@steps_done) }

// Stepping carries on into the next cluster, so one key goes through the whole headline.
pub fn App.step_forward(edit self) {
  if @steps_done < @cluster().steps.size { @steps_done += 1 } else { @next_cluster() }
}

pub fn App.step_back(edit self) {
  if @steps_done > 0 {
    @steps_done -= 1
  } else if @cluster_index > 0 {
    @previous_cluster()
    @steps_done = @cluster().steps.size
  }
}

pub fn App.next_cluster(edit self) {
  if @cluster_index + 1 < @shaped.clusters.size { @open_cluster(@cluster_index + 1) }
}

pub fn App.previous_cluster(edit self) {
  if @cluster_index > 0 { @open_cluster(@cluster_index - 1) }
}

// Closes the prompt, and searches for its text. An empty one repeats the last search, if any.
pub fn App.submit_prompt(edit self) {
  // A search never changes the rules, the features that are off, the selected rule or the list.
  claim identical(@shaped, old @shaped) and @rule_index == old @rule_index and @pane == old @pane
  claim @last_search
    == if old @prompt is some(text) and text != "" { text } else { old @last_search }

  if @prompt.take() is some(text) and not text.is_empty() { @last_search = text }
  if not @last_search.is_empty() { @open_next_hit() }
}

// Starts at the next cluster, wraps around, and tries the current one last.
fn App.open_next_hit(edit self) {
  spec all = search.hits((old @shaped).value, old @last_search)
  spec from = old @cluster_index
  claim if all.size == 0 { identical(self, App { ..old self, message: :not_found }) }
  claim if all.size > 0 {
    @steps_done == 0
      and @character_index == 0
      and @message is some(:found(number, total))
      and total == all.size
      and all.get(number - 1) == @cluster_index
      and is_hit(@cluster(), @shaped.letters, @last_search)
  }

  // It passes over no hit, going forward from the cluster that it was on and around the end.
  claim every index, cluster in @shaped.clusters {
    is_passed = if from < @cluster_index {
      from < index < @cluster_index
    } else {
      from < index or index < @cluster_index
    }

    if is_passed { not is_hit(cluster, @shaped.letters, @last_search) }
  }

  // So repeating it visits every hit in order.
  claim every i, hit in all {
    if hit == from {
      @cluster_index == all[if i + 1 < all.size { i + 1 } else { 0 }]
    }
  }

  hits = search.hits(@shaped.value, @last_search)
  if hits.is_empty() {
    @message = :not_found
    return
  }

  next = hits.find_where(it => it > @cluster_index) else 0
  @open_cluster(hits[next])
  @message = :found(next + 1, hits.size)
}

fn App.open_cluster(edit self, index: Size) {
  @cluster_index = index
  @steps_done = 0
  @character_index = 0
}

// A click still reaches a list while the prompt is open, but mustn't change the selection.
pub fn App.select_rule(edit self, rule_index: Size) {
  if @prompt is none { @rule_index = rule_index }
}

pub fn App.select_character(edit self, index: Size) {
  if @prompt is none { @character_index = index }
}

// Returns the selected character's position in the headline.
pub fn App.character(self) -> Size { @stage().span.start + @character_index }

pub fn App.switch_pane(edit self) {
  @pane = if @pane is :rules { :characters } else { :rules }
}

// Judges a rule at the step that's on the screen.
pub fn App.verdict(self, rule_index: Size) -> Verdict {
  // The verdict agrees with the step: on which rule fires and where, and on which ones lose.
  claim match @shaped.clusters[@cluster_index].steps.get(@steps_done) {
    some(step) => diagnosis.agrees(result, rule_index, step.in_play, step.idle)
    none => diagnosis.agrees(result, rule_index, [], @shaped.clusters[@cluster_index].idle)
  }

  // Any blame is for this rule, and for the glyphs that are on the screen.
  claim if result is :blocked(misses) {
    blame.explains(misses, @shaped.font.rules[rule_index], rule_index, @stage().glyphs)
  }

  claim (result is :absent) != blame.has_target(@shaped.font.rules[rule_index], @stage().glyphs)

  rules = @shaped.font.rules
  play = @shaped.play(@cluster(), @steps_done)
  judged = diagnosis.verdict(rules, rule_index, @stage().glyphs, play)
  if @cluster().steps.get(@steps_done) is some(step) {
    proof diagnosis.verdict_agrees(
      judged,
      rule_index,
      step.in_play,
      step.idle,
      rules,
      @stage().glyphs,
      play,
    )
  } else {
    proof diagnosis.verdict_agrees(
      judged,
      rule_index,
      [],
      @cluster().idle,
      rules,
      @stage().glyphs,
      play,
    )
  }

  judged
}

// Returns the latest step so far that made a rule go from not matching to matching.
pub fn App.cause_of_match(self, rule_index: Size) -> Size? {
  require rule_index < @shaped.font.rules.size, @steps_done <= @cluster().steps.size
  claim if result is some(step_index) {
    step_index < @steps_done and @makes_match(rule_index, step_index)
  }

  claim every step_index in 0..@steps_done {
    if @makes_match(rule_index, step_index) { result is some(latest) and step_index <= latest }
  }

  // A rule that's too late always has a cause.
  claim if @has_passed(rule_index) and not @shaped.is_off(rule_index) {
    result is not none or not matches(@shaped.font.rules[rule_index], rule_index, @stage().glyphs)
  }

  // The loop reads what the cluster recorded, and the claims are about the glyphs themselves.
  prove every steps_done in 0..@steps_done + 1 {
    records_match(@cluster(), rule_index, steps_done)
      == matches(@shaped.font.rules[rule_index], rule_index, @cluster().stage(steps_done).glyphs)
  } by {
    // Shaping records just the rules that match.
    shaping_proofs.records_are_true(@shaped.value, @cluster_index, rule_index, steps_done)
  }

  // It didn't match at the first step of a later feature.
  spec rules = @shaped.font.rules
  spec ending = @cluster().steps
    .find_where(it => shaping_spec.feature_fired(it, rules) > rules[rule_index].feature)
  prove every step_index in 0..@cluster().steps.size {
    if ending == step_index and not @shaped.is_off(rule_index) {
      not records_match(@cluster(), rule_index, step_index)
    }
  } by {
    shaping_proofs.no_feature_ends_early(@shaped.value, @cluster_index, rule_index, step_index)
    shaping_proofs.records_are_true(@shaped.value, @cluster_index, rule_index, step_index)
  }

  for step_index in reverse 0..@steps_done {
    invariant if records_match(@cluster(), rule_index, @steps_done) {
      every later in step_index..@steps_done { records_match(@cluster(), rule_index, later) }
    }

    if not @cluster().has_match(rule_index, step_index)
        and @cluster().has_match(rule_index, step_index + 1) {
      return step_index
    }
  }

  none
}

spec fn App.makes_match(self, rule_index: Size, step_index: Size) -> Bool {
  not matches(@shaped.font.rules[rule_index], rule_index, @cluster().stage(step_index).glyphs)
    and matches(@shaped.font.rules[rule_index], rule_index, @cluster().stage(step_index + 1).glyphs)
}

pub spec fn App.has_passed(self, rule_index: Size) -> Bool {
  rules = @shaped.font.rules
  rule_index < rules.size
    and shaping_spec.has_passed(@cluster(), @steps_done, rules[rule_index], rules)
}

// Goes to the step that says most about the selected rule, if there is one.
pub fn App.go_to_rule_step(edit self) {
  // It never goes to a step at which the rule has lost its chance.
  claim @steps_done == old @steps_done or not @has_passed(@rule_index)

  // For a rule that matches in play but never fires, it's the step that the explanation blames.
  claim if @rule_index < @shaped.font.rules.size
      and (every step in @cluster().steps { step.in_play[0].rule_index != @rule_index })
      and @cluster().last_step_matching(@rule_index) is some(blamed) {
    @steps_done == blamed
  }

  if @shaped.font.rules.is_empty() { return }
  @steps_done = outcome.step_to_show(@shaped.font.rules, @rule_index, @cluster()) else return
  proof shaping_proofs.listed_is_in_time(@shaped.value, @cluster_index, @rule_index, @steps_done)
}
