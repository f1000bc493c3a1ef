// One cluster between two steps, and what a rule does to it.
//
// Characters are known by their positions in the headline, and rules by theirs in the font.
import ./clusters { Span }
import ./effects
import ./glyph_set { GlyphSet }
import ./headline { Letter }
import ./rule { Outputs, Rule }

pub data Glyph {
  name: Text,
  // The characters that it stands for.
  characters: Set<Size>,
  // The rules that made or moved it, or a glyph that it was made from.
  shaped_by: Set<Size> = Set(),
}

pub data Removal { glyph: Frozen<Glyph>, rule_index: Size }

// Every step keeps its own Stage, so the glyphs that a step leaves alone are shared.
pub type Stage {
  pub readonly span: Span,
  pub readonly glyphs: List<Frozen<Glyph>>,
  pub readonly removals: List<Removal> = [],
}
  // Each of the cluster's characters is in a glyph or was removed by a rule, and no other is here.
  claim every character: Size {
    (@span.start <= character < @span.end)
      == (holds(@glyphs, character) or was_removed(@removals, character))
  }

pub spec fn holds(glyphs: [Frozen<Glyph>], character: Size) -> Bool {
  any glyph in glyphs { glyph.characters.has(character) }
}

pub spec fn was_removed(removals: [Removal], character: Size) -> Bool {
  any removal in removals { removal.glyph.characters.has(character) }
}

// Says that the stage is the cluster as it was typed, with a glyph for each letter.
pub spec fn is_typed(stage: Stage, letters: [Letter]) -> Bool {
  start = stage.span.start
  stage.span.end <= letters.size
    and stage.removals.size == 0
    and stage.glyphs.size == stage.span.end - start
    and every i, glyph in stage.glyphs {
      glyph.name == letters[start + i].name
        and glyph.shaped_by.size == 0
        and every character: Size { glyph.characters.has(character) == (character == start + i) }
    }
}

pub fn Stage.typed(letters: [Letter], span: Span) -> Stage {
  claim result.span == span and is_typed(result, letters)

  var glyphs = List<Frozen<Glyph>>()
  for at in span.start..span.end {
    glyphs.push(Frozen.of(Glyph { name: letters[at].name, characters: Set.of([Size(at)]) }))
  }

  Stage { span, glyphs }
}

// Returns the cluster after the rule at position `rule_index` has changed the target that begins at
// `at`.
pub fn Stage.after(self, rule: Rule, rule_index: Size, at: Size) -> Stage {
  require at + rule.target_size <= @glyphs.size
  claim result.span == @span and effects.is_effect(self, result, rule, rule_index, at)

  end = at + rule.target_size
  match rule.action {
    :replace(outputs) => @replaced(at, end, outputs, rule_index)
    :move(_, _) => @moved(at, end, @landing(rule, at), rule_index)
    :remove => @removed(at, end, rule_index)
  }
}

// Returns where the target that begins at `at` begins once the rule has fired.
pub fn Stage.landing(self, rule: Rule, at: Size) -> Size {
  require at + rule.target_size <= @glyphs.size
  claim result + rule.target_size <= @glyphs.size
  claim match rule.action {
    :move(direction, crossed) => {
      effects.lands_at(@glyphs, at, at + rule.target_size, direction, crossed, result)
    }
    :replace(_) | :remove => result == at
  }

  :move(direction, crossed) = rule.action else return at
  match direction {
    :left => at - crossable(@glyphs[..at].reversed(), crossed)
    :right => at + crossable(@glyphs[at + rule.target_size..], crossed)
  }
}

// Counts the glyphs at the start of `path` that a move may pass over.
fn crossable(path: [Frozen<Glyph>], crossed: GlyphSet) -> Size {
  path.find_where(glyph => not crossed.accepts(glyph.name)) else path.size
}

fn Stage.replaced(self, at: Size, end: Size, outputs: Outputs, rule_index: Size) -> Stage {
  require at < end <= @glyphs.size
  claim effects.is_replacement(@glyphs, result.glyphs, at, end, outputs, rule_index)

  merged = merge(@glyphs[at..end], rule_index)
  made = outputs.map(output => Frozen.of(Glyph { ..merged, name: output.name_for(merged.name) }))
  Stage { ..self, glyphs: @glyphs[..at] + made + @glyphs[end..] }
}

// Returns one glyph that stands for all of `target`, and has the name of its first.
fn merge(target: [Frozen<Glyph>], rule_index: Size) -> Glyph {
  claim result.name == target[0].name and effects.stands_for(result, target, rule_index)

  var merged = Glyph { name: target[0].name, characters: Set(), shaped_by: Set.of([rule_index]) }
  for glyph in target {
    merged.characters.add_all(glyph.characters)
    merged.shaped_by.add_all(glyph.shaped_by)
  }

  merged
}

fn Stage.moved(self, at: Size, end: Size, landing: Size, rule_index: Size) -> Stage {
  require at < end <= @glyphs.size
  claim effects.is_move(@glyphs, result.glyphs, at, end, landing, rule_index)

  target = @glyphs[at..end].map(glyph => marked(glyph, rule_index))
  others = @glyphs[..at] + @glyphs[end..]
  Stage { ..self, glyphs: others[..landing] + target + others[landing..] }
}

fn marked(glyph: Frozen<Glyph>, rule_index: Size) -> Frozen<Glyph> {
  claim effects.is_marked(result.value, glyph.value, rule_index)

  var changed = glyph.value
  changed.shaped_by.add(rule_index)
  Frozen.of(changed)
}

fn Stage.removed(self, at: Size, end: Size, rule_index: Size) -> Stage {
  require at < end <= @glyphs.size

  Stage {
    span: @span,
    glyphs: @glyphs[..at] + @glyphs[end..],
    removals: @removals + @glyphs[at..end].map(glyph => Removal { glyph, rule_index }),
  }
}

pub fn Stage.names(self) -> Text { names_of(@glyphs) }

pub fn names_of(glyphs: [Frozen<Glyph>]) -> Text { glyphs.map(it => it.name).join(" ") }
