// A shaping rule: a pattern, and what to do where it matches.
import ./glyph_set { GlyphSet }

pub data Rule {
  name: Text,
  line: Int,
  // The pattern and the action, as they're written in the rules file.
  text: Text,
  slots: List<Slot>,
  // How many glyphs the rule changes. These are its target.
  target_size: Size,
  action: Action,
} where target_size >= 1

// One place in a pattern. `offset` counts from the target's first glyph.
pub data Slot { offset: Int, wanted: GlyphSet, role: Role }

pub type Role =
  | target    // a glyph that the rule changes
  | neighbor  // a glyph, or the edge, beside the target
  | crossed   // the first glyph that a move passes over

pub type Action = replace(Outputs) | move(Direction, GlyphSet) | remove

pub type Direction = left | right

// Only `remove` may leave nothing, since it records where the characters went.
pub type Outputs = List<Output> where it.size > 0

// `suffixed` is the name of the target's first glyph, with an ending added.
pub type Output = named(Text) | suffixed(Text)

pub fn Output.name_for(self, first_target: Str) -> Text {
  match self {
    :named(name) => name
    :suffixed(ending) => "{first_target}{ending}"
  }
}
