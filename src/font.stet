// What a rules file says about a font.
import ./glyph_set { GlyphSet }
import ./rule { Rule }

pub data Font {
  letter_names: Map<Char, Text> = Map(),
  joins: List<Join> = [],
  rules: List<Rule> = [],
}

// A letter in `next` stays in the cluster if the cluster so far ends with `before`.
pub data Join { name: Text, before: List<GlyphSet>, next: GlyphSet }
