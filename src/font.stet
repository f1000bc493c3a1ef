// What a rules file says about a font.
import ./glyph_set { GlyphSet }
import ./rule { Rule }

pub data Font {
  letter_names: Map<Char, Text> = Map(),
  joins: List<Join> = [],
  rules: List<Rule> = [],
  features: List<Feature> = [],
  // Names in classes and patterns that aren't given, each with the line of its first use.
  // They're allowed, so that a rule can be commented out without editing the classes.
  unknown_names: List<(Int, Text)> = [],
}

// A letter in `next` stays in the cluster if the cluster so far ends with `before`.
pub data Join { before: List<GlyphSet>, next: GlyphSet }

pub data Feature { name: Text, line: Int }

pub fn Font.feature_name(self, rule: Rule) -> Text { @features[rule.feature].name }

// As in "kssa in conjuncts", or just "kssa" if the font has no features.
pub fn Font.full_name(self, rule: Rule) -> Text {
  if @features.is_empty() { rule.name } else { "{rule.name} in {@feature_name(rule)}" }
}

// Returns the positions of the features that have these names.
pub fn Font.features_named(self, names: [Text]) -> Set<Size> {
  claim every index: Size {
    result.has(index) == (index < @features.size and names.has(@features[index].name))
  }

  var found = Set<Size>()
  for index, feature in @features {
    if names.has(feature.name) { found.add(index) }
  }

  found
}
