// What one place in a pattern accepts.

pub data GlyphSet {
  // The set as it's written in the rules file, such as `consonant|zwj`.
  text: Text,
  names: Set<Text> = Set(),
  // `*.half` is the ending ".half". `*` is the empty ending, which every name has.
  endings: Set<Text> = Set(),
  has_edge: Bool = false,
  is_negated: Bool = false,
}

// `name` is none for a place beyond the edge of the cluster.
pub fn GlyphSet.accepts(self, name: Str?) -> Bool {
  is_listed = match name {
    some(glyph) => @names.has(glyph) or @endings.any(ending => glyph.ends_with(ending))
    none => @has_edge
  }

  is_listed != @is_negated
}

pub fn GlyphSet.include(edit self, other: GlyphSet) {
  @names.add_all(other.names)
  @endings.add_all(other.endings)
  @has_edge = @has_edge or other.has_edge
}

test "a set accepts its names and its endings" {
  set = GlyphSet { text: "ka|*.half", names: Set.of(["ka"]), endings: Set.of([".half"]) }
  expect set.accepts("ka") and set.accepts("sa.half")
  expect not set.accepts("kha") and not set.accepts("sa.half.alt") and not set.accepts(none)
}

test "a negated set accepts everything else, including the edge" {
  set = GlyphSet { text: "!zwnj", names: Set.of(["zwnj"]), is_negated: true }
  expect set.accepts("ka") and set.accepts(none) and not set.accepts("zwnj")
}
