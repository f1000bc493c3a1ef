// What one place in a pattern accepts.

pub data GlyphSet {
  // The set as it's written in the rules file, such as `consonant|zwj`.
  text: Text,
  // These are shared, since thousands of rules may use one large class.
  choices: List<Frozen<Members>>,
  is_negated: Bool = false,
}

// What a class, or any other single word, stands for.
pub data Members {
  names: Set<Text> = Set(),
  // `*.half` is the ending ".half". `*` is the empty ending, which every name has.
  endings: Set<Text> = Set(),
  has_edge: Bool = false,
}

// `name` is none for a place beyond the edge of the cluster.
pub fn GlyphSet.accepts(self, name: Str?) -> Bool {
  @choices.any(it => it.has(name)) != @is_negated
}

fn Members.has(self, name: Str?) -> Bool {
  glyph = name else return @has_edge
  @names.has(glyph) or @endings.any(ending => glyph.ends_with(ending))
}

pub fn Members.include(edit self, other: Members) {
  @names.add_all(other.names)
  @endings.add_all(other.endings)
  @has_edge = @has_edge or other.has_edge
}

test "a set accepts its names and its endings" {
  choices = [Members { names: Set.of(["ka"]) }, Members { endings: Set.of([".half"]) }]
  set = GlyphSet { text: "ka|*.half", choices: choices.map(it => Frozen.of(it)) }
  expect set.accepts("ka") and set.accepts("sa.half")
  expect not set.accepts("kha") and not set.accepts("sa.half.alt") and not set.accepts(none)
}

test "a negated set accepts everything else, including the edge" {
  zwnj = Frozen.of(Members { names: Set.of(["zwnj"]) })
  set = GlyphSet { text: "!zwnj", choices: [zwnj], is_negated: true }
  expect set.accepts("ka") and set.accepts(none) and not set.accepts("zwnj")
}
