// Which names a font gives to glyphs. README.md defines that.
//
// Rules may give endlessly many, so this works backward from a name, by taking endings off it.
import ./font { Font }
import ./glyph_set { GlyphSet }
import ./headline

pub type GivenNames {
  font: read Font,
  // The names of the letters, and those that are written in full after a `->`.
  written: read Set<Text>,
  // The rules that add each ending, in the file's order.
  adders: Map<Text, List<Adder>> = Map(),
  ending_sizes: Set<Size> = Set(),
}

// A rule that adds an ending to the names that fit `first_place`.
type Adder { line: Int, first_place: GlyphSet }

// One way to make a name: a start of it, given or not, and the earliest rule that adds the rest.
type Source { stem: Str, line: Int }

// The rules on `ignored_lines` are taken to add no endings.
pub fn GivenNames.new(font: Font, written: Set<Text>, ignored_lines: Set<Int>) -> GivenNames {
  var given = GivenNames { font, written }
  for rule in font.rules {
    if ignored_lines.has(rule.line) { continue }
    :replace(outputs) = rule.action else continue
    for output in outputs {
      // A bare `*` makes no new name.
      if output is :suffixed(ending) and not ending.is_empty() {
        adder = Adder { line: rule.line, first_place: rule.first_place() }
        given.adders.get_or_insert(ending, []).push(adder)
        given.ending_sizes.add(ending.size)
      }
    }
  }

  given
}

// Judges a whole name. A rule adds its ending only to the names that fit its first place.
pub fn GivenNames.has(self, name: Str) -> Bool {
  // Each of these is the size of a start of the name, from which rules can make all of it.
  var sizes = Set.of([name.size]), done = 0
  while done < sizes.size {
    start = name[..sizes.key_at(done)]
    if @written.has(start) or headline.is_unlisted(@font, start) { return true }
    for source in @sources(start) { sizes.add(source.stem.size) }
    done += 1
  }

  false
}

// Judges a `*ENDING`, more loosely than a whole name: as if any rule could add its ending to any
// name. It may begin partway through a name, or through another ending.
pub fn GivenNames.may_have_ending(self, ending: Str) -> Bool {
  @loose_stems(ending).any(stem => {
    @written.any(it => it.ends_with(stem))
      or @adders.any((added, _) => added.ends_with(stem))
      or headline.default_names_ending(stem).any(it => headline.is_unlisted(@font, it))
  })
}

// Returns the text, and each start of it from which rules could make it by adding their endings.
fn GivenNames.loose_stems(self, text: Str) -> List<Str> {
  var stems: List<Str> = [text]
  for size in reverse 0..text.size {
    if stems.any(stem => @adders.has(stem[size..])) { stems.push(text[..size]) }
  }

  stems
}

// Returns the line of the earliest rule that makes the name by adding an ending to a given one.
pub fn GivenNames.line_adding_ending(self, name: Str) -> Int? {
  @sources(name).filter(it => @has(it.stem)).map(it => it.line).min()
}

fn GivenNames.sources(self, name: Str) -> List<Source> {
  var found = List<Source>()
  for size in @ending_sizes {
    if size >= name.size { continue }
    stem = name[..name.size - size]
    adders = @adders.get(name[stem.size..]) else continue
    adder = adders.first_where(it => it.first_place.accepts(stem)) else continue
    found.push(Source { stem, line: adder.line })
  }

  found
}
