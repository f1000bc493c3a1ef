// Plain models of the names that a font gives, written from README.md, and random fonts to try them
// on. name_checks.tests compares the program with them.
import random { Rng }
import ./font_file
import ./shaping

type Place { words: List<Text>, is_negated: Bool }
pub type Maker { before: List<Place>, target: List<Place>, outputs: List<Text> }

// The character c isn't listed, and stands for all that aren't. The rules start on line 5.
const declarations = "letters l: a=a b=b\nletters m: ed=e\nclass k: b *.y\njoin j: * + *\n"
pub const typed: List<Text> = ["a", "b", "ed", "uni0063"]
const words: List<Text> = ["a", "b", "l", "k", "n", "a.x", "uni0063", "*", "*.x", "*y", "edge"]

// Endings overlap, so that a name can be made in several ways.
pub const results: List<Text> = ["*", "*.x", "*.x", "*.y", "*.x.y", "*.", "*x", "n", "b.x"]

pub fn pick(edit rng: Rng, items: [Text]) -> List<Text> {
  List.filled_by(rng.between(1, 2), _ => items[rng.below(items.size)])
}

fn some_places(edit rng: Rng, low: Int, high: Int) -> List<Place> {
  List.filled_by(rng.between(low, high), _ => {
    Place { words: pick(edit rng, words), is_negated: rng.chance(0.2) }
  })
}

pub fn some_makers(edit rng: Rng, outputs: [Text]) -> List<Maker> {
  List.filled_by(rng.between(1, 5), _ => {
    before = some_places(edit rng, 0, 1)
    target = some_places(edit rng, 1, 2)
    Maker { before, target, outputs: pick(edit rng, outputs) }
  })
}

fn written(places: [Place]) -> Text {
  places.map(it => "{if it.is_negated { "!" } else { "" }}{it.words.join("|")}").join(" ")
}

pub fn file_for(makers: [Maker]) -> Text {
  var file: Text = declarations
  for i, maker in makers {
    pattern = "{written(maker.before)} [{written(maker.target)}]"
    file.add("replace r{i}: {pattern} -> {maker.outputs.join(" ")}\n")
  }

  file
}

fn Place.takes(self, name: Str) -> Bool {
  @is_negated != @words.any(word => match word {
    "edge" => false
    "l" => name == "a" or name == "b"
    "k" => name == "b" or name.ends_with(".y")
    else => if word.starts_with("*") { name.ends_with(word[1..]) } else { name == word }
  })
}

// Returns the longer names that a rule makes of a name.
fn Maker.lengthened(self, name: Str) -> List<Text> {
  if not @target[0].takes(name) { return [] }
  @outputs.filter(it => it.starts_with("*") and it != "*").map(it => it.replace("*", name))
}

// Returns every given name of up to 11 letters.
pub fn given_names(makers: [Maker]) -> Set<Text> {
  in_full = makers.flat_map(it => it.outputs).filter(it => not it.starts_with("*"))
  var names = Set.of(typed + in_full), done = 0
  while done < names.size {
    stem = copy names.key_at(done)
    names.extend(makers.flat_map(it => it.lengthened(stem)).filter(it => it.size <= 11))
    done += 1
  }

  names
}

// Returns the name of each glyph, at any step, of all the clusters of up to three letters.
pub fn produced_names(file: Str) -> Set<Text> {
  font = font_file.parse(file)
  letters = ["", "a", "b", "c", "e"]
  var names = Set<Text>()
  for pair in letters.flat_map(first => letters.map(it => "{first}{it}")) {
    for last in letters[1..] {
      cluster = shaping.shape(font, "{pair}{last}").clusters[0]
      for done in 0..=cluster.steps.size {
        names.extend(cluster.stage(done).glyphs.map(it => it.name))
      }
    }
  }

  names
}

// Returns every name of up to `most` letters that the endings can make of the stems.
pub fn all_names(stems: [Text], endings: [Text], most: Int) -> Set<Text> {
  var names = Set.of(stems), done = 0
  while done < names.size {
    for ending in endings {
      name = "{names.key_at(done)}{ending}"
      if name.size <= most { names.add(name) }
    }

    done += 1
  }

  names
}

// Returns the mistakes that may be reported: those of the earliest rule that makes a reserved name.
pub fn clashes(makers: [Maker], reserved: [Text]) -> List<Text> {
  given = given_names(makers).keys()
  for i, maker in makers {
    made = given.flat_map(it => maker.lengthened(it)).filter(it => reserved.has(it))
    if made.is_empty() { continue }
    return made.map(name => match name {
      "edge" => "line {i + 5}: 'edge' is reserved for the edge of a cluster"
      else => "line {i + 5}: '{name}' is a class, so it can't be a glyph"
    })
  }

  []
}
