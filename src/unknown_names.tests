// Compares the warnings about names with the names that glyphs can really have.
import ./font_file
import ./samples
import ./screen { Screen }
import ./shaping

// With just two letters, names and endings often overlap.
type Part = List<Bool> where 1 <= it.size <= 3
type Parts = List<Part> where 1 <= it.size <= 3

fn spelled(part: [Bool]) -> Text {
  part.map(it => if it { "x" } else { "y" }).join("")
}

// Returns every name of up to `most` letters that the endings can make of the stems.
fn all_names(stems: [Text], endings: [Text], most: Int) -> Set<Text> {
  var names = Set.of(stems), done = 0
  while done < names.size {
    for ending in endings {
      name = "{names.key_at(done)}{ending}"
      if name.size <= most { names.add(name) }
    }

    done += 1
  }

  names
}

test "a name or an ending is noted just when no glyph can have it" (
  stem_parts: Parts,
  ending_parts: Parts,
) {
  stems = stem_parts.map(it => spelled(it))
  endings = ending_parts.map(it => spelled(it))
  names = all_names(stems, endings, 10)
  words = all_names(["x", "y"], ["x", "y"], 4).keys()

  outputs = stems + endings.map(it => "*{it}")
  wanted = words + words.map(it => "*{it}")
  font = font_file.parse("replace r: [*] -> {outputs.join(" ")}\nclass c: {wanted.join(" ")}")
  expect font.unknown_names.map(it => it.1)
    == words.filter(word => not names.has(word))
      + words.filter(word => not names.any(it => it.ends_with(word))).map(it => "*{it}")
}

test "a character's default name is noted just when a rule for it doesn't fire" {
  (char, name) = each(("a", "uni0061"), ("\u{200c}", "uni200C"), ("😀", "u1F600"))
  letters = each("", "letters l: other=b", "letters l: listed={char}", "letters l: {name}={char}")
  wanted = each(name, "*{name}", "{name}.alt")
  font = font_file.parse("{letters}\nremove r: [{wanted}]\nreplace alt: [*] -> *.alt")
  is_removed = shaping.shape(font, char).clusters[0].result.glyphs.is_empty()
  expect font.unknown_names.is_empty() == is_removed
}

fn notice_for(file: Str) -> Text { Screen(font_file.parse(file), "a").message() }

fn warning(line: Int, name: Str) -> Text {
  "Line {line} uses {name}, which isn't a class, a letter or a rule's result."
}

test "a name is warned of if its endings are in an order that no rules give" {
  file = samples.devanagari_file.utf8_lossy()
  for name in ["ja.half.nukta", "virama.half", "ka.half.half"] {
    expect notice_for("{file}replace z-alt: [{name}] -> z_alt") == warning(55, name)
  }

  for name in ["ja.nukta.half", "k_ssa.rakar.half", "ka.rakar.rakar", "*.half.nukta"] {
    expect notice_for("{file}replace z-alt: [{name}] -> z_alt") == ""
  }
}

test "both examples open with no warning" {
  expect Screen(each(samples.devanagari(), samples.tamil()), "a").message() == ""
}

test "an ending is added only to what fits the first place in its rule's brackets" {
  file = "letters l: a=a b=b\nreplace two: [b.alt] -> c\nreplace one: "
  for target in ["[a]", "[a b]", "[!b]"] {
    expect notice_for("{file}{target} -> *.alt") == warning(2, "b.alt")
  }

  for target in ["[b a]", "[l]", "[!a]", "[*]"] {
    expect notice_for("{file}{target} -> *.alt") == ""
  }
}
