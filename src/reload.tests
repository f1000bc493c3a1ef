// What r does, at 80 columns and 24 rows. main.tests also presses it in the whole program.
import io
import system { FakeDisk }
import ./font_file
import ./samples
import ./screen { Screen, down, escape, right }

with Fs, Disk, FileInfo, FileControl = FakeDisk.new()

test "r only closes a dialog, and each message lasts until the next key" {
  var screen = Screen(font_file.parse("letters l: a=a"), "a")
  opened = screen.look().rows()
  expect opened[1].contains("typed   a ") and opened[23].ends_with("q quit")

  io.save("font.rules", "letters l: b=a")
  for dialog_key in ["?", "a"] {
    expect screen.press(dialog_key).rows() != opened
    expect screen.press("r").rows() == opened
  }

  expect screen.press("/a\r").rows() == opened[..23] + ["Found a: 1 of 1"]
  reloaded = screen.press("r").rows()
  expect reloaded[1].contains("typed   b ") and reloaded[23] == "Reloaded the rules."
  expect screen.press("/").bottom_line() == "Find:"
  expect screen.press(escape).rows() == reloaded[..23] + [opened[23]]
}

test "r keeps its place while the file is missing, and selects the first rule if its own is gone" {
  start = "letters l: a=a b=b\nreplace one: [a] -> x\n"
  var screen = Screen(font_file.parse("{start}replace two: [x] -> y"), "ba")
  before = screen.press("n{right}{down}")
  expect before.text().contains("Cluster 2 of 2") and before.text().contains("Step 2 of 2")
  expect before.details().starts_with("two, line 3")
  expect screen.press("r").rows()
    == before.rows()[..23] + ["Kept the old rules. ./font.rules: no such file or folder"]

  io.save("font.rules", "{start}replace three: [x] -> z")
  after = screen.press("r")
  expect after.text().contains("Cluster 2 of 2") and after.text().contains("Step 1 of 2")
  expect after.details().starts_with("one, line 2") and after.bottom_line() == "Reloaded the rules."
}

test "a reload stays on the same character and rule, though the clusters have changed" {
  var screen = Screen(samples.devanagari(), "कस्थि", rule: "half")
  _ = screen.press("nl\t{down}{down}")
  io.save("font.rules", "remove first: [uni093F]\nremove half: [uni094D]")
  shown = screen.press("r").text()
  expect shown.contains("Cluster 4 of 5") and shown.contains("This is character 4")
  expect shown.contains("Reloaded the rules.") and screen.app.rule_index == 1

  expect screen.press("x").text().contains("q quit")
}

test "a mistake in an edited file leaves the rules and the step as they were" {
  var screen = Screen(samples.devanagari(), "कि")
  _ = screen.press("l")
  io.save("font.rules", "letters l: renamed=क\noops")
  _ = screen.press("r")
  expect screen.app.steps_done == 1 and screen.app.stage().names() == "i_sign ka"
  expect screen.app.shaped.font.rules.size == samples.devanagari().rules.size
}

test "a name that's misspelled in an edited file is warned of" {
  var screen = Screen(samples.devanagari(), "कि")
  io.save("font.rules", "remove x: [zwjj]")
  _ = screen.press("r")
  expect screen.message() == "Line 1 uses zwjj, which isn't a class, a letter or a rule's result."
}

test "whatever gets into the rules file, a reload's message is plain ASCII" (stray: Char, at: u8) {
  file = "letters l: ka=U+0915\nclass c: ka\njoin j: c + c\nmove m: [ka] -> left over c"
  place = at % (file.size + 1)
  path: Path = each("font.rules", "फ़ॉन्ट.rules")
  io.save(path, "{file[..place]}{stray}{file[place..]}")

  var screen = Screen(samples.devanagari(), "कि")
  screen.rules_path = path
  _ = screen.press("r")
  expect screen.message().char_list().all(it => it is ' '..='~')
}

test "rules that came from a stream aren't replaced by nothing" {
  Fs.files["/dev/fd/63"] = []  // A shell's <(...) is empty once it has been read.
  var screen = Screen(samples.devanagari(), "कि")
  screen.rules_path = "/dev/fd/63"
  _ = screen.press("r")
  expect screen.app.shaped.font.rules.size == samples.devanagari().rules.size
  expect screen.message()
    == "Kept the old rules. /dev/fd/63: only an ordinary file can be read again"
}

test "a refusal fits the bottom line, with a name of 16 letters, a late cluster and a late line" {
  var screen = Screen(samples.devanagari(), "{"b".repeat(10_000)}a")
  file = samples.doubling_file(13).replace("s10", "akhand-ligatures")
  io.save("font.rules", "\n".repeat(10_000) + file)
  expect screen.press("r").bottom_line()
    == "Kept the old rules. Cluster 10001 tops 1,000 steps: akhand-ligatures, line 10011"
}

test "a reload that fails forgets no feature that's off" {
  var screen = Screen(font_file.parse(samples.guarded_file()), "a", off: ["guard", "split"])
  io.save("font.rules", each("oops", samples.guarded_file().replace("split", "renamed")))
  _ = screen.press("r")
  expect screen.message().starts_with("Kept the old rules.")
  expect screen.app.shaped.off_names() == ["guard", "split"]
}

test "r keeps the old rules if an ending now gives a class's name" {
  var screen = Screen(font_file.parse(samples.file_with_alt("[b]")), "ab")
  expect screen.message() == ""

  io.save("font.rules", samples.file_with_alt("[a]"))
  _ = screen.press("r")
  expect screen.message()
    == "Kept the old rules. ./font.rules: line 4: 'a.alt' is a class, so it can't be a glyph"
  expect screen.app.cluster().result.names() == "a b.alt"
}
