// These tests run the real main on a fake terminal. Time is simulated, so waiting takes no time.
import sockets { FakeSignals }
import system { FakeDisk, FakeEnv, FakeLog, FakeStdin, FakeStdout }
import tasks
import unix { FakeTerminal }
import extra/tui
import ./samples
import ./screen { down, right }

fn disk_with_rules() -> FakeDisk {
  var disk = FakeDisk.new()
  disk.files["font.rules"] = samples.devanagari_file
  disk
}

with Env = FakeEnv { vars: Map(), arguments: ["font.rules", "कि"] },
  Fs, Disk, FileInfo, FileControl = disk_with_rules(),
  Log = FakeLog.new(),
  Signals = FakeSignals.new(),
  Stdin = FakeStdin { input: [], stays_open: true },
  Stdout, Console = FakeStdout.new(),
  Terminal = FakeTerminal.new()

test "q quits, and the terminal is put back" {
  // If the q were lost, the program would rightly keep running.
  run_as_written()
  Stdin.after(2s, "q")
  expect main() == 0 and Terminal.mode is :normal
  expect Stdout.out.contains("i_sign")
}

test "Ctrl-C isn't a success" {
  run_as_written()
  Stdin.after(1s, "\x03")
  expect main() == 130
}

test "in the prompt, q and r are only text, and Ctrl-C still quits" {
  run_as_written()
  Stdin.after(1s, "/qr")
  Stdin.after(3s, "\x03")
  _ = tasks.all(
    () => { expect main() == 130 },
    () => {
      _ = tasks.sleep(500ms)
      before = screen_rows()
      io.save("font.rules", "letters l: renamed=क")
      _ = tasks.sleep(1500ms)
      expect screen_rows() == before[..23] + ["Find: qr"]
    },
  )
}

test "the terminal is put back after SIGTERM" {
  run_as_written()  // If the signal were lost, the program would rightly keep running.
  Signals.after(1s, :term)
  _ = main()
  expect Terminal.mode is :normal and Signals.exit_signal == :term
}

test "it says so if there's no terminal" {
  Terminal.attached = false
  expect main() == 1 and Log.lines.any(line => line.contains("can't use the terminal"))
}

test "a mistake in the rules is reported with its line" {
  Fs.files["font.rules"] = "\nletters consonant: ka=915".bytes
  expect main() == 1
  expect Log.lines
    == ["glyphs: font.rules: line 2: '915' isn't one character, or a code point such as U+0915"]
}

test "a missing rules file is reported" {
  Fs.files.clear()
  expect main() == 1 and Log.lines == ["glyphs: font.rules: no such file or folder"]
}

// Runs the program, and changes its rules file just before r is pressed.
fn reload_with(rules: Str) {
  run_as_written()
  Stdin.after(2s, "r")
  Stdin.after(3s, "q")
  _ = tasks.all(
    () => { expect main() == 0 },
    () => {
      _ = tasks.sleep(1s)
      io.save("font.rules", rules)
    },
  )
}

test "r reads the rules again" {
  reload_with("letters l: renamed=क")
  expect Stdout.out.contains("renamed") and Stdout.out.contains("Reloaded the rules.")
}

test "a mistake in an edited file doesn't end the program" {
  reload_with("oops")
  expect Stdout.out.contains("Kept the old rules. font.rules: line 1: expected KEYWORD")
}

test "a headline that's empty, or has a byte that isn't UTF-8, is refused" {
  Env.arguments = ["font.rules", each("", "a\u{10feff}")]  // That's how the byte 0xFF arrives.
  expect main() == 2 and Log.lines.any(line => line.contains("HEADLINE"))
}

test "a private-use character is one character, though an argument's escapes look like it" {
  run_as_written()
  Env.arguments = ["font.rules", system.decode_file_name("\u{10feff}".bytes)]
  Stdin.after(1s, "q")
  expect main() == 0
  expect Stdout.out.contains("Cluster 1 of 1") and Stdout.out.contains("u10FEFF")
}

test "an invisible character in the rules file is shown by its code point" {
  Fs.files["font.rules"] = "remove x: [ka\u{200c}]".bytes
  expect main() == 1 and Log.lines.any(line => line.contains("'ka<U+200C>' isn't a name"))
}

// Starts the program, and quits if it opens. Returns the exit code.
fn run_with(rules: Str, headline: Str, options: [Text] = []) -> u8 {
  run_as_written()
  io.save("font.rules", rules)
  Env.arguments = ["font.rules", headline]
  Env.arguments.extend(options)
  Stdin.after(3s, "q")
  main()
}

fn expect_refusal(rules: Str, headline: Str, message: Str) {
  expect run_with(rules, headline) == 1
  expect Log.lines == ["glyphs: {message}"]
  expect Stdout.out.is_empty() and not Terminal.has_set_mode
}

fn screen_rows() -> List<Text> {
  var screen = tui.Pane.new(80, 24, 0)
  _ = screen.push(Stdout.out)
  screen.frame(0).text().lines().map(it => copy it.trim())
}

test "a headline that starts with a hyphen looks like an option" {
  Env.arguments = ["font.rules", "-ि"]
  expect main() == 2
}

test "a headline that starts with a hyphen opens after --" {
  run_as_written()
  Env.arguments = ["font.rules", "--", "-ि"]
  Stdin.after(2s, "q")
  _ = tasks.all(
    () => { expect main() == 0 },
    () => {
      _ = tasks.sleep(1s)
      rows = screen_rows()
      expect rows[0].contains("Cluster 1 of 2")
      expect rows[2].contains("drawn   uni002D │ i_sign dotted_circle")
    },
  )
}

test "rules that run away are refused, and the screen doesn't open" {
  expect_refusal(samples.doubling_file(13), "baa", "Cluster 2 tops 1,000 steps: s10, line 11")
}

test "the same rules open a headline that they don't run away on" {
  expect run_with(samples.doubling_file(13), "bb") == 0 and Stdout.out.contains("Cluster 1 of 2")
}

const step_for_each_letter = "letters l: a=a\njoin all: a + a\nreplace up: [a] -> big"

test "a cluster may take 1,000 steps" {
  expect run_with(step_for_each_letter, "a".repeat(1000)) == 0
  expect Stdout.out.contains("Step 1 of 1000")
}

test "a cluster may not take 1,001 steps" {
  expect_refusal(step_for_each_letter, "a".repeat(1001), "Cluster 1 tops 1,000 steps: up, line 3")
}

test "r keeps the old rules, the step and the selection if the new rules run away" {
  Stdin.after(500ms, "n{right}{down}")
  Stdin.after(2s, "r")
  _ = tasks.all(
    () => { expect run_with(samples.doubling_file(9), "baa") == 0 },
    () => {
      _ = tasks.sleep(1s)
      before = screen_rows()
      expect before[0].contains("Cluster 2 of 3") and before[4].contains("Step 2 of 511")
      expect before.any(it => it.contains("s2, line 3"))

      io.save("font.rules", samples.doubling_file(13))
      _ = tasks.sleep(1500ms)
      expect screen_rows()
        == before[..23] + ["Kept the old rules. Cluster 2 tops 1,000 steps: s10, line 11"]
    },
  )
}

test "rules are refused though the cluster stays short, and the busiest one splits nothing" {
  var file = "letters l: g0=a\nremove end: [g16]\n"
  for n in reverse 1..=16 { file.add("replace d{n}: [g{n - 1}] -> g{n} g{n}\n") }
  expect_refusal(file, "a", "Cluster 1 tops 1,000 steps: end, line 2")
}

test "a mistake in the file or the headline is reported before rules that run away" {
  (ending, headline, code, mistake) =
    each(("oops", "baa", 1, "line 15: expected KEYWORD"), ("", "baa\u{10feff}", 2, "HEADLINE"))

  expect run_with(samples.doubling_file(13) + ending, headline) == code
  expect Log.lines[0].contains(mistake) and not Log.lines.any(it => it.contains("steps"))
}

test "--off may make the rules run away" {
  expect run_with(samples.guarded_file(), "a", ["--off", "guard"]) == 1
  expect Log.lines == ["glyphs: Cluster 1 tops 1,000 steps: s10, line 14"]
}

test "--off takes several names" {
  options = each("--off guard,split", "--off split --off=guard,split").words().map(it => copy it)
  expect run_with(samples.guarded_file(), "a", options) == 0
  expect Stdout.out.contains("off: guard, split") and Stdout.out.contains("Result after 0 steps")
}

test "an unknown name after --off lists the features, and the screen doesn't open" {
  (names, shown) = each(("liga", "liga"), ("forms,", ""), ("forms\u{200c}", "forms<U+200C>"))
  expect run_with(samples.devanagari_file.utf8_lossy(), "कि", ["--off", names]) == 2
  expect Log.lines[0]
    == "glyphs: --off: '{shown}' isn't a feature. The rules file has conjuncts, forms, reorder"
  expect Stdout.out.is_empty() and not Terminal.has_set_mode
}

test "--off is refused if there are no features, before rules that run away" {
  expect run_with(samples.doubling_file(13), "a", ["--off", "s1"]) == 2
  expect Log.lines[0].ends_with("The rules file has none")
}

test "an ending that gives a class's name is a mistake, whatever the headline" {
  message = "font.rules: line 4: 'a.alt' is a class, so it can't be a glyph"
  expect_refusal(samples.file_with_alt("[a]"), each("ab", "b"), message)
}

test "an ending's rule is blamed unless a class that it negates has a mistake" {
  clash = "line 2: 'a.alt' is a class, so it can't be a glyph"
  (place, char, message) = each(
    ("!late", "zz", "line 4: 'zz' isn't one character, or a code point such as U+0915"),
    ("!late", "z", clash),
    ("a", "zz", clash),
  )

  file = "letters l: a=a\nreplace r: [{place}] -> *.alt\nclass a.alt:\nletters late: z={char}"
  expect_refusal(file, "a", "font.rules: {message}")
}

test "an ending that gives the name edge is a mistake" {
  message = "font.rules: line 2: 'edge' is reserved for the edge of a cluster"
  expect_refusal("letters l: ed=a\nreplace alt: [ed] -> *ge", "a", message)
}
