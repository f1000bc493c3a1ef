// These tests run the real main on a fake terminal. Time is simulated, so waiting takes no time.
import sockets { FakeSignals }
import system { FakeDisk, FakeEnv, FakeLog, FakeStdin, FakeStdout }
import tasks
import unix { FakeTerminal }
import ./samples

fn disk_with_rules() -> FakeDisk {
  var disk = FakeDisk.new()
  disk.files["font.rules"] = samples.devanagari_file
  disk
}

with Env = FakeEnv { vars: Map(), arguments: ["font.rules", "कि"] },
  Fs, Disk, FileInfo, FileControl = disk_with_rules(),
  Log = FakeLog.new(),
  Signals = FakeSignals.new(),
  Stdin = FakeStdin { input: [], stays_open: true },
  Stdout, Console = FakeStdout.new(),
  Terminal = FakeTerminal.new()

test "q quits, and the terminal is put back" {
  // If the q were lost, the program would rightly keep running.
  run_as_written()
  Stdin.after(2s, "q")
  expect main() == 0 and Terminal.mode is :normal
  expect Stdout.out.contains("i_sign")
}

test "Ctrl-C isn't a success" {
  run_as_written()
  Stdin.after(1s, "\x03")
  expect main() == 130
}

test "the terminal is put back after SIGTERM" {
  run_as_written()  // If the signal were lost, the program would rightly keep running.
  Signals.after(1s, :term)
  _ = main()
  expect Terminal.mode is :normal and Signals.exit_signal == :term
}

test "it says so if there's no terminal" {
  Terminal.attached = false
  expect main() == 1 and Log.lines.any(line => line.contains("can't use the terminal"))
}

test "a mistake in the rules is reported with its line" {
  Fs.files["font.rules"] = "\nletters consonant: ka=915".bytes
  expect main() == 1
  expect Log.lines
    == ["glyphs: font.rules: line 2: '915' isn't one character, or a code point such as U+0915"]
}

test "a missing rules file is reported" {
  Fs.files.clear()
  expect main() == 1 and Log.lines == ["glyphs: font.rules: no such file or folder"]
}

// Runs the program, and changes its rules file just before r is pressed.
fn reload_with(rules: Str) {
  run_as_written()
  Stdin.after(2s, "r")
  Stdin.after(3s, "q")
  _ = tasks.all(
    () => { expect main() == 0 },
    () => {
      _ = tasks.sleep(1s)
      io.save("font.rules", rules)
    },
  )
}

test "r reads the rules again" {
  reload_with("letters l: renamed=क")
  expect Stdout.out.contains("renamed") and Stdout.out.contains("Reloaded the rules.")
}

test "a mistake in an edited file doesn't end the program" {
  reload_with("oops")
  expect Stdout.out.contains("Kept the old rules. font.rules: line 1: expected KEYWORD")
}

test "a mistake in an edited file leaves the rules and the step as they were" {
  var app = App.new(samples.devanagari(), "कि")
  app.step_forward()
  io.save("font.rules", "letters l: renamed=क\noops")
  reload(edit app, "font.rules")
  expect app.steps_done == 1 and app.stage().names() == "i_sign ka"
  expect app.shaped.font.rules.size == samples.devanagari().rules.size
}

test "a name that's misspelled in an edited file is pointed out" {
  var app = App.new(samples.devanagari(), "कि")
  io.save("font.rules", "remove x: [zwjj]")
  reload(edit app, "font.rules")
  expect app.notice == "Line 1 uses zwjj, which isn't a class, a letter or a rule's result."
}

test "a headline that's empty, or has a byte that isn't UTF-8, is refused" {
  Env.arguments = ["font.rules", each("", "a\u{10feff}")]  // That's how the byte 0xFF arrives.
  expect main() == 2 and Log.lines.any(line => line.contains("HEADLINE"))
}

test "a private-use character is one character, though an argument's escapes look like it" {
  run_as_written()
  Env.arguments = ["font.rules", system.decode_file_name("\u{10feff}".bytes)]
  Stdin.after(1s, "q")
  expect main() == 0
  expect Stdout.out.contains("Cluster 1 of 1") and Stdout.out.contains("u10FEFF")
}

test "an invisible character in the rules file is shown by its code point" {
  Fs.files["font.rules"] = "remove x: [ka\u{200c}]".bytes
  expect main() == 1 and Log.lines.any(line => line.contains("'ka<U+200C>' isn't a name"))
}

test "whatever gets into the rules file, a reload's message is plain ASCII" (stray: Char, at: u8) {
  file = "letters l: ka=U+0915\nclass c: ka\njoin j: c + c\nmove m: [ka] -> left over c"
  place = at % (file.size + 1)
  path: Path = each("font.rules", "फ़ॉन्ट.rules")
  io.save(path, "{file[..place]}{stray}{file[place..]}")

  var app = App.new(samples.devanagari(), "कि")
  reload(edit app, path)
  expect app.notice.char_list().all(it => it is ' '..='~')
}

test "rules that came from a stream aren't replaced by nothing" {
  Fs.files["/dev/fd/63"] = []  // A shell's <(...) is empty once it has been read.
  var app = App.new(samples.devanagari(), "कि")
  reload(edit app, "/dev/fd/63")
  expect app.shaped.font.rules.size == samples.devanagari().rules.size
  expect app.notice == "Kept the old rules. /dev/fd/63: only an ordinary file can be read again"
}
