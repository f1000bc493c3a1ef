// Types into the built program, PROGRAM, on a terminal of its own, and checks what it draws.
import exec
import io
import net
import settings
import tasks
import extra/tui

const rules: [u8] = embed "../examples/devanagari.rules"

// Plays the program's output on `screen`, which is a terminal emulator, until that shows `text`.
fn wait_for(terminal: net.Conn, edit screen: tui.Pane, text: Str) {
  while not screen.frame(0).text().contains(text) {
    output = tasks.limit_waits(10s, () => terminal.next()) catch _ { none }
    _ = screen.push(output else panic("it didn't show {text}, but {screen.frame(0).text()}"))
  }
}

// Starts the program on a headline. At each turn, types the keys and waits for the text.
fn play(headline: Str, turns: [(Str, Str)]) {
  program = settings.program("PROGRAM") else panic("PROGRAM isn't set")
  options = exec.Start {
    input: :terminal,
    output: :terminal,
    rows: 24,
    columns: 80,
    input_permit: exec.any_input(),
  }

  :started(child) = exec.start("{program} font.rules {exec.any_argument(headline)}", options)
    else panic("it didn't start")
  terminal = Exec.stream(child, :input) else panic("it has no terminal")
  var screen = tui.Pane.new(80, 24, 0)
  wait_for(terminal, edit screen, "q quit")
  for (keys, text) in turns {
    terminal.add(keys.bytes)
    wait_for(terminal, edit screen, text)
  }

  terminal.add("q".bytes)

  // Read to the end, since it can't end while the terminal's buffer is full.
  while tasks.limit_waits(10s, () => terminal.next()) is not none {}
  if not exec.wait_for_end(child) is :exited(0) { panic("it didn't end cleanly") }
}

fn main() {
  io.save("font.rules", rules)

  // The example in README.md.
  play("शिक्\u{200c}षा नीति", [
    ("n\x1b[B\x1b[B", "Blocked by zwnj(5)."),
    ("r", "Reloaded the rules."),
  ])

  // Nearly the 128 KiB that Linux allows in one argument, and then a single huge cluster.
  play("आर्थिक स्थिति ".repeat(3400), [("n", "Cluster 2 of 23800")])
  play("{"स्".repeat(500)}ति", [(" ", "Step 2 of 501"), ("\t", "This is character 1, sa")])

  // Far more rules match than the screen has room for.
  var crowd = ""
  for n in 1..=2000 { crowd.add("remove akhand-ligature-{n}: [*]\n") }
  io.save("font.rules", crowd)
  play("क", [
    ("", "(1994 more: press a for all)"),
    ("a{"\x1b[6~".repeat(100)}", "akhand-ligature-2000 on line 2000, outranked"),
    (" ", "q quit"),
  ])
}
