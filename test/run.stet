// Types into the built program, PROGRAM, on a terminal of its own, and checks what it draws.
import exec
import io
import net
import settings
import tasks
import extra/tui

const rules: [u8] = embed "../examples/devanagari.rules"

// Linux allows 128 KiB in one argument, and this is nearly that.
const longest_headline = "आर्थिक स्थिति ".repeat(3400)

fn main() {
  check_readme_example()
  check_long_headlines()
  check_switch_in_longest_headline()
  check_long_searches()
  check_crowd_of_matches()
  check_reload_times()
  check_reload_of_huge_class()
  check_runaway_rules()
}

// Plays the program's output on `screen`, which is a terminal emulator, until that shows `text`.
fn wait_for(terminal: net.Conn, edit screen: tui.Pane, text: Str) {
  while not screen.frame(0).text().contains(text) {
    output = tasks.limit_waits(10s, () => terminal.next()) catch _ { none }
    _ = screen.push(output else panic("it didn't show {text}, but {screen.frame(0).text()}"))
  }
}

type Times { opening: Duration, turns: Duration }

// Starts the program on a headline. At each turn, types the keys and waits for the text.
// `edited` replaces the rules file once the program has opened.
fn play(headline: Str, turns: [(Str, Str)], edited: Str? = none) {
  _ = timed_play(headline, turns, edited)
}

fn timed_play(headline: Str, turns: [(Str, Str)], edited: Str? = none) -> Times {
  program = settings.program("PROGRAM") else panic("PROGRAM isn't set")
  options = exec.Start {
    input: :terminal,
    output: :terminal,
    rows: 24,
    columns: 80,
    input_permit: exec.any_input(),
  }

  started = Clock.monotonic()
  :started(child) = exec.start("{program} font.rules {exec.any_argument(headline)}", options)
    else panic("it didn't start")
  terminal = Exec.stream(child, :input) else panic("it has no terminal")
  var screen = tui.Pane.new(80, 24, 0)
  wait_for(terminal, edit screen, "q quit")
  opened = Clock.monotonic()

  if edited is some(file) { io.save("font.rules", file) }
  for (keys, text) in turns {
    terminal.add(keys.bytes)
    wait_for(terminal, edit screen, text)
  }

  times = Times { opening: opened - started, turns: Clock.monotonic() - opened }
  terminal.add("q".bytes)

  // Read to the end, since it can't end while the terminal's buffer is full.
  while tasks.limit_waits(10s, () => terminal.next()) is not none {}
  if not exec.wait_for_end(child) is :exited(0) { panic("it didn't end cleanly") }
  times
}

// Checks that a reload takes about as long as opening. The margin leaves room for a busy machine.
fn expect_quick_reload(kind: Str, file: [u8], headline: Str = "a") {
  io.save("font.rules", file)
  times = timed_play(headline, [("r", "Reloaded the rules.")])
  if times.turns > times.opening * 3 + 2s {
    panic("with {kind}, it opened in {times.opening}, but took {times.turns} to reload")
  }
}

// Checks that the program refuses the rules for a headline. That takes well under a second, and the
// timeout leaves room for a busy machine.
fn expect_refusal(file: Str, headline: Str, message: Str) {
  program = settings.program("PROGRAM") else panic("PROGRAM isn't set")
  io.save("font.rules", file)
  ended = exec.run("{program} font.rules {exec.any_argument(headline)}", timeout: 5s)
  if ended.status is not :exited(1) or ended.error != "glyphs: {message}\n".bytes {
    panic("it didn't refuse with {message}, but said {ended.error.utf8_lossy()}")
  }
}

fn pasted_search(text: Str) -> Text { "/\x1b[200~{text}\x1b[201~\r" }

fn lines(count: Size, line: fn(Size) -> Text) -> Text {
  List.filled_by(count, n => "{line(n)}\n").join("")
}

fn words(count: Size, word: fn(Size) -> Text) -> Text { List.filled_by(count, word).join(" ") }

fn han_letter(n: Size) -> Text { "h{n}=U+{(0x20000 + n).hex(5).upper_ascii()}" }

fn han_class(count: Size) -> Text { lines(count, n => "letters han: {han_letter(n)}") }

// Makes each thing that a file or a headline can have large, in turn.
fn check_reload_times() {
  letters = lines(60_000, n => "letters c{n}: {han_letter(n)}")
  expect_quick_reload("many classes of letters", letters)
  expect_quick_reload("a class of classes", "{letters}class all: {words(60_000, n => "c{n}")}")
  expect_quick_reload("a class of glyphs", "{letters}class all: {words(60_000, n => "h{n}")}")
  expect_quick_reload("many classes", lines(5000, n => "class c{n}: uni0061"))
  expect_quick_reload("many joins", lines(10_000, n => "join j{n}: * + *"))
  expect_quick_reload("many features", lines(5000, n => "feature f{n}:"))
  expect_quick_reload("many rules", letters + lines(5000, n => "replace r{n}: [h{n}] -> *.e{n}"))
  expect_quick_reload("many clusters", rules, longest_headline)
  expect_quick_reload("many steps", rules, "{"स्".repeat(500)}ति")
  expect_quick_reload("a long line of letters", "letters han: {words(20_992, han_letter)}")
  expect_quick_reload("many lines of letters", han_class(20_992))
}

fn check_readme_example() {
  io.save("font.rules", rules)
  play("शिक्\u{200c}षा नीति", [
    ("n\x1b[B\x1b[B", "Blocked by zwnj(5)."),
    ("\t\x1b[B\x1b[B", "It's removed by joiners."),
    ("r", "Reloaded the rules."),
  ])

  play("शिक्षा नीति", [("", "│ k_ssa aa_sign")])
}

// The longest headline, and then a single huge cluster.
fn check_long_headlines() {
  io.save("font.rules", rules)
  play(longest_headline, [("n", "Cluster 2 of 23800")])
  play("{"स्".repeat(500)}ति", [(" ", "Step 2 of 501"), ("\t", "This is character 1, sa")])
}

// A switch shapes all of the longest headline again.
fn check_switch_in_longest_headline() {
  io.save("font.rules", rules)
  play(longest_headline, [
    ("f", "3400 clusters changed, the first being cluster 2. conjuncts is off."),
    ("r", "Reloaded the rules."),
    ("n", "Cluster 2 of 23800, off: conjuncts"),
  ])
}

// Searches of the longest headline, by a name and by pasting all of it.
fn check_long_searches() {
  io.save("font.rules", rules)
  play(longest_headline, [
    ("/qr", "Find: qr"),
    ("\x1b", "q quit"),
    ("/reph\r", "Found reph: 1 of 3400"),
    ("/\r", "Cluster 9 of 23800"),
    (pasted_search(longest_headline), "<U+0924><U+093F> : 1 of 1"),
  ])

  // The slowest search: half of a headline that's all one letter.
  play("a".repeat(130_000), [(pasted_search("a".repeat(65_000)), "aaa: 2 of 65001")])
}

// Far more rules match than the screen has room for.
fn check_crowd_of_matches() {
  var crowd = ""
  for n in 1..=2000 { crowd.add("remove akhand-ligature-{n}: [*]\n") }
  io.save("font.rules", crowd)
  play("क", [
    ("", "(1994 more: press a for all)"),
    ("a{"\x1b[6~".repeat(100)}", "akhand-ligature-2000 on line 2000, outranked"),
    (" ", "q quit"),
  ])
}

// One huge class, reloaded as it was, and without its last line.
fn check_reload_of_huge_class() {
  for count in [60_000, 59_999] {
    io.save("font.rules", han_class(60_000))
    play("a", [("r", "Reloaded the rules.")], edited: han_class(count))
  }
}

// Without the limit, the first file took 22 s and the second used up memory.
fn check_runaway_rules() {
  var doubling = "letters l: a=a b=b\n", ladder = "letters l: g0=a\nremove end: [g16]\n"
  for n in 1..=13 { doubling.add("replace s{n}: [a] -> * *\n") }
  for n in reverse 1..=16 { ladder.add("replace d{n}: [g{n - 1}] -> g{n} g{n}\n") }
  expect_refusal(doubling, "baa", "Cluster 2 tops 1,000 steps: s10, line 11")
  expect_refusal(ladder, "a", "Cluster 1 tops 1,000 steps: end, line 2")

  // None of the clusters after the first is shaped.
  expect_refusal(doubling, "a".repeat(130_000), "Cluster 1 tops 1,000 steps: s10, line 11")
}
