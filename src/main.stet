// glyphs RULES HEADLINE
//
// Reads the command line, and runs the view on the terminal.
import cli
import io
import screen_io { ScreenIo }
import system
import terminal
import extra/term_ui as ui
import ./app { App, Headline }
import ./font { Font }
import ./headline
import ./loading
import ./view

// Steps a headline through a font's reordering and joining rules.
data Options {
  rules: cli.File,     // the file of letter classes and shaping rules
  headline: Headline,  // the text to shape
  off: List<Text>,     // start with these features off, as in forms,reorder
}

Options is cli.Cli {
  rules as "RULES", headline as "HEADLINE", off as "--off NAMES"
}

// How long the program has to finish after a signal such as SIGTERM.
const time_to_stop = 5s

// Returns a complaint about the first name that isn't one of the font's features.
fn unknown_feature(font: Font, names: [Text]) -> Text? {
  known = font.features.map(it => it.name)
  name = try names.first_where(it => not known.has(it))
  choices = if known.is_empty() { "none" } else { known.join(", ") }
  "--off: '{headline.spelled_out(name)}' isn't a feature. The rules file has {choices}"
}

// Takes over the terminal, runs the view until it ends, and then puts the terminal back.
fn run_on_screen(edit app: App, rules_path: Path) -> ui.Ending {
  (ending, received) = terminal.full_screen(time_to_stop, screen => with ScreenIo = screen.io() {
    ui.run(edit app, (edit draft, edit provider) => with ui.View = edit provider {
      view.show(edit draft, rules_path)
    })
  })

  // If a signal stopped the program, it exits by that signal once main has returned.
  if received is some(signal) { Signals.exit_with_signal(signal) }
  ending
}

fn main() -> u8 {
  options = cli.read<Options>("glyphs") catch e { return cli.report(e) }

  // An argument arrives with escapes for its invalid bytes, and for some private-use characters.
  text = system.raw_name_bytes(options.headline).into_text()
    else return cli.report(cli.invalid("glyphs", "HEADLINE isn't valid UTF-8"))

  font = loading.load_font(options.rules.path()) catch e {
    return io.report(1, "glyphs: {system.unquoted_line(e.message)}")
  }

  off_names = options.off.flat_map(it => it.split(',').map(name => copy name))
  if unknown_feature(font, off_names) is some(message) {
    return io.report(2, "glyphs: {system.unquoted_line(message)}")
  }

  off = font.features_named(off_names)
  var app = App.new(font, text, off) catch e {
    return io.report(1, "glyphs: {system.unquoted_line(e.text())}")
  }

  ending = run_on_screen(edit app, options.rules.path()) catch e {
    return io.report(1, "glyphs: can't use the terminal: {e}")
  }

  match ending {
    :quit => 0
    :interrupted => 130  // as a shell reports Ctrl-C
  }
}
