// Runs the view with no terminal, for the tests that press keys and read the screen.
import extra/term_ui as ui
import extra/tui { Frame }
import ./app { App }
import ./bottom_line
import ./font { Font }
import ./view

pub const up = "\x1b[A"
pub const down = "\x1b[B"
pub const right = "\x1b[C"
pub const left = "\x1b[D"
pub const end_key = "\x1b[F"
pub const page_up = "\x1b[5~"
pub const page_down = "\x1b[6~"
pub const escape = "\x1b"
pub const backspace = "\x7f"

// A test that presses r needs a fake disk, with the rules at `rules_path`.
pub data Screen { app: App, session: ui.Session, rules_path: Path = "./font.rules" }

// What was on the screen at one moment.
pub data Shot { frame: Frame }

// `off` names the features to start without, and `rule` names a rule to select.
pub fn Screen.new(
  font: Font,
  headline: Str,
  size: (Size, Size) = (80, 24),
  off: [Text] = [],
  rule: Str? = none,
) -> Screen {
  app = App.new(font, headline, font.features_named(off))
  var screen = Screen { app, session: ui.Session.new(size) }
  if rule is some(name) { _ = screen.select(name) }
  screen
}

pub fn Screen.press(edit self, keys: Str) -> Shot {
  @session.send_keys(keys)
  frame = @session.render((edit provider) => with ui.View = edit provider {
    view.show(edit @app, @rules_path)
  })

  Shot { frame }
}

// Presses no key.
pub fn Screen.look(edit self) -> Shot { @press("") }

// Goes to the rule of this name with the arrow keys.
pub fn Screen.select(edit self, name: Str) -> Shot {
  goal = @app.shaped.font.rules.find_where(it => it.name == name) else panic("it's a rule")
  distance = goal - @app.rule_index
  shot = @press(if distance < 0 { up.repeat(-distance) } else { down.repeat(distance) })
  expect @app.rule_index == goal
  shot
}

// Returns the words of the message, before they're wrapped or drawn. It's empty if there's none.
pub fn Screen.message(self) -> Text {
  bottom_line.wording(@app, @app.message else return "", columns: 80)
}

pub fn Shot.text(self) -> Text { @frame.text() }

pub fn Shot.rows(self) -> List<Text> { @text().lines().map(it => copy it.trim_end()) }

pub fn Shot.bottom_line(self) -> Text { @rows().last() else panic("the screen has a row") }

// Returns the whole screen as one line, with each run of blanks as one space.
pub fn Shot.squeezed(self) -> Text { squeeze(@text()) }

// Returns the explanation or the trace as one line, without its border or scrollbar.
pub fn Shot.details(self) -> Text {
  panel = @text().lines().filter_map(line => line.split_text("││").get(1)).join(" ")
  squeeze(panel.replace("│", "").replace("┃", ""))
}

fn squeeze(text: Str) -> Text { text.words().list().join(" ") }
