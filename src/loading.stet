// Reads the rules file from the disk.
import io
import ./font { Font }
import ./font_file

pub data LoadError { message: Text }

pub fn load_font(path: Path) -> Font {
  text = io.read_text(path) catch e { fail LoadError { message: "{e.unquoted()}" } }
  font_file.parse(text) catch e { fail LoadError { message: "{path.display()}: {e.text()}" } }
}
