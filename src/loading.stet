// Reads the rules file from the disk.
import file_details
import io
import ./font { Font }
import ./font_file

pub data LoadError { message: Text }

pub fn load_font(path: Path) -> Font {
  text = io.read_text(path) catch e { fail LoadError { message: "{e.unquoted()}" } }
  font_file.parse(text) catch e { fail LoadError { message: "{path.display()}: {e.text()}" } }
}

// A pipe can be read only once. After that it's empty, or waits forever for a writer.
pub fn reload_font(path: Path) -> Font {
  _ = file_details.open_regular_file(path) catch e {
    not_file = "{path.display()}: only an ordinary file can be read again"
    fail LoadError { message: if e.reason is :not_file { not_file } else { "{e.unquoted()}" } }
  }

  load_font(path)
}
