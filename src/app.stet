// Everything that the screen remembers between keys.
import ./browser { Browser }
import ./document { Document }

pub data App {
  title: Text,
  browser: Browser,
  shows_map: Bool = false,
  top_row: Int = 0,   // the first row of bytes that's in view
  notice: Text = "",  // shown until the next key
}

pub fn App.new(title: Str, take file: Document) -> App { App { title, browser: Browser.new(file) } }
