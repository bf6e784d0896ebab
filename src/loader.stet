// Reads the file and its layout. The start and a reload both come here, so they see the same.
import io
import scan
import ./decoder
import ./document { Document }
import ./parser

// As the command line names them.
pub data Sources { file: Path, layout: Path }

pub type LoadError =
  | unreadable_file(io.Error)
  | unreadable_layout(io.Error)
  | mistake(scan.ParseError)

pub fn Sources.load(self) -> Document {
  source = io.read_text(@layout) catch e { fail LoadError.unreadable_layout(e) }
  layout = parser.parse(source) catch e { fail LoadError.mistake(e) }
  bytes = io.read(@file) catch e { fail LoadError.unreadable_file(e) }
  decoder.decode(layout, bytes)
}
