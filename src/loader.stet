// Reads the file and its layout. The start and a reload both come here, so they see the same.
import io
import scan
import ./decoder
import ./document { Document }
import ./parser

// As the command line names them.
pub data Sources { file: Path, layout: Path }

pub type LoadError =
  | unreadable_file(io.Error)
  | unreadable_layout(io.Error)
  | mistake(scan.ParseError)

pub fn Sources.load(self) -> Document {
  source = io.read_text(@layout) catch e { fail LoadError.unreadable_layout(e) }
  layout = parser.parse(source) catch e { fail LoadError.mistake(e) }
  bytes = io.read(@file) catch e { fail LoadError.unreadable_file(e) }
  decoder.decode(layout, bytes)
}

// A pipe's bytes are gone once they're read. A second read would find none, or wait for a writer
// with the screen frozen.
pub fn Sources.load_again(self) -> Document {
  refuse_pipe(@layout) catch e { fail LoadError.unreadable_layout(e) }
  refuse_pipe(@file) catch e { fail LoadError.unreadable_file(e) }
  @load()
}

fn refuse_pipe(path: Path) {
  if io.stat(path)?.kind == :pipe { fail io.error(path, :not_file) }
}
