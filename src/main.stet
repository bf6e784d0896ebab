// hexplain
//
// Loads a file and its layout, and shows them on the terminal until the user quits.
import cli
import io
import screen_io { ScreenIo }
import system
import terminal
import extra/term_ui as ui
import ./app { App }
import ./loader { Sources }
import ./view

// Shows a binary file in hexadecimal, colored by a description of its fields.
data Options {
  file: cli.File,    // the file to look at
  layout: cli.File,  // the description of its fields
}

Options is cli.Cli { file as "FILE", layout as "LAYOUT" }

// How long the program has to finish after a signal such as SIGTERM.
const time_to_stop = 5s

// Takes over the terminal, runs the view until it ends, and then puts the terminal back.
fn run_on_screen(edit app: App, sources: Sources) -> ui.Ending {
  (ending, received) = terminal.full_screen(time_to_stop, screen => with ScreenIo = screen.io() {
    // Without the mouse, the terminal lets the user select and copy a value.
    screen_options = ui.Options { uses_mouse: false, uses_alt: false }
    ui.run(edit app, screen_options, (edit draft, edit provider) => with ui.View = edit provider {
      view.show(edit draft, sources)
    })
  })

  // If a signal stopped the program, it exits by that signal once main has returned.
  if received is some(signal) { Signals.exit_with_signal(signal) }
  ending
}

fn main() -> u8 {
  options = cli.read<Options>("hexplain") catch e { return cli.report(e) }
  sources = Sources { file: options.file.path(), layout: options.layout.path() }
  file = sources.load() catch e {
    message = match e {
      :unreadable_file(cause) | :unreadable_layout(cause) => cause.unquoted()
      :mistake(cause) => "{options.layout.text()}:{cause.line}:{cause.column}: {cause.message}"
    }

    return io.report(1, "hexplain: {system.unquoted_line(message)}")
  }

  var app = App.new(options.file.text(), file)
  ending = run_on_screen(edit app, sources) catch e {
    return io.report(1, "hexplain: can't use the terminal: {e}")
  }

  match ending {
    :quit => 0
    :interrupted => 130  // as a shell reports Ctrl-C
  }
}
