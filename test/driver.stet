// Types into the built program, PROGRAM, on a terminal of its own, and checks what it draws.
import error
import exec
import io
import net
import settings
import tasks
import extra/tui

const patience = 60s

// Plays the program's output on `screen`, which is a terminal emulator, until that shows `text`.
fn wait_for(terminal: net.Conn, edit screen: tui.Pane, text: Str) {
  while not screen.frame(0).text().contains(text) {
    output = tasks.limit_waits(patience, () => terminal.next()) catch _ { none }
    _ = screen.push(output else panic("it didn't show {text}, but {screen.frame(0).text()}"))
  }
}

// Views a file, and then quits. Each step has keys to type, and what the screen then has to show.
pub fn view(bytes: [u8], layout: Str, steps: [(Str, Str)]) {
  drive(bytes, layout, press => {
    for (keys, shown) in steps { press(keys, shown) }
  })
}

// The same, for a test that changes data.bin or data.layout between its steps.
pub fn drive(
  bytes: [u8],
  layout: Str,
  steps: fn(fn(Str, Str) fails error.Error) fails error.Error | io.Error,
) {
  io.save("data.bin", bytes, durable: false)
  io.save("data.layout", layout, durable: false)
  program = settings.program("PROGRAM") else panic("PROGRAM isn't set")
  options = exec.Start {
    input: :terminal,
    output: :terminal,
    rows: 30,
    columns: 120,
    input_permit: exec.any_input(),
  }

  :started(child) =
    exec.start("{program} data.bin data.layout", options) else panic("it didn't start")
  terminal = Exec.stream(child, :input) else panic("it has no terminal")
  var screen = tui.Pane.new(120, 30, 0)
  wait_for(terminal, edit screen, "q quit")
  steps((keys, shown) => {
    terminal.add(keys.bytes)
    wait_for(terminal, edit screen, shown)
  })

  // Read to the end, since it can't end while the terminal's buffer is full.
  terminal.add("q".bytes)
  while tasks.limit_waits(patience, () => terminal.next()) is not none {}
  if not exec.wait_for_end(child) is :exited(0) { panic("it didn't end cleanly") }
}
