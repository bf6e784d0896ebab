// These tests run the real main on a fake terminal. Time is simulated, so waiting takes no time.
import sockets { FakeSignals }
import system { FakeDisk, FakeEnv, FakeLog, FakeStdin, FakeStdout }
import unix { FakeTerminal }
import ./helpers { good_save, save_layout }

fn disk_with_save() -> FakeDisk {
  var disk = FakeDisk.new()
  disk.files["game.sav"] = copy good_save
  disk.files["save.layout"] = copy save_layout.bytes
  disk
}

with Env = FakeEnv { vars: Map(), arguments: ["game.sav", "save.layout"] },
  Fs, Disk = disk_with_save(),
  Log = FakeLog.new(),
  Signals = FakeSignals.new(),
  Stdin = FakeStdin { input: [], stays_open: true },
  Stdout, Console = FakeStdout.new(),
  Terminal = FakeTerminal.new()

test "q quits, and the terminal is put back" {
  // If the q were lost, the program would rightly keep running.
  run_as_written()
  Stdin.after(1s, "\t")
  Stdin.after(2s, "q")
  expect main() == 0 and Terminal.mode is :normal
  expect Stdout.out.contains("version") and Fs.files["game.sav"] == good_save
}

test "Ctrl-C isn't a success" {
  run_as_written()
  Stdin.after(1s, "\x03")
  expect main() == 130
}

test "the terminal is put back after SIGTERM" {
  run_as_written()  // If the signal were lost, the program would rightly keep running.
  Signals.after(1s, :term)
  _ = main()
  expect Terminal.mode is :normal and Signals.exit_signal == :term
}

test "it says so if there's no terminal" {
  Terminal.attached = false
  expect main() == 1 and Log.lines.any(line => line.contains("can't use the terminal"))
}

test "a mistake in the layout is reported with its line" {
  Fs.files["save.layout"] = copy "a: u8\nb: u33".bytes
  expect main() == 1 and Log.lines == ["hexplain: save.layout:2:4: there's no type named u33"]
}

test "a missing file is reported" {
  _ = Fs.files.swap_remove("game.sav")
  expect main() == 1 and Log.lines == ["hexplain: game.sav: no such file or folder"]
}
