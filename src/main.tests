// These tests run the real main on a fake terminal. Time is simulated, so waiting takes no time.
import sockets { FakeSignals }
import system { FakeDisk, FakeEnv, FakeLog, FakeStdin, FakeStdout }
import unix { FakeTerminal }

fn disk_with_lesson() -> FakeDisk {
  var disk = FakeDisk.new()
  disk.files["mill.txt"] = copy "source S\nsink T\nS -> T 7".bytes
  disk
}

with Env = FakeEnv { vars: Map(), arguments: ["mill.txt"] },
  Fs, Disk = disk_with_lesson(),
  Log = FakeLog.new(),
  Signals = FakeSignals.new(),
  Stdin = FakeStdin { input: [], stays_open: true },
  Stdout, Console = FakeStdout.new(),
  Terminal = FakeTerminal.new()

test "the file is shown, q quits, and the terminal is put back" {
  // If the q were lost, the program would rightly keep running.
  run_as_written()
  Stdin.after(2s, "q")
  expect main() == 0 and Terminal.mode is :normal
  expect Stdout.out.contains("mill.txt")
}

test "Ctrl-C isn't a success" {
  run_as_written()
  Stdin.after(1s, "\x03")
  expect main() == 130
}

test "the terminal is put back after SIGTERM" {
  run_as_written()  // If the signal were lost, the program would rightly keep running.
  Signals.after(1s, :term)
  _ = main()
  expect Terminal.mode is :normal and Signals.exit_signal == :term
}

test "it says so if there's no terminal" {
  Terminal.attached = false
  expect main() == 1 and Log.lines.any(line => line.contains("can't use the terminal"))
}

test "a mistake in the file is reported with its line" {
  run_as_written()
  Fs.files["mill.txt"] = copy "source S\nsink T\nS -> T 1.5".bytes
  expect main() == 1
  expect Log.lines == ["flow: mill.txt:3: a capacity has to be a whole number, 0 or more"]
}

test "a missing file is reported" {
  run_as_written()
  Fs.files.clear()
  expect main() == 1 and Log.lines == ["flow: mill.txt: no such file or folder"]
}

test "with no file, the built-in lessons are shown" {
  run_as_written()
  Env.arguments = []
  Stdin.after(1s, "q")
  expect main() == 0 and Stdout.out.contains("The greedy trap")
}
