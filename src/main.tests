// These tests run the real main on a fake terminal. Time is simulated, so waiting takes no time.
import sockets { FakeSignals }
import system { FakeDisk, FakeEnv, FakeLog, FakeStdin, FakeStdout }
import unix { FakeTerminal }
import extra/tui

fn disk_with_lesson() -> FakeDisk {
  var disk = FakeDisk.new()
  disk.files["mill.txt"] = copy "source S\nsink T\nS -> T 7".bytes
  disk
}

with Env = FakeEnv { vars: Map(), arguments: ["mill.txt"] },
  Fs, Disk = disk_with_lesson(),
  Log = FakeLog.new(),
  Signals = FakeSignals.new(),
  Stdin = FakeStdin { input: [], stays_open: true },
  Stdout, Console = FakeStdout.new(),
  Terminal = FakeTerminal.new()

test "the file is shown, q quits, and the terminal is put back" {
  // If the q were lost, the program would rightly keep running.
  run_as_written()
  Stdin.after(2s, "q")
  expect main() == 0 and Terminal.mode is :normal
  expect Stdout.out.contains("mill.txt")
}

test "Ctrl-C isn't a success" {
  run_as_written()
  Stdin.after(1s, "\x03")
  expect main() == 130
}

test "the terminal is put back after SIGTERM" {
  run_as_written()  // If the signal were lost, the program would rightly keep running.
  Signals.after(1s, :term)
  _ = main()
  expect Terminal.mode is :normal and Signals.exit_signal == :term
}

test "it says so if there's no terminal" {
  Terminal.attached = false
  expect main() == 1 and Log.lines.any(line => line.contains("can't use the terminal"))
}

test "a mistake in the file is reported with its line" {
  run_as_written()
  Fs.files["mill.txt"] = copy "source S\nsink T\nS -> T 1.5".bytes
  expect main() == 1
  expect Log.lines == ["flow: mill.txt:3: a capacity has to be a whole number, 0 or more"]
}

test "a pipe that was joined to a note or a title is reported, before any later mistake" {
  run_as_written()
  joined = each("note Try this. S -> A 3", "note Try this.S -> A 3", "title The mill S -> A 3")
  file = "source S\nsink T\njunctions A\n{joined}\nA -> T 3\n{each("", "foo")}"
  Fs.files["mill.txt"] = copy file.bytes
  Stdin.after(1s, "q")
  expect main() == 1
  expect Log.lines == [
    "flow: mill.txt:4: this line ends like a pipe, so give the pipe its own line, or end this one with a full stop",
  ]
}

test "a missing file is reported" {
  run_as_written()
  Fs.files.clear()
  expect main() == 1 and Log.lines == ["flow: mill.txt: no such file or folder"]
}

test "with no file, the built-in lessons are shown" {
  run_as_written()
  Env.arguments = []
  Stdin.after(1s, "q")
  expect main() == 0 and Stdout.out.contains("The greedy trap")
}

// What an 80 by 24 terminal showed just before the program gave it back.
fn last_screen() -> Text {
  var screen = tui.Pane.new(80, 24, 0)
  _ = screen.push(Stdout.out.cut_bytes("\x1b[?1049l").0)
  screen.frame(0).text()
}

test "once there's work to lose, q and y quit, and Ctrl-C does so at once" {
  run_as_written()
  (keys, exit_code) = each(("qy", 0), ("\x03", 130), ("q\x03", 130), ("?q\x03", 130))
  for index, key in "g\r{keys}".char_list() { Stdin.after(1s * (index + 1), "{key}") }
  expect main() == exit_code and Terminal.mode is :normal
  expect last_screen().contains("Quit, and lose all your work?") == keys.contains("q")
}

test "several files are shown in the order that they're named, each with its own network" {
  run_as_written()
  Fs.files["dam.txt"] = copy "source Lake\nsink Sea\nLake -> Sea 41".bytes
  Env.arguments = ["mill.txt", "dam.txt"]
  (keys, shown) = each(
    ("q", ["1/2  mill.txt", "Flow from S to T", " 0/7 "]),
    ("nq", ["2/2  dam.txt", "Flow from Lake to Sea", " 0/41 "]),
  )
  for index, key in keys.char_list() { Stdin.after(1s * (index + 1), "{key}") }
  expect main() == 0
  for part in shown { expect last_screen().contains(part) }
}

test "a mistake in any of the files stops the program before it opens the screen" {
  run_as_written()
  Fs.files["dam.txt"] = copy "source Lake".bytes
  Env.arguments = each(["mill.txt", "dam.txt"], ["dam.txt", "missing.txt"])
  expect main() == 1 and Log.lines == ["flow: dam.txt: there's no sink line"]
  expect Stdout.out.is_empty()
}

test "a file that isn't UTF-8 is refused, and not guessed at" {
  run_as_written()
  Fs.files["mill.txt"] = concat(["source S\nsink T\njunctions ", [0xc9], "tang"])
  expect main() == 1 and Stdout.out.is_empty()
  expect Log.lines == ["flow: mill.txt: it isn't UTF-8 text"]
}
