// Types into the built program, PROGRAM, on a terminal of its own, and checks what it draws.
import exec
import io
import net
import settings
import tasks
import extra/tui

// Plays the program's output on `screen`, which is a terminal emulator, until that shows `text`.
fn wait_for(terminal: net.Conn, edit screen: tui.Pane, text: Str) {
  while not screen.frame(0).text().contains(text) {
    output = tasks.limit_waits(30s, () => terminal.next()) catch _ { none }
    _ = screen.push(output else panic("it didn't show {text}, but {screen.frame(0).text()}"))
  }
}

// Loads a network. For each turn, types its keys and waits for its text. Then quits, which has to
// ask first.
fn play(network: Str, turns: [(Str, Str)]) {
  program = settings.program("PROGRAM") else panic("PROGRAM isn't set")
  options = exec.Start {
    input: :terminal,
    output: :terminal,
    rows: 24,
    columns: 80,
    input_permit: exec.any_input(),
  }

  io.save("network.txt", "source S\nsink T\n{network}")
  :started(child) = exec.start("{program} network.txt", options) else panic("it didn't start")
  terminal = Exec.stream(child, :input) else panic("it has no terminal")
  var screen = tui.Pane.new(80, 24, 0)
  wait_for(terminal, edit screen, "Path: S")
  for (keys, text) in turns {
    terminal.add(keys.bytes)
    wait_for(terminal, edit screen, text)
  }

  terminal.add("q".bytes)
  wait_for(terminal, edit screen, "Quit, and lose all your work?")
  terminal.add("y".bytes)

  // Read to the end, since it can't end while the terminal's buffer is full.
  while tasks.limit_waits(10s, () => terminal.next()) is not none {}
  if not exec.wait_for_end(child) is :exited(0) { panic("it didn't end cleanly") }
}

// A thousand junctions in layers of ten, with a pipe of 1 from each to all of the next layer's.
fn large_network() -> Text {
  var text = ""
  for place in 0..10 {
    text.add("S -> J0.{place} 50\nJ99.{place} -> T 50\n")
    for layer in 0..100 { text.add("junctions J{layer}.{place}\n") }
    for layer in 0..99 {
      for next in 0..10 { text.add("J{layer}.{place} -> J{layer + 1}.{next} 1\n") }
    }
  }

  text
}

fn main() {
  trap = "junctions A B\nS -> A 3\nS -> B 2\nA -> B 3\nA -> T 2\nB -> T 3"
  play(trap, [("g\r", "Greed is stuck at 3"), ("a", "The flow is 5 and the cut's capacity is 5")])
  play("S -> T 9223372036854775806\nS -> T 1", [("g\rg\r", "The flow is 9223372036854775807")])
  play(trap, [
    ("g\re\x1b[A", "Pipe 5 of 5, B→T, carries 3 of 3."),
    ("0\r", "2. Narrowed B→T from 3 to 0: 2 rerouted, 1 lost"),
  ])

  play("S -> T 9223372036854775806\nS -> T 1", [
    ("g\re9223372036854775807\r", "That capacity is too large."),
    ("\x7f".repeat(19) + "0\r", "9223372036854775805 lost"),
  ])

  play("S -> T 9223372036854775807", [
    ("g9223372036854775808\r", "Enter can't push 9223372036854775808 (typed)"),
    ("\x7f6\r", "1. +9223372036854775806 along S → T"),
    ("g1\r", "The flow is 9223372036854775807"),
  ])

  play("S -> T 30", [
    ("g2.5\r", "Enter can't push 2.5 (typed): type a whole number, in digits alone."),
    ("e-5\r", "Type a whole number, in digits alone."),
    ("\x7f\x7f5\r", "1. Narrowed S→T from 30 to 5"),
  ])

  // A paste can be far longer than anything that's typed.
  paste = "\x1b[200~{"0".repeat(100_000)}127\r\x1b[201~"
  play("S -> T 30", [
    ("g{paste}\x08\r", "1. +12 along S → T"),
    ("e{paste}\x08\r", "2. Narrowed S→T from 30 to 12"),
  ])

  finish = "f\r".repeat(100)
  play(large_network(), [("g\r", "Flow from S to T: 1"), (finish, "The flow is 100 and")])

  // One wide pipe is blocked, so 100 paths of 101 steps have to take what they can of its flow.
  play("S -> T 150\n" + large_network(), [
    ("g\r", "Flow from S to T: 150"),
    ("e0\r", "Flow from S to T: 100"),
    ("ro", "Flow from S to T: 0"),
    ("uu", "Flow from S to T: 100"),
    ("u", "Flow from S to T: 150"),
    ("g1", "Enter pushes 1 (typed)."),
    ("\r", "Flow from S to T: 151"),
  ])
}
