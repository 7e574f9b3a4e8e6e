// The words below the panes, their colors, and how they scroll. story.tests checks what they say.
import random
import extra/tui { Color, Style }
import ./classroom { Teacher, backspace, left, page_down, page_up }
import ./network { Network, Pipe }
import ./samples { separate_ways, trap }
import ./story

// Every word that Page Up and Page Down bring into sight.
fn Teacher.read_all(edit self) -> Set<Text> {
  var seen = Set<Text>()
  for key in [page_up, page_down] {
    loop {
      page = @words()
      for word in page.words() { seen.add(word) }
      @press(key)
      if @words() == page { break }
    }
  }

  seen
}

// The one style that this line is written in.
fn Teacher.style_of(self, line: Str) -> Style {
  row = @lines().find_where(shown => shown == line) else panic("{line} isn't shown")
  letters = @screen[row].filter(cell => cell.text != " ")
  expect letters.all(cell => cell.style == letters[0].style)
  letters[0].style
}

test "the note and the pushes are listed" {
  var teacher = Teacher.with_network(trap())
  teacher.press("")
  expect teacher.shows("Read this.")
  teacher.press("g\rf\r")
  screen = teacher.text()
  expect screen.contains("1. +3 along S → A → B → T")
  expect screen.contains("2. +2 along S → B ⇢ A → T, taking 2 back from A→B")
}

test "the first push takes the note's place, until r empties the list" {
  var teacher = Teacher.with_file("title Mill / note Read this. / source S / sink T / S -> T 30")
  (note, push) = ("Read this.", "1. +7 along S → T")
  for (keys, listed) in [("", note), ("g7\r", push), ("r", note), ("u", push)] {
    teacher.press(keys)
    expect teacher.below()[2..] == [listed]
  }
}

test "the first line's color says how things stand, and each entry's says what it did" {
  var teacher = Teacher.built_in()
  for (keys, color) in [
    ("", Color.yellow),
    ("g\r", :magenta),
    ("f7", :magenta),
    (backspace + "\r", Color.green),
    ("e", :yellow),
  ] {
    teacher.press(keys)
    expect teacher.style_of(teacher.below()[0]) == Style { color, bold: true }
  }

  teacher.press("4\r")
  expect teacher.style_of("1. +3 along S → A → B → T") == Style { color: :cyan }
  expect teacher.style_of("2. +2 along S → B ⇢ A → T, taking 2 back from A→B")
    == Style { color: :magenta }
  expect teacher.style_of("3. Widened S→A from 3 to 4") == Style {}
}

test "Page Up reaches pushes that have scrolled out of sight" {
  pipes = List.filled_by(30, _ => Pipe { from: 0, to: 1, capacity: 1 })
  var teacher = Teacher.with_network(Network { names: ["S", "T"], pipes, source: 0, sink: 1 })
  teacher.press("f\r".repeat(20))
  expect not teacher.shows(" 1. +1 along")
  teacher.press(page_up.repeat(20))
  expect teacher.shows(" 1. +1 along")
}

test "a cut that's too long to list at once has a scroll bar, and its capacity is in sight" {
  pipes = List.filled_by(30, _ => Pipe { from: 0, to: 1, capacity: 100 })
  var teacher = Teacher.with_network(Network { names: ["S", "T"], pipes, source: 0, sink: 1 })
  teacher.press("f\r".repeat(30))
  screen = teacher.text()
  expect screen.contains("The flow is 3000 and the cut's capacity is 3000,")
  expect screen.lines().any(line => line.contains("Full!") and line.ends_with("┃"))
}

test "Page Down reaches the end of a long cut" {
  var teacher = Teacher.with_network(separate_ways(12, 1))
  teacher.press("f\r".repeat(12))
  teacher.press(page_down)
  expect teacher.shows("Reservoir→Pumphouse11x0 1.")
}

test "the end of a long path is in sight, with what Enter will do" {
  var teacher = Teacher.with_network(separate_ways(1, 20), (80, 12))
  teacher.press("f")
  screen = teacher.text()
  expect screen.contains("→ Harbor") and screen.contains("Enter pushes 1.")
}

test "at any size, all of the words can be read, and the ones that matter are in sight" (
  seed: u32,
) {
  var rng = random.new(seed)
  count = 1 + rng.below(6)
  network = separate_ways(count, 1 + rng.below(12 / count))
  var teacher = Teacher.with_network(network, (40 + rng.below(50), 12 + rng.below(14)))
  for keys in ["", "f", left, "f\r", "u", "f\r".repeat(count), "u"] {
    teacher.press(keys)
    in_sight = teacher.words()
    board = teacher.app.board()
    status = story.status(board)
    urgent = if status.mood is :finished { status.headline } else { status.advice }
    expect urgent.words().all(word => in_sight.words().has(word))

    rest = board.run.history.map(entry => story.entry_text(entry.value)).join(" ")
    written = "{status.headline} {status.advice} {if rest.is_empty() { board.note } else { rest }}"
    seen = teacher.read_all()
    for word in written.words() { expect seen.has(word) }
  }
}

test "with no room for the panes, the words get any rows that are left" {
  var teacher = Teacher.built_in((80, 4))
  teacher.press("g")
  expect teacher.below() == ["Enter pushes 3."]
}

test "with no row left for the words, the header and the keys still work" {
  var teacher = Teacher.built_in((80, 3))
  teacher.press("")
  expect teacher.header().starts_with("1/4  The greedy trap")
  expect teacher.lines()[1..] == [
    "Make the terminal taller to see the network.",
    "↑↓→← path Enter push g greedy f find a auto e edit u undo n next ? help q quit",
  ]

  teacher.press("g\r")
  expect teacher.header().ends_with("Flow from S to T: 3")
}

test "a narrow terminal leaves them no row sooner" {
  var teacher = Teacher.built_in(each((40, 4), (20, 5)))
  teacher.press("g\r")
  expect teacher.below().is_empty() and teacher.has_total(3)
}
