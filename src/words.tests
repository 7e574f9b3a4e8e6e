// The words below the panes, and how they scroll. story.tests checks what they say.
import random
import ./classroom { Teacher, left, page_down, page_up }
import ./network { Network, Pipe }
import ./samples { separate_ways, trap }
import ./story

// Every word that Page Up and Page Down bring into sight.
fn Teacher.read_all(edit self) -> Set<Text> {
  var seen = Set<Text>()
  for key in [page_up, page_down] {
    loop {
      page = @words()
      for word in page.words() { seen.add(word) }
      @press(key)
      if @words() == page { break }
    }
  }

  seen
}

test "the note and the pushes are listed" {
  var teacher = Teacher.with_network(trap())
  teacher.press("")
  expect teacher.shows("Read this.")
  teacher.press("g\rf\r")
  screen = teacher.text()
  expect screen.contains("1. +3 along S → A → B → T")
  expect screen.contains("2. +2 along S → B ⇢ A → T, taking 2 back from A→B")
}

test "Page Up reaches pushes that have scrolled out of sight" {
  pipes = List.filled_by(30, _ => Pipe { from: 0, to: 1, capacity: 1 })
  var teacher = Teacher.with_network(Network { names: ["S", "T"], pipes, source: 0, sink: 1 })
  teacher.press("f\r".repeat(20))
  expect not teacher.shows(" 1. +1 along")
  teacher.press(page_up.repeat(20))
  expect teacher.shows(" 1. +1 along")
}

test "a cut that's too long to list at once has a scroll bar, and its capacity is in sight" {
  pipes = List.filled_by(30, _ => Pipe { from: 0, to: 1, capacity: 100 })
  var teacher = Teacher.with_network(Network { names: ["S", "T"], pipes, source: 0, sink: 1 })
  teacher.press("f\r".repeat(30))
  screen = teacher.text()
  expect screen.contains("The flow is 3000 and the cut's capacity is 3000,")
  expect screen.lines().any(line => line.contains("Full!") and line.ends_with("┃"))
}

test "Page Down reaches the end of a long cut" {
  var teacher = Teacher.with_network(separate_ways(12, 1))
  teacher.press("f\r".repeat(12))
  teacher.press(page_down)
  expect teacher.shows("Reservoir→Pumphouse11x0 1.")
}

test "the end of a long path is in sight, with what Enter will do" {
  var teacher = Teacher.with_network(separate_ways(1, 20), (80, 12))
  teacher.press("f")
  screen = teacher.text()
  expect screen.contains("→ Harbor") and screen.contains("Enter pushes 1.")
}

test "at any size, all of the words can be read, and the ones that matter are in sight" (
  seed: u32,
) {
  var rng = random.new(seed)
  count = 1 + rng.below(6)
  network = separate_ways(count, 1 + rng.below(12 / count))
  var teacher = Teacher.with_network(network, (40 + rng.below(50), 12 + rng.below(14)))
  for keys in ["", "f", left, "f\r", "u", "f\r".repeat(count), "u"] {
    teacher.press(keys)
    in_sight = teacher.words()
    board = teacher.app.board()
    status = story.status(board)
    urgent = if status.mood is :finished { status.headline } else { status.advice }
    expect urgent.words().all(word => in_sight.words().has(word))

    rest = board.run.history.map(entry => story.entry_text(entry.value)).join(" ")
    written = "{status.headline} {status.advice} {if rest.is_empty() { board.note } else { rest }}"
    seen = teacher.read_all()
    for word in written.words() { expect seen.has(word) }
  }
}
