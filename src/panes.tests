// How the panes share the screen and scroll, as the class sees it.
import random
import ./app { built_in_lessons }
import ./classroom { Teacher, backspace, down, right, up }
import ./network { Network, Pipe }
import ./samples { long_line, random_network, separate_ways, trap }

const make_it_taller = "Make the terminal taller to see the network."

fn Teacher.has_panes_side_by_side(self) -> Bool {
  @lines().any(line => line.contains("Flow / capacity") and line.contains("Spare capacity"))
}

// What's inside the panes' borders.
fn Teacher.pictures(self) -> List<Text> {
  @text().lines().filter(line => line.starts_with("│")).map(line => Text(line))
}

// Sharing the screen

test "the panes are stacked on a narrow screen, and side by side on a wide one" {
  var narrow = Teacher.with_network(trap(), (80, 24))
  var wide = Teacher.with_network(trap(), (140, 24))
  narrow.press("")
  wide.press("")
  expect not narrow.has_panes_side_by_side() and wide.has_panes_side_by_side()
}

test "every built-in lesson fits on a standard terminal" {
  var teacher = Teacher.with_network(built_in_lessons()[each(0..4)].network)
  teacher.press(each("", "e", "g\re0\r"))
  expect not teacher.shows("scroll with")
}

// Scrolling

test "the panes follow the route along a wide network" {
  var teacher = Teacher.with_network(long_line())
  teacher.press("")
  expect teacher.shows("more →,")
  for capacity in 11..=28 {
    teacher.press(right)
    expect teacher.shows(" 0/{capacity} ")
  }

  expect teacher.shows("more ←,")
}

test "scrolling stops at the picture's edge, and the next command returns to the route" {
  var teacher = Teacher.with_network(long_line())
  teacher.press("l".repeat(30))
  expect teacher.shows(" 0/28 ")
  teacher.press("h")
  expect teacher.shows("more ←→,")
  teacher.press(down)
  expect teacher.shows(" 0/10 ")
}

test "a tall network scrolls too" {
  pipes = List.filled_by(40, i => Pipe { from: 0, to: 1, capacity: 10 + i })
  var teacher = Teacher.with_network(Network { names: ["S", "T"], pipes, source: 0, sink: 1 })
  teacher.press("")
  expect not teacher.shows(" 0/49 ")
  expect teacher.shows("more ↓,")
  teacher.press("j".repeat(20))
  expect teacher.shows(" 0/49 ")
  expect teacher.shows("more ↑,")
  teacher.press("k".repeat(20) + up)
  expect teacher.shows(" 0/49 ")
}

test "j scrolls down, and k back up" {
  var teacher = Teacher.built_in((80, 12))
  teacher.press("")
  start = teacher.text()
  expect start.count("more ↓,") == 2
  for (key, hint) in [("j", "more ↓↑,"), ("j", "more ↑,"), ("k", "more ↓↑,")] {
    teacher.press(key)
    expect teacher.text().count(hint) == 2
  }

  teacher.press("k")
  expect teacher.text() == start
}

test "each of h j k l scrolls to its own edge of the picture, and to no other" {
  (key, hint) = each(("h", "more ↓↑→,"), ("j", "more ←↑→,"), ("k", "more ←↓→,"), ("l", "more ←↓↑,"))
  var teacher = Teacher.with_network(separate_ways(12, 6), (80, 16))
  teacher.press("h".repeat(20) + "k".repeat(20) + "lj")
  expect teacher.text().count("more ←↓↑→,") == 2
  teacher.press(key.repeat(20))
  expect teacher.text().count(hint) == 2
}

test "typing leaves the panes where they were scrolled to" {
  var teacher = Teacher.with_file("source S / sink T{" / S -> T 20".repeat(40)} / S -> T 19")
  teacher.press(right + "j".repeat(20) + "15" + backspace)
  expect teacher.shows(" 0/19 ") and teacher.says("pushes 1 (typed)")
}

test "the panes can be scrolled while the question is open, and typing leaves them there" {
  pipes = List.filled_by(40, i => Pipe { from: 0, to: 1, capacity: 10 + i })
  var teacher = Teacher.with_network(Network { names: ["S", "T"], pipes, source: 0, sink: 1 })
  teacher.press("e" + "j".repeat(20) + "5")
  expect teacher.shows(" 0/49 ")
  expect teacher.says("Pipe 1 of 40, S→T, carries 0 of 10. New capacity: 5")
}

// Saying what is out of sight

test "a capacity of 15 that runs past the pane's edge isn't shown as 1" {
  names: List<Text> = ["S", "Harbor", "B", "C", "D", "E", "T"]
  pipes = List.filled_by(6, i => Pipe { from: i, to: i + 1, capacity: 15 })
  var teacher = Teacher.with_network(Network { names, pipes, source: 0, sink: 6 })
  teacher.press("")
  expect teacher.shows("─ 0/…│")
}

test "each of two panes that are side by side says that it hides pipes, and how to scroll" {
  pipes = List.filled_by(30, _ => Pipe { from: 0, to: 1, capacity: 1 })
  var teacher = Teacher.with_network(Network { names: ["S", "T"], pipes, source: 0, sink: 1 })
  teacher.press("")
  titles = teacher.lines()[1]
  expect titles.count("more ↓") == 2 and titles.count("h j k l") == 2
}

test "at any size, the total is shown, and both panes point to all that they hide" (seed: u32) {
  var rng = random.new(seed), network = random_network(seed, most_junctions: 6)
  network.names[network.source] = "W".repeat(1 + rng.below(3) * rng.below(20))
  var teacher = Teacher.with_network(network, (30 + rng.below(70), 12 + rng.below(14)))
  teacher.press("g\r")
  teacher.press(each("", "a"))
  expect teacher.has_total(teacher.app.board().run.flow.total)

  for (key, arrow) in [("l", "→"), ("j", "↓"), ("h", "←"), ("k", "↑")] {
    before = teacher.pictures()
    borders = teacher.lines().filter(line => line.starts_with("╭"))
    teacher.press(key)
    if teacher.pictures() == before { continue }
    expect borders.sum(line => line.count(arrow)) == 2
  }
}

// A terminal that is too short

test "a terminal that's too short for the panes says so, and they return once there's room" {
  var teacher = Teacher.built_in((80, 11))
  teacher.press("")
  start = teacher.text()
  expect start.lines()[1].trim() == make_it_taller
  expect not start.contains("╭") and not start.contains("h j k l")

  teacher.press("g\r")
  pushed = teacher.text()
  expect pushed.contains("Flow from S to T: 3") and pushed.contains("Greed is stuck at 3")

  teacher.session.resize((80, 24))
  teacher.press("")
  tall = teacher.text()
  expect tall.contains("╭ Flow / capacity") and tall.contains("╭ Spare capacity")
  expect tall.lines()[2].starts_with("│ ███━━━━━━ 3/3 +3 ━━━━━━▶███")  // S→A
  expect not tall.contains(make_it_taller)
}

test "one row of the picture is enough for the panes, stacked or side by side" {
  (columns, rows, picture_lines) = each((80, 12, 2), (200, 9, 1))
  var teacher = Teacher.built_in((columns, rows))
  teacher.press("")
  expect teacher.pictures().size == picture_lines and teacher.pictures().join("").count(" S ") == 2
  expect not teacher.shows(make_it_taller)

  teacher.session.resize((columns, rows - 1))
  teacher.press("")
  expect teacher.shows(make_it_taller)
}

test "at any height, both panes show some of the picture, or else a line asks for room" (
  seed: u32,
) {
  var rng = random.new(seed)
  network = if seed % 8 == 0 {
    Network { names: ["S", "T"], pipes: [], source: 0, sink: 1 }
  } else {
    random_network(seed, most_junctions: 6)
  }

  columns = 20 + rng.below(180)
  var teacher = Teacher.with_network(network), has_had_room = false
  for rows in 5..=14 {
    teacher.session.resize((columns, rows))
    teacher.press(["", "g", "\r", "j", "l"][rng.below(5)])
    screen = teacher.text()
    asks_for_room = screen.words().list().join(" ").contains(make_it_taller)
    if asks_for_room {
      expect not screen.contains("╭") and not screen.contains("h j k l")
      expect rows < 12 and not has_had_room
    } else {
      expect screen.count("╭") == 2 and teacher.pictures().sum(line => line.count("│")) >= 4
      has_had_room = true
    }

    expect teacher.has_total(teacher.app.board().run.flow.total)
  }
}
