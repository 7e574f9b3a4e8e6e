import random
import ./app { built_in_lessons }
import ./classroom {
  Teacher, backspace, down, escape, left, page_down, page_up, right, trap_after, up,
}
import ./network { Network, Pipe }
import ./samples { Sketch, back, forward, least_cut, random_network, trap }
import ./sight

test "Up and Down go through the choices as they're drawn, and wrap around" {
  expect trap_after("").chosen() == forward(0)
  expect trap_after(down).chosen() == forward(1) and trap_after(up).chosen() == forward(1)
  expect trap_after(down + down).chosen() == forward(0)
  expect trap_after(right).choices() == [forward(3), forward(2)]
}

test "Right follows the chosen step, Left retraces it, and Esc starts again" {
  expect trap_after(right + down + right).run.route == [forward(0), forward(2)]
  expect trap_after(right + down + right + left).chosen() == forward(2)
  expect trap_after(right + down + right + escape).run.route.is_empty()
  expect trap_after(left).run == trap_after("").run
}

test "only Enter or Space pushes, and only at the sink" {
  expect trap_after(right.repeat(5)).run.flow.total == 0
  expect trap_after("\r\r").run.flow.total == 0
  expect trap_after("\r\r" + each("\r", " ")).run.flow.total == 2
}

test "a student can take back what greed chose" {
  var teacher = Teacher.with_network(trap())
  teacher.press("g\r")
  expect teacher.shows("Flow from S to T: 3")
  teacher.press("\r\r\r")
  expect teacher.shows("╍╍ 3 ╍╍")
  expect teacher.app.board().run.route == [forward(1), back(2), forward(3)]
  teacher.press("\r")
  expect teacher.shows("Flow from S to T: 5")
}

test "the chosen step is highlighted" {
  var teacher = Teacher.with_network(trap())
  teacher.press(down)
  highlighted = teacher.screen.map(row => sight.text_of(row.filter(cell => cell.style.reverse)))
  expect highlighted.any(text => text.contains("── 2 ──"))
}

test "nothing can be pushed once the run is over" {
  expect trap_after("g\rf\r" + "g\rf\r\r\r" + right).run == trap_after("g\rf\r").run
}

test "u undoes a push, and r undoes them all" {
  expect trap_after("g\rf\ru").run == trap_after("g\r").run
  expect trap_after("g\rf\rr").run == trap_after("").run
}

test "the note and the pushes are listed" {
  var teacher = Teacher.with_network(trap())
  teacher.press("")
  expect teacher.shows("Read this.")
  teacher.press("g\rf\r")
  screen = teacher.text()
  expect screen.contains("1. +3 along S → A → B → T")
  expect screen.contains("2. +2 along S → B ⇢ A → T, taking 2 back from A→B")
}

test "n and p go through the lessons, and each keeps its run" {
  var teacher = Teacher.built_in()
  teacher.press("g\rn")
  expect teacher.shows("2/4  The bottleneck in the middle")
  teacher.press("pp")
  expect teacher.shows("4/4  The waterworks")
  teacher.press("n")
  expect teacher.shows("Flow from S to T: 3")
}

fn Teacher.has_panes_side_by_side(self) -> Bool {
  @lines().any(line => line.contains("Flow / capacity") and line.contains("Spare capacity"))
}

test "the panes are stacked on a narrow screen, and side by side on a wide one" {
  var narrow = Teacher.with_network(trap(), (80, 24))
  var wide = Teacher.with_network(trap(), (140, 24))
  narrow.press("")
  wide.press("")
  expect not narrow.has_panes_side_by_side() and wide.has_panes_side_by_side()
}

test "every built-in lesson fits on a standard terminal" {
  var teacher = Teacher.with_network(built_in_lessons()[each(0..4)].network)
  teacher.press(each("", "e", "g\re0\r"))
  expect not teacher.shows("scroll with")
}

// A row of twenty junctions, whose pipes have the capacities 10, 11, 12 and so on.
fn long_line() -> Network {
  Network {
    names: List.filled_by(20, i => "J{i}"),
    pipes: List.filled_by(19, i => Pipe { from: i, to: i + 1, capacity: 10 + i }),
    source: 0,
    sink: 19,
  }
}

test "the panes follow the route along a wide network" {
  var teacher = Teacher.with_network(long_line())
  teacher.press("")
  expect teacher.shows("more →,")
  for capacity in 11..=28 {
    teacher.press(right)
    expect teacher.shows(" 0/{capacity} ")
  }

  expect teacher.shows("more ←,")
}

test "scrolling stops at the picture's edge, and the next command returns to the route" {
  var teacher = Teacher.with_network(long_line())
  teacher.press("l".repeat(30))
  expect teacher.shows(" 0/28 ")
  teacher.press("h")
  expect teacher.shows("more ←→,")
  teacher.press(down)
  expect teacher.shows(" 0/10 ")
}

test "a tall network scrolls too" {
  pipes = List.filled_by(40, i => Pipe { from: 0, to: 1, capacity: 10 + i })
  var teacher = Teacher.with_network(Network { names: ["S", "T"], pipes, source: 0, sink: 1 })
  teacher.press("")
  expect not teacher.shows(" 0/49 ")
  expect teacher.shows("more ↓,")
  teacher.press("j".repeat(20))
  expect teacher.shows(" 0/49 ")
  expect teacher.shows("more ↑,")
  teacher.press("k".repeat(20) + up)
  expect teacher.shows(" 0/49 ")
}

test "any keys work on a screen of any size" (sketch: Sketch, size: (u8, u8), picks: List<u8>) {
  (columns, rows) = (Int(size.0), Int(size.1) % 50)
  var teacher = Teacher.with_network(sketch.network(), (columns, rows))
  teacher.press("")
  for pick in picks.first_items(30) {
    events = teacher.session.active_events()
    teacher.session.send_event(events[Int(pick) % events.size])
    teacher.press("")
    expect teacher.screen.size == rows and teacher.screen.all(row => row.size == columns)
  }
}

test "Page Up reaches pushes that have scrolled out of sight" {
  pipes = List.filled_by(30, _ => Pipe { from: 0, to: 1, capacity: 1 })
  var teacher = Teacher.with_network(Network { names: ["S", "T"], pipes, source: 0, sink: 1 })
  teacher.press("f\r".repeat(20))
  expect not teacher.shows(" 1. +1 along")
  teacher.press(page_up.repeat(20))
  expect teacher.shows(" 1. +1 along")
}

test "a cut that's too long to list at once has a scroll bar, and its capacity is in sight" {
  pipes = List.filled_by(30, _ => Pipe { from: 0, to: 1, capacity: 100 })
  var teacher = Teacher.with_network(Network { names: ["S", "T"], pipes, source: 0, sink: 1 })
  teacher.press("f\r".repeat(30))
  screen = teacher.text()
  expect screen.contains("The flow is 3000 and the cut's capacity is 3000,")
  expect screen.lines().any(line => line.contains("Full!") and line.ends_with("┃"))
}

test "a capacity of 15 that runs past the pane's edge isn't shown as 1" {
  names: List<Text> = ["S", "Harbor", "B", "C", "D", "E", "T"]
  pipes = List.filled_by(6, i => Pipe { from: i, to: i + 1, capacity: 15 })
  var teacher = Teacher.with_network(Network { names, pipes, source: 0, sink: 6 })
  teacher.press("")
  expect teacher.shows("─ 0/…│")
}

// Separate ways from the source to the sink, each through `length` junctions with long names.
fn separate_ways(count: Int, length: Int) -> Network {
  var names: List<Text> = ["Reservoir", "Harbor"], pipes = List<Pipe>()
  for way in 0..count {
    for place in 0..length {
      pipes.push(Pipe {
        from: if place == 0 { 0 } else { names.size - 1 },
        to: names.size,
        capacity: 1,
      })

      names.push("Pumphouse{way}x{place}")
    }

    pipes.push(Pipe { from: names.size - 1, to: 1, capacity: 1 })
  }

  Network { names, pipes, source: 0, sink: 1 }
}

test "Page Down reaches the end of a long cut" {
  var teacher = Teacher.with_network(separate_ways(12, 1))
  teacher.press("f\r".repeat(12))
  teacher.press(page_down)
  expect teacher.shows("Reservoir→Pumphouse11x0 1.")
}

test "the end of a long path is in sight, with what Enter will do" {
  var teacher = Teacher.with_network(separate_ways(1, 20), (80, 12))
  teacher.press("f")
  screen = teacher.text()
  expect screen.contains("→ Harbor") and screen.contains("Enter pushes 1.")
}

// Every word that Page Up and Page Down bring into sight.
fn Teacher.read_all(edit self) -> Set<Text> {
  var seen = Set<Text>()
  for key in [page_up, page_down] {
    loop {
      page = @words()
      for word in page.words() { seen.add(word) }
      @press(key)
      if @words() == page { break }
    }
  }

  seen
}

test "at any size, all of the words can be read, and the ones that matter are in sight" (
  seed: u32,
) {
  var rng = random.new(seed)
  count = 1 + rng.below(6)
  network = separate_ways(count, 1 + rng.below(12 / count))
  var teacher = Teacher.with_network(network, (40 + rng.below(50), 12 + rng.below(14)))
  for keys in ["", "f", left, "f\r", "u", "f\r".repeat(count), "u"] {
    teacher.press(keys)
    in_sight = teacher.words()
    board = teacher.app.board()
    status = story.status(board)
    urgent = if status.mood is :finished { status.headline } else { status.advice }
    expect urgent.words().all(word => in_sight.words().has(word))

    rest = board.run.history.map(entry => story.entry_text(entry.value)).join(" ")
    written = "{status.headline} {status.advice} {if rest.is_empty() { board.note } else { rest }}"
    seen = teacher.read_all()
    for word in written.words() { expect seen.has(word) }
  }
}

test "long names don't push the total out of the header" {
  names: List<Text> = ["Northern_Mountain_Reservoir_Intake", "Southern_Municipal_Treatment_Plant"]
  pipes: List<Pipe> = [Pipe { from: 0, to: 1, capacity: 123 }, Pipe { from: 0, to: 1, capacity: 1 }]
  var teacher = Teacher.with_network(Network { names, pipes, source: 0, sink: 1 })
  teacher.press("g\r")
  expect teacher.has_total(123)
}

test "each of two panes that are side by side says that it hides pipes, and how to scroll" {
  pipes = List.filled_by(30, _ => Pipe { from: 0, to: 1, capacity: 1 })
  var teacher = Teacher.with_network(Network { names: ["S", "T"], pipes, source: 0, sink: 1 })
  teacher.press("")
  titles = teacher.lines()[1]
  expect titles.count("more ↓") == 2 and titles.count("h j k l") == 2
}

// What's inside the panes' borders.
fn Teacher.pictures(self) -> List<Text> {
  @text().lines().filter(line => line.starts_with("│")).map(line => Text(line))
}

test "at any size, the total is shown, and both panes point to all that they hide" (seed: u32) {
  var rng = random.new(seed), network = random_network(seed, most_junctions: 6)
  network.names[network.source] = "W".repeat(1 + rng.below(3) * rng.below(20))
  var teacher = Teacher.with_network(network, (30 + rng.below(70), 12 + rng.below(14)))
  teacher.press("g\r")
  teacher.press(each("", "a"))
  expect teacher.has_total(teacher.app.board().run.flow.total)

  for (key, arrow) in [("l", "→"), ("j", "↓"), ("h", "←"), ("k", "↑")] {
    before = teacher.pictures()
    borders = teacher.lines().filter(line => line.starts_with("╭"))
    teacher.press(key)
    if teacher.pictures() == before { continue }
    expect borders.sum(line => line.count(arrow)) == 2
  }
}

test "when greed is stuck, g says so, and doesn't pass another path off as the greediest" {
  var teacher = Teacher.with_network(trap())
  teacher.press("g\r" + each("f", right) + "g")
  expect teacher.shows("Greed is stuck at 3")
  teacher.press("\r")
  expect teacher.shows("Flow from S to T: 3")
}

const make_it_taller = "Make the terminal taller to see the network."

test "a terminal that's too short for the panes says so, and they return once there's room" {
  var teacher = Teacher.built_in((80, 11))
  teacher.press("")
  start = teacher.text()
  expect start.lines()[1].trim() == make_it_taller
  expect not start.contains("╭") and not start.contains("h j k l")

  teacher.press("g\r")
  pushed = teacher.text()
  expect pushed.contains("Flow from S to T: 3") and pushed.contains("Greed is stuck at 3")

  teacher.session.resize((80, 24))
  teacher.press("")
  tall = teacher.text()
  expect tall.contains("╭ Flow / capacity") and tall.contains("╭ Spare capacity")
  expect tall.lines()[2].starts_with("│ ███━━━━━━ 3/3 +3 ━━━━━━▶███")  // S→A
  expect not tall.contains(make_it_taller)
}

test "one row of the picture is enough for the panes, stacked or side by side" {
  (columns, rows, picture_lines) = each((80, 12, 2), (200, 9, 1))
  var teacher = Teacher.built_in((columns, rows))
  teacher.press("")
  expect teacher.pictures().size == picture_lines and teacher.pictures().join("").count(" S ") == 2
  expect not teacher.shows(make_it_taller)

  teacher.session.resize((columns, rows - 1))
  teacher.press("")
  expect teacher.shows(make_it_taller)
}

test "at any height, both panes show some of the picture, or else a line asks for room" (
  seed: u32,
) {
  var rng = random.new(seed)
  network = if seed % 8 == 0 {
    Network { names: ["S", "T"], pipes: [], source: 0, sink: 1 }
  } else {
    random_network(seed, most_junctions: 6)
  }

  columns = 20 + rng.below(180)
  var teacher = Teacher.with_network(network), has_had_room = false
  for rows in 5..=14 {
    teacher.session.resize((columns, rows))
    teacher.press(["", "g", "\r", "j", "l"][rng.below(5)])
    screen = teacher.text()
    asks_for_room = screen.words().list().join(" ").contains(make_it_taller)
    if asks_for_room {
      expect not screen.contains("╭") and not screen.contains("h j k l")
      expect rows < 12 and not has_had_room
    } else {
      expect screen.count("╭") == 2 and teacher.pictures().sum(line => line.count("│")) >= 4
      has_had_room = true
    }

    expect teacher.has_total(teacher.app.board().run.flow.total)
  }
}

test "p goes to the previous lesson, and n to the next" {
  var teacher = Teacher.built_in()
  for (key, page) in [("p", " 4/4 "), ("p", " 3/4 "), ("n", " 4/4 ")] {
    teacher.press(key)
    expect teacher.text().starts_with(page)
  }
}

test "Backspace steps back, and keeps the pushes" {
  var teacher = Teacher.built_in()
  teacher.press("g\rf" + backspace)
  expect teacher.header().ends_with("Flow from S to T: 3")
    and teacher.below().has("Path: S → B ⇢ A")
}

test "j scrolls down, and k back up" {
  var teacher = Teacher.built_in((80, 12))
  teacher.press("")
  start = teacher.text()
  expect start.count("more ↓,") == 2
  for (key, hint) in [("j", "more ↓↑,"), ("j", "more ↑,"), ("k", "more ↓↑,")] {
    teacher.press(key)
    expect teacher.text().count(hint) == 2
  }

  teacher.press("k")
  expect teacher.text() == start
}

// README.md's table of keys, written out apart from the view's own.
const documented_commands: List<(Text, Command)> = [
  (up, :previous_choice),
  (down, :next_choice),
  (right, :follow),
  (left, :step_back),
  (backspace, :step_back),
  (escape, :clear_route),
  ("\r", :confirm),
  (" ", :confirm),
  ("g", :greediest),
  ("f", :shortest),
  ("a", :play_or_pause),
  ("u", :undo),
  ("r", :restart),
  ("o", :restore),
]

// These only scroll, or do nothing.
const harmless_keys: List<Text> = ["h", "j", "k", "l", page_up, page_down, "x", "R", "\t"]

test "in any order, each key gives the command that README.md says, to just the lesson that's shown" (
  seed: u32,
) {
  var rng = random.new(seed), teacher = Teacher.built_in()
  var boards = copy teacher.app.boards, page = 0
  for _ in 0..40 {
    match rng.below(8) {
      0 => {
        (key, next_page) = if rng.below(2) == 0 { ("n", page + 1) } else { ("p", page + 3) }
        teacher.press(key)
        page = next_page % 4
      }
      1 => teacher.press(harmless_keys[rng.below(harmless_keys.size)])
      2 => {
        // Most keys only differ once there are pushes.
        teacher.press("f\r")
        boards[page].apply(:shortest)
        boards[page].apply(:confirm)
      }
      else => {
        (key, command) = documented_commands[rng.below(documented_commands.size)]
        teacher.press(key)
        boards[page].apply(command)
      }
    }

    expect teacher.app.current == page
      and not teacher.app.is_help_open
      and not teacher.session.has_quit()
    for index, board in teacher.app.boards {
      expect board.run == boards[index].run and board.choice == boards[index].choice
      expect board.is_playing == boards[index].is_playing
    }
  }
}

test "each of h j k l scrolls to its own edge of the picture, and to no other" {
  (key, hint) = each(("h", "more ↓↑→,"), ("j", "more ←↑→,"), ("k", "more ←↓→,"), ("l", "more ←↓↑,"))
  var teacher = Teacher.with_network(separate_ways(12, 6), (80, 16))
  teacher.press("h".repeat(20) + "k".repeat(20) + "lj")
  expect teacher.text().count("more ←↓↑→,") == 2
  teacher.press(key.repeat(20))
  expect teacher.text().count(hint) == 2
}
