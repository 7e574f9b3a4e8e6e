// A Session runs the view with no terminal.
import random
import ./app { built_in_lessons }
import ./lesson { Lesson }
import ./network { Network, Pipe }
import ./samples { Sketch, back, forward, least_cut, random_network, trap }

const up = "\x1b[A"
const down = "\x1b[B"
const right = "\x1b[C"
const left = "\x1b[D"
const escape = "\x1b"

type Class { app: App, session: ui.Session }

fn Class.new(take network: Network, size: (Int, Int) = (80, 24)) -> Class {
  lesson = Lesson { title: "Test", note: "Read this.", network }
  Class { app: App.new([lesson]), session: ui.Session.new(size) }
}

fn Class.press(edit self, keys: Str) -> tui.Frame {
  @session.send_keys(keys)
  @session.render((edit provider) => with ui.View = edit provider { show(edit @app) })
}

fn after(keys: Str) -> Board {
  var class = Class.new(trap())
  _ = class.press(keys)
  class.app.board()
}

test "Up and Down go through the choices as they're drawn, and wrap around" {
  expect after("").chosen() == forward(0)
  expect after(down).chosen() == forward(1) and after(up).chosen() == forward(1)
  expect after(down + down).chosen() == forward(0)
  expect after(right).choices() == [forward(3), forward(2)]
}

test "Right follows the chosen step, Left retraces it, and Esc starts again" {
  expect after(right + down + right).run.route == [forward(0), forward(2)]
  expect after(right + down + right + left).chosen() == forward(2)
  expect after(right + down + right + escape).run.route.is_empty()
  expect after(left).run == after("").run
}

test "only Enter or Space pushes, and only at the sink" {
  expect after(right.repeat(5)).run.flow.total == 0
  expect after("\r\r").run.flow.total == 0
  expect after("\r\r" + each("\r", " ")).run.flow.total == 2
}

test "a student can take back what greed chose" {
  var class = Class.new(trap())
  expect class.press("g\r").text().contains("Flow from S to T: 3")
  expect class.press("\r\r\r").text().contains("╍╍ 3 ╍╍")
  expect class.app.board().run.route == [forward(1), back(2), forward(3)]
  expect class.press("\r").text().contains("Flow from S to T: 5")
}

test "the chosen step is highlighted" {
  var class = Class.new(trap())
  expect ui.highlighted_text(class.press(down)).contains("── 2 ──")
}

test "nothing can be pushed once the run is over" {
  expect after("g\rf\r" + "g\rf\r\r\r" + right).run == after("g\rf\r").run
}

test "u undoes a push, and r undoes them all" {
  expect after("g\rf\ru").run == after("g\r").run
  expect after("g\rf\rr").run == after("").run
}

test "the note and the pushes are listed" {
  var class = Class.new(trap())
  expect class.press("").text().contains("Read this.")
  screen = class.press("g\rf\r").text()
  expect screen.contains("1. +3 along S → A → B → T")
  expect screen.contains("2. +2 along S → B ⇢ A → T, taking 2 back from A→B")
}

test "n and p go through the lessons, and each keeps its run" {
  var class = Class.built_in()
  expect class.press("g\rn").text().contains("2/4  The bottleneck in the middle")
  expect class.press("pp").text().contains("4/4  The waterworks")
  expect class.press("n").text().contains("Flow from S to T: 3")
}

fn has_panes_side_by_side(screen: Str) -> Bool {
  screen.lines().any(line => line.contains("Flow / capacity") and line.contains("Spare capacity"))
}

test "the panes are stacked on a narrow screen, and side by side on a wide one" {
  var narrow = Class.new(trap(), (80, 24)), wide = Class.new(trap(), (140, 24))
  expect not has_panes_side_by_side(narrow.press("").text())
  expect has_panes_side_by_side(wide.press("").text())
}

test "every built-in lesson fits on a standard terminal" {
  var class = Class.new(built_in_lessons()[each(0..4)].network)
  expect not class.press(each("", "e", "g\re0\r")).text().contains("scroll with")
}

// A row of twenty junctions, whose pipes have the capacities 10, 11, 12 and so on.
fn long_line() -> Network {
  Network {
    names: List.filled_by(20, i => "J{i}"),
    pipes: List.filled_by(19, i => Pipe { from: i, to: i + 1, capacity: 10 + i }),
    source: 0,
    sink: 19,
  }
}

test "the panes follow the route along a wide network" {
  var class = Class.new(long_line())
  expect class.press("").text().contains("more →,")
  for capacity in 11..=28 { expect class.press(right).text().contains(" 0/{capacity} ") }
  expect class.press("").text().contains("more ←,")
}

test "scrolling stops at the picture's edge, and the next command returns to the route" {
  var class = Class.new(long_line())
  expect class.press("l".repeat(30)).text().contains(" 0/28 ")
  expect class.press("h").text().contains("more ←→,")
  expect class.press(down).text().contains(" 0/10 ")
}

test "a tall network scrolls too" {
  pipes = List.filled_by(40, i => Pipe { from: 0, to: 1, capacity: 10 + i })
  var class = Class.new(Network { names: ["S", "T"], pipes, source: 0, sink: 1 })
  expect not class.press("").text().contains(" 0/49 ")
  expect class.press("").text().contains("more ↓,")
  expect class.press("j".repeat(20)).text().contains(" 0/49 ")
  expect class.press("").text().contains("more ↑,")
  expect class.press("k".repeat(20) + up).text().contains(" 0/49 ")
}

test "any keys work on a screen of any size" (sketch: Sketch, size: (u8, u8), picks: List<u8>) {
  var class = Class.new(sketch.network(), (Int(size.0), Int(size.1) % 50))
  _ = class.press("")
  for pick in picks.first_items(30) {
    events = class.session.active_events()
    class.session.send_event(events[Int(pick) % events.size])
    expect class.press("").columns == size.0
  }
}

fn Class.wait(edit self, beats: Int) {
  for _ in 0..beats {
    @session.advance(beat)
    _ = @press("")
  }
}

test "a plays the run: greed first, then taking back, and it stops at the cut" {
  var class = Class.new(trap())
  expect class.press("a").text().contains("Playing")
  class.wait(1)
  expect class.app.board().run == after("g").run
  class.wait(3)
  expect class.app.board().run == after("g\rf\r").run
  expect not class.press(each("", "a")).text().contains("Playing")
}

test "a keeps to the widest path for as long as there is one, though another is shorter" {
  pipes: List<Pipe> = [
    Pipe { from: 0, to: 1, capacity: 1 },
    Pipe { from: 0, to: 2, capacity: 9 },
    Pipe { from: 2, to: 1, capacity: 5 },
    Pipe { from: 2, to: 1, capacity: 4 },
  ]

  var class = Class.new(Network { names: ["S", "T", "A"], pipes, source: 0, sink: 1 })
  _ = class.press("a")
  class.wait(6)
  expect class.app.board().run.history.map(push => push.gain()) == [5, 4, 1]
}

test "a, or any other command, pauses it" {
  var class = Class.new(trap())
  _ = class.press("a")
  class.wait(2)
  _ = class.press(each("a", down))
  class.wait(5)
  expect class.app.board().run.flow.total == 3
}

test "playing ends with red pipes whose capacities add up to the flow" (sketch: Sketch) {
  network = sketch.network()
  var class = Class.new(network, (200, 64))
  _ = class.press("a")
  while class.app.board().is_playing { class.wait(1) }

  // Only the flow pane has labels such as 3/3.
  var red_capacity = 0
  frame = class.press("")
  for row in frame.runs() {
    for part in row.filter(part => part.style.color is :red) {
      for word in part.text.words() {
        (amount, some(capacity)) = word.cut('/') else continue
        expect amount == capacity
        red_capacity += capacity.to_int() else panic("a capacity isn't a number")
      }
    }
  }

  expect red_capacity == least_cut(network)
  expect frame.text()
    .contains("The flow is {red_capacity} and the cut's capacity is {red_capacity},")
}

test "? opens the help, which fits the screen and holds the run still until it's closed" {
  var class = Class.new(trap())
  expect class.press("").text().lines()[23].trim()
    == "↑↓→← path Enter push g greedy f find a auto e edit u undo n next ? help q quit"
  screen = class.press("a?").text()
  expect screen.contains("Bars are junctions") and screen.contains("q            quit")
  expect screen.contains("e            what if?") and screen.contains("o            bring back")
  _ = class.press("g")
  class.wait(3)
  expect class.app.board().run == after("").run
  expect not class.press(each(escape, "?", "\r")).text().contains("Bars are junctions")
}

test "Page Up reaches pushes that have scrolled out of sight" {
  pipes = List.filled_by(30, _ => Pipe { from: 0, to: 1, capacity: 1 })
  var class = Class.new(Network { names: ["S", "T"], pipes, source: 0, sink: 1 })
  expect not class.press("f\r".repeat(20)).text().contains(" 1. +1 along")
  expect class.press("\x1b[5~".repeat(20)).text().contains(" 1. +1 along")
}

test "a cut that's too long to list at once has a scroll bar, and its capacity is in sight" {
  pipes = List.filled_by(30, _ => Pipe { from: 0, to: 1, capacity: 100 })
  var class = Class.new(Network { names: ["S", "T"], pipes, source: 0, sink: 1 })
  screen = class.press("f\r".repeat(30)).text()
  expect screen.contains("The flow is 3000 and the cut's capacity is 3000,")
  expect screen.lines().any(line => line.contains("Full!") and line.ends_with("┃"))
}

test "a capacity of 15 that runs past the pane's edge isn't shown as 1" {
  names: List<Text> = ["S", "Harbor", "B", "C", "D", "E", "T"]
  pipes = List.filled_by(6, i => Pipe { from: i, to: i + 1, capacity: 15 })
  var class = Class.new(Network { names, pipes, source: 0, sink: 6 })
  expect class.press("").text().contains("─ 0/…│")
}

const page_up = "\x1b[5~"
const page_down = "\x1b[6~"

// Separate ways from the source to the sink, each through `length` junctions with long names.
fn separate_ways(count: Int, length: Int) -> Network {
  var names: List<Text> = ["Reservoir", "Harbor"], pipes = List<Pipe>()
  for way in 0..count {
    for place in 0..length {
      pipes.push(Pipe {
        from: if place == 0 { 0 } else { names.size - 1 },
        to: names.size,
        capacity: 1,
      })

      names.push("Pumphouse{way}x{place}")
    }

    pipes.push(Pipe { from: names.size - 1, to: 1, capacity: 1 })
  }

  Network { names, pipes, source: 0, sink: 1 }
}

test "Page Down reaches the end of a long cut" {
  var class = Class.new(separate_ways(12, 1))
  _ = class.press("f\r".repeat(12))
  expect class.press(page_down).text().contains("Reservoir→Pumphouse11x0 1.")
}

test "the end of a long path is in sight, with what Enter will do" {
  var class = Class.new(separate_ways(1, 20), (80, 12))
  screen = class.press("f").text()
  expect screen.contains("→ Harbor") and screen.contains("Enter pushes 1.")
}

// The words below the panes, without the summary of the keys or a scroll bar.
fn words_below(frame: tui.Frame) -> List<Text> {
  below = frame.text().cut_text("↑↓→← path").0.split_text("╯").last() else panic("it has no text")
  below.replace("┃", " ").words().map(word => Text(word))
}

// Every word that Page Up and Page Down bring into sight.
fn Class.read_all(edit self) -> Set<Text> {
  var seen = Set<Text>()
  for key in [page_up, page_down] {
    var page = words_below(@press(""))
    loop {
      seen.extend(page)
      next = words_below(@press(key))
      if next == page { break }
      page = next
    }
  }

  seen
}

test "at any size, all of the words can be read, and the ones that matter are in sight" (
  seed: u32,
) {
  var rng = random.new(seed)
  count = 1 + rng.below(6)
  network = separate_ways(count, 1 + rng.below(12 / count))
  var class = Class.new(network, (40 + rng.below(50), 12 + rng.below(14)))
  for keys in ["", "f", left, "f\r", "u", "f\r".repeat(count), "u"] {
    in_sight = words_below(class.press(keys))
    board = class.app.board()
    status = story.status(board)
    urgent = if status.mood is :finished { status.headline } else { status.advice }
    expect urgent.words().all(word => in_sight.has(word))

    rest = board.run.history.map(entry => story.entry_text(entry.value)).join(" ")
    written = "{status.headline} {status.advice} {if rest.is_empty() { board.note } else { rest }}"
    seen = class.read_all()
    for word in written.words() { expect seen.has(word) }
  }
}

test "long names don't push the total out of the header" {
  names: List<Text> = ["Northern_Mountain_Reservoir_Intake", "Southern_Municipal_Treatment_Plant"]
  pipes: List<Pipe> = [Pipe { from: 0, to: 1, capacity: 123 }, Pipe { from: 0, to: 1, capacity: 1 }]
  var class = Class.new(Network { names, pipes, source: 0, sink: 1 })
  expect class.press("g\r").text().lines()[0].trim().ends_with(": 123")
}

test "each of two panes that are side by side says that it hides pipes, and how to scroll" {
  pipes = List.filled_by(30, _ => Pipe { from: 0, to: 1, capacity: 1 })
  var class = Class.new(Network { names: ["S", "T"], pipes, source: 0, sink: 1 })
  titles = class.press("").text().lines()[1]
  expect titles.count("more ↓") == 2 and titles.count("h j k l") == 2
}

// What's inside the panes' borders.
fn pictures(frame: tui.Frame) -> List<Text> {
  frame.text().lines().filter(line => line.starts_with("│")).map(line => Text(line))
}

test "at any size, the total is shown, and both panes point to all that they hide" (seed: u32) {
  var rng = random.new(seed), network = random_network(seed, most_junctions: 6)
  network.names[network.source] = "W".repeat(1 + rng.below(3) * rng.below(20))
  var class = Class.new(network, (30 + rng.below(70), 12 + rng.below(14)))
  _ = class.press("g\r")
  header_line = class.press(each("", "a")).text().lines()[0]
  expect header_line.trim().ends_with(": {class.app.board().run.flow.total}")

  for (key, arrow) in [("l", "→"), ("j", "↓"), ("h", "←"), ("k", "↑")] {
    before = class.press("")
    if pictures(class.press(key)) == pictures(before) { continue }
    borders = before.text().lines().filter(line => line.starts_with("╭"))
    expect borders.sum(line => line.count(arrow)) == 2
  }
}

test "when greed is stuck, g says so, and doesn't pass another path off as the greediest" {
  var class = Class.new(trap())
  expect class.press("g\r" + each("f", right) + "g").text().contains("Greed is stuck at 3")
  expect class.press("\r").text().contains("Flow from S to T: 3")
}

const make_it_taller = "Make the terminal taller to see the network."

fn Class.built_in(size: (Int, Int) = (80, 24)) -> Class {
  Class { app: App.new(built_in_lessons()), session: ui.Session.new(size) }
}

test "a terminal that's too short for the panes says so, and they return once there's room" {
  var class = Class.built_in((80, 11))
  start = class.press("").text()
  expect start.lines()[1].trim() == make_it_taller
  expect not start.contains("╭") and not start.contains("h j k l")

  pushed = class.press("g\r").text()
  expect pushed.contains("Flow from S to T: 3") and pushed.contains("Greed is stuck at 3")

  class.session.resize((80, 24))
  tall = class.press("").text()
  expect tall.contains("╭ Flow / capacity") and tall.contains("╭ Spare capacity")
  expect tall.lines()[2].starts_with("│ ███━━━━━━ 3/3 +3 ━━━━━━▶███")  // S→A
  expect not tall.contains(make_it_taller)
}

test "one row of the picture is enough for the panes, stacked or side by side" {
  (columns, rows, picture_lines) = each((80, 12, 2), (200, 9, 1))
  var class = Class.built_in((columns, rows))
  frame = class.press("")
  expect pictures(frame).size == picture_lines and pictures(frame).join("").count(" S ") == 2
  expect not frame.text().contains(make_it_taller)

  class.session.resize((columns, rows - 1))
  expect class.press("").text().contains(make_it_taller)
}

test "at any height, both panes show some of the picture, or else a line asks for room" (
  seed: u32,
) {
  var rng = random.new(seed)
  network = if seed % 8 == 0 {
    Network { names: ["S", "T"], pipes: [], source: 0, sink: 1 }
  } else {
    random_network(seed, most_junctions: 6)
  }

  columns = 20 + rng.below(180)
  var class = Class.new(network), has_had_room = false
  for rows in 5..=14 {
    class.session.resize((columns, rows))
    frame = class.press(["", "g", "\r", "j", "l"][rng.below(5)])
    screen = frame.text()
    asks_for_room = screen.words().list().join(" ").contains(make_it_taller)
    if asks_for_room {
      expect not screen.contains("╭") and not screen.contains("h j k l")
      expect rows < 12 and not has_had_room
    } else {
      expect screen.count("╭") == 2 and pictures(frame).sum(line => line.count("│")) >= 4
      has_had_room = true
    }

    expect screen.lines()[0].trim().ends_with(": {class.app.board().run.flow.total}")
  }
}

const backspace = "\x7f"

test "p goes to the previous lesson, and n to the next" {
  var class = Class.built_in()
  for (key, page) in [("p", " 4/4 "), ("p", " 3/4 "), ("n", " 4/4 ")] {
    expect class.press(key).text().starts_with(page)
  }
}

test "Backspace steps back, and keeps the pushes" {
  var class = Class.built_in()
  lines = class.press("g\rf" + backspace).text().lines().map(line => Text(line.trim()))
  expect lines[0].ends_with("Flow from S to T: 3") and lines.has("Path: S → B ⇢ A")
}

test "j scrolls down, and k back up" {
  var class = Class.built_in((80, 12))
  start = class.press("").text()
  expect start.count("more ↓,") == 2
  for (key, hint) in [("j", "more ↓↑,"), ("j", "more ↑,"), ("k", "more ↓↑,")] {
    expect class.press(key).text().count(hint) == 2
  }

  expect class.press("k").text() == start
}

// README.md's table of keys, written out apart from the view's own.
const documented_commands: List<(Text, Command)> = [
  (up, :previous_choice),
  (down, :next_choice),
  (right, :follow),
  (left, :step_back),
  (backspace, :step_back),
  (escape, :clear_route),
  ("\r", :confirm),
  (" ", :confirm),
  ("g", :greediest),
  ("f", :shortest),
  ("a", :play_or_pause),
  ("u", :undo),
  ("r", :restart),
  ("o", :restore),
]

// These only scroll, or do nothing.
const harmless_keys: List<Text> = ["h", "j", "k", "l", page_up, page_down, "x", "R", "\t"]

test "in any order, each key gives the command that README.md says, to just the lesson that's shown" (
  seed: u32,
) {
  var rng = random.new(seed), class = Class.built_in()
  var boards = copy class.app.boards, page = 0
  for _ in 0..40 {
    match rng.below(8) {
      0 => {
        (key, next_page) = if rng.below(2) == 0 { ("n", page + 1) } else { ("p", page + 3) }
        _ = class.press(key)
        page = next_page % 4
      }
      1 => _ = class.press(harmless_keys[rng.below(harmless_keys.size)])
      2 => {
        // Most keys only differ once there are pushes.
        _ = class.press("f\r")
        boards[page].apply(:shortest)
        boards[page].apply(:confirm)
      }
      else => {
        (key, command) = documented_commands[rng.below(documented_commands.size)]
        _ = class.press(key)
        boards[page].apply(command)
      }
    }

    expect class.app.current == page and not class.app.is_help_open and not class.session.has_quit()
    for index, board in class.app.boards {
      expect board.run == boards[index].run and board.choice == boards[index].choice
      expect board.is_playing == boards[index].is_playing
    }
  }
}

test "each of h j k l scrolls to its own edge of the picture, and to no other" {
  (key, hint) = each(("h", "more ↓↑→,"), ("j", "more ←↑→,"), ("k", "more ←↓→,"), ("l", "more ←↓↑,"))
  var class = Class.new(separate_ways(12, 6), (80, 16))
  expect class.press("h".repeat(20) + "k".repeat(20) + "lj").text().count("more ←↓↑→,") == 2
  expect class.press(key.repeat(20)).text().count(hint) == 2
}

// Lets time pass with no key pressed, and gives a timer the chance to fire in every tenth of a
// second.
fn Class.watch(edit self, time: Duration) -> Text {
  for _ in 0..time.ms() / 100 {
    @session.advance(100ms)
    _ = @press("")
  }

  @press("").text()
}

test "automatic play takes six seconds over the first lesson" {
  var class = Class.built_in(), now = 0s
  _ = class.press("a")
  for (time, total, words) in [
    (1.4s, 0, "Path: S"),
    (1.6s, 0, "Path: S → A → B → T"),
    (2.9s, 0, "Path: S → A → B → T"),
    (3.1s, 3, "Greed is stuck at 3, but a path that takes flow back can add more."),
    (5.9s, 3, "Path: S → B ⇢ A → T"),
    (6.1s, 5, "Full! The flow is 5 and the cut's capacity is 5, so no flow is larger."),
  ] {
    lines = class.watch(time - now).lines().map(line => Text(line.trim()))
    now = time
    expect lines[0].ends_with("Flow from S to T: {total}") and lines.has(words)
    expect lines[0].contains("Playing") == (total < 5)
  }
}

test "in any run, each beat comes 1.5 seconds after the last one, or after a" (sketch: Sketch) {
  var class = Class.new(sketch.network())
  _ = class.press("a")
  class.session.advance(700ms)
  _ = class.press("a")  // What was left of this beat mustn't shorten the next one.
  _ = class.press("a")
  while class.app.board().is_playing {
    var expected = copy class.app.board()
    for (time, is_due) in [(1499ms, false), (1ms, true)] {
      class.session.advance(time)
      _ = class.press("")
      if is_due { expected.play_on() }
      expect class.app.board().run == expected.run
    }
  }
}
