// Choosing a path, the header, and which key gives which command.
import random
import ./classroom {
  Teacher, backspace, down, escape, left, page_down, page_up, right, trap_after, up,
}
import ./network { Network, Pipe }
import ./samples { Sketch, back, forward, trap }
import ./sight

// README.md's table of keys, written out apart from the view's own.
const documented_commands: List<(Text, Command)> = [
  (up, :previous_choice),
  (down, :next_choice),
  (right, :follow),
  (left, :step_back),
  (backspace, :step_back),
  (escape, :clear_route),
  ("\r", :confirm),
  (" ", :confirm),
  ("g", :greediest),
  ("f", :shortest),
  ("a", :play_or_pause),
  ("u", :undo),
  ("r", :restart),
  ("o", :restore),
]

// These only scroll, or do nothing.
const harmless_keys: List<Text> = ["h", "j", "k", "l", page_up, page_down, "x", "R", "\t"]

// Choosing a path, and pushing along it

test "Up and Down go through the choices as they're drawn, and wrap around" {
  expect trap_after("").chosen() == forward(0)
  expect trap_after(down).chosen() == forward(1) and trap_after(up).chosen() == forward(1)
  expect trap_after(down + down).chosen() == forward(0)
  expect trap_after(right).choices() == [forward(3), forward(2)]
}

test "the chosen step is highlighted" {
  var teacher = Teacher.with_network(trap())
  teacher.press(down)
  highlighted = teacher.screen.map(row => sight.text_of(row.filter(cell => cell.style.reverse)))
  expect highlighted.any(text => text.contains("── 2 ──"))
}

test "Right follows the chosen step, Left retraces it, and Esc starts again" {
  expect trap_after(right + down + right).run.route == [forward(0), forward(2)]
  expect trap_after(right + down + right + left).chosen() == forward(2)
  expect trap_after(right + down + right + escape).run.route.is_empty()
  expect trap_after(left).run == trap_after("").run
}

test "Backspace steps back, and keeps the pushes" {
  var teacher = Teacher.built_in()
  teacher.press("g\rf" + backspace)
  expect teacher.header().ends_with("Flow from S to T: 3")
    and teacher.below().has("Path: S → B ⇢ A")
}

test "only Enter or Space pushes, and only at the sink" {
  expect trap_after(right.repeat(5)).run.flow.total == 0
  expect trap_after("\r\r").run.flow.total == 0
  expect trap_after("\r\r" + each("\r", " ")).run.flow.total == 2
}

test "a student can take back what greed chose" {
  var teacher = Teacher.with_network(trap())
  teacher.press("g\r")
  expect teacher.shows("Flow from S to T: 3")
  teacher.press("\r\r\r")
  expect teacher.shows("╍╍ 3 ╍╍")
  expect teacher.app.board().run.route == [forward(1), back(2), forward(3)]
  teacher.press("\r")
  expect teacher.shows("Flow from S to T: 5")
}

test "when greed is stuck, g says so, and doesn't pass another path off as the greediest" {
  var teacher = Teacher.with_network(trap())
  teacher.press("g\r" + each("f", right) + "g")
  expect teacher.shows("Greed is stuck at 3")
  teacher.press("\r")
  expect teacher.shows("Flow from S to T: 3")
}

test "nothing can be pushed once the run is over" {
  expect trap_after("g\rf\r" + "g\rf\r\r\r" + right).run == trap_after("g\rf\r").run
}

// The header

test "long names don't push the total out of the header" {
  names: List<Text> = ["Northern_Mountain_Reservoir_Intake", "Southern_Municipal_Treatment_Plant"]
  pipes: List<Pipe> = [Pipe { from: 0, to: 1, capacity: 123 }, Pipe { from: 0, to: 1, capacity: 1 }]
  var teacher = Teacher.with_network(Network { names, pipes, source: 0, sink: 1 })
  teacher.press("g\r")
  expect teacher.has_total(123)
}

test "no title or name pushes (changed) or the total out of the header" {
  (title, source) = (each("T", "Title ".repeat(40)), each("S", "Reservoir".repeat(9)))
  var teacher = Teacher.with_file(
    "title {title} / source {source} / sink T / {source} -> T 123 / {source} -> T 1",
    (each(20, 40, 80), 24),
  )

  teacher.press("e124\rg\r" + each("", "a"))
  expect teacher.is_changed() and teacher.header().ends_with(": 124")
}

// Any keys, in any order

test "in any order, each key gives the command that README.md says, to just the lesson that's shown" (
  seed: u32,
) {
  var rng = random.new(seed), teacher = Teacher.built_in()
  var boards = copy teacher.app.boards, page = 0
  for _ in 0..40 {
    match rng.below(8) {
      0 => {
        (key, next_page) = if rng.below(2) == 0 { ("n", page + 1) } else { ("p", page + 3) }
        teacher.press(key)
        page = next_page % 4
      }
      1 => teacher.press(harmless_keys[rng.below(harmless_keys.size)])
      2 => {
        // Most keys only differ once there are pushes.
        teacher.press("f\r")
        boards[page].apply(:shortest)
        boards[page].apply(:confirm)
      }
      else => {
        (key, command) = documented_commands[rng.below(documented_commands.size)]
        teacher.press(key)
        boards[page].apply(command)
      }
    }

    expect teacher.app.current == page
      and not teacher.app.is_help_open
      and not teacher.session.has_quit()
    for index, board in teacher.app.boards {
      expect board.run == boards[index].run and board.choice == boards[index].choice
      expect board.is_playing == boards[index].is_playing
    }
  }
}

test "any keys work on a screen of any size" (sketch: Sketch, size: (u8, u8), picks: List<u8>) {
  (columns, rows) = (Int(size.0), Int(size.1) % 50)
  var teacher = Teacher.with_network(sketch.network(), (columns, rows))
  teacher.press("")
  for pick in picks.first_items(30) {
    events = teacher.session.active_events()
    teacher.session.send_event(events[Int(pick) % events.size])
    teacher.press("")
    expect teacher.screen.size == rows and teacher.screen.all(row => row.size == columns)
  }
}
