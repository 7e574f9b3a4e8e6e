// Automatic play, as the class sees it.
import ./classroom { Teacher, down, escape, trap_after }
import ./network { Network, Pipe }
import ./samples { Sketch, least_cut, trap }
import ./sight

// Lets time pass with no key pressed, and gives a timer the chance to fire in every tenth of a
// second.
fn Teacher.watch(edit self, time: Duration) {
  for _ in 0..time.ms() / 100 { @wait(100ms) }
}

// The paths that it takes

test "a plays the run: greed first, then taking back, and it stops at the cut" {
  var teacher = Teacher.with_network(trap())
  teacher.press("a")
  expect teacher.shows("Playing")
  teacher.wait_beats(1)
  expect teacher.app.board().run == trap_after("g").run
  teacher.wait_beats(3)
  expect teacher.app.board().run == trap_after("g\rf\r").run
  teacher.press(each("", "a"))
  expect not teacher.shows("Playing")
}

test "a keeps to the widest path for as long as there is one, though another is shorter" {
  pipes: List<Pipe> = [
    Pipe { from: 0, to: 1, capacity: 1 },
    Pipe { from: 0, to: 2, capacity: 9 },
    Pipe { from: 2, to: 1, capacity: 5 },
    Pipe { from: 2, to: 1, capacity: 4 },
  ]

  var teacher = Teacher.with_network(Network { names: ["S", "T", "A"], pipes, source: 0, sink: 1 })
  teacher.press("a")
  teacher.wait_beats(6)
  expect teacher.app.board().run.history.map(push => push.gain()) == [5, 4, 1]
}

test "automatic play stays greedy after a change that took flow back" {
  var teacher =
    Teacher.with_file("source S / sink T / junctions A / S -> T 1 / S -> A 9 / A -> T 9 / A -> T 5")

  teacher.press("g\re" + down + "0\re" + down + "9\r")
  expect teacher.says("Narrowed S→A from 9 to 0: 1 rerouted, 8 lost")
  teacher.press("e5\ra")  // S → T is now the shortest path, but not the widest.
  teacher.wait_beats(1)
  expect teacher.says("Path: S → A → T Enter pushes 9.")
}

test "automatic play goes only by the pushes in the list" {
  var teacher = Teacher.with_file(
    "source S / sink T / junctions A B / S -> A 9 / S -> B 6 / A -> B 9 / A -> T 6 / B -> T 9"
      + " / S -> T 1"  // This is the shortest path, and never the widest.
  )

  teacher.press("g5\r")
  teacher.choose(["B", "A", "T"])
  teacher.press("2\r")
  expect teacher.says("2. +2 along S → B ⇢ A → T, taking 2 back from A→B")
  for (keys, path) in [("ra", "Path: S → A → B → T"), ("ua", "Path: S → T")] {
    teacher.press(keys)
    teacher.wait_beats(1)
    expect teacher.below()[0] == path
  }
}

test "playing ends with red pipes whose capacities add up to the flow" (sketch: Sketch) {
  network = sketch.network()
  var teacher = Teacher.with_network(network, (200, 64))
  teacher.press("a")
  while teacher.app.board().is_playing { teacher.wait_beats(1) }

  // Only the flow pane has labels such as 3/3.
  var red_capacity = 0
  for row in teacher.screen {
    for part in row.split_where(cell => cell.style.color is not :red) {
      for word in sight.text_of(part).words() {
        (amount, some(capacity)) = word.cut('/') else continue
        expect amount == capacity
        red_capacity += capacity.to_int() else panic("a capacity isn't a number")
      }
    }
  }

  expect red_capacity == least_cut(network)
  expect teacher.shows("The flow is {red_capacity} and the cut's capacity is {red_capacity},")
}

// Its beat

test "automatic play takes six seconds over the first lesson" {
  var teacher = Teacher.built_in(), now = 0s
  teacher.press("a")
  for (time, total, words) in [
    (1.4s, 0, "Path: S"),
    (1.6s, 0, "Path: S → A → B → T"),
    (2.9s, 0, "Path: S → A → B → T"),
    (3.1s, 3, "Greed is stuck at 3, but a path that takes flow back can add more."),
    (5.9s, 3, "Path: S → B ⇢ A → T"),
    (6.1s, 5, "Full! The flow is 5 and the cut's capacity is 5, so no flow is larger."),
  ] {
    teacher.watch(time - now)
    now = time
    expect teacher.header().ends_with("Flow from S to T: {total}") and teacher.below().has(words)
    expect teacher.header().contains("Playing") == (total < 5)
  }
}

test "in any run, each beat comes 1.5 seconds after the last one, or after a" (sketch: Sketch) {
  var teacher = Teacher.with_network(sketch.network())
  teacher.press("a")
  teacher.session.advance(700ms)
  teacher.press("a")  // What was left of this beat mustn't shorten the next one.
  teacher.press("a")
  while teacher.app.board().is_playing {
    var expected = copy teacher.app.board()
    for (time, is_due) in [(1499ms, false), (1ms, true)] {
      teacher.wait(time)
      if is_due { expected.play_on() }
      expect teacher.app.board().run == expected.run
    }
  }
}

// What pauses it

test "a, or any other command, pauses it" {
  var teacher = Teacher.with_network(trap())
  teacher.press("a")
  teacher.wait_beats(2)
  teacher.press(each("a", down))
  teacher.wait_beats(5)
  expect teacher.app.board().run.flow.total == 3
}

test "typing pauses automatic play, which can go on after the push" {
  var teacher = Teacher.built_in()
  teacher.press("a")
  teacher.wait_beats(1)
  teacher.press("2")
  teacher.wait_beats(1)
  expect teacher.says("Enter pushes 2 (typed).") and not teacher.header().contains("Playing")

  teacher.press("\ra")
  for total in [2, 3, 3, 4, 4, 5] {
    teacher.wait_beats(1)
    expect teacher.has_total(total)
  }
}

test "q pauses automatic play, which stays paused" {
  var teacher = Teacher.built_in()
  teacher.press("g\raq")
  expect teacher.is_asked_to_quit() and not teacher.header().contains("Playing")
  for keys in ["", "a"] {
    teacher.press(keys)
    teacher.wait_beats(2)
    expect teacher.has_total(3) and not teacher.header().contains("Playing")
  }
}

test "q pauses only the network that's shown" {
  var teacher = Teacher.built_in()
  teacher.press("ang\rq")
  expect teacher.is_asked_to_quit()
  teacher.press(escape)
  teacher.press("p")
  expect teacher.header().starts_with("1/4") and teacher.header().contains("Playing (a pauses)")
}

test "it waits while another network is shown, and then takes a whole beat" {
  var teacher = Teacher.built_in()
  teacher.press("an")
  teacher.watch(4s)
  expect teacher.header().starts_with("2/4") and not teacher.header().contains("Playing")
  expect teacher.below()[0] == "Path: S" and teacher.has_total(0)

  teacher.press("p")
  expect teacher.header().starts_with("1/4") and teacher.header().contains("Playing (a pauses)")
  teacher.wait(1499ms)
  expect teacher.below()[0] == "Path: S" and teacher.has_total(0)
  teacher.wait(1ms)
  expect teacher.below()[0] == "Path: S → A → B → T"
}
