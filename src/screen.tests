// Checks the rules in NOTES.md from end to end. A file is loaded and keys are pressed, and all
// that's known of the run is then read off the screen.
import random
import extra/term_ui as ui
import ./app { App }
import ./lesson
import ./network { Network }
import ./samples { least_cut, random_network }
import ./sight { Arrow, Grid }
import ./view

// One pipe, as the two panes show it. `change` is what the last push is said to have added.
data Shown { flow: Arrow, spare: List<Arrow>, amount: Int, capacity: Int, change: Int }

// `words` is all that's below the panes, in one line.
data Screen { header: Text, names: List<Text>, pipes: List<Shown>, words: Text }

// The cells inside the border that has this title, and the number of the row below that border.
fn pane(grid: Grid, title: Str) -> (Grid, Int) {
  for top, cells in grid {
    for left in 0..cells.size {
      if cells[left].text != "╭" or not sight.text_of(cells[left..]).starts_with("╭ {title}") {
        continue
      }

      width = cells[left..].find_where(cell => cell.text == "╮") else panic("a pane has no side")
      height = grid[top..].find_where(row => row[left].text == "╰") else panic("a pane has no end")
      return (
        grid[top + 1..top + height].map(row => copy row[left + 1..left + width]),
        top + height + 1,
      )
    }
  }

  panic("there's no pane called {title}")
}

fn Screen.of(grid: Grid) -> Screen {
  (flow_cells, _) = pane(grid, "Flow / capacity")
  (spare_cells, below) = pane(grid, "Spare capacity")
  (flow, spare) = (sight.look_at(flow_cells), sight.look_at(spare_cells))
  expect flow.junctions == spare.junctions
  expect flow.lines.map(line => line.place) == spare.lines.map(line => line.place)

  var pipes = List<Shown>()
  for index, line in flow.lines {
    [arrow] = line.arrows else panic("a pipe points both ways")
    numbers = sight.numbers_in(arrow.label)
    (amount, capacity, change) = (numbers[0], numbers[1], numbers.get(2) else 0)
    pipes.push(Shown { flow: arrow, spare: spare.lines[index].arrows, amount, capacity, change })
  }

  Screen {
    header: sight.text_of(grid[0]).trim(),
    names: flow.junctions.map(junction => junction.name),
    pipes,
    words: grid[below..].map(row => sight.text_of(row)).join(" ").words().list().join(" "),
  }
}

fn Screen.net_sent(self, name: Str) -> Int {
  @pipes.sum(pipe => if pipe.flow.from == name { pipe.amount } else { 0 })
    - @pipes.sum(pipe => if pipe.flow.to == name { pipe.amount } else { 0 })
}

fn is_dashed(arrow: Arrow) -> Bool { arrow.strokes is "╌" | "╍" }
fn is_heavy(arrow: Arrow) -> Bool { arrow.strokes is "━" | "╍" }

// A student at a terminal, and what the teacher knows of the file that's loaded.
type Student { app: App, session: ui.Session, network: Network, best: Int }

fn Student.new(take network: Network, size: (Int, Int)) -> Student {
  names = network.names
  var file = "source {names[network.source]}\nsink {names[network.sink]}\n"
  for index, name in names {
    if index != network.source and index != network.sink { file.add("junctions {name}\n") }
  }

  for pipe in network.pipes {
    file.add("{names[pipe.from]} -> {names[pipe.to]} {pipe.capacity}\n")
  }

  loaded = App.new([lesson.parse(file, "Test")])
  Student { app: loaded, session: ui.Session.new(size), best: least_cut(network), network }
}

fn Student.source(self) -> Text { @network.names[@network.source] }
fn Student.sink(self) -> Text { @network.names[@network.sink] }

// Returns the screen after a key, which has to keep every rule.
fn Student.press(edit self, key: Str) -> Screen {
  @session.send_keys(key)
  frame = @session.render((edit provider) => with ui.View = edit provider { view.show(edit @app) })
  screen = Screen.of(sight.cells_of(frame))
  @expect_the_file(screen)
  @expect_a_flow(screen)
  @expect_the_end_only_at_a_cut(screen)
  for pipe in screen.pipes { expect_true_spare(pipe) }
  screen
}

// Rule 6.
fn Student.expect_the_file(self, screen: Screen) {
  names = @network.names
  expect screen.names.sorted() == names.sorted()
  expect screen.pipes.map(pipe => (pipe.flow.from, pipe.flow.to, pipe.capacity)).sorted()
    == @network.pipes.map(pipe => (names[pipe.from], names[pipe.to], Int(pipe.capacity))).sorted()
}

// Rules 1 and 2.
fn Student.expect_a_flow(self, screen: Screen) {
  for pipe in screen.pipes { expect 0 <= pipe.amount <= pipe.capacity }
  for name in screen.names {
    if name != @source() and name != @sink() { expect screen.net_sent(name) == 0 }
  }

  expect screen.header.ends_with("Flow from {@source()} to {@sink()}: {screen.net_sent(@source())}")
}

// Rule 3.
fn Student.expect_the_end_only_at_a_cut(self, screen: Screen) {
  red = screen.pipes.filter(pipe => pipe.flow.style.color is :red)
  for pipe in screen.pipes {
    expect pipe.spare.all(arrow => (arrow.style.color is :red) == (pipe.flow.style.color is :red))
  }

  if screen.net_sent(@source()) < @best {
    expect red.is_empty() and not screen.words.contains("Full!")
    return
  }

  expect screen.words.starts_with("Full! The flow is {@best} and the cut's capacity is {@best},")
  expect red.sum(pipe => pipe.capacity) == @best and red.all(pipe => pipe.amount == pipe.capacity)

  listed: List<Text> = match screen.words.cut_text("those are full: ").1 {
    some(rest) => rest.cut('.').0.split_text(" + ").map(term => Text(term))
    none => []
  }

  expect listed.sorted()
    == red.map(pipe => "{pipe.flow.from}→{pipe.flow.to} {pipe.capacity}").sorted()
}

// Rule 5.
fn expect_true_spare(pipe: Shown) {
  (from, to) = (pipe.flow.from, pipe.flow.to)
  var offers = List<(Text, Text, Text, Bool)>()
  if pipe.amount < pipe.capacity {
    offers.push((from, to, "{pipe.capacity - pipe.amount}", false))
  }

  if pipe.amount > 0 { offers.push((to, from, "{pipe.amount}", true)) }

  seen = pipe.spare.filter(arrow => arrow.has_head)
  expect seen.map(arrow => (arrow.from, arrow.to, arrow.label, is_dashed(arrow))).sorted()
    == offers.sorted()
  expect pipe.spare.all(arrow => arrow.has_head or arrow.label == "0")
}

// Up, Down, Right, Left, Esc and the commands. Those that get somewhere come more than once.
const keys: List<Text> = [
  "\x1b[A", "\x1b[B", "\x1b[B", "\x1b[C", "\x1b[D", "\x1b", "\r", "\r", "\r", "\r", " ", "g", "f",
  "u", "r",
]

// Presses keys at random, and then finishes the run with f and Enter.
fn Student.play(edit self, seed: u32) {
  var rng = random.new(seed), screen = @press("")
  for _ in 0..25 { screen = @press(keys[rng.below(keys.size)]) }
  while screen.net_sent(@source()) < @best {
    before = @press("f")
    screen = @press("\r")

    // Rule 4.
    expect screen.net_sent(@source()) > before.net_sent(@source())
  }
}

test "every screen of a run keeps every rule, with the panes stacked or side by side" (seed: u32) {
  size = if seed % 2 == 0 { (150, 56) } else { (300, 30) }
  var student = Student.new(random_network(seed, most_junctions: 6), size)
  student.play(seed)
}

test "so does every screen of a built-in lesson, on a standard terminal" (seed: u32) {
  var student = Student.new(app.built_in_lessons()[Int(seed) % 4].network, (80, 24))
  student.play(seed)
}
