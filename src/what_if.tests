// Changing a capacity, as the class sees it on a standard terminal.
import random
import ./classroom { Teacher, backspace, down, escape, left, right, up }
import ./network { Network, Pipe }
import ./samples { random_network }
import ./sight

test "widening a red pipe reopens the run, and undo closes it again" {
  var teacher = Teacher.built_in()
  teacher.press("ng\rg\rf\re")
  expect teacher.below()[0] == "What if? Pipe 3 of 8, A→C, carries 4 of 4. New capacity:"

  teacher.press("9\r")
  expect teacher.flows().has("A→C 4/9") and teacher.changed_flows().is_empty()
  expect teacher.arrows().all(arrow => arrow.style.color is not :red)
  expect teacher.is_changed() and teacher.says("Greed is stuck at 12")
  expect teacher.below().last() == "4. Widened A→C from 4 to 9"

  teacher.press("f")
  expect teacher.says("Path: S → B → D ⇢ A → C → T Enter pushes 2,")
  teacher.press("\r")
  expect teacher.is_over_at(14, "S→A 9 + B→D 5")
  teacher.press("uu")
  expect teacher.is_over_at(12, "A→C 4 + D→T 8") and not teacher.is_changed()
}

test "widening can move the cut and leave the run over" {
  var teacher = Teacher.built_in()
  teacher.press("g\rf\re")
  expect teacher.says("Pipe 1 of 5, S→A,")
  teacher.press("10")
  expect teacher.below()[0].ends_with("New capacity: 10")
  teacher.press("\r")
  expect teacher.flows().has("S→A 3/10") and teacher.is_over_at(5, "A→T 2 + B→T 3")

  teacher.press("e")
  expect teacher.says("Pipe 4 of 5, A→T,")
  teacher.press(down + down + "3\r")
  expect teacher.below().last() == "4. Narrowed S→A from 10 to 3"
  expect teacher.is_over_at(5, "S→A 3 + S→B 2") and not teacher.is_changed()
}

test "narrowing reroutes what it can, and loses the rest" {
  var teacher = Teacher.built_in()
  teacher.press("g\re" + up)
  expect teacher.says("Pipe 5 of 5, B→T,")
  teacher.press("2\r")
  expect teacher.below().last() == "2. Narrowed B→T from 3 to 2: 1 rerouted, 0 lost"
  expect teacher.flows() == ["A→B 2/3 -1", "A→T 1/2 +1", "B→T 2/2 -1", "S→A 3/3", "S→B 0/2"]
  expect teacher.says("Greed is stuck at 3")

  teacher.press("ue" + up + "0\r")
  expect teacher.below().last() == "2. Narrowed B→T from 3 to 0: 2 rerouted, 1 lost"
  expect teacher.flows() == ["A→B 0/3 -3", "A→T 2/2 +2", "B→T 0/0 -3", "S→A 2/3 -1", "S→B 0/2"]
  expect teacher.is_over_at(2, "A→T 2 + B→T 0")
}

test "each network keeps its changes, r keeps them too, and o drops them" {
  var teacher = Teacher.built_in()
  teacher.press("")
  opening = copy teacher.screen
  teacher.press("g\re" + up + "2\rue" + up + "0\r")
  narrowed = copy teacher.screen
  teacher.press("n")
  expect teacher.header().starts_with("2/4") and not teacher.is_changed()
  teacher.press("p")
  expect teacher.screen == narrowed

  teacher.press("r")
  expect teacher.header().ends_with(": 0") and teacher.is_changed()
  expect teacher.flows() == ["A→B 0/3", "A→T 0/2", "B→T 0/0", "S→A 0/3", "S→B 0/2"]
  teacher.press("u")
  expect teacher.screen == narrowed
  teacher.press("rg\r")
  expect teacher.is_over_at(2, "A→T 2 + B→T 0")
  teacher.press("o")
  expect teacher.screen == opening
}

test "no title or name pushes (changed) or the total out of the header" {
  (title, source) = (each("T", "Title ".repeat(40)), each("S", "Reservoir".repeat(9)))
  var teacher = Teacher.with_file(
    "title {title} / source {source} / sink T / {source} -> T 123 / {source} -> T 1",
    (each(20, 40, 80), 24),
  )

  teacher.press("e124\rg\r" + each("", "a"))
  expect teacher.is_changed() and teacher.header().ends_with(": 124")
}

test "a loss only touches the pipes that carried it" {
  var teacher = Teacher.built_in()
  teacher.press("nng\rg\rf\re" + down.repeat(4))
  expect teacher.header().ends_with(": 3") and teacher.says("Pipe 5 of 11, Ann→Cook,")
  teacher.press("0\r")
  expect teacher.below().last() == "4. Narrowed Ann→Cook from 1 to 0: 0 rerouted, 1 lost"
  expect teacher.changed_flows() == ["Ann→Cook 0/0 -1", "Cook→T 0/1 -1", "S→Ann 0/1 -1"]
  expect teacher.is_over_at(2, "Ann→Cook 0 + Dry→T 1 + Wash→T 1")
}

test "nothing is rerouted into the source" {
  var teacher = Teacher.with_file(
    "source S / sink T / junctions A B / S -> A 3 / A -> B 3 / B -> T 3 / B -> S 3 / S -> T 2"
  )

  teacher.press("g\re" + down + down + "0\r")
  expect teacher.below().last() == "2. Narrowed B→T from 3 to 0: 2 rerouted, 1 lost"
  expect teacher.flows() == ["A→B 0/3 -3", "B→S 0/3", "B→T 0/0 -3", "S→A 0/3 -3", "S→T 2/2 +2"]
  expect teacher.is_over_at(2, "B→T 0 + S→T 2")
}

test "pipes between the same two junctions are changed one at a time" {
  var teacher = Teacher.with_file("source S / sink T / S -> T 4 / S -> T 3")
  teacher.press("g\re" + down + "2\r")
  expect teacher.below().last() == "2. Narrowed S→T from 3 to 2"
    and teacher.header().ends_with(": 4")
  teacher.press("e1\r")
  expect teacher.below().last() == "3. Narrowed S→T from 4 to 1: 2 rerouted, 1 lost"
  expect teacher.is_over_at(3, "S→T 1 + S→T 2")
}

test "with no pipes, e does nothing" {
  var teacher = Teacher.with_file("source S / sink T")
  teacher.press("")
  before = copy teacher.screen
  teacher.press("e")
  expect teacher.screen == before
}

test "other keys do nothing while the question is open, and it can be closed with no change" {
  var teacher = Teacher.built_in()
  teacher.press(right + down)
  before = copy teacher.screen
  expect teacher.says("Path: S → A Next (choice 2 of 2)")

  teacher.press("e" + down)
  asking = copy teacher.screen
  expect teacher.below()[0] == "What if? Pipe 2 of 5, S→B, carries 0 of 2. New capacity:"
  expect teacher.lines()[23] == "↑↓ pipe 0-9 capacity Enter change Esc cancel ? help q quit"
  teacher.press(escape)
  teacher.press("e7" + down)
  for key in ["g", "u", "r", "o", "n", "p", "f", "a", "e", " ", "*", right, left, backspace] {
    teacher.press(key)
    expect teacher.screen == asking
  }

  for keys in ["\r", "e3\r", "e03\r", "e7" + escape, "e7" + backspace + "\r"] {
    teacher.press(keys)
    expect teacher.screen == before
  }
}

test "a capacity that's too large is refused, and can be mended" {
  var teacher = Teacher.built_in()
  teacher.press(right + "e9223372036854775798\r")
  expect teacher.says("New capacity: 9223372036854775798 That capacity is too large.")
  teacher.press(backspace)
  expect teacher.says("New capacity: 922337203685477579") and not teacher.says("too large")
  teacher.press("7\r")
  expect teacher.below()[0] == "Path: S"
  expect teacher.below().last() == "1. Widened S→A from 3 to 9223372036854775797"
}

test "a capacity of 1.5 is refused at Enter, and can be mended" {
  var teacher = Teacher.with_file("source S / sink T / S -> T 30")
  teacher.press("e1.5")
  expect teacher.below() == ["What if? Pipe 1 of 1, S→T, carries 0 of 30. New capacity: 1.5"]
  teacher.press("\r")
  expect teacher.below()[0].ends_with("New capacity: 1.5")
  expect teacher.below()[1..] == ["Type a whole number, in digits alone."]
  teacher.press(backspace)
  expect teacher.below() == ["What if? Pipe 1 of 1, S→T, carries 0 of 30. New capacity: 1."]
  teacher.press(backspace + "\r")
  expect teacher.below().last() == "1. Narrowed S→T from 30 to 1"
}

test "a capacity with a mark is refused for that, even if it's the same or too large" {
  typed = each("-5", "+5", "-", "-0", "+30", "99999999999999999999.")
  var teacher = Teacher.with_file("source S / sink T / S -> T 30")
  teacher.press("e{typed}\r")
  expect teacher.says("New capacity: {typed} Type a whole number, in digits alone.")
  teacher.press(escape)
  expect teacher.flows() == ["S→T 0/30"]
}

test "e pauses automatic play, and the help and quitting work meanwhile" {
  var teacher = Teacher.built_in()
  teacher.press("ae4")
  asking = copy teacher.screen
  expect not teacher.header().contains("Playing")
  teacher.session.advance(10s)
  teacher.press("?5")
  expect teacher.shows("Bars are junctions")
  teacher.press(each(escape, "\r"))
  expect teacher.screen == asking
  teacher.press("q")
  expect teacher.session.has_quit()
}

// What a pane shows in brackets, going by its characters alone.
fn Teacher.marks(self, title: Str) -> List<Text> {
  text = sight.pane(@screen, title).map(row => sight.text_of(row)).join("")
  text.split('[').list()[1..].map(rest => Text(rest.cut(']').0))
}

// Goes once round the pipes, starting from wherever the question opens.
fn Teacher.expect_each_pipe_marked(edit self) {
  flow = copy @app.board().run.flow
  @press("e")
  for _ in 0..flow.amounts.size {
    @press("lj" + down)
    pipe = @app.board().question?.pipe else panic("the question isn't open")
    (amount, capacity) = (flow.amounts[pipe], flow.network.pipes[pipe].capacity)
    [label] = @marks("Flow / capacity") else panic("the flow pane hasn't one mark")
    expect sight.numbers_in(label)[..2] == [amount, capacity]
    spare = if amount < capacity { capacity - amount } else { amount }
    expect @marks("Spare capacity").has("{spare}")
  }

  @press(escape)
  expect @marks("Flow / capacity").is_empty() and @marks("Spare capacity").is_empty()
}

test "the question's pipe is brought into sight and marked in both panes" (seed: u32) {
  var teacher = Teacher.with_network(random_network(seed, most_junctions: 7))
  teacher.press("f\r".repeat(random.new(seed).below(4)))
  teacher.expect_each_pipe_marked()
}

test "so is a full pipe that's longer than the panes are wide" {
  var pipes = List.filled_by(19, i => Pipe { from: i, to: i + 1, capacity: 10 + i })
  pipes.push(Pipe { from: 0, to: 19, capacity: 77 })
  names = List.filled_by(20, i => "J{i}")
  var teacher = Teacher.with_network(Network { names, pipes, source: 0, sink: 19 })
  teacher.press("g\r")
  expect teacher.header().ends_with(": 77")
  teacher.expect_each_pipe_marked()
}

test "a marked pipe is the only one that's highlighted, and still shows that it's in the cut" {
  (keys, label, strokes) = each(("e" + down, "[0/2]", "─"), ("g\rf\re", "[3/3]", "═"))
  var teacher = Teacher.built_in()
  teacher.press(keys)
  for title in ["Flow / capacity", "Spare capacity"] {
    rows = sight.pane(teacher.screen, title)
    expect rows.count(row => row.any(cell => cell.style.reverse and not cell.is_name())) == 1
  }

  expect teacher.shows("{strokes}{label}{strokes}")
}

test "on a small screen, what's typed and its refusal stay in sight" {
  size = (each(30, 80, 200), each(7, 11, 12, 14))
  var teacher = Teacher.with_file("source S / sink T / S -> T 4 / S -> T 3", size)
  teacher.press("g\rg\re9223372036854775805")
  expect teacher.shows("9223372036854775805")
  teacher.press("\r")
  expect teacher.shows("That capacity is too large.")
}
