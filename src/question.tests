// e's question, up to the point where a capacity changes. what_if.tests goes on from there.
import random
import ./classroom { Teacher, backspace, down, escape, left, right, up }
import ./network { Pipe }
import ./samples { random_network, trap }
import ./sight

fn answered(digits: Numeral) -> Question {
  var asked = Question { pipe: 0 }
  asked.typed.add(digits)
  asked
}

// What a pane shows in brackets, going by its characters alone.
fn Teacher.in_brackets(self, title: Str) -> List<Text> {
  text = sight.pane(@screen, title).map(row => sight.text_of(row)).join("")
  text.split('[').list()[1..].map(rest => Text(rest.cut(']').0))
}

// Goes once round the pipes, starting from wherever the question opens.
fn Teacher.expect_each_pipe_bracketed(edit self) {
  flow = copy @app.board().run.flow
  @press("e")
  for _ in 0..flow.amounts.size {
    @press("lj" + down)
    pipe = @app.board().question?.pipe else panic("the question isn't open")
    (amount, capacity) = (flow.amounts[pipe], flow.network.pipes[pipe].capacity)
    [label] =
      @in_brackets("Flow / capacity") else panic("the flow pane hasn't one pair of brackets")
    expect sight.numbers_in(label)[..2] == [amount, capacity]
    spare = if amount < capacity { capacity - amount } else { amount }
    expect @in_brackets("Spare capacity").has("{spare}")
  }

  @press(escape)
  expect @in_brackets("Flow / capacity").is_empty() and @in_brackets("Spare capacity").is_empty()
}

// Its keys

test "with no pipes, e does nothing" {
  var teacher = Teacher.with_file("source S / sink T")
  teacher.press("")
  before = copy teacher.screen
  teacher.press("e")
  expect teacher.screen == before
}

test "other keys do nothing while the question is open, and it can be closed with no change" {
  var teacher = Teacher.built_in()
  teacher.press(right + down)
  before = copy teacher.screen
  expect teacher.says("Path: S → A Next (choice 2 of 2)")

  teacher.press("e" + down)
  asking = copy teacher.screen
  expect teacher.below()[0] == "What if? Pipe 2 of 5, S→B, carries 0 of 2. New capacity:"
  expect teacher.lines()[23] == "↑↓ pipe 0-9 capacity Enter change Esc cancel ? help q quit"
  teacher.press(escape)
  teacher.press("e7" + down)
  for key in ["g", "u", "r", "o", "n", "p", "f", "a", "e", " ", "*", right, left, backspace] {
    teacher.press(key)
    expect teacher.screen == asking
  }

  for keys in ["\r", "e3\r", "e03\r", "e7" + escape, "e7" + backspace + "\r"] {
    teacher.press(keys)
    expect teacher.screen == before
  }
}

test "going to another pipe clears what's typed, and its refusal" {
  (typed, refusal) = each(
    ("1.5", "Type a whole number, in digits alone."),
    ("9223372036854775807", "That capacity is too large."),
  )

  var teacher = Teacher.with_file("source S / sink T / S -> T 30 / S -> T 4")
  teacher.press("e{typed}\r")
  expect teacher.says(refusal)
  teacher.press(down)
  expect teacher.below() == ["What if? Pipe 2 of 2, S→T, carries 0 of 4. New capacity:"]
  teacher.press(each("", "{typed}\r") + up)
  expect teacher.below() == ["What if? Pipe 1 of 2, S→T, carries 0 of 30. New capacity:"]
}

test "e pauses automatic play, and the help and quitting work meanwhile" {
  var teacher = Teacher.built_in()
  teacher.press("ae4")
  asking = copy teacher.screen
  expect not teacher.header().contains("Playing")
  teacher.session.advance(10s)
  teacher.press("?5")
  expect teacher.shows("Bars are junctions")
  teacher.press(each(escape, "\r"))
  expect teacher.screen == asking
  teacher.press("q")
  expect teacher.session.has_quit()
}

// Showing which pipe it is about

test "the question's pipe is brought into sight and bracketed in both panes" (seed: u32) {
  var teacher = Teacher.with_network(random_network(seed, most_junctions: 7))
  teacher.press("f\r".repeat(random.new(seed).below(4)))
  teacher.expect_each_pipe_bracketed()
}

test "so is a full pipe that's longer than the panes are wide" {
  var pipes = List.filled_by(19, i => Pipe { from: i, to: i + 1, capacity: 10 + i })
  pipes.push(Pipe { from: 0, to: 19, capacity: 77 })
  names = List.filled_by(20, i => "J{i}")
  var teacher = Teacher.with_network(Network { names, pipes, source: 0, sink: 19 })
  teacher.press("g\r")
  expect teacher.header().ends_with(": 77")
  teacher.expect_each_pipe_bracketed()
}

test "a bracketed pipe is the only one that's highlighted, and still shows that it's in the cut" {
  (keys, label, strokes) = each(("e" + down, "[0/2]", "─"), ("g\rf\re", "[3/3]", "═"))
  var teacher = Teacher.built_in()
  teacher.press(keys)
  for title in ["Flow / capacity", "Spare capacity"] {
    rows = sight.pane(teacher.screen, title)
    expect rows.count(row => row.any(cell => cell.style.reverse and not cell.is_name())) == 1
  }

  expect teacher.shows("{strokes}{label}{strokes}")
}

// A capacity that is too large

// The other pipes of the trap add up to 10.
test "a capacity is refused just when all of them would add up to more than a file's may" {
  expect Question { pipe: 0 }.capacity(trap()) == 3
  expect answered("0").capacity(trap()) == 0
  expect answered("000000000000000000000007").capacity(trap()) == 7
  expect answered("9223372036854775797").capacity(trap()) == Int.max_value() - 10
  for digits in ["9223372036854775798", "9223372036854775808", "18446744073709551617"] {
    expect answered(digits).capacity(trap()) fails :too_large
  }
}

test "a capacity that's too large is refused, and can be mended" {
  var teacher = Teacher.built_in()
  teacher.press(right + "e9223372036854775798\r")
  expect teacher.says("New capacity: 9223372036854775798 That capacity is too large.")
  teacher.press(backspace)
  expect teacher.says("New capacity: 922337203685477579") and not teacher.says("too large")
  teacher.press("7\r")
  expect teacher.below()[0] == "Path: S"
  expect teacher.below().last() == "1. Widened S→A from 3 to 9223372036854775797"
}

test "on a small screen, what's typed and its refusal stay in sight" {
  size = (each(30, 80, 200), each(7, 11, 12, 14))
  var teacher = Teacher.with_file("source S / sink T / S -> T 4 / S -> T 3", size)
  teacher.press("g\rg\re9223372036854775805")
  expect teacher.shows("9223372036854775805")
  teacher.press("\r")
  expect teacher.shows("That capacity is too large.")
}
