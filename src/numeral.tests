// Typing a number, whether it's an amount or a capacity.
import random
import ./classroom { Teacher, backspace }
import ./lesson

const one_pipe = "source S / sink T / S -> T 300"

// A few characters that someone might write a number with.
fn draw_number(edit rng: random.Rng) -> Text {
  List
    .filled_by(1 + rng.below(4), _ => {
      kind = if rng.below(3) == 0 { ".,-+/" } else { "0123456789" }
      "{Char(kind[rng.below(kind.size)])}"
    })
    .join("")
}

// What these characters mean as a capacity in a file, unless the file is refused.
fn value_in_a_file(written: Str) -> Int? {
  loaded = lesson.parse("source S\nsink T\nS -> T {written}", "") catch _ { return none }
  loaded.network.pipes[0].capacity
}

// Types a number, deletes some of it and types some more. Returns what ought to be left.
fn Teacher.type_and_mend(edit self, seed: u32) -> Text {
  var rng = random.new(seed)
  first = draw_number(edit rng)
  deleted = rng.below(first.size + 1)
  more = draw_number(edit rng)
  @press(first + backspace.repeat(deleted) + more)
  first[..first.size - deleted] + more
}

test "what's pushed is what the typed characters would mean in a file, or else nothing" (
  seed: u32,
) {
  var teacher = Teacher.with_file(one_pipe)
  teacher.press("g")
  typed = teacher.type_and_mend(seed)
  teacher.press("\r")
  if value_in_a_file(typed) is some(amount) and 1 <= amount <= 300 {
    expect teacher.flows() == ["S→T {amount}/300 +{amount}"]
  } else {
    expect teacher.flows() == ["S→T 0/300"] and teacher.says("can't push {typed} (typed)")
  }
}

test "so is a new capacity" (seed: u32) {
  var teacher = Teacher.with_file(one_pipe)
  teacher.press("e")
  typed = teacher.type_and_mend(seed)
  expect teacher.below()[0].ends_with("New capacity: {typed}")
  teacher.press("\r")
  expect teacher.app.board().run.flow.network.pipes[0].capacity == (value_in_a_file(typed) else 300)
  expect teacher.says("What if?") == (value_in_a_file(typed) is none)
}
