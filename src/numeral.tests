// Typing a number, whether it's an amount or a capacity.
import random
import ./classroom { Teacher, backspace, ctrl_h, escape, pasted }
import ./lesson

const one_pipe = "source S / sink T / S -> T 300"

// A few characters that someone might write a number with.
fn draw_number(edit rng: random.Rng) -> Text {
  List
    .filled_by(1 + rng.below(4), _ => {
      kind = if rng.below(3) == 0 { ".,-+/" } else { "0123456789" }
      "{Char(kind[rng.below(kind.size)])}"
    })
    .join("")
}

// What these characters mean as a capacity in a file, unless the file is refused.
fn value_in_a_file(written: Str) -> Int? {
  loaded = lesson.parse("source S\nsink T\nS -> T {written}", "") catch _ { return none }
  loaded.network.pipes[0].capacity
}

// Types a number, deletes some of it and types some more. Returns what ought to be left.
fn Teacher.type_and_mend(edit self, seed: u32) -> Text {
  var rng = random.new(seed)
  first = draw_number(edit rng)
  deleted = rng.below(first.size + 1)
  more = draw_number(edit rng)
  @press(first + backspace.repeat(deleted) + more)
  first[..first.size - deleted] + more
}

// Two classes at the same point send different things, which have to leave them alike.
fn expect_alike(start: Teacher, sent: Str, typed: Str) {
  var sender = copy start, typist = copy start
  sender.press(sent)
  typist.press(typed)
  expect sender.screen == typist.screen and sender.app == typist.app
  expect sender.session.has_quit() == typist.session.has_quit()
}

// What a number means

test "what's pushed is what the typed characters would mean in a file, or else nothing" (
  seed: u32,
) {
  var teacher = Teacher.with_file(one_pipe)
  teacher.press("g")
  typed = teacher.type_and_mend(seed)
  teacher.press("\r")
  if value_in_a_file(typed) is some(amount) and 1 <= amount <= 300 {
    expect teacher.flows() == ["S→T {amount}/300 +{amount}"]
  } else {
    expect teacher.flows() == ["S→T 0/300"] and teacher.says("can't push {typed} (typed)")
  }
}

test "so is a new capacity" (seed: u32) {
  var teacher = Teacher.with_file(one_pipe)
  teacher.press("e")
  typed = teacher.type_and_mend(seed)
  expect teacher.below()[0].ends_with("New capacity: {typed}")
  teacher.press("\r")
  expect teacher.app.board().run.flow.network.pipes[0].capacity == (value_in_a_file(typed) else 300)
  expect teacher.says("What if?") == (value_in_a_file(typed) is none)
}

// Refusing one such as 2.5

test "2.5 is refused, and can be mended" {
  var teacher = Teacher.with_file("source S / sink T / S -> T 30")
  teacher.press("")
  opening = copy teacher.screen
  teacher.press(".")
  expect teacher.screen == opening

  for keys in ["g2.5", "\r", " "] {
    teacher.press(keys)
    expect teacher.has_total(0)
    expect teacher.below()
      == ["Path: S → T", "Enter can't push 2.5 (typed): type a whole number, in digits alone."]
  }

  teacher.press(backspace + backspace)
  expect teacher.says("Enter pushes 2 (typed).")
  teacher.press("\r")
  expect teacher.flows() == ["S→T 2/30 +2"]
}

test "a capacity of 1.5 is refused at Enter, and can be mended" {
  var teacher = Teacher.with_file("source S / sink T / S -> T 30")
  teacher.press("e1.5")
  expect teacher.below() == ["What if? Pipe 1 of 1, S→T, carries 0 of 30. New capacity: 1.5"]
  teacher.press("\r")
  expect teacher.below()[0].ends_with("New capacity: 1.5")
  expect teacher.below()[1..] == ["Type a whole number, in digits alone."]
  teacher.press(backspace)
  expect teacher.below() == ["What if? Pipe 1 of 1, S→T, carries 0 of 30. New capacity: 1."]
  teacher.press(backspace + "\r")
  expect teacher.below().last() == "1. Narrowed S→T from 30 to 1"
}

test "an amount with punctuation is refused for that, before any other reason" {
  typed = each("-1", "+5", "1,000", "1/2", "0.0", "-", "-0", "+31", "99999999999999999999.")
  var teacher = Teacher.with_file("source S / sink T / S -> T 30")
  teacher.press("g" + typed + each("", "\r"))
  expect teacher.says("Enter can't push {typed} (typed): type a whole number, in digits alone.")
  expect teacher.has_total(0)
}

test "a capacity with punctuation is refused for that, even if it's the same or too large" {
  typed = each("-5", "+5", "-", "-0", "+30", "99999999999999999999.")
  var teacher = Teacher.with_file("source S / sink T / S -> T 30")
  teacher.press("e{typed}\r")
  expect teacher.says("New capacity: {typed} Type a whole number, in digits alone.")
  teacher.press(escape)
  expect teacher.flows() == ["S→T 0/30"]
}

// Pasting, and Ctrl-H

test "a pasted number counts as typed, and any other paste does nothing" {
  var teacher = Teacher.with_file("source S / sink T / S -> T 30")
  teacher.press("g" + pasted("12" + each("\n", "\r", "\r\n")))
  expect teacher.says("Enter pushes 12 (typed).") and teacher.has_total(0)

  typed = copy teacher.screen
  for text in ["q", "3 4", "7 units", "3\n4", "\t3", "３", "3\x7f", "", " \n"] {
    teacher.press(pasted(text))
    expect teacher.screen == typed and not teacher.session.has_quit()
  }

  teacher.press(backspace + pasted(".5"))
  expect teacher.says("Enter can't push 1.5 (typed): type a whole number, in digits alone.")
  teacher.press(backspace.repeat(4))
  at_source = copy teacher.screen
  teacher.press(pasted("12"))
  expect teacher.screen == at_source and teacher.below()[0] == "Path: S"
  teacher.press("e" + pasted("45") + "\r")
  expect teacher.below().last() == "1. Widened S→T from 30 to 45"
}

test "Ctrl-H deletes a character, and steps back once there are none" {
  var teacher = Teacher.with_file("source S / sink T / S -> T 30")
  teacher.press("g12" + ctrl_h)
  expect teacher.says("Enter pushes 1 (typed).")
  teacher.press(".5" + ctrl_h.repeat(3))
  expect teacher.says("Enter pushes 30.")
  teacher.press(ctrl_h)
  expect teacher.below()[0] == "Path: S"
  teacher.press("e45" + ctrl_h + "\r")
  expect teacher.below().last() == "1. Narrowed S→T from 30 to 4"
}

test "anywhere, pasting a number does what typing it does, and Ctrl-H what Backspace does" (
  seed: u32,
) {
  var rng = random.new(seed), teacher = Teacher.at_work(seed)
  margins = ["", " ", "\n", "\r", "\r\n", "  \n "]
  for keys in ["", "f", "e"] {
    teacher.press(keys)
    number = draw_number(edit rng)
    (before, after) = (margins[rng.below(margins.size)], margins[rng.below(margins.size)])
    expect_alike(teacher, pasted(before + number + after), number)
    for count in 1..=number.size + 1 {
      expect_alike(teacher, number + ctrl_h.repeat(count), number + backspace.repeat(count))
    }
  }
}

test "anywhere, a paste that's blank or has anything else in it does nothing" (seed: u32) {
  var rng = random.new(seed), teacher = Teacher.at_work(seed)
  others = ["q", "y", "u", "r", "e", "_", "é", "\u{a0}", "\t", " 1 1", "\n1\n1", "\x03", "\x7f"]
  for keys in ["", "f", "e1.\r", "q"] {
    teacher.press(keys)
    other = others[rng.below(others.size)]
    number = draw_number(edit rng)
    for text in [other, number + other, other + number, "", " \r\n"] {
      expect_alike(teacher, pasted(text), "")
    }
  }
}
