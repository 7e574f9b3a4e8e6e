// Typing the amount of a push, as the class sees it on a standard terminal.
import ./classroom { Teacher, backspace, down, escape, left, page_down, page_up, right, up }

// Typing it and pushing it

test "Enter pushes just the amount that's typed, and u undoes that" {
  var teacher = Teacher.built_in()
  teacher.press(each("g2", "g002"))
  expect teacher.below()[1] == "Enter pushes 2 (typed)." and teacher.has_total(0)

  teacher.press("\r")
  expect teacher.flows() == ["A→B 2/3 +2", "A→T 0/2", "B→T 2/3 +2", "S→A 2/3 +2", "S→B 0/2"]
  expect teacher.has_total(2) and teacher.below()[0] == "Path: S"
  expect teacher.below().last() == "1. +2 along S → A → B → T"
  teacher.press("g")
  expect teacher.below()[1] == "Enter pushes 1."
  teacher.press("u")
  expect teacher.flows() == ["A→B 0/3", "A→T 0/2", "B→T 0/3", "S→A 0/3", "S→B 0/2"]
}

test "a typed push takes back just its amount" {
  var teacher = Teacher.built_in()
  teacher.press("g\rf1")
  expect teacher.below()[1] == "Enter pushes 1 (typed), taking 1 back from A→B."
  teacher.press(" ")
  expect teacher.flows() == ["A→B 2/3 -1", "A→T 1/2 +1", "B→T 3/3", "S→A 3/3", "S→B 1/2 +1"]
  expect teacher.says("Greed is stuck at 4")
  expect teacher.below().last() == "2. +1 along S → B ⇢ A → T, taking 1 back from A→B"
  teacher.press("f1\r")
  expect teacher.is_over_at(5, "S→A 3 + S→B 2")
}

test "Backspace deletes one digit, and steps back once there are none" {
  var teacher = Teacher.with_file("source S / sink T / S -> T 25")
  teacher.press(right + "12" + backspace + "0\r")
  expect teacher.flows() == ["S→T 10/25 +10"]
  teacher.press(right + "7" + backspace)
  expect teacher.below()[..2] == ["Path: S → T", "Enter pushes 15."]
  teacher.press(backspace)
  expect teacher.below()[0] == "Path: S"
}

test "short of the sink typing does nothing, even in automatic play or after the run" {
  var teacher = Teacher.built_in()
  teacher.press(each("", right, "a", "g\rf\r"))
  (screen, board) = (copy teacher.screen, copy teacher.app.board())
  teacher.press("2.,-+/")
  expect teacher.screen == screen and teacher.app.board() == board
}

test "a worked exercise can be followed push for push" {
  var teacher = Teacher.with_file(
    "source S / sink T / junctions A B C D / S -> A 16 / S -> B 13 / B -> A 4 / A -> C 12"
      + " / C -> B 9 / B -> D 14 / D -> C 7 / C -> T 20 / D -> T 4",
    (150, 56),  // The whole picture has to be in sight to be read.
  )

  for (amount, path) in [(7, "A C T"), (4, "A C B D T"), (1, "B A C T"), (7, "B D C T")] {
    teacher.choose(path.words().list())
    teacher.press("{amount}\r")
  }

  expect teacher.flows() == [
    "A→C 12/12", "B→A 1/4", "B→D 11/14 +7", "C→B 4/9", "C→T 15/20 +7", "D→C 7/7 +7", "D→T 4/4",
    "S→A 11/16", "S→B 8/13 +7",
  ]

  expect teacher.says("Greed is stuck at 19")
  teacher.press("f\r")
  expect teacher.below().last() == "5. +4 along S → B ⇢ C → T, taking 4 back from C→B"
  expect teacher.is_over_at(23, "A→C 12 + D→C 7 + D→T 4")
}

// Forgetting it, or keeping it

test "g, u, Left and a forget the amount" {
  var teacher = Teacher.built_in()
  for keys in [right + "2g", "1g", "1u", "1" + left + right] {
    teacher.press(keys)
    expect teacher.below()[..2] == ["Path: S → A → B → T", "Enter pushes 3."]
  }

  teacher.press("1a")
  teacher.wait_beats(1)
  expect teacher.has_total(3)
}

test "whatever forgets the amount leaves things as if it had never been typed" {
  (start, keys) = (each("g", "g\rf"), each(left, escape, "g", "f", "a", "u", "r", "o", "e9\r"))
  var typist = Teacher.built_in(), other = Teacher.built_in()
  typist.press(start + each("1", "9", "1.5") + keys)
  other.press(start + keys)
  expect typist.screen == other.screen and typist.app.board() == other.app.board()
}

test "keys that have nothing to do at the sink keep the amount" {
  var teacher = Teacher.built_in()
  teacher.press("g2")
  typed = copy teacher.screen
  for key in [up, down, right, "h", "j", "k", "l", page_up, page_down, "*", "=", "x"] {
    teacher.press(key)
    expect teacher.screen == typed
  }
}

test "the amount waits while another network, the question or the help is shown" {
  var teacher = Teacher.built_in()
  teacher.press("g2ng")
  expect teacher.below()[1] == "Enter pushes 8."
  teacher.press("pe7" + escape)
  teacher.press("?" + escape)
  expect teacher.below()[1] == "Enter pushes 2 (typed)."
  teacher.press("\re" + up + "1\r")
  expect teacher.below().last() == "2. Narrowed B→T from 3 to 1: 1 rerouted, 0 lost"
  expect teacher.has_total(2)
}

test "keys that are pressed there don't touch it" {
  var teacher = Teacher.built_in()
  teacher.press("g2")
  typed = copy teacher.screen
  for keys in [
    "?1." + escape,
    "?g" + backspace + left + " \r",
    "e" + backspace + left + "gfauro \r",
    "e3\r",
    "e" + "9".repeat(19) + "\r" + escape,
    "ng1\rp",
  ] {
    teacher.press(keys)
    expect teacher.screen == typed
  }
}

// An amount that is 0 or too much

test "an amount that's 0 or doesn't fit is refused, and can be mended" {
  (digits, reason) = each(
    ("0", "a push has to send at least 1"),
    ("00", "a push has to send at least 1"),
    ("4", "this path only has room for 3"),
    ("9223372036854775807", "this path only has room for 3"),
    ("18446744073709551617", "this path only has room for 3"),  // It's 1 more than 2^64.
  )

  var teacher = Teacher.built_in()
  teacher.press("g" + digits)
  refused = copy teacher.screen
  expect teacher.says("Enter can't push {digits} (typed): {reason}.")
  teacher.press("\r ")
  expect teacher.screen == refused
  teacher.press(backspace.repeat(digits.size) + "3\r")
  expect teacher.below().last() == "1. +3 along S → A → B → T"
}

test "no more can be taken back than a pipe carries" {
  var teacher = Teacher.built_in()
  teacher.press("g1\r")
  teacher.choose(["B", "A", "T"])
  teacher.press("2\r")
  expect teacher.says("S → B ⇢ A → T Enter can't push 2 (typed): this path only has room for 1.")
}

test "on a small screen, the amount and its refusal stay in sight" {
  size = (each(30, 80, 200), each(7, 11, 12, 14))
  var teacher = Teacher.with_file("source S / sink T / S -> T 25", size)
  for (keys, words) in [
    ("g12", "Enter pushes 12 (typed)."),
    ("3", "Enter can't push 123 (typed): this path only has room for 25."),
  ] {
    teacher.press(keys)
    expect teacher.says(words)
  }
}
