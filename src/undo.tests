// Undoing, as the class sees it on a standard terminal.
import ./classroom { Teacher, right, trap_after, up }

// The numbered lines of the list.
fn Teacher.list(self) -> List<Text> { @below().filter(line => line[0].is_digit()) }

test "u undoes a push, and r undoes them all" {
  expect trap_after("g\rf\ru").run == trap_after("g\r").run
  expect trap_after("g\rf\rr").run == trap_after("").run
}

test "u brings back a finished run after r, and a second r isn't counted" {
  var teacher = Teacher.built_in()
  teacher.press("")
  opening = copy teacher.screen
  teacher.press("g\rf\r")
  finished = copy teacher.screen
  teacher.press(each("r", "rr", "o", "ro", "or"))
  expect teacher.screen == opening

  teacher.press("u")
  expect teacher.is_over_at(5, "S→A 3 + S→B 2") and teacher.list().size == 2
  expect teacher.screen == finished
  teacher.press("u")
  expect teacher.says("Greed is stuck at 3")
}

test "pushes, changes, r and o are each undone in their turn" {
  var teacher = Teacher.built_in()
  teacher.press("g\re" + up + "2\rrog\r")
  expect teacher.list() == ["1. +3 along S → A → B → T"]

  teacher.press("u")
  expect teacher.list().is_empty() and teacher.flows().has("B→T 0/3")
  teacher.press("u")
  expect teacher.list().is_empty() and teacher.flows().has("B→T 0/2") and teacher.is_changed()
  teacher.press("u")
  expect teacher.has_total(3) and teacher.flows().has("B→T 2/2 -1")
  expect teacher.list().last() == "2. Narrowed B→T from 3 to 2: 1 rerouted, 0 lost"
  teacher.press("u")
  expect teacher.flows().has("B→T 3/3 +3") and not teacher.is_changed()
  teacher.press("u")
  expect teacher.flows() == ["A→B 0/3", "A→T 0/2", "B→T 0/3", "S→A 0/3", "S→B 0/2"]

  start = copy teacher.screen
  teacher.press("u")
  expect teacher.screen == start
}

test "an r or an o that only clears the path isn't counted" {
  var teacher = Teacher.built_in()
  teacher.press("g\rr" + right + each("r", "o"))
  expect teacher.below()[0] == "Path: S"
  teacher.press("u")
  expect teacher.list() == ["1. +3 along S → A → B → T"]
}

test "an r that only empties the list is counted" {
  var teacher = Teacher.built_in()
  teacher.press("e4\re3\r" + each("r", "o") + "u")
  expect teacher.list() == ["1. Widened S→A from 3 to 4", "2. Narrowed S→A from 4 to 3"]
}

test "undoing an r clears the path and the amount, as undoing a push does" {
  var teacher = Teacher.built_in()
  teacher.press("g\r")
  stuck = copy teacher.screen
  teacher.press("f1rg2u")
  expect teacher.screen == stuck
}

test "each network undoes its own r" {
  var teacher = Teacher.built_in()
  teacher.press("g\rrnu")
  expect teacher.header().starts_with("2/4") and teacher.has_total(0)
  teacher.press("pu")
  expect teacher.has_total(3)
}
