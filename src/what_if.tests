// Changing a capacity, as the class sees it on a standard terminal.
import ./classroom { Teacher, down, up }

test "widening a red pipe reopens the run, and undo closes it again" {
  var teacher = Teacher.built_in()
  teacher.press("ng\rg\rf\re")
  expect teacher.below()[0] == "What if? Pipe 3 of 8, A→C, carries 4 of 4. New capacity:"

  teacher.press("9\r")
  expect teacher.flows().has("A→C 4/9") and teacher.changed_flows().is_empty()
  expect teacher.arrows().all(arrow => arrow.style.color is not :red)
  expect teacher.is_changed() and teacher.says("Greed is stuck at 12")
  expect teacher.below().last() == "4. Widened A→C from 4 to 9"

  teacher.press("f")
  expect teacher.says("Path: S → B → D ⇢ A → C → T Enter pushes 2,")
  teacher.press("\r")
  expect teacher.is_over_at(14, "S→A 9 + B→D 5")
  teacher.press("uu")
  expect teacher.is_over_at(12, "A→C 4 + D→T 8") and not teacher.is_changed()
}

test "widening can move the cut and leave the run over" {
  var teacher = Teacher.built_in()
  teacher.press("g\rf\re")
  expect teacher.says("Pipe 1 of 5, S→A,")
  teacher.press("10")
  expect teacher.below()[0].ends_with("New capacity: 10")
  teacher.press("\r")
  expect teacher.flows().has("S→A 3/10") and teacher.is_over_at(5, "A→T 2 + B→T 3")

  teacher.press("e")
  expect teacher.says("Pipe 4 of 5, A→T,")
  teacher.press(down + down + "3\r")
  expect teacher.below().last() == "4. Narrowed S→A from 10 to 3"
  expect teacher.is_over_at(5, "S→A 3 + S→B 2") and not teacher.is_changed()
}

test "narrowing reroutes what it can, and loses the rest" {
  var teacher = Teacher.built_in()
  teacher.press("g\re" + up)
  expect teacher.says("Pipe 5 of 5, B→T,")
  teacher.press("2\r")
  expect teacher.below().last() == "2. Narrowed B→T from 3 to 2: 1 rerouted, 0 lost"
  expect teacher.flows() == ["A→B 2/3 -1", "A→T 1/2 +1", "B→T 2/2 -1", "S→A 3/3", "S→B 0/2"]
  expect teacher.says("Greed is stuck at 3")

  teacher.press("ue" + up + "0\r")
  expect teacher.below().last() == "2. Narrowed B→T from 3 to 0: 2 rerouted, 1 lost"
  expect teacher.flows() == ["A→B 0/3 -3", "A→T 2/2 +2", "B→T 0/0 -3", "S→A 2/3 -1", "S→B 0/2"]
  expect teacher.is_over_at(2, "A→T 2 + B→T 0")
}

test "each network keeps its changes, r keeps them too, and o drops them" {
  var teacher = Teacher.built_in()
  teacher.press("")
  opening = copy teacher.screen
  teacher.press("g\re" + up + "2\rue" + up + "0\r")
  narrowed = copy teacher.screen
  teacher.press("n")
  expect teacher.header().starts_with("2/4") and not teacher.is_changed()
  teacher.press("p")
  expect teacher.screen == narrowed

  teacher.press("r")
  expect teacher.header().ends_with(": 0") and teacher.is_changed()
  expect teacher.flows() == ["A→B 0/3", "A→T 0/2", "B→T 0/0", "S→A 0/3", "S→B 0/2"]
  teacher.press("u")
  expect teacher.screen == narrowed
  teacher.press("rg\r")
  expect teacher.is_over_at(2, "A→T 2 + B→T 0")
  teacher.press("o")
  expect teacher.screen == opening
}

test "a loss only touches the pipes that carried it" {
  var teacher = Teacher.built_in()
  teacher.press("nng\rg\rf\re" + down.repeat(4))
  expect teacher.header().ends_with(": 3") and teacher.says("Pipe 5 of 11, Ann→Cook,")
  teacher.press("0\r")
  expect teacher.below().last() == "4. Narrowed Ann→Cook from 1 to 0: 0 rerouted, 1 lost"
  expect teacher.changed_flows() == ["Ann→Cook 0/0 -1", "Cook→T 0/1 -1", "S→Ann 0/1 -1"]
  expect teacher.is_over_at(2, "Ann→Cook 0 + Dry→T 1 + Wash→T 1")
}

test "nothing is rerouted into the source" {
  var teacher = Teacher.with_file(
    "source S / sink T / junctions A B / S -> A 3 / A -> B 3 / B -> T 3 / B -> S 3 / S -> T 2"
  )

  teacher.press("g\re" + down + down + "0\r")
  expect teacher.below().last() == "2. Narrowed B→T from 3 to 0: 2 rerouted, 1 lost"
  expect teacher.flows() == ["A→B 0/3 -3", "B→S 0/3", "B→T 0/0 -3", "S→A 0/3 -3", "S→T 2/2 +2"]
  expect teacher.is_over_at(2, "B→T 0 + S→T 2")
}

test "pipes between the same two junctions are changed one at a time" {
  var teacher = Teacher.with_file("source S / sink T / S -> T 4 / S -> T 3")
  teacher.press("g\re" + down + "2\r")
  expect teacher.below().last() == "2. Narrowed S→T from 3 to 2"
    and teacher.header().ends_with(": 4")
  teacher.press("e1\r")
  expect teacher.below().last() == "3. Narrowed S→T from 4 to 1: 2 rerouted, 1 lost"
  expect teacher.is_over_at(3, "S→T 1 + S→T 2")
}
