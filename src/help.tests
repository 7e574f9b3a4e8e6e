// The help and the line of keys, on a standard terminal.
import ./classroom { Teacher, escape, trap_after }
import ./samples { trap }

test "the line of keys fits the screen" {
  var teacher = Teacher.built_in()
  teacher.press("")
  expect teacher.lines()[23]
    == "↑↓→← path Enter push g greedy f find a auto e edit u undo n next ? help q quit"
}

test "the help gives the keys, and all of it is in sight" {
  var teacher = Teacher.built_in()
  teacher.press(each("?", "a?"))
  for words in [
    "0-9          type the amount",
    "Backspace    delete a digit",
    "e            what if?",
    "u            undo the last push, change, r or o",
    "o            bring back",
    "PgDn scroll the words below)",
  ] {
    expect teacher.shows(words)
  }

  lines = teacher.lines()
  expect lines[0].contains("╭ Help (Esc closes)") and lines[1].contains("Bars are junctions")
  expect lines[22].contains("q            quit") and lines[23].contains("╰──")
}

test "the help holds the run still until it's closed" {
  var teacher = Teacher.with_network(trap())
  teacher.press("a?")
  expect teacher.shows("Bars are junctions")
  teacher.press("g")
  teacher.wait_beats(3)
  expect teacher.app.board().run == trap_after("").run
  teacher.press(each(escape, "?", "\r"))
  expect not teacher.shows("Bars are junctions")
}
