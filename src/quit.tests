// Quitting, as the class sees it on a standard terminal.
import ./classroom { Teacher, escape }

const question = "Quit, and lose all your work? y quits, and any other key goes back."

fn Teacher.is_asked(self) -> Bool {
  not @session.has_quit() and @lines().any(line => line.contains(question))
}

test "with nothing to undo, q quits at once" {
  var teacher = Teacher.built_in()
  teacher.press(each("", "g", "r", "g\ru", "g\rruu", "g2", "a", "e7", "?") + "q")
  expect teacher.session.has_quit()
}

test "if any network has something to undo, q asks, and y quits" {
  var teacher = Teacher.built_in()
  teacher.press(each("g\r", "g\rr", "e4\ro", "g\rn", "g\re", "g\r?") + "q")
  expect teacher.is_asked()
  teacher.press("y")
  expect teacher.session.has_quit()
}

test "n only closes the question" {
  var teacher = Teacher.built_in()
  teacher.press("g\rnqn")
  expect not teacher.session.has_quit() and not teacher.is_asked()
  expect teacher.header().starts_with("2/4")
}

test "going back keeps e's question, the amount and the help" {
  var teacher = Teacher.built_in()
  teacher.press("g\rf1e7q")
  expect teacher.is_asked()
  teacher.press(escape)
  expect teacher.below()[0].ends_with("New capacity: 7") and not teacher.is_asked()

  for keys in [escape, "q\r", "qq"] {
    teacher.press(keys)
    expect teacher.says("Enter pushes 1 (typed), taking 1 back from A→B.") and teacher.has_total(3)
  }

  teacher.press("?")
  help = copy teacher.screen
  teacher.press("q")
  expect teacher.is_asked()
  teacher.press(escape)
  expect teacher.screen == help and not teacher.session.has_quit()
}
