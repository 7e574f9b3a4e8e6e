// Quitting, as the class sees it on a standard terminal.
import ./board { Board }
import ./classroom {
  Teacher, down, escape, left, page_down, page_up, pasted, quit_warning, right, up,
}
import ./flow { Flow }
import ./run { Entry }
import ./sight

test "with nothing to undo, q quits at once" {
  var teacher = Teacher.built_in()
  teacher.press(each("", "g", "r", "g\ru", "g\rruu", "g2", "a", "e7", "?") + "q")
  expect teacher.session.has_quit()
}

test "if any network has something to undo, q asks, and y quits" {
  var teacher = Teacher.built_in()
  teacher.press(each("g\r", "g\rr", "e4\ro", "g\rn", "g\re", "g\r?") + "q")
  expect teacher.is_asked_to_quit()
  teacher.press("y")
  expect teacher.session.has_quit()
}

test "n only closes the warning" {
  var teacher = Teacher.built_in()
  teacher.press("g\rnqn")
  expect not teacher.session.has_quit() and not teacher.is_asked_to_quit()
  expect teacher.header().starts_with("2/4")
}

test "going back keeps e's question, the amount and the help" {
  var teacher = Teacher.built_in()
  teacher.press("g\rf1e7q")
  expect teacher.is_asked_to_quit()
  teacher.press(escape)
  expect teacher.below()[0].ends_with("New capacity: 7") and not teacher.is_asked_to_quit()

  for keys in [escape, "q\r", "qq"] {
    teacher.press(keys)
    expect teacher.says("Enter pushes 1 (typed), taking 1 back from A→B.") and teacher.has_total(3)
  }

  teacher.press("?")
  help = copy teacher.screen
  teacher.press("q")
  expect teacher.is_asked_to_quit()
  teacher.press(escape)
  expect teacher.screen == help and not teacher.session.has_quit()
}

// Every key that's sent as one byte, apart from Ctrl-C, and some of each other kind.
fn all_keys() -> List<Text> {
  bytes = List.filled_by(128, code => "{Char(u8(code))}").filter(key => key != "\x03")
  bytes + [up, down, left, right, page_up, page_down, "\x1b[3~", "\x1bOP", "\x1bq", "\x1by", "é"]
}

// Each flow and list that u could go back to, from the first one to the one that's shown.
fn past_of(take board: Board) -> List<(Flow, List<Frozen<Entry>>)> {
  var past = List<(Flow, List<Frozen<Entry>>)>()
  while past.last() != (board.run.flow, board.run.history) {
    past.push((board.run.flow, board.run.history))
    board.apply(:undo)
  }

  past.reversed()
}

test "no single key but u or Ctrl-C loses a push or a change for good" (seed: u32) {
  start = Teacher.at_work(seed)
  pasts = start.app.boards.map(board => past_of(board))
  for key in all_keys().filter(key => key != "u") {
    var teacher = copy start
    teacher.press(key)
    for index, past in pasts {
      if teacher.session.has_quit() { expect past.size == 1 }
      expect past_of(teacher.app.boards[index]).first_items(past.size) == past
    }
  }
}

test "any key but y only closes the warning" (seed: u32) {
  var before = Teacher.at_work(seed)
  if before.app.board().is_playing { before.press("a") }
  var asked = copy before
  asked.press("q")
  if asked.session.has_quit() { return }

  expect asked.is_asked_to_quit()
  for key in all_keys().filter(key => key != "y") {
    var after = copy asked
    after.press(key)
    expect after.screen == before.screen and after.app == before.app
    expect not after.session.has_quit()
  }
}

test "a paste isn't a key, so it doesn't answer the warning" {
  var teacher = Teacher.built_in()
  teacher.press("g\rfq")
  (screen, app) = (copy teacher.screen, copy teacher.app)
  teacher.press(pasted(each("y", "1")))
  expect teacher.is_asked_to_quit() and teacher.screen == screen and teacher.app == app
}

test "going back leaves the panes, the list and the help where they were scrolled to" {
  var teacher = Teacher.with_file("source S / sink T{" / S -> T 1".repeat(30)}", (80, 14))
  teacher.press("f\r".repeat(20))
  for keys in ["j", page_up, "?", page_down] {
    unscrolled = copy teacher.screen
    teacher.press(keys)
    scrolled = copy teacher.screen
    expect scrolled != unscrolled
    for key in ["k", page_up, page_down] {
      teacher.press("q")
      teacher.press(key)
      expect teacher.screen == scrolled
    }
  }
}

test "on a small screen, the whole warning can be read" {
  var teacher =
    Teacher.with_file("source S / sink T / S -> T 4", (each(30, 80, 200), each(5, 7, 12)))
  teacher.press("g\r" + each("", "e", "?") + "q")
  inside = sight.pane(teacher.screen, "Quit").map(row => sight.text_of(row))
  expect inside.join(" ").words().list().join(" ") == quit_warning
}
