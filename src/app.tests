import ./classroom { Teacher }

// Pushes greedily for as long as that's possible, and then by shortest paths. Returns both totals.
fn greedy_and_best(take lesson: Lesson) -> (Int, Int) {
  var board = Board.new(lesson)
  while board.run.final_cut() is none and not board.is_greed_stuck {
    board.apply(:greediest)
    board.apply(:confirm)
  }

  greedy = board.run.flow.total
  while board.run.final_cut() is none {
    board.apply(:shortest)
    board.apply(:confirm)
  }

  (greedy, board.run.flow.total)
}

test "greed falls short in the built-in lessons" {
  expect built_in_lessons().map(lesson => greedy_and_best(lesson))
    == [(3, 5), (9, 12), (2, 3), (12, 16)]
}

test "n and p go through the lessons, and each keeps its run" {
  var teacher = Teacher.built_in()
  teacher.press("g\rn")
  expect teacher.shows("2/4  The bottleneck in the middle")
  teacher.press("pp")
  expect teacher.shows("4/4  The waterworks")
  teacher.press("n")
  expect teacher.shows("Flow from S to T: 3")
}

test "p goes to the previous lesson, and n to the next" {
  var teacher = Teacher.built_in()
  for (key, page) in [("p", " 4/4 "), ("p", " 3/4 "), ("n", " 4/4 ")] {
    teacher.press(key)
    expect teacher.text().starts_with(page)
  }
}

test "one file has no page number, and n and p do nothing" {
  var teacher = Teacher.with_file("title Mill / note Read this. / source S / sink T / S -> T 30")
  teacher.press("")
  expect teacher.header().starts_with("Mill") and not teacher.header().contains("1/1")
  opening = copy teacher.screen
  for key in ["n", "p"] {
    teacher.press(key)
    expect teacher.screen == opening
  }
}
