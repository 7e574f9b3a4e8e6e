// Pushes greedily for as long as that's possible, and then by shortest paths. Returns both totals.
fn greedy_and_best(take lesson: Lesson) -> (Int, Int) {
  var board = Board.new(lesson)
  while board.run.final_cut() is none and not board.is_greed_stuck {
    board.apply(:greediest)
    board.apply(:confirm)
  }

  greedy = board.run.flow.total
  while board.run.final_cut() is none {
    board.apply(:shortest)
    board.apply(:confirm)
  }

  (greedy, board.run.flow.total)
}

test "greed falls short in the built-in lessons" {
  expect built_in_lessons().map(lesson => greedy_and_best(lesson))
    == [(3, 5), (9, 12), (2, 3), (12, 16)]
}
