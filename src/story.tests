import ./board { Command }
import ./lesson { Lesson }
import ./samples { back, forward, trap }

fn status_after(commands: [Command], take network: Network = trap()) -> (Text, Text) {
  var board = Board.new(Lesson { title: "", note: "", network })
  for command in commands { board.apply(command) }
  told = status(board)
  (told.headline, told.advice)
}

test "the story of the greedy trap" {
  expect status_after([]) == ("Path: S", "Next (choice 1 of 2): to A, with 3 spare in S→A.")
  expect status_after([:greediest]) == ("Path: S → A → B → T", "Enter pushes 3.")
  expect status_after([:greediest, :confirm]).0
    == "Greed is stuck at 3, but a path that takes flow back can add more."
  expect status_after([:greediest, :confirm, :follow])
    == ("Path: S → B", "Next (choice 1 of 1): to A, taking back up to 3 from A→B.")
  expect status_after([:greediest, :confirm, :shortest])
    == ("Path: S → B ⇢ A → T", "Enter pushes 2, taking 2 back from A→B.")
  expect status_after([:greediest, :confirm, :shortest, :confirm])
    == (
      "Full! The flow is 5 and the cut's capacity is 5, so no flow is larger.",
      "Every way from S to T uses a red ═ pipe, and those are full: S→A 3 + S→B 2.",
    )
}

test "greed isn't stuck after the push that blocked it is undone" {
  expect status_after([:greediest, :confirm, each(Command.undo, Command.restart)]).0 == "Path: S"
}

test "a dead end says how to get out" {
  // B has no way out, and is drawn first.
  network = Network { ..trap(), pipes: copy trap().pipes[..4] }
  expect status_after([:follow], network)
    == ("Path: S → B", "That's a dead end. Press ← to step back.")
}

test "a network with no way through has an empty cut" {
  expect status_after([], Network { ..trap(), pipes: [] }).1
    == "No pipes lead from S to T, so the cut is empty."
}

test "each pipe that loses flow is named" {
  expect taking_back(trap(), [back(4), forward(3), back(2)], 2)
    == ", taking 2 back from each of B→T, A→B"
}
