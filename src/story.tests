import ./board { Command }
import ./lesson { Lesson }
import ./network { Amount, Pipe }
import ./run { Run }
import ./samples { back, forward, least_cut, random_network, trap }

fn status_after(commands: [Command], take network: Network = trap()) -> (Text, Text) {
  var board = Board.new(Lesson { title: "", note: "", network })
  for command in commands { board.apply(command) }
  told = status(board)
  (told.headline, told.advice)
}

test "the story of the greedy trap" {
  expect status_after([]) == ("Path: S", "Next (choice 1 of 2): to A, with 3 spare in S→A.")
  expect status_after([:next_choice]).1 == "Next (choice 2 of 2): to B, with 2 spare in S→B."
  expect status_after([:greediest]) == ("Path: S → A → B → T", "Enter pushes 3.")
  expect status_after([:greediest, :confirm]).0
    == "Greed is stuck at 3, but a path that takes flow back can add more."
  expect status_after([:greediest, :confirm, :follow])
    == ("Path: S → B", "Next (choice 1 of 1): to A, taking back up to 3 from A→B.")
  expect status_after([:greediest, :confirm, :shortest])
    == ("Path: S → B ⇢ A → T", "Enter pushes 2, taking 2 back from A→B.")
  expect status_after([:greediest, :confirm, :shortest, :confirm])
    == (
      "Full! The flow is 5 and the cut's capacity is 5, so no flow is larger.",
      "Every way from S to T uses a red ═ pipe, and those are full: S→A 3 + S→B 2.",
    )
}

test "greed isn't stuck after the push that blocked it is undone" {
  expect status_after([:greediest, :confirm, each(Command.undo, Command.restart)]).0 == "Path: S"
}

test "a dead end says how to get out" {
  // B has no way out, and is drawn first.
  network = Network { ..trap(), pipes: copy trap().pipes[..4] }
  expect status_after([:follow], network)
    == ("Path: S → B", "That's a dead end. Press ← to step back.")
}

test "a network with no way through has an empty cut" {
  expect status_after([], Network { ..trap(), pipes: [] }).1
    == "No pipes lead from S to T, so the cut is empty."
}

test "each pipe that loses flow is named" {
  expect taking_back(trap(), [back(4), forward(3), back(2)], 2)
    == ", taking 2 back from each of B→T, A→B"
  expect taking_back(trap(), [back(4), back(2), back(0)], 1)
    == ", taking 1 back from each of B→T, A→B, S→A"
}

// S → A → B → T, in a line.
fn line_of(capacities: [Amount]) -> Network {
  ends: List<(Size, Size)> = [(0, 2), (2, 3), (3, 1)]
  pipes = List.filled_by(3, i => Pipe { from: ends[i].0, to: ends[i].1, capacity: capacities[i] })
  Network { ..trap(), pipes }
}

test "Enter is said to push the room in the narrowest step, wherever that is" {
  network = line_of(each([2, 5, 7], [5, 2, 7], [7, 5, 2]))
  expect status_after([:shortest], network).1 == "Enter pushes 2."
}

test "what's taken back is said to be the push's amount, and not all that the pipe carries" {
  var pipes = trap().pipes
  pipes[1].capacity = 1
  expect status_after([:greediest, :confirm, :shortest], Network { ..trap(), pipes }).1
    == "Enter pushes 1, taking 1 back from A→B."
}

test "the ending lists every pipe of the cut, and they add up to the flow" (seed: u32) {
  network = random_network(seed, most_junctions: 8)
  var board = Board.new(Lesson { title: "", note: "", network })
  while board.run.final_cut() is none {
    board.apply(:shortest)
    board.apply(:confirm)
  }

  (told, best) = (status(board), least_cut(network))
  expect told.headline.contains("The flow is {best} and the cut's capacity is {best},")

  // Strike out each pipe that's listed. No way through may be left, not even an empty one.
  var left = network.pipes, sum = 0
  if told.advice.cut_text("those are full: ").1 is some(terms) {
    for term in terms.trim_suffix(".").split_text(" + ") {
      at = left.find_where(pipe => {
        term == "{network.names[pipe.from]}→{network.names[pipe.to]} {pipe.capacity}"
      }) else panic("{term} isn't a pipe")

      sum += left.remove(at).capacity
    }
  }

  expect sum == best
  expect least_cut(Network { ..network, pipes: left.map(pipe => Pipe { ..pipe, capacity: 1 }) })
    == 0
}

test "a change is told with its two counts only if there was an excess" {
  (pipe, capacity, text) = each(
    (4, 9, "Widened B→T from 3 to 9"),
    (1, 0, "Narrowed S→B from 2 to 0"),
    (4, 2, "Narrowed B→T from 3 to 2: 1 rerouted, 0 lost"),
    (4, 0, "Narrowed B→T from 3 to 0: 2 rerouted, 1 lost"),
  )

  var run = Run.new(trap())
  expect run.find_greediest()
  run.push(run.room())
  run.change_capacity(pipe, capacity)
  expect entry_text(run.history[1].value) == text
}
