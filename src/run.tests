import ./samples { Sketch, back, forward, least_cut, trap }

test "a route is chosen a step at a time, and can't revisit a junction or go past the sink" {
  var run = Run.new(trap())
  expect run.choices() == [forward(0), forward(1)]
  run.extend_route(forward(0))
  run.extend_route(forward(3))
  expect run.is_at_sink() and run.choices().is_empty()
  run.push(run.room())

  // S→A now has flow to send back, but the route has already been to S.
  run.extend_route(forward(0))
  expect run.choices() == [forward(2)]
  run.shorten_route()
  expect run.route.is_empty()
}

test "the run isn't over when greed is stuck, but is after flow has been taken back" {
  var run = Run.new(trap())
  expect run.find_greediest()
  run.push(run.room())
  expect not run.find_greediest() and run.final_cut() is none

  run.extend_route(forward(1))
  expect run.choices() == [back(2)]
  run.find_shortest()
  run.push(run.room())
  expect run.history.map(push => (push.gain(), push.takes_back())) == [(3, false), (2, true)]
  expect run.final_cut()?.capacity == 5
}

test "a push can leave room in its path, and is listed and undone like any other" {
  var run = Run.new(trap())
  expect run.find_greediest() and run.room() == 3
  run.push(2)
  expect run.flow.amounts == [2, 0, 2, 0, 2] and run.history.map(push => push.gain()) == [2]
  expect run.find_greediest() and run.room() == 1
  run.undo()
  expect run == Run.new(trap())
}

test "undo reopens a finished run, and does nothing at the start" {
  var run = Run.new(trap())
  while run.final_cut() is none {
    run.find_shortest()
    run.push(run.room())
  }

  run.undo()
  expect run.final_cut() is none
  for _ in 0..5 { run.undo() }
  expect run == Run.new(trap())
}

test "a network with no way through is finished from the start" {
  run = Run.new(Network { ..trap(), pipes: [] })
  expect run.final_cut()?.capacity == 0
}

test "a change can end a run or reopen it, and undo brings back the capacities and the flow" {
  var run = Run.new(trap())
  expect run.find_greediest()
  run.push(run.room())
  stuck = copy run
  run.find_shortest()
  run.change_capacity(4, 0)
  expect run.final_cut()?.capacity == 2 and run.route.is_empty()
  expect run.history.map(entry => (entry.gain(), entry.takes_back())) == [(3, false), (-1, false)]

  narrowed = copy run
  run.change_capacity(3, 4)
  expect run.final_cut() is none and run.flow.amounts == narrowed.flow.amounts
  run.undo()
  expect run == narrowed
  run.undo()
  expect run == stuck
}

type Move = extend(u8) | shorten | greedy | undo | change(u8, u8)

test "whatever a student does, the run can end, at the least cut" (
  sketch: Sketch,
  moves: List<Move>,
) {
  var run = Run.new(sketch.network())
  for move in moves {
    choices = run.choices()
    match move {
      :extend(pick) => if choices.size > 0 { run.extend_route(choices[Int(pick) % choices.size]) }
      :shorten => run.shorten_route()
      :greedy => _ = run.find_greediest()
      :undo => run.undo()
      :change(pick, capacity) => {
        count = run.flow.network.pipes.size
        if count > 0 { run.change_capacity(Int(pick) % count, Int(capacity) % 13) }
      }
    }

    if run.is_at_sink() { run.push(run.room()) }
  }

  // Whatever the search finds, a student could have chosen.
  while (copy run.outlook) is :path(path) {
    run.clear_route()
    for step in path {
      expect run.choices().has(step)
      run.extend_route(step)
    }

    run.push(run.room())
  }

  expect run.flow.total == least_cut(run.flow.network)
  expect run.history.sum(entry => entry.gain()) == run.flow.total
}
