import ./samples { Sketch, back, fill, forward, least_cut, trap }

// Every path that has room, found by trying every way to go on from `route`.
fn all_paths(flow: Flow, route: [Step] = []) -> List<List<Step>> {
  network = flow.network
  tip = network.tip_of(route)
  if tip == network.sink { return [copy route] }

  var paths = List<List<Step>>()
  for pipe in 0..network.pipes.size {
    for step in [forward(pipe), back(pipe)] {
      is_new = not route.any(earlier => network.start_of(earlier) == network.end_of(step))
      if network.start_of(step) == tip and flow.spare(step) > 0 and is_new {
        paths.append(all_paths(flow, route + [step]))
      }
    }
  }

  paths
}

test "the search goes back through a pipe when it has to, and then finds the cut" {
  var flow = Flow.new(trap())
  fill(edit flow, [forward(0), forward(2), forward(4)])
  expect outlook(flow) == :path([forward(1), back(2), forward(3)])

  fill(edit flow, [forward(1), back(2), forward(3)])
  expect outlook(flow)
    == :cut(Cut { is_near: [true, false, false, false], pipes: [0, 1], capacity: 5 })
}

test "after any pushes, the path that's found is a shortest one" (sketch: Sketch, picks: List<u8>) {
  var flow = Flow.new(sketch.network())
  for pick in picks.first_items(8) {
    paths = all_paths(flow)
    :path(found) = outlook(flow) else {
      expect paths.is_empty() and flow.total == least_cut(flow.network)
      return
    }

    expect paths.has(found) and paths.all(path => path.size >= found.size)
    fill(edit flow, paths[Int(pick) % paths.size])
  }
}

test "greed takes the widest path, and is then stuck short of the answer" {
  var flow = Flow.new(trap())
  expect greedy_path(flow) == [forward(0), forward(2), forward(4)]

  fill(edit flow, [forward(0), forward(2), forward(4)])
  expect greedy_path(flow) is none and flow.total < least_cut(flow.network)
}

test "after any pushes, the greedy path is a widest forward one" (sketch: Sketch, picks: List<u8>) {
  var flow = Flow.new(sketch.network())
  for pick in picks.first_items(8) {
    paths = all_paths(flow)
    forward_paths = paths.filter(path => path.all(step => not step.is_back))
    expect has_forward_path(flow) == not forward_paths.is_empty()
    found = greedy_path(flow) else {
      expect forward_paths.is_empty()
      return
    }

    expect forward_paths.has(found)
    expect forward_paths.all(path => flow.bottleneck(path) <= flow.bottleneck(found))
    fill(edit flow, paths[Int(pick) % paths.size])
  }
}

test "a search can run between any two junctions, and may pass through the source" {
  var flow = Flow.new(trap())
  fill(edit flow, [forward(0), forward(3)])  // S → A → T
  expect explore(flow, flow.open_steps(), 1, 3) == :path([back(3), forward(2)])
  expect explore(flow, [back(0), forward(1)], 2, 3) == :path([back(0), forward(1)])
  expect explore(flow, [back(0), forward(4)], 2, 3) == :stopped([true, false, true, false])
}
