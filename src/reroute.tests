import random
import ./network { Network, Pipe }
import ./samples { Sketch, back, fill, forward, least_cut, random_network, trap }

// Junction 0 is the source, and 1 is the sink. Each pipe is its two ends and its capacity.
fn flow_through(pipes: [(Size, Size, Amount)], paths: [List<Size>]) -> Flow {
  var flow = Flow.new(Network {
    names: List.filled_by(8, i => "J{i}"),
    pipes: pipes.map(((from, to, capacity)) => Pipe { from, to, capacity }),
    source: 0,
    sink: 1,
  })

  for path in paths { fill(edit flow, path.map(pipe => forward(pipe))) }
  flow
}

test "an excess is rerouted, taking flow back if need be, and only the rest is lost" {
  (capacity, rerouted, lost, amounts) =
    each((9, 0, 0, [3, 0, 3, 0, 3]), (2, 1, 0, [3, 0, 2, 1, 2]), (0, 2, 1, [2, 0, 0, 2, 0]))

  var flow = Flow.new(trap())
  fill(edit flow, [forward(0), forward(2), forward(4)])
  expect change_capacity(edit flow, 4, capacity) == Excess { rerouted, lost }
  expect flow.amounts == amounts and flow.total == 3 - lost
}

test "the shortest detour is filled first, though a longer one is wider and comes earlier" {
  var flow = flow_through([(0, 1, 5), (0, 2, 9), (2, 1, 9), (0, 1, 2)], [[0]])
  expect change_capacity(edit flow, 0, 2) == Excess { rerouted: 3, lost: 0 }
  expect flow.amounts == [2, 1, 1, 2]
}

test "a detour may pass through the source and the sink, but not by a pipe into or out of them" {
  // The flow goes 0 → 2 → 3 → 1. Pipes 0 and 1 would be found before the steps that take it back.
  var flow =
    flow_through([(2, 0, 4), (1, 3, 4), (0, 1, 3), (0, 2, 4), (2, 3, 4), (3, 1, 4)], [[3, 4, 5]])

  expect change_capacity(edit flow, 4, 0) == Excess { rerouted: 3, lost: 1 }
  expect flow.amounts == [0, 0, 3, 0, 0, 0]
}

test "flow that only goes round a loop isn't lost" {
  // 0 → 2 → 3 → 1 and 0 → 3 → 2 → 1, so pipes 1 and 4 make a loop.
  var flow = flow_through(
    [(0, 2, 1), (2, 3, 1), (3, 1, 1), (0, 3, 1), (3, 2, 1), (2, 1, 1)],
    [[0, 1, 2], [3, 4, 5]],
  )

  expect change_capacity(edit flow, 1, 0) == Excess { rerouted: 1, lost: 0 }
  expect flow.amounts == [1, 0, 1, 1, 0, 1] and flow.total == 2
}

test "a loss is shared by all of the pipes that fed the narrowed one, and spares the others" {
  var flow = flow_through(
    [(0, 1, 7), (0, 2, 1), (0, 2, 2), (2, 3, 3), (3, 1, 2), (3, 1, 1)],
    [[0], [1, 3, 5], [2, 3, 4]],
  )

  expect change_capacity(edit flow, 3, 0) == Excess { rerouted: 0, lost: 3 }
  expect flow.amounts == [7, 0, 0, 0, 0, 0]
}

// The fewest steps in a detour around a pipe, found by relaxing every pipe over and over.
fn shortest_detour(flow: Flow, avoided: Size) -> Int? {
  network = flow.network
  far = network.names.size
  var distances = List<Int>.filled(far, far)
  distances[network.pipes[avoided].from] = 0
  for _ in 0..far {
    for index, pipe in network.pipes {
      if index == avoided or pipe.to == network.source or pipe.from == network.sink { continue }
      (from, to) = (distances[pipe.from], distances[pipe.to])
      if flow.amounts[index] < pipe.capacity { distances[pipe.to] = min(to, from + 1) }
      if flow.amounts[index] > 0 { distances[pipe.from] = min(from, to + 1) }
    }
  }

  distance = distances[network.pipes[avoided].to]
  if distance < far { distance } else { none }
}

fn expect_a_true_change(edit flow: Flow, pipe: Size, capacity: Amount) {
  before = copy flow
  excess = change_capacity(edit flow, pipe, capacity)
  expect flow.total == min(before.total, least_cut(flow.network))
  expect excess.lost == before.total - flow.total
  expect excess.amount() == max(before.amounts[pipe] - capacity, 0)

  // One unit takes a shortest detour. If there's none, it's lost, and no pipe gains.
  changed = List.filled_by(flow.amounts.size, i => flow.amounts[i] - before.amounts[i])
  if excess.rerouted == 0 { expect changed.all(change => change <= 0) }
  if excess.amount() == 1 {
    match shortest_detour(before, pipe) {
      some(length) => expect changed.count(change => change != 0) == length + 1
      none => expect excess.lost == 1
    }
  }
}

// Pushes along paths that wander, so that some flow goes round loops, and changes pipes in between.
fn push_and_change(network: Network, seed: u32) {
  if network.pipes.is_empty() { return }
  var flow = Flow.new(network), rng = random.new(seed)
  for _ in 0..12 {
    for _ in 0..3 {
      steps = flow.open_steps().filter(_ => rng.below(4) > 0)
      if search.explore(flow, steps, network.source, network.sink) is :path(path) {
        fill(edit flow, path)
      }
    }

    pipe = rng.below(network.pipes.size)
    carried = flow.amounts[pipe]
    capacity =
      [max(carried - 1, 0), rng.below(carried + 1), rng.below(2 * carried + 9)][rng.below(3)]
    expect_a_true_change(edit flow, pipe, capacity)
  }
}

test "a change keeps the total, or else the most that the network can carry" (
  sketch: Sketch,
  seed: u32,
) {
  push_and_change(sketch.network(), seed)
}

test "so it does with more junctions, and larger capacities" (seed: u32) {
  push_and_change(random_network(seed, most_junctions: 8), seed)
}
