// How much each pipe carries, and the one way to change that: a push along a path.
import ./network { Amount, Network, Pipe, Step }

pub type Flow {
  pub readonly network: Network,
  pub readonly amounts: List<Amount>,  // one for each pipe
  pub readonly total: Amount,
}
  claim @amounts.size == @network.pipes.size

  // No pipe carries more than its capacity.
  claim every index, pipe in @network.pipes { @amounts[index] <= pipe.capacity }

  // Every junction between the source and the sink passes on exactly what it receives.
  claim every junction in 0..@network.names.size {
    if junction != @network.source and junction != @network.sink {
      sent(@network.pipes, @amounts, junction) == received(@network.pipes, @amounts, junction)
    }
  }

  // The total is what leaves the source, and all of it arrives at the sink.
  claim net_sent(@network.pipes, @amounts, @network.source) == @total
  claim net_sent(@network.pipes, @amounts, @network.sink) == -@total

pub spec fn carried(amounts: [Amount], pipe: Int) -> Int { amounts.get(pipe) else 0 }

pub spec fn sent(pipes: [Pipe], amounts: [Amount], junction: Int) -> Int {
  range_list(0, pipes.size)
    .sum(i => if pipes[i].from == junction { carried(amounts, i) } else { 0 })
}

pub spec fn received(pipes: [Pipe], amounts: [Amount], junction: Int) -> Int {
  range_list(0, pipes.size).sum(i => if pipes[i].to == junction { carried(amounts, i) } else { 0 })
}

pub spec fn net_sent(pipes: [Pipe], amounts: [Amount], junction: Int) -> Int {
  sent(pipes, amounts, junction) - received(pipes, amounts, junction)
}

pub fn Flow.new(take network: Network) -> Flow {
  claim result.network == network and result.total == 0
  claim every amount in result.amounts { amount == 0 }

  Flow { amounts: List.filled(network.pipes.size, 0), network, total: 0 }
}

// How much could be pushed through a step.
pub fn Flow.spare(self, step: Step) -> Amount {
  // Filling a pipe's spare capacity makes it full, and sending its flow back makes it empty.
  claim if step.is_back {
    @amounts[step.pipe] - result == 0
  } else {
    @amounts[step.pipe] + result == @network.pipes[step.pipe].capacity
  }

  amount = @amounts[step.pipe]
  if step.is_back { amount } else { @network.pipes[step.pipe].capacity - amount }
}

pub spec fn Flow.is_open(self, step: Step) -> Bool {
  step.pipe < @network.pipes.size and @spare(step) > 0
}

// The steps that have room, which are the arrows of the spare pane.
pub fn Flow.open_steps(self) -> List<Step> {
  claim every step in result { @is_open(step) }
  claim every step: Step {
    if @is_open(step) { result.has(step) }
  }

  var steps = List<Step>()
  for pipe in 0..@network.pipes.size {
    forward = Step { pipe, is_back: false }
    back = Step { pipe, is_back: true }
    if @spare(forward) > 0 { steps.push(forward) }
    if @spare(back) > 0 { steps.push(back) }
  }

  steps
}

// A route has room in every step, and visits no junction twice.
pub spec fn Flow.is_route_from(self, start: Int, steps: [Step]) -> Bool {
  (every step in steps { @is_open(step) })
    and (steps.size == 0 or @network.start_of(steps[0]) == start)
    and (every i in 1..steps.size { @network.start_of(steps[i]) == @network.end_of(steps[i - 1]) })
    and every last in 0..steps.size {
      every first in 0..=last {
        @network.start_of(steps[first]) != @network.end_of(steps[last])
      }
    }
}

// A path is a route that has reached its goal.
pub spec fn Flow.is_path_between(self, start: Int, goal: Int, steps: [Step]) -> Bool {
  @is_route_from(start, steps) and steps.size > 0 and @network.end_of(steps[steps.size - 1]) == goal
}

// Unless their ends are given, they start at the source, and the goal is the sink.
pub spec fn Flow.is_route(self, steps: [Step]) -> Bool { @is_route_from(@network.source, steps) }

pub spec fn Flow.is_path(self, steps: [Step]) -> Bool {
  @is_path_between(@network.source, @network.sink, steps)
}

// The most that all of these steps have room for.
pub fn Flow.bottleneck(self, steps: [Step]) -> Amount {
  require not steps.is_empty()
  claim every step in steps { result <= @spare(step) }
  claim any step in steps { result == @spare(step) }

  var least = @spare(steps[0])
  for step in steps { least = min(least, @spare(step)) }
  least
}

// Sends as much as the path has room for, and returns how much that was.
pub fn Flow.push(edit self, path: [Step]) -> Amount {
  proved require @is_path(path)
  claim result > 0 and @total == old @total + result
  claim result == (old self).bottleneck(path)
  claim @network == old @network

  // Each step's pipe gains that amount, or loses it if the step goes back. No other pipe changes.
  claim every step in path { @spare(step) == (old self).spare(step) - result }
  claim every pipe, carried_now in @amounts {
    carried_now == (old @amounts)[pipe] or any step in path { step.pipe == pipe }
  }

  amount = @bottleneck(path)
  spec before = self
  for done, step in path {
    invariant @amounts.size == @network.pipes.size
    invariant every i in 0..done {
      @amounts[path[i].pipe]
        == before.amounts[path[i].pipe] + if path[i].is_back { -amount } else { amount }
    }

    // A path uses no pipe twice, so the steps to come still have the room that they had.
    invariant every i in done..path.size { @amounts[path[i].pipe] == before.amounts[path[i].pipe] }

    // The amount has left the source, and is waiting at the junction that the loop has reached.
    invariant every junction in 0..@network.names.size {
      net_sent(@network.pipes, @amounts, junction)
        == net_sent(@network.pipes, before.amounts, junction)
          + (if junction == @network.source { amount } else { 0 })
          - (if junction == reached(@network, path, done) { amount } else { 0 })
    }

    spec earlier = @amounts
    @amounts[step.pipe] += if step.is_back { -amount } else { amount }
    prove every junction in 0..@network.names.size {
      net_sent(@network.pipes, @amounts, junction)
        == net_sent(@network.pipes, earlier, junction)
          + (if junction == @network.start_of(step) { amount } else { 0 })
          - (if junction == @network.end_of(step) { amount } else { 0 })
    } by {
      one_pipe_changes(@network.pipes, earlier, @amounts, step.pipe, junction)
    }
  }

  @total += amount
  amount
}

spec fn reached(network: Network, path: [Step], done: Int) -> Int {
  if path.get(done - 1) is some(step) and step.pipe < network.pipes.size {
    network.end_of(step)
  } else {
    network.source
  }
}

// A change to one pipe is only noticed at its two ends.
proof fn one_pipe_changes(
  pipes: [Pipe],
  before: [Amount],
  after: [Amount],
  at: Int,
  junction: Int,
) {
  require 0 <= at < pipes.size, before.size == pipes.size, after.size == pipes.size
  require every i in 0..pipes.size { i == at or before[i] == after[i] }
  claim net_sent(pipes, after, junction)
    == net_sent(pipes, before, junction)
      + (if junction == pipes[at].from { after[at] - before[at] } else { 0 })
      - (if junction == pipes[at].to { after[at] - before[at] } else { 0 })

  // It changes one term of what a junction sends,
  sum_differs_at(
    range_list(0, pipes.size),
    at,
    i => if pipes[i].from == junction { carried(before, i) } else { 0 },
    i => if pipes[i].from == junction { carried(after, i) } else { 0 },
  )

  // and one term of what it receives.
  sum_differs_at(
    range_list(0, pipes.size),
    at,
    i => if pipes[i].to == junction { carried(before, i) } else { 0 },
    i => if pipes[i].to == junction { carried(after, i) } else { 0 },
  )
}
