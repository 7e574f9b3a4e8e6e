// How much each pipe carries, and the ways to change that, each of which keeps it a flow.
import ./network { Amount, Network, Pipe, Step, is_resized }

pub type Flow {
  pub readonly network: Network,
  pub readonly amounts: List<Amount>,  // one for each pipe
  pub readonly total: Amount,
}
  claim @amounts.size == @network.pipes.size

  // No pipe carries more than its capacity.
  claim every index, pipe in @network.pipes { @amounts[index] <= pipe.capacity }

  // Every junction between the source and the sink passes on exactly what it receives.
  claim every junction in 0..@network.names.size {
    if junction != @network.source and junction != @network.sink {
      sent(@network.pipes, @amounts, junction) == received(@network.pipes, @amounts, junction)
    }
  }

  // The total is what leaves the source, and all of it arrives at the sink.
  claim net_sent(@network.pipes, @amounts, @network.source) == @total
  claim net_sent(@network.pipes, @amounts, @network.sink) == -@total

  // Nothing flows into the source, or out of the sink.
  claim every index, pipe in @network.pipes {
    if pipe.to == @network.source or pipe.from == @network.sink { @amounts[index] == 0 }
  }

pub spec fn carried(amounts: [Amount], pipe: Int) -> Int { amounts.get(pipe) else 0 }

pub spec fn sent(pipes: [Pipe], amounts: [Amount], junction: Int) -> Int {
  range_list(0, pipes.size)
    .sum(i => if pipes[i].from == junction { carried(amounts, i) } else { 0 })
}

pub spec fn received(pipes: [Pipe], amounts: [Amount], junction: Int) -> Int {
  range_list(0, pipes.size).sum(i => if pipes[i].to == junction { carried(amounts, i) } else { 0 })
}

pub spec fn net_sent(pipes: [Pipe], amounts: [Amount], junction: Int) -> Int {
  sent(pipes, amounts, junction) - received(pipes, amounts, junction)
}

pub fn Flow.new(take network: Network) -> Flow {
  claim result.network == network and result.total == 0
  claim every amount in result.amounts { amount == 0 }

  Flow { amounts: List.filled(network.pipes.size, 0), network, total: 0 }
}

// How much could be pushed through a step.
pub fn Flow.spare(self, step: Step) -> Amount {
  // Filling a pipe's spare capacity makes it full, and sending its flow back makes it empty.
  claim if step.is_back {
    @amounts[step.pipe] - result == 0
  } else {
    @amounts[step.pipe] + result == @network.pipes[step.pipe].capacity
  }

  amount = @amounts[step.pipe]
  if step.is_back { amount } else { @network.pipes[step.pipe].capacity - amount }
}

pub spec fn Flow.is_open(self, step: Step) -> Bool {
  step.pipe < @network.pipes.size and @spare(step) > 0
}

// The steps that have room, which are the arrows of the spare pane.
pub fn Flow.open_steps(self) -> List<Step> {
  claim every step in result { @is_open(step) }
  claim every step: Step {
    if @is_open(step) { result.has(step) }
  }

  var steps = List<Step>()
  for pipe in 0..@network.pipes.size {
    forward = Step { pipe, is_back: false }
    back = Step { pipe, is_back: true }
    if @spare(forward) > 0 { steps.push(forward) }
    if @spare(back) > 0 { steps.push(back) }
  }

  steps
}

// A route has room in every step, and visits no junction twice.
pub spec fn Flow.is_route_from(self, start: Int, steps: [Step]) -> Bool {
  (every step in steps { @is_open(step) })
    and (steps.size == 0 or @network.start_of(steps[0]) == start)
    and (every i in 1..steps.size { @network.start_of(steps[i]) == @network.end_of(steps[i - 1]) })
    and every last in 0..steps.size {
      every first in 0..=last {
        @network.start_of(steps[first]) != @network.end_of(steps[last])
      }
    }
}

// A path is a route that has reached its goal.
pub spec fn Flow.is_path_between(self, start: Int, goal: Int, steps: [Step]) -> Bool {
  @is_route_from(start, steps) and steps.size > 0 and @network.end_of(steps[steps.size - 1]) == goal
}

// Unless their ends are given, they start at the source, and the goal is the sink.
pub spec fn Flow.is_route(self, steps: [Step]) -> Bool { @is_route_from(@network.source, steps) }

pub spec fn Flow.is_path(self, steps: [Step]) -> Bool {
  @is_path_between(@network.source, @network.sink, steps)
}

// The most that all of these steps have room for.
pub fn Flow.bottleneck(self, steps: [Step]) -> Amount {
  require not steps.is_empty()
  claim every step in steps { result <= @spare(step) }
  claim any step in steps { result == @spare(step) }

  var least = @spare(steps[0])
  for step in steps { least = min(least, @spare(step)) }
  least
}

// Sends an amount along a path that has room for it.
pub fn Flow.push(edit self, path: [Step], amount: Amount) {
  proved require @is_path(path)
  proved require every step in path { amount <= @spare(step) }
  claim @total == old @total + amount
  claim @network == old @network

  // Each step's pipe gains that amount, or loses it if the step goes back. No other pipe changes.
  claim every step in path { @spare(step) == (old self).spare(step) - amount }
  claim every pipe, carried_now in @amounts {
    carried_now == (old @amounts)[pipe] or any step in path { step.pipe == pipe }
  }

  @amounts = @amounts_after(path, amount, @network.source, @network.sink)
  @total += amount
}

// Takes an amount out of one pipe, and sends it to that pipe's far end by a detour.
pub fn Flow.divert(edit self, pipe: Size, detour: [Step], amount: Amount) {
  proved require pipe < @network.pipes.size, amount <= @amounts[pipe]
  proved require @is_path_between(@network.pipes[pipe].from, @network.pipes[pipe].to, detour)
  proved require every step in detour { @network.can_bypass(pipe, step) and amount <= @spare(step) }
  claim @network == old @network and @total == old @total
  claim @amounts[pipe] == (old @amounts)[pipe] - amount

  Pipe { from, to, .. } = @network.pipes[pipe]
  @amounts = @amounts_after(detour, amount, from, to)
  spec earlier = @amounts
  @amounts[pipe] -= amount
  prove every junction in 0..@network.names.size {
    net_sent(@network.pipes, @amounts, junction)
      == net_sent(@network.pipes, earlier, junction) - moved(amount, from, to, junction)
  } by {
    one_pipe_changes(@network.pipes, earlier, @amounts, pipe, junction)
  }
}

// Takes an amount back through every step of a path from the sink to the source.
pub fn Flow.withdraw(edit self, path: [Step], amount: Amount) {
  proved require @is_path_between(@network.sink, @network.source, path)
  proved require every step in path { step.is_back and amount <= @spare(step) }
  claim @network == old @network and @total == old @total - amount
  claim every step in path { @amounts[step.pipe] == (old @amounts)[step.pipe] - amount }
  claim every pipe, carried_now in @amounts {
    carried_now == (old @amounts)[pipe] or any step in path { step.pipe == pipe }
  }

  @amounts = @amounts_after(path, amount, @network.sink, @network.source)
  @total -= amount
}

// Gives a pipe a capacity that its flow fits in.
pub fn Flow.set_capacity(edit self, pipe: Size, capacity: Amount) {
  proved require pipe < @network.pipes.size, @amounts[pipe] <= capacity
  claim is_resized(old @network, pipe, capacity, @network)
  claim @amounts == old @amounts and @total == old @total

  @network.pipes[pipe].capacity = capacity
}

// What each pipe would carry once an amount had been sent along a path.
fn Flow.amounts_after(self, path: [Step], amount: Amount, start: Size, goal: Size) -> List<Amount> {
  proved require @is_path_between(start, goal, path)
  claim result.size == @amounts.size
  claim every step in path {
    result[step.pipe] == @amounts[step.pipe] + if step.is_back { -amount } else { amount }
  }

  claim every pipe, carried_now in result {
    carried_now == @amounts[pipe] or any step in path { step.pipe == pipe }
  }

  claim every junction in 0..@network.names.size {
    net_sent(@network.pipes, result, junction)
      == net_sent(@network.pipes, @amounts, junction) + moved(amount, start, goal, junction)
  }

  var amounts = @amounts
  for done, step in path {
    invariant amounts.size == @network.pipes.size

    // Each step so far has moved the amount through its pipe.
    invariant every i in 0..done {
      amounts[path[i].pipe]
        == @amounts[path[i].pipe] + if path[i].is_back { -amount } else { amount }
    }

    // A path uses no pipe twice, so the steps to come still have the room that they had.
    invariant every i in done..path.size { amounts[path[i].pipe] == @amounts[path[i].pipe] }

    // The amount has left the start, and is waiting at the junction that the loop has reached.
    invariant every junction in 0..@network.names.size {
      net_sent(@network.pipes, amounts, junction)
        == net_sent(@network.pipes, @amounts, junction)
          + moved(amount, start, reached(@network, start, path, done), junction)
    }

    spec earlier = amounts
    amounts[step.pipe] += if step.is_back { -amount } else { amount }
    prove every junction in 0..@network.names.size {
      net_sent(@network.pipes, amounts, junction)
        == net_sent(@network.pipes, earlier, junction)
          + moved(amount, @network.start_of(step), @network.end_of(step), junction)
    } by {
      one_pipe_changes(@network.pipes, earlier, amounts, step.pipe, junction)
    }
  }

  amounts
}

// What moving an amount from one junction to another adds to a junction's net outflow.
spec fn moved(amount: Int, from: Int, to: Int, junction: Int) -> Int {
  (if junction == from { amount } else { 0 }) - (if junction == to { amount } else { 0 })
}

spec fn reached(network: Network, start: Int, path: [Step], done: Int) -> Int {
  if path.get(done - 1) is some(step) and step.pipe < network.pipes.size {
    network.end_of(step)
  } else {
    start
  }
}

// A change to one pipe is only noticed at its two ends.
proof fn one_pipe_changes(
  pipes: [Pipe],
  before: [Amount],
  after: [Amount],
  at: Int,
  junction: Int,
) {
  require 0 <= at < pipes.size, before.size == pipes.size, after.size == pipes.size
  require every i in 0..pipes.size { i == at or before[i] == after[i] }
  claim net_sent(pipes, after, junction)
    == net_sent(pipes, before, junction)
      + (if junction == pipes[at].from { after[at] - before[at] } else { 0 })
      - (if junction == pipes[at].to { after[at] - before[at] } else { 0 })

  // It changes one term of what a junction sends,
  sum_differs_at(
    range_list(0, pipes.size),
    at,
    i => if pipes[i].from == junction { carried(before, i) } else { 0 },
    i => if pipes[i].from == junction { carried(after, i) } else { 0 },
  )

  // and one term of what it receives.
  sum_differs_at(
    range_list(0, pipes.size),
    at,
    i => if pipes[i].to == junction { carried(before, i) } else { 0 },
    i => if pipes[i].to == junction { carried(after, i) } else { 0 },
  )
}
