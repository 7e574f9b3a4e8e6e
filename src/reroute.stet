// Changes a pipe's capacity, and saves as much of the flow as the network still has room for.
import ./flow { Flow }
import ./network { Amount, Step, is_resized }
import ./search

// What became of the flow that no longer fitted in a pipe. Both are 0 if all of it still did.
pub data Excess { rerouted: Amount, lost: Amount }

pub fn Excess.amount(self) -> Amount { @rerouted + @lost }

// What a change of capacity has to do to a flow.
pub spec fn is_adapted(before: Flow, pipe: Size, capacity: Amount, after: Flow) -> Bool {
  is_resized(before.network, pipe, capacity, after.network)
    // If the pipe's flow still fits, no flow changes. Otherwise the pipe is left exactly full.
    and (if before.amounts[pipe] <= capacity {
      after.amounts == before.amounts
    } else {
      after.amounts[pipe] == capacity
    })
    // The total is what it was, or else it's less, and the most that the network can now carry.
    and (after.total == before.total or (after.total < before.total and is_largest(after)))
}

spec fn is_largest(flow: Flow) -> Bool {
  every other: Flow {
    if other.network == flow.network { other.total <= flow.total }
  }
}

pub fn change_capacity(edit flow: Flow, pipe: Size, capacity: Amount) -> Excess {
  proved require pipe < flow.network.pipes.size
  claim is_adapted(old flow, pipe, capacity, flow)
  claim result.rerouted + result.lost == max((old flow).amounts[pipe] - capacity, 0)
  claim result.lost == old flow.total - flow.total

  carried = flow.amounts[pipe]
  stopped_at = reroute_excess(edit flow, pipe, capacity)
  left = flow.amounts[pipe]
  if stopped_at is some(is_near) { lose_excess(edit flow, pipe, capacity, is_near) }
  flow.set_capacity(pipe, capacity)
  Excess { rerouted: carried - left, lost: left - flow.amounts[pipe] }
}

// Sends what the pipe carries above `capacity` to its far end by detours, shortest first. If they
// run out, it returns which junctions can still be reached from the pipe's start.
fn reroute_excess(edit flow: Flow, pipe: Size, capacity: Amount) -> List<Bool>? {
  proved require pipe < flow.network.pipes.size

  (from, to) = (flow.network.pipes[pipe].from, flow.network.pipes[pipe].to)
  while flow.amounts[pipe] > capacity {
    steps = flow.open_steps().filter(step => flow.network.can_bypass(pipe, step))
    match search.explore(flow, steps, from, to) {
      :path(detour) =>
        flow.divert(pipe, detour, min(flow.bottleneck(detour), flow.amounts[pipe] - capacity))
      :stopped(is_near) => return is_near
    }
  }

  none
}

// Takes what the pipe still carries above `capacity` back from the sink to the source.
fn lose_excess(edit flow: Flow, pipe: Size, capacity: Amount, is_near: [Bool]) {
  while flow.amounts[pipe] > capacity {
    path = way_back_through(flow, pipe, is_near)
    flow.withdraw(path, min(flow.bottleneck(path), flow.amounts[pipe] - capacity))
  }
}

// Follows some of the flow that a pipe carries, backward from the sink to the source. Those are on
// opposite sides, so a path that may only change sides in this pipe has to go through it.
fn way_back_through(flow: Flow, pipe: Size, is_near: [Bool]) -> List<Step> {
  network = flow.network
  steps = flow.open_steps().filter(step => {
    keeps_side = is_near[network.start_of(step)] == is_near[network.end_of(step)]
    step.is_back and (keeps_side or step.pipe == pipe)
  })

  match search.explore(flow, steps, network.sink, network.source) {
    :path(path) => path
    :stopped(_) => panic("a pipe's flow didn't come from the source")
  }
}
