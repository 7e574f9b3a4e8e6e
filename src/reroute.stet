// Changes a pipe's capacity, and saves as much of the flow as the network still has room for.
import ./cut { comes_from_the_source, enters, is_met_when_full, leaves, limits_every_flow, splits }
import ./flow { Flow }
import ./network { Amount, Network, Step, is_resized }
import ./search

// What became of the flow that no longer fitted in a pipe. Both are 0 if all of it still did.
pub data Excess { rerouted: Amount, lost: Amount }

pub fn Excess.amount(self) -> Amount { @rerouted + @lost }

// What a change of capacity has to do to a flow.
pub spec fn is_adapted(before: Flow, pipe: Size, capacity: Amount, after: Flow) -> Bool {
  is_resized(before.network, pipe, capacity, after.network)
    // If the pipe's flow still fits, no flow changes. Otherwise the pipe is left exactly full.
    and (if before.amounts[pipe] <= capacity {
      after.amounts == before.amounts
    } else {
      after.amounts[pipe] == capacity
    })
    // The total is what it was, or else it's less, and the most that the network can now carry.
    and (after.total == before.total or (after.total < before.total and is_largest(after)))
}

spec fn is_largest(flow: Flow) -> Bool {
  every other: Flow {
    if other.network == flow.network { other.total <= flow.total }
  }
}

pub fn change_capacity(edit flow: Flow, pipe: Size, capacity: Amount) -> Excess {
  proved require pipe < flow.network.pipes.size
  claim is_adapted(old flow, pipe, capacity, flow)
  claim result.rerouted + result.lost == max((old flow).amounts[pipe] - capacity, 0)
  claim result.lost == old flow.total - flow.total

  carried = flow.amounts[pipe]
  stopped_at = reroute_excess(edit flow, pipe, capacity)
  left = flow.amounts[pipe]
  if stopped_at is some(is_near) { lose_excess(edit flow, pipe, capacity, is_near) }
  flow.set_capacity(pipe, capacity)

  // If anything was lost, the pipe has become part of a cut that's full.
  if stopped_at is some(is_near) {
    proof is_largest_when_full(flow, is_near)
  }

  Excess { rerouted: carried - left, lost: left - flow.amounts[pipe] }
}

proof fn is_largest_when_full(flow: Flow, is_near: [Bool]) {
  require splits(flow.network, is_near)
  require every index, pipe in flow.network.pipes {
    (if leaves(pipe, is_near) { flow.amounts[index] == pipe.capacity })
      and (if enters(pipe, is_near) { flow.amounts[index] == 0 })
  }

  claim is_largest(flow)

  is_met_when_full(flow, is_near)
  prove every other: Flow {
    if other.network == flow.network { other.total <= flow.total }
  } by {
    limits_every_flow(other, is_near)
  }
}

// The pipe is in a cut whose other pipes are all full, and no flow comes back across that cut.
spec fn has_no_detour(flow: Flow, pipe: Size, is_near: [Bool]) -> Bool {
  splits(flow.network, is_near)
    and pipe < flow.network.pipes.size
    and leaves(flow.network.pipes[pipe], is_near)
    and every index, other in flow.network.pipes {
      (if index != pipe and leaves(other, is_near) { flow.amounts[index] == other.capacity })
        and (if enters(other, is_near) { flow.amounts[index] == 0 })
    }
}

// Sends what the pipe carries above `capacity` to its far end by detours, shortest first. If they
// run out, it returns which junctions can still be reached from the pipe's start.
fn reroute_excess(edit flow: Flow, pipe: Size, capacity: Amount) -> List<Bool>? {
  proved require pipe < flow.network.pipes.size
  claim flow.network == old flow.network and flow.total == old flow.total
  claim if (old flow).amounts[pipe] <= capacity { flow.amounts == old flow.amounts }
  claim flow.amounts[pipe] <= (old flow).amounts[pipe]
  claim match result {
    some(is_near) => flow.amounts[pipe] > capacity and has_no_detour(flow, pipe, is_near)
    none => flow.amounts[pipe] == min((old flow).amounts[pipe], capacity)
  }

  (from, to) = (flow.network.pipes[pipe].from, flow.network.pipes[pipe].to)
  while flow.amounts[pipe] > capacity {
    steps = flow.open_steps().filter(step => flow.network.can_bypass(pipe, step))
    match search.explore(flow, steps, from, to) {
      :path(detour) =>
        flow.divert(pipe, detour, min(flow.bottleneck(detour), flow.amounts[pipe] - capacity))
      :stopped(is_near) => {
        prove every index, other in flow.network.pipes {
          if enters(other, is_near) { not flow.is_open(Step { pipe: index, is_back: true }) }
        }

        proof comes_from_the_source(flow, is_near, pipe)
        prove every index, other in flow.network.pipes {
          if index != pipe and leaves(other, is_near) {
            not flow.is_open(Step { pipe: index, is_back: false })
          }
        }

        return is_near
      }
    }
  }

  none
}

// Takes what the pipe still carries above `capacity` back from the sink to the source.
fn lose_excess(edit flow: Flow, pipe: Size, capacity: Amount, is_near: [Bool]) {
  proved require has_no_detour(flow, pipe, is_near), capacity <= flow.amounts[pipe]
  claim flow.network == old flow.network and has_no_detour(flow, pipe, is_near)
  claim flow.amounts[pipe] == capacity
  claim old flow.total - flow.total == (old flow).amounts[pipe] - capacity

  // No pipe gains by a loss.
  claim every index, amount in flow.amounts { amount <= (old flow).amounts[index] }

  while flow.amounts[pipe] > capacity {
    // Each unit that's taken out of the pipe is lost from the total.
    invariant old flow.total - flow.total == (old flow).amounts[pipe] - flow.amounts[pipe]

    path = way_back_through(flow, pipe, is_near)
    flow.withdraw(path, min(flow.bottleneck(path), flow.amounts[pipe] - capacity))
  }
}

// Follows some of the flow that a pipe carries, backward from the sink to the source. Those are on
// opposite sides, so a path that may only change sides in this pipe has to go through it.
fn way_back_through(flow: Flow, pipe: Size, is_near: [Bool]) -> List<Step> {
  proved require has_no_detour(flow, pipe, is_near), flow.amounts[pipe] > 0
  claim never panics
  claim flow.is_path_between(flow.network.sink, flow.network.source, result)
  claim every step in result { can_trace(flow.network, pipe, is_near, step) }
  claim any step in result { step.pipe == pipe }

  network = flow.network
  steps = flow.open_steps().filter(step => can_trace(network, pipe, is_near, step))
  match search.explore(flow, steps, network.sink, network.source) {
    :path(path) => {
      proof changes_sides_in(flow, pipe, is_near, path, path.size - 1)
      path
    }
    :stopped(is_reached) => {
      prove every index, other in network.pipes {
        if enters(other, is_reached) and (index == pipe or not leaves(other, is_near)) {
          not flow.is_open(Step { pipe: index, is_back: true })
        }
      }

      proof reaches_the_source(flow, pipe, is_near, is_reached)
      panic("a pipe's flow didn't come from the source")
    }
  }
}

fn can_trace(network: Network, pipe: Size, is_near: [Bool], step: Step) -> Bool {
  keeps_side = is_near[network.start_of(step)] == is_near[network.end_of(step)]
  step.is_back and (keeps_side or step.pipe == pipe)
}

// A route from the sink stays on the far side until it goes through the pipe.
proof fn changes_sides_in(flow: Flow, pipe: Size, is_near: [Bool], route: [Step], at: Int) {
  require splits(flow.network, is_near), flow.is_route_from(flow.network.sink, route)
  require 0 <= at < route.size, every step in route { can_trace(flow.network, pipe, is_near, step) }
  claim if is_near[flow.network.end_of(route[at])] {
    any step in route { step.pipe == pipe }
  }

  if at > 0 { changes_sides_in(flow, pipe, is_near, route, at - 1) }
}

// Going back from the sink can't stop short of the source. If it did, the pipe's flow would be
// leaving a set of junctions that no flow enters, and that has both of those or neither.
proof fn reaches_the_source(flow: Flow, pipe: Size, is_near: [Bool], is_reached: [Bool]) {
  require has_no_detour(flow, pipe, is_near), flow.amounts[pipe] > 0
  require is_reached.size == is_near.size, is_reached[flow.network.sink]
  require every index, other in flow.network.pipes {
    if enters(other, is_reached) and (index == pipe or not leaves(other, is_near)) {
      flow.amounts[index] == 0
    }
  }

  claim is_reached[flow.network.source]

  junctions = range_list(0, is_near.size)
  if is_reached[flow.network.pipes[pipe].from] {
    comes_from_the_source(flow, junctions.map(i => is_near[i] and is_reached[i]), pipe)
  } else {
    comes_from_the_source(flow, junctions.map(i => is_near[i] or is_reached[i]), pipe)
  }
}
