// Finds a path that has room, or else the cut that shows why there's none.
import ./cut { Cut, enters, is_cut_of, is_met_when_full, leaves }
import ./flow { Flow }
import ./network { Network, Step }

pub type Outlook = path(List<Step>) | cut(Cut)

pub spec fn is_shortest_path(flow: Flow, path: [Step]) -> Bool {
  flow.is_path(path) and every other: List<Step> {
    if flow.is_path(other) { path.size <= other.size }
  }
}

pub spec fn is_outlook_of(flow: Flow, outlook: Outlook) -> Bool {
  match outlook {
    :path(steps) => is_shortest_path(flow, steps)
    :cut(cut) => is_cut_of(flow.network, cut) and cut.capacity == flow.total
  }
}

// Returns a path with the fewest steps, which may go back through pipes, or a cut that's full.
pub fn outlook(flow: Flow) -> Outlook {
  claim is_outlook_of(flow, result)

  match explore_to_sink(flow, flow.open_steps()) {
    :path(steps) => :path(steps)
    :stopped(is_near) => {
      prove every pipe, each_pipe in flow.network.pipes {
        (if leaves(each_pipe, is_near) { not flow.is_open(Step { pipe, is_back: false }) })
          and (if enters(each_pipe, is_near) { not flow.is_open(Step { pipe, is_back: true }) })
      }

      proof is_met_when_full(flow, is_near)
      :cut(Cut.around(flow.network, is_near))
    }
  }
}

pub spec fn is_forward_path(flow: Flow, path: [Step]) -> Bool {
  flow.is_path(path) and every step in path { not step.is_back }
}

// A path is as wide as its narrowest step.
pub spec fn is_no_wider(flow: Flow, path: [Step], width: Int) -> Bool {
  any step in path { flow.is_open(step) and flow.spare(step) <= width }
}

// Returns the widest path that only follows pipes forward. It never takes anything back, so it can
// be none while the flow could still grow.
pub fn greedy_path(flow: Flow) -> List<Step>? {
  claim if result is some(path) { is_forward_path(flow, path) }

  // If there's any forward path, it finds one that's at least as wide.
  claim every other: List<Step> {
    if is_forward_path(flow, other) {
      result is some(path) and every step in path { is_no_wider(flow, other, flow.spare(step)) }
    }
  }

  // The widest path is exactly as wide as one of the steps, so a binary search of those finds it.
  forward = flow.open_steps().filter(step => not step.is_back)
  widths = forward.map(step => flow.spare(step)).sorted()
  var passable = 0, blocked = widths.size, widest: List<Step>? = none
  while passable < blocked {
    invariant 0 <= passable <= blocked <= widths.size
    invariant match widest {
      some(path) => passable > 0
        and is_forward_path(flow, path)
        and every step in path { flow.spare(step) >= widths[passable - 1] }
      none => passable == 0
    }

    invariant every other: List<Step> {
      if is_forward_path(flow, other) and blocked < widths.size {
        any step in other { flow.spare(step) < widths[blocked] }
      }
    }

    middle = (passable + blocked) / 2
    if path_as_wide_as(flow, forward, widths[middle]) is some(path) {
      (passable, widest) = (middle + 1, path)
    } else {
      blocked = middle
    }
  }

  prove every other: List<Step> {
    if is_forward_path(flow, other) {
      passable > 0 and is_no_wider(flow, other, widths[passable - 1])
    }
  } by {
    prove every step in other { forward.has(step) }
    prove every step in other {
      if passable == widths.size or flow.spare(step) < widths[passable] {
        passable > 0 and flow.spare(step) <= widths[passable - 1]
      }
    }
  }

  widest
}

pub fn has_forward_path(flow: Flow) -> Bool {
  claim result == any path: List<Step> { is_forward_path(flow, path) }

  explore_to_sink(flow, flow.open_steps().filter(step => not step.is_back)) is :path(_)
}

fn path_as_wide_as(flow: Flow, steps: [Step], width: Int) -> List<Step>? {
  proved require every step in steps { flow.is_open(step) }
  claim if result is some(path) {
    flow.is_path(path) and every step in path { steps.has(step) and flow.spare(step) >= width }
  }

  claim every other: List<Step> {
    if flow.is_path(other)
        and every step in other { steps.has(step) and flow.spare(step) >= width } {
      result is not none
    }
  }

  :path(path) =
    explore_to_sink(flow, steps.filter(step => flow.spare(step) >= width)) else return none
  path
}

// `stopped` says which junctions were reached.
pub type Exploration = path(List<Step>) | stopped(List<Bool>)

// How a junction was first reached. The start has no step.
type Visit { depth: Size, step: Step? }

fn explore_to_sink(flow: Flow, steps: [Step]) -> Exploration {
  proved require every step in steps { flow.is_open(step) }

  explore(flow, steps, flow.network.source, flow.network.sink)
}

// Searches breadth first from `start` to `goal`, using only these steps.
pub fn explore(flow: Flow, steps: [Step], start: Size, goal: Size) -> Exploration {
  proved require start < flow.network.names.size, goal < flow.network.names.size, start != goal
  proved require every step in steps { flow.is_open(step) }
  claim terminates
  claim never panics
  claim match result {
    :path(path) => flow.is_path_between(start, goal, path)
      and every step in path { steps.has(step) }
    :stopped(is_reached) => is_reached.size == flow.network.names.size
      and is_reached[start]
      and not is_reached[goal]
      and every step in steps {
        if is_reached[flow.network.start_of(step)] { is_reached[flow.network.end_of(step)] }
      }
  }

  // If these steps make any path, it finds one that's no longer.
  claim every other: List<Step> {
    if flow.is_path_between(start, goal, other) and every step in other { steps.has(step) } {
      result is :path(path) and path.size <= other.size
    }
  }

  network = flow.network
  var visits = List<Visit?>.filled(network.names.size, none), depth: Size = 0
  visits[start] = Visit { depth: 0, step: none }
  while visits[goal] is none {
    decreases visits.count(visit => visit is none)

    // Each level has at least one junction, so the depth can't overflow.
    invariant depth + visits.count(visit => visit is none) < visits.size

    // The visits so far lead back to the start, and only the deepest have steps left to follow.
    invariant is_tree(network, steps, start, visits),
      is_followed_below(network, steps, visits, depth)

    if not visit_next_level(network, steps, start, edit visits, depth) {
      is_reached = visits.map(visit => visit is not none)
      prove every other: List<Step> {
        if flow.is_path_between(start, goal, other) and every step in other { steps.has(step) } {
          is_reached[goal]
        }
      } by {
        stays_among_reached(flow, is_reached, start, other, other.size - 1)
      }

      return :stopped(is_reached)
    }

    depth += 1
  }

  prove every other: List<Step> {
    if flow.is_path_between(start, goal, other) and every step in other { steps.has(step) } {
      depth_of(visits, goal) <= other.size
    }
  } by {
    is_never_ahead(flow, steps, start, visits, depth, other, other.size - 1)
  }

  :path(trace_back(network, steps, start, goal, visits))
}

// No route gets to a junction in fewer steps than the search did, as far as that has gone.
proof fn is_never_ahead(
  flow: Flow,
  steps: [Step],
  start: Size,
  visits: [Visit?],
  depth: Int,
  route: [Step],
  at: Int,
) {
  require flow.is_route_from(start, route),
    0 <= at < route.size,
    every step in route { steps.has(step) }
  require depth_of(visits, start) == 0
  require is_followed_below(flow.network, steps, visits, depth)
  claim if at < depth {
    0 <= depth_of(visits, flow.network.end_of(route[at])) <= at + 1
  }

  if at > 0 {
    is_never_ahead(flow, steps, start, visits, depth, route, at - 1)
  }
}

// A route that starts among the reached junctions, and has no step that leaves them, stays there.
proof fn stays_among_reached(flow: Flow, is_reached: [Bool], start: Size, route: [Step], at: Int) {
  require flow.is_route_from(start, route), 0 <= at < route.size
  require is_reached.size == flow.network.names.size, is_reached[start]
  require every step in route {
    if is_reached[flow.network.start_of(step)] { is_reached[flow.network.end_of(step)] }
  }

  claim is_reached[flow.network.end_of(route[at])]

  if at > 0 { stays_among_reached(flow, is_reached, start, route, at - 1) }
}

// Visits the junctions that are one step on from those at `depth`. Returns whether there were any.
fn visit_next_level(
  network: Network,
  steps: [Step],
  start: Size,
  edit visits: List<Visit?>,
  depth: Size,
) -> Bool {
  proved require is_tree(network, steps, start, visits),
    is_followed_below(network, steps, visits, depth)
  proved require every visit in visits {
    if visit is some(seen) { seen.depth <= depth }
  }

  proved require depth < visits.size
  claim never panics
  claim is_tree(network, steps, start, visits), is_followed_below(network, steps, visits, depth + 1)
  claim every visit in visits {
    if visit is some(seen) { seen.depth <= depth + 1 }
  }

  claim if result {
    visits.count(visit => visit is none) < (old visits).count(visit => visit is none)
  } else {
    visits == old visits
  }

  var has_grown = false
  for step in steps {
    invariant is_tree(network, steps, start, visits),
      is_followed_below(network, steps, visits, depth)

    end = network.end_of(step)
    if visits[network.start_of(step)]?.depth == depth and visits[end] is none {
      visits[end] = Visit { depth: depth + 1, step }
      has_grown = true
    }
  }

  has_grown
}

// Returns the steps by which the goal was reached.
fn trace_back(
  network: Network,
  steps: [Step],
  start: Size,
  goal: Size,
  visits: [Visit?],
) -> List<Step> {
  proved require is_tree(network, steps, start, visits), start != goal, visits[goal] is not none
  claim result.size > 0 and every step in result { steps.has(step) }
  claim result.size == depth_of(visits, goal)
  claim network.start_of(result[0]) == start
  claim network.end_of(result[result.size - 1]) == goal
  claim every i in 1..result.size { network.start_of(result[i]) == network.end_of(result[i - 1]) }

  // The depths rise, so no junction comes twice.
  claim every i, step in result {
    depth_of(visits, network.start_of(step)) == i
      and depth_of(visits, network.end_of(step)) == i + 1
  }

  spec length = depth_of(visits, goal)
  var backward = List<Step>(), junction = goal
  while visits[junction]?.step is some(step) {
    decreases depth_of(visits, junction)
    invariant junction == if backward.last() is some(last) { network.start_of(last) } else { goal }
    invariant backward.size == 0 or network.end_of(backward[0]) == goal
    invariant every i in 1..backward.size {
      network.end_of(backward[i]) == network.start_of(backward[i - 1])
    }

    invariant every i, taken in backward {
      depth_of(visits, network.end_of(taken)) == length - i
        and depth_of(visits, network.start_of(taken)) == length - i - 1
    }

    backward.push(step)
    junction = network.start_of(step)
  }

  backward.reversed()
}

// This is -1 for a junction that hasn't been visited.
spec fn depth_of(visits: [Visit?], junction: Int) -> Int {
  if visits.get(junction) is some(some(visit)) { visit.depth } else { -1 }
}

// Each visited junction but the start was reached by one of `steps`, from the level before it.
spec fn is_tree(network: Network, steps: [Step], start: Int, visits: [Visit?]) -> Bool {
  visits.size == network.names.size
    and (every step in steps { step.pipe < network.pipes.size })
    and depth_of(visits, start) == 0
    and every junction, visit in visits {
      if visit is some(seen) {
        if seen.step is some(step) {
          steps.has(step)
            and network.end_of(step) == junction
            and seen.depth > 0
            and depth_of(visits, network.start_of(step)) == seen.depth - 1
        } else {
          junction == start
        }
      }
    }
}

// Every step out of a junction that's less deep than `depth` leads to one that has been
// visited, and is at most a level deeper.
spec fn is_followed_below(network: Network, steps: [Step], visits: [Visit?], depth: Int) -> Bool {
  every step in steps {
    if step.pipe < network.pipes.size and 0 <= depth_of(visits, network.start_of(step)) < depth {
      0 <= depth_of(visits, network.end_of(step)) <= depth_of(visits, network.start_of(step)) + 1
    }
  }
}
