// A set of pipes that separates the source from the sink, and the proof that it limits every flow.
import ./flow { Flow, carried, net_sent }
import ./network { Amount, Network, Pipe }

// `is_near` says which junctions are on the source's side. `pipes` are those that leave that side.
pub data Cut { is_near: List<Bool>, pipes: List<Size>, capacity: Amount }

pub spec fn splits(network: Network, is_near: [Bool]) -> Bool {
  is_near.size == network.names.size and is_near[network.source] and not is_near[network.sink]
}

pub spec fn leaves(pipe: Pipe, is_near: [Bool]) -> Bool {
  is_near.get(pipe.from) == true and is_near.get(pipe.to) == false
}

pub spec fn enters(pipe: Pipe, is_near: [Bool]) -> Bool {
  is_near.get(pipe.from) == false and is_near.get(pipe.to) == true
}

pub spec fn capacity_leaving(pipes: [Pipe], is_near: [Bool]) -> Int {
  range_list(0, pipes.size)
    .sum(i => if leaves(pipes[i], is_near) { Int(pipes[i].capacity) } else { 0 })
}

pub spec fn is_cut_of(network: Network, cut: Cut) -> Bool {
  splits(network, cut.is_near)
    and cut.capacity == capacity_leaving(network.pipes, cut.is_near)
    and (every index in cut.pipes { index < network.pipes.size })
    and (every i in 1..cut.pipes.size { cut.pipes[i - 1] < cut.pipes[i] })
    and every index, pipe in network.pipes { cut.pipes.has(index) == leaves(pipe, cut.is_near) }
}

pub fn Cut.around(network: Network, take is_near: List<Bool>) -> Cut {
  proved require splits(network, is_near)
  claim is_cut_of(network, result) and result.is_near == is_near

  var pipes = List<Size>(), capacity: Amount = 0
  for index, pipe in network.pipes {
    if is_near[pipe.from] and not is_near[pipe.to] {
      pipes.push(index)
      capacity += pipe.capacity
    }
  }

  Cut { is_near, pipes, capacity }
}

// No flow is larger than any cut.
pub proof fn limits_every_flow(flow: Flow, is_near: [Bool]) {
  require splits(flow.network, is_near)
  claim flow.total <= capacity_leaving(flow.network.pipes, is_near)

  total_crosses(flow, is_near)
}

// A flow equals a cut if it fills every pipe that leaves the near side, and none of it comes back.
pub proof fn is_met_when_full(flow: Flow, is_near: [Bool]) {
  require splits(flow.network, is_near)
  require every index, pipe in flow.network.pipes {
    (if leaves(pipe, is_near) { flow.amounts[index] == pipe.capacity })
      and (if enters(pipe, is_near) { flow.amounts[index] == 0 })
  }

  claim flow.total == capacity_leaving(flow.network.pipes, is_near)

  total_crosses(flow, is_near)
}

// If flow leaves some junctions and none enters them, the source is one of them and the sink isn't.
pub proof fn comes_from_the_source(flow: Flow, is_near: [Bool], pipe: Size) {
  require is_near.size == flow.network.names.size, pipe < flow.network.pipes.size
  require leaves(flow.network.pipes[pipe], is_near), flow.amounts[pipe] > 0
  require every index, each_pipe in flow.network.pipes {
    if enters(each_pipe, is_near) { flow.amounts[index] == 0 }
  }

  claim splits(flow.network, is_near)

  total_crosses(flow, is_near)

  // No pipe takes away from what crosses, and this one adds at least 1.
  sum_le(
    range_list(0, flow.network.pipes.size),
    i => if i == pipe { 1 } else { 0 },
    i => crossing(flow.network.pipes, flow.amounts, is_near, i),
  )
  only_term(flow.network.pipes.size, pipe, 1)
}

// What a pipe carries out of the near side, which is negative if it carries flow in.
spec fn crossing(pipes: [Pipe], amounts: [Amount], is_near: [Bool], index: Int) -> Int {
  pipe = pipes.get(index) else return 0
  amount = carried(amounts, index)
  if leaves(pipe, is_near) { amount } else if enters(pipe, is_near) { -amount } else { 0 }
}

// What a pipe adds to the net outflow of a junction, or 0 if that junction is on the far side.
spec fn share(pipes: [Pipe], amounts: [Amount], is_near: [Bool], index: Int, junction: Int) -> Int {
  pipe = pipes.get(index) else return 0
  amount = carried(amounts, index)
  if is_near.get(junction) != true { return 0 }
  if pipe.from == junction { amount } else if pipe.to == junction { -amount } else { 0 }
}

// The total if this junction is on the near side, and otherwise 0.
spec fn total_if_near(flow: Flow, is_near: [Bool], junction: Int) -> Int {
  if is_near.get(junction) == true { flow.total } else { 0 }
}

// What leaves the near side, less what enters it, is what the source adds there and the sink takes.
// To see that, add up a table of shares. By junctions, all but those two add up to 0. By pipes, all
// but those that cross do.
proof fn total_crosses(flow: Flow, is_near: [Bool]) {
  require is_near.size == flow.network.names.size

  spec added = total_if_near(flow, is_near, flow.network.source)
  spec taken = total_if_near(flow, is_near, flow.network.sink)
  claim added - taken == range_list(0, flow.network.pipes.size)
    .sum(i => crossing(flow.network.pipes, flow.amounts, is_near, i))

  (pipes, source, sink) = (flow.network.pipes, flow.network.source, flow.network.sink)
  junctions = range_list(0, is_near.size)
  indexes = range_list(0, pipes.size)
  prove every junction in junctions {
    indexes.sum(i => share(pipes, flow.amounts, is_near, i, junction))
      == if junction == source { added } else if junction == sink { -taken } else { 0 }
  } by {
    shares_of_junction(pipes, flow.amounts, is_near, junction)
  }

  prove every i in indexes {
    junctions.sum(junction => share(pipes, flow.amounts, is_near, i, junction))
      == crossing(pipes, flow.amounts, is_near, i)
  } by {
    shares_of_pipe(pipes, flow.amounts, is_near, i, is_near.size)
  }

  sum_by_rows_or_columns(
    junctions,
    indexes,
    (junction, i) => share(pipes, flow.amounts, is_near, i, junction),
    junction => if junction == source { added } else if junction == sink { -taken } else { 0 },
    i => crossing(pipes, flow.amounts, is_near, i),
  )
  only_two_terms(is_near.size, source, added, sink, -taken)
}

proof fn shares_of_junction(pipes: [Pipe], amounts: [Amount], is_near: [Bool], junction: Int) {
  claim range_list(0, pipes.size).sum(i => share(pipes, amounts, is_near, i, junction))
    == if is_near.get(junction) == true { net_sent(pipes, amounts, junction) } else { 0 }
}

proof fn shares_of_pipe(pipes: [Pipe], amounts: [Amount], is_near: [Bool], index: Int, count: Int) {
  require 0 <= index < pipes.size, 0 <= count

  spec pipe = pipes[index]
  claim range_list(0, count).sum(junction => share(pipes, amounts, is_near, index, junction))
    == (if pipe.from < count { share(pipes, amounts, is_near, index, pipe.from) } else { 0 })
      + (if pipe.to < count { share(pipes, amounts, is_near, index, pipe.to) } else { 0 })
}

proof fn only_term(count: Int, at: Int, term: Int) {
  require 0 <= at
  claim range_list(0, count).sum(i => if i == at { term } else { 0 })
    == if at < count { term } else { 0 }
}

proof fn only_two_terms(count: Int, one_at: Int, one: Int, other_at: Int, other: Int) {
  require 0 <= one_at, 0 <= other_at, one_at != other_at
  claim range_list(0, count)
      .sum(i => if i == one_at { one } else if i == other_at { other } else { 0 })
    == (if one_at < count { one } else { 0 }) + (if other_at < count { other } else { 0 })
}
