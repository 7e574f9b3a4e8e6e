// Arranges a network on a grid of columns and lanes. A junction is an upright bar in one column,
// and a pipe is a straight line along one lane, from bar to bar. No two pipes ever meet, so each
// has room for its own numbers. Where a pipe has to, it crosses a bar.
import graph
import random
import ./network { Network, Pipe }

// A junction's column, and the first and last lanes that it covers.
pub data Bar { column: Size, top: Size, bottom: Size }

pub data Layout {
  bars: List<Bar>,    // one for each junction
  lanes: List<Size>,  // one for each pipe
  column_count: Size,
  lane_count: Size,
}

// What a layout is made from: the junctions from left to right, and the pipes from top to bottom.
// The source is always first, and the sink last.
type Orders { junctions: List<Size>, pipes: List<Size> }

// Trying one layout takes about a unit of work for each pair of a junction and a pipe. A large
// network gets fewer tries, so that it still opens at once.
const tries_per_pipe = 400
const work_allowed = 50_000_000

// Both of a pipe's bars cover its lane, so that it can be drawn from one to the other.
spec fn joins(bars: [Bar], pipe: Pipe, lane: Int) -> Bool {
  pipe.from < bars.size
    and pipe.to < bars.size
    and bars[pipe.from].top <= lane <= bars[pipe.from].bottom
    and bars[pipe.to].top <= lane <= bars[pipe.to].bottom
}

spec fn is_layout_of(network: Network, layout: Layout) -> Bool {
  layout.bars.size == network.names.size
    and layout.lanes.size == network.pipes.size
    and every index, pipe in network.pipes { joins(layout.bars, pipe, layout.lanes[index]) }
}

// Looks for a tidy layout by making small changes, and keeping those that do no harm. The seed is
// fixed, so that every student sees the same picture.
pub fn Layout.of(network: Network) -> Layout {
  claim is_layout_of(network, result)

  pipe_count = network.pipes.size
  var orders = Orders {
    junctions: downstream_order(network),
    pipes: List.filled_by(pipe_count, i => i),
  }

  var best = place(network, orders), rng = random.new(1)
  var least = best.untidiness(network)
  tries = min(tries_per_pipe * pipe_count, work_allowed / (network.names.size * pipe_count + 1))
  for _ in 0..tries {
    changed = orders.changed(edit rng)
    layout = place(network, changed)
    untidiness = layout.untidiness(network)
    if untidiness <= least { orders = changed }
    if untidiness < least { (best, least) = (layout, untidiness) }
  }

  best
}

// Puts each junction before those that it feeds, as far as cycles allow.
fn downstream_order(network: Network) -> List<Size> {
  edges = network.pipes.map(pipe => (Int(pipe.from), Int(pipe.to)))
  feeds = graph.Graph.from_edges(network.names.size, edges) else panic("a pipe has no junction")
  var order: List<Size> = [network.source]
  for junction in reverse feeds.postorder(List.filled_by(network.names.size, i => i)) {
    if junction != network.source and junction != network.sink { order.push(Size(junction)) }
  }

  order + [network.sink]
}

fn Orders.changed(self, edit rng: random.Rng) -> Orders {
  var next = self
  inner_count = @junctions.size - 2
  if inner_count > 1 and rng.below(4) == 0 {
    junction = next.junctions.remove(1 + rng.below(inner_count))
    next.junctions.insert(1 + rng.below(inner_count), junction)
  }

  for _ in 0..rng.below(4) {
    pipe = next.pipes.remove(rng.below(@pipes.size))
    next.pipes.insert(rng.below(@pipes.size), pipe)
  }

  next
}

fn place(network: Network, orders: Orders) -> Layout {
  claim is_layout_of(network, result)

  lanes = stack_pipes(network, orders)
  var lane_count: Size = lanes.max().map(lane => lane + 1) else 0
  var reaches = List<Bar?>.filled(network.names.size, none)
  for index, pipe in network.pipes {
    invariant every done in 0..index {
      reaches[network.pipes[done].from] is some(from)
        and from.top <= lanes[done] <= from.bottom
        and reaches[network.pipes[done].to] is some(to)
        and to.top <= lanes[done] <= to.bottom
    }

    lane = lanes[index]
    for junction in [pipe.from, pipe.to] {
      bar = reaches[junction] else Bar { column: 0, top: lane, bottom: lane }
      reaches[junction] = Bar { ..bar, top: min(bar.top, lane), bottom: max(bar.bottom, lane) }
    }
  }

  // Junctions that have no pipes share an extra lane at the bottom.
  var bars = reaches.map(reach => reach else Bar { column: 0, top: lane_count, bottom: lane_count })
  if reaches.has(none) { lane_count += 1 }

  column_count = slide_left(edit bars, orders.junctions, lane_count)
  bars[network.sink].column = column_count - 1
  Layout { bars, lanes, column_count, lane_count }
}

// Gives each pipe the lane just below the earlier pipes that it would overlap.
fn stack_pipes(network: Network, orders: Orders) -> List<Size> {
  var positions = List<Size>.filled(network.names.size, 0)
  for position, junction in orders.junctions { positions[junction] = position }

  var lanes = List<Size>.filled(network.pipes.size, 0)
  var free_lanes = List<Size>.filled(network.names.size, 0)  // to the right of each position
  for index in orders.pipes {
    (from, to) = (positions[network.pipes[index].from], positions[network.pipes[index].to])
    edit passed = free_lanes[min(from, to)..max(from, to)]
    lane = passed.max() else panic("a pipe joins a junction to itself")
    for edit free_lane in passed { free_lane = lane + 1 }
    lanes[index] = lane
  }

  lanes
}

// Gives each bar the first column after the earlier bars that it would overlap, and returns the
// number of columns. Bars that share a lane stay in order, so no crossing is added.
fn slide_left(edit bars: [Bar], order: [Size], lane_count: Size) -> Size {
  claim every at, bar in bars {
    bar.top == (old bars)[at].top and bar.bottom == (old bars)[at].bottom
  }

  var free_columns = List<Size>.filled(lane_count, 0), column_count: Size = 0
  for junction in order {
    edit bar = bars[junction]
    edit covered = free_columns[bar.top..bar.bottom + 1]
    bar.column = covered.max() else panic("a bar covers no lane")
    for edit free_column in covered { free_column = bar.column + 1 }
    column_count = max(column_count, bar.column + 1)
  }

  column_count
}

// The columns of a pipe's two ends, with the left one first.
pub fn Layout.ends(self, network: Network, pipe: Size) -> (Size, Size) {
  (from, to) = (@bars[network.pipes[pipe].from].column, @bars[network.pipes[pipe].to].column)
  (min(from, to), max(from, to))
}

pub fn Layout.has_bar_at(self, column: Int, lane: Int) -> Bool {
  @bars.any(bar => bar.column == column and bar.top <= lane <= bar.bottom)
}

fn Layout.crossings(self, network: Network) -> Int {
  var total = 0
  for pipe, lane in @lanes {
    (left, right) = @ends(network, pipe)
    total += @bars.count(bar => left < bar.column < right and bar.top <= lane <= bar.bottom)
  }

  total
}

// The weights say what confuses a reader most.
fn Layout.untidiness(self, network: Network) -> Int {
  leftward = network.pipes.count(pipe => @bars[pipe.to].column < @bars[pipe.from].column)
  40 * @crossings(network) + 30 * leftward + 8 * @column_count + 6 * @lane_count
}
