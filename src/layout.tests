import ./network { Pipe }
import ./samples { Sketch, trap }

test "a network that can be drawn without crossings is, and flows to the right" {
  network = trap()
  layout = Layout.of(network)
  expect layout.crossings(network) == 0 and layout.lane_count == 3
  expect layout.bars.map(bar => bar.column) == [0, 3, 1, 2]
}

test "junctions that don't feed each other can share a column" {
  var pipes = List<Pipe>()
  for junction in 2..5 {
    pipes.push(Pipe { from: 0, to: junction, capacity: 1 })
    pipes.push(Pipe { from: junction, to: 1, capacity: 1 })
  }

  layout = Layout.of(Network { names: ["S", "T", "A", "B", "C"], pipes, source: 0, sink: 1 })
  expect layout.column_count == 3 and layout.lane_count == 3
}

test "every pipe meets both of its bars, and nothing overlaps" (sketch: Sketch) {
  network = sketch.network()
  layout = Layout.of(network)
  for index, pipe in network.pipes {
    lane = layout.lanes[index]
    expect [pipe.from, pipe.to].all(end => layout.bars[end].top <= lane <= layout.bars[end].bottom)

    (left, right) = layout.ends(network, index)
    expect left < right
    for other in 0..index {
      (other_left, other_right) = layout.ends(network, other)
      expect layout.lanes[other] != lane or other_right <= left or right <= other_left
    }
  }

  for index, bar in layout.bars {
    expect bar.column < layout.column_count and bar.bottom < layout.lane_count
    for other in layout.bars[..index] {
      expect other.column != bar.column or other.bottom < bar.top or bar.bottom < other.top
    }
  }
}
