// Networks for the tests of other modules.
import ./network { Network, Pipe }

const names: List<Text> = ["S", "T", "A", "B", "C", "D", "E"]

// Stands for a generated network. It has few junctions, so that cycles, parallel pipes and pipes
// into the source are all common.
pub data Sketch { inner_junctions: u8, pipes: List<(u8, u8, u8)> }

pub fn Sketch.network(self) -> Network {
  count = 2 + Int(@inner_junctions) % 6
  var pipes = List<Pipe>()
  for (start, offset, capacity) in @pipes.first_items(24) {
    from = Int(start) % count
    to = (from + 1 + Int(offset) % (count - 1)) % count
    pipes.push(Pipe { from, to, capacity: Int(capacity) % 13 })
  }

  Network { names: copy names[..count], pipes, source: 0, sink: 1 }
}
