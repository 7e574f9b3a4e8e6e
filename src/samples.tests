// Networks for the tests of other modules.
import random
import ./flow { Flow }
import ./network { Network, Pipe, Step }

const letters: List<Text> = ["S", "T", "A", "B", "C", "D", "E"]

// Stands for a generated network. It has few junctions, so that cycles, parallel pipes and pipes
// into the source are all common.
pub data Sketch { inner_junctions: u8, pipes: List<(u8, u8, u8)> }

pub fn Sketch.network(self) -> Network {
  count = 2 + Int(@inner_junctions) % 6
  var pipes = List<Pipe>()
  for (start, offset, capacity) in @pipes.first_items(24) {
    from = Int(start) % count
    to = (from + 1 + Int(offset) % (count - 1)) % count
    pipes.push(Pipe { from, to, capacity: Int(capacity) % 13 })
  }

  Network { names: copy letters[..count], pipes, source: 0, sink: 1 }
}

const varied_names: List<Text> = [
  "S",
  "T",
  "A",
  "a",
  "B",
  "7",
  "12",
  "C#",
  "Mill",
  "Mills",
  "Harbor",
  "E\u{301}tang",
  "泉",
  "3/4",
]

// Has what a Sketch lacks: names of all sorts, capacities of several digits, a source and a sink
// that can be anywhere in the list, and usually enough pipes for several pushes.
pub fn random_network(seed: u32, most_junctions: Int) -> Network {
  var rng = random.new(seed), shuffled = varied_names
  rng.shuffle(edit shuffled)
  count = 2 + rng.below(most_junctions - 1)
  limit = [4, 10, 100, 2000][rng.below(4)]
  var pipes = List<Pipe>()
  for _ in 0..count + rng.below(2 * count) {
    from = rng.below(count)
    to = (from + 1 + rng.below(count - 1)) % count
    pipes.push(Pipe { from, to, capacity: rng.below(limit) })
  }

  // The source has the most pipes out, and the sink the most pipes in.
  junctions = List.filled_by(count, i => i)
  source = junctions.max_by(i => pipes.count(pipe => pipe.from == i)) else panic("there are two")
  others = junctions.filter(i => i != source)
  sink = others.max_by(i => pipes.count(pipe => pipe.to == i)) else panic("there are two")
  Network { names: copy shuffled[..count], pipes, source, sink }
}

// The greediest path here is S→A→B→T, which is pipes 0, 2 and 4. It blocks both of the others.
pub fn trap() -> Network {
  Network {
    names: copy letters[..4],
    pipes: [
      Pipe { from: 0, to: 2, capacity: 3 },  // S→A
      Pipe { from: 0, to: 3, capacity: 2 },  // S→B
      Pipe { from: 2, to: 3, capacity: 3 },  // A→B
      Pipe { from: 2, to: 1, capacity: 2 },  // A→T
      Pipe { from: 3, to: 1, capacity: 3 },  // B→T
    ],
    source: 0,
    sink: 1,
  }
}

// A row of twenty junctions, whose pipes have the capacities 10, 11, 12 and so on.
pub fn long_line() -> Network {
  Network {
    names: List.filled_by(20, i => "J{i}"),
    pipes: List.filled_by(19, i => Pipe { from: i, to: i + 1, capacity: 10 + i }),
    source: 0,
    sink: 19,
  }
}

// Separate ways from the source to the sink, each through `length` junctions with long names.
pub fn separate_ways(count: Int, length: Int) -> Network {
  var names: List<Text> = ["Reservoir", "Harbor"], pipes = List<Pipe>()
  for way in 0..count {
    for place in 0..length {
      pipes.push(Pipe {
        from: if place == 0 { 0 } else { names.size - 1 },
        to: names.size,
        capacity: 1,
      })

      names.push("Pumphouse{way}x{place}")
    }

    pipes.push(Pipe { from: names.size - 1, to: 1, capacity: 1 })
  }

  Network { names, pipes, source: 0, sink: 1 }
}

pub fn forward(pipe: Size) -> Step { Step { pipe, is_back: false } }
pub fn back(pipe: Size) -> Step { Step { pipe, is_back: true } }

// Pushes all that the path has room for.
pub fn fill(edit flow: Flow, path: [Step]) { flow.push(path, flow.bottleneck(path)) }

// The least capacity of any cut, found by trying every way to split the junctions in two.
pub fn least_cut(network: Network) -> Int {
  var capacities = List<Int>()
  for set in 0..(1 << network.names.size) {
    if not is_in(set, network.source) or is_in(set, network.sink) { continue }
    leaving = network.pipes.filter(pipe => is_in(set, pipe.from) and not is_in(set, pipe.to))
    capacities.push(leaving.sum(pipe => pipe.capacity))
  }

  capacities.min() else panic("the source alone is a cut")
}

fn is_in(set: Int, junction: Size) -> Bool { ((set >> junction) & 1) == 1 }
