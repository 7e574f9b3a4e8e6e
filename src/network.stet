// Junctions, and the one-way pipes between them. Both are known by their positions in a Network.

pub type Amount = Int where it >= 0

pub data Pipe { from: Size, to: Size, capacity: Amount } where from != to

pub data Network { names: List<Text>, pipes: List<Pipe>, source: Size, sink: Size }
  where source < names.size
    and sink < names.size
    and source != sink
    and every pipe in pipes { pipe.from < names.size and pipe.to < names.size }

pub fn Network.pipe_name(self, pipe: Size) -> Text {
  "{@names[@pipes[pipe].from]}→{@names[@pipes[pipe].to]}"
}

// A move through one pipe. A step that `is_back` goes against the pipe, and takes flow out of it.
pub data Step { pipe: Size, is_back: Bool }

pub fn Network.start_of(self, step: Step) -> Size {
  if step.is_back { @pipes[step.pipe].to } else { @pipes[step.pipe].from }
}

pub fn Network.end_of(self, step: Step) -> Size {
  if step.is_back { @pipes[step.pipe].from } else { @pipes[step.pipe].to }
}

// The junction that a route from the source has reached.
pub fn Network.tip_of(self, route: [Step]) -> Size {
  if route.last() is some(step) { @end_of(step) } else { @source }
}

// Whether a detour around a pipe may take this step. It sends nothing into the source or out of the
// sink, but may pass through either by taking flow back.
pub fn Network.can_bypass(self, pipe: Size, step: Step) -> Bool {
  step.pipe != pipe and (step.is_back or (@end_of(step) != @source and @start_of(step) != @sink))
}

// Whether two networks differ at most in their capacities.
pub spec fn has_same_shape(one: Network, other: Network) -> Bool {
  one.names == other.names
    and one.source == other.source
    and one.sink == other.sink
    and one.pipes.size == other.pipes.size
    and every index, pipe in one.pipes {
      pipe.from == other.pipes[index].from and pipe.to == other.pipes[index].to
    }
}

// Whether one pipe has been given this capacity, and nothing else has changed.
pub spec fn is_resized(before: Network, pipe: Int, capacity: Int, after: Network) -> Bool {
  has_same_shape(before, after) and every index, each_pipe in after.pipes {
    each_pipe.capacity == if index == pipe { capacity } else { before.pipes[index].capacity }
  }
}
