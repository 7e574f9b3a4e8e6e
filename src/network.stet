// Junctions, and the one-way pipes between them. Both are known by their positions in a Network.

pub type Amount = Int where it >= 0

pub data Pipe { from: Size, to: Size, capacity: Amount } where from != to

pub data Network { names: List<Text>, pipes: List<Pipe>, source: Size, sink: Size }
  where source < names.size
    and sink < names.size
    and source != sink
    and every pipe in pipes { pipe.from < names.size and pipe.to < names.size }

pub fn Network.pipe_name(self, pipe: Size) -> Text {
  "{@names[@pipes[pipe].from]}→{@names[@pipes[pipe].to]}"
}

// A move through one pipe. A step that `is_back` goes against the pipe, and takes flow out of it.
pub data Step { pipe: Size, is_back: Bool }

pub fn Network.start_of(self, step: Step) -> Size {
  if step.is_back { @pipes[step.pipe].to } else { @pipes[step.pipe].from }
}

pub fn Network.end_of(self, step: Step) -> Size {
  if step.is_back { @pipes[step.pipe].from } else { @pipes[step.pipe].to }
}

// The junction that a route from the source has reached.
pub fn Network.tip_of(self, route: [Step]) -> Size {
  if route.last() is some(step) { @end_of(step) } else { @source }
}
