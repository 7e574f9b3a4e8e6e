// Junctions, and the one-way pipes between them. Both are known by their positions in a Network.

pub type Amount = Int where it >= 0

pub data Pipe { from: Size, to: Size, capacity: Amount } where from != to

pub data Network { names: List<Text>, pipes: List<Pipe>, source: Size, sink: Size }
  where source < names.size
    and sink < names.size
    and source != sink
    and every pipe in pipes { pipe.from < names.size and pipe.to < names.size }

pub fn Network.pipe_name(self, pipe: Size) -> Text {
  "{@names[@pipes[pipe].from]}→{@names[@pipes[pipe].to]}"
}
