import ./network { Pipe }
import ./samples { Sketch, trap }

fn drawn(run: Run, pane: Pane) -> Text { drawn_on(Layout.of(run.flow.network), run, pane) }

fn drawn_on(layout: Layout, run: Run, pane: Pane) -> Text {
  scale = Scale.tightest(run.flow.network)
  var frame = Frame.new((scale.width(layout), scale.height(layout)))
  Picture { run, layout, scale, origin: (0, 0) }.draw(edit frame, pane)
  frame.text().lines().map(line => line.trim_end()).join("\n")
}

fn after_greed() -> Run {
  var run = Run.new(trap())
  _ = run.find_greediest()
  run.push()
  run
}

test "the spare pane shows what could be sent back" {
  expect drawn(after_greed(), :spare) == """
    ███◀╌╌╌ 3 ╌╌╌ A ──────────────── 2 ───▶ T
     S           ███◀╌╌╌ 3 ╌╌╌ B ◀╌╌╌ 3 ╌╌╌███
    ███──────────────── 2 ───▶███
    """
}

test "the flow pane shows what was taken back, and the cut" {
  var run = after_greed()
  run.find_shortest()
  run.push()
  expect drawn(run, :flow) == """
    ███══ 3/3 ══▶ A ━━━━━━━━━━━━━━ 2/2 +2 ▶ T
     S           ▒▒▒━ 1/3 -2 ▶ B ━━ 3/3 ━━▶▒▒▒
    ███══════════════ 2/2 +2 ▶▒▒▒
    """
}

test "wide names and the largest numbers fit" {
  pipes: List<Pipe> = [Pipe { from: 0, to: 1, capacity: Int.max_value() }]
  var run = Run.new(Network { names: ["泉", "Harbor"], pipes, source: 0, sink: 1 })
  run.find_shortest()
  run.push()
  expect drawn(run, :flow)
    == "   泉    9223372036854775807/9223372036854775807 +9223372036854775807 ▶ Harbor"
}

// Reads one pipe off a picture, from its tail to its head. That gives its numbers, with "on" for an
// arrowhead that points along the pipe, and "back" for one that points against it.
fn read_pipe(picture: Str, network: Network, layout: Layout, pipe: Size) -> List<Text> {
  scale = Scale.tightest(network)
  (left, right) = layout.ends(network, pipe)
  goes_right = layout.bars[network.pipes[pipe].from].column == left
  row = picture.lines()[layout.lanes[pipe]].char_list()
  var text = ""
  for char in row[scale.left_of(left) + scale.bar_width..scale.left_of(right)] {
    match char {
      '▶' | '◀' => text.add(if (char == '▶') == goes_right { " on " } else { " back " })
      '0'..='9' | '/' | '+' | '-' => text.push_char(char)
      else => text.add(" ")
    }
  }

  words = text.words().map(word => Text(word))
  if goes_right { words } else { words.reversed() }
}

test "both panes show every pipe's true numbers, at every stage" (sketch: Sketch) {
  network = sketch.network()
  layout = Layout.of(network)
  var run = Run.new(network)
  loop {
    (flow_pane, spare_pane) = (drawn_on(layout, run, :flow), drawn_on(layout, run, :spare))
    for index, pipe in network.pipes {
      amount = run.flow.amounts[index]
      in_flow = read_pipe(flow_pane, network, layout, index)
      expect in_flow.has("{amount}/{pipe.capacity}") and in_flow.last() == "on"

      var expected = List<Text>()
      if amount > 0 { expected.append(["back", "{amount}"]) }
      if amount < pipe.capacity { expected.append(["{pipe.capacity - amount}", "on"]) }
      if pipe.capacity == 0 { expected.push("0") }
      expect read_pipe(spare_pane, network, layout, index) == expected
    }

    if run.final_cut() is not none { break }
    if not run.find_greediest() { run.find_shortest() }
    run.push()
  }
}
