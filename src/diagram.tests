import ./network { Pipe }
import ./app { built_in_lessons }
import ./samples { Sketch, least_cut, random_network, trap }
import ./sight { Cell, Grid, Sight }

fn drawn(run: Run, pane: Pane) -> Text { drawn_on(Layout.of(run.flow.network), run, pane) }

fn drawn_on(layout: Layout, run: Run, pane: Pane) -> Text {
  scale = Scale.tightest(run.flow.network, run.last_excess())
  var frame = Frame.new((scale.width(layout), scale.height(layout)))
  Picture { run, layout, scale, origin: (0, 0) }.draw(edit frame, pane)
  frame.text().lines().map(line => line.trim_end()).join("\n")
}

fn after_greed() -> Run {
  var run = Run.new(trap())
  _ = run.find_greediest()
  run.push(run.room())
  run
}

test "the spare pane shows what could be sent back" {
  expect drawn(after_greed(), :spare) == """
    ███◀╌╌╌ 3 ╌╌╌ A ──────────────── 2 ───▶ T
     S           ███◀╌╌╌ 3 ╌╌╌ B ◀╌╌╌ 3 ╌╌╌███
    ███──────────────── 2 ───▶███
    """
}

test "the flow pane shows what was taken back, and the cut" {
  var run = after_greed()
  run.find_shortest()
  run.push(run.room())
  expect drawn(run, :flow) == """
    ███══ 3/3 ══▶ A ━━━━━━━━━━━━━━ 2/2 +2 ▶ T
     S           ▒▒▒━ 1/3 -2 ▶ B ━━ 3/3 ━━▶▒▒▒
    ███══════════════ 2/2 +2 ▶▒▒▒
    """
}

test "wide names and the largest numbers fit" {
  pipes: List<Pipe> = [Pipe { from: 0, to: 1, capacity: Int.max_value() }]
  var run = Run.new(Network { names: ["泉", "Harbor"], pipes, source: 0, sink: 1 })
  run.find_shortest()
  run.push(run.room())
  expect drawn(run, :flow)
    == "   泉   ═ 9223372036854775807/9223372036854775807 +9223372036854775807 ▶ Harbor"
}

test "so does a loss that's longer than any capacity that's left" {
  pipes: List<Pipe> = [Pipe { from: 0, to: 1, capacity: 1_000_000 }]
  var run = Run.new(Network { names: ["S", "T"], pipes, source: 0, sink: 1 })
  run.find_shortest()
  run.push(run.room())
  run.change_capacity(0, 1)
  expect drawn(run, :flow) == " S ══════ 1/1 -999999 ═════▶ T"
}

// Reads one pipe off a picture, from its tail to its head. That gives its numbers, with "on" for an
// arrowhead that points along the pipe, and "back" for one that points against it.
fn read_pipe(picture: Str, network: Network, layout: Layout, pipe: Size) -> List<Text> {
  scale = Scale.tightest(network)
  (left, right) = layout.ends(network, pipe)
  goes_right = layout.bars[network.pipes[pipe].from].column == left
  row = picture.lines()[layout.lanes[pipe]].char_list()
  var text = ""
  for char in row[scale.left_of(left) + scale.bar_width..scale.left_of(right)] {
    match char {
      '▶' | '◀' => text.add(if (char == '▶') == goes_right { " on " } else { " back " })
      '0'..='9' | '/' | '+' | '-' => text.push_char(char)
      else => text.add(" ")
    }
  }

  words = text.words().map(word => Text(word))
  if goes_right { words } else { words.reversed() }
}

test "both panes show every pipe's true numbers, at every stage" (sketch: Sketch) {
  network = sketch.network()
  layout = Layout.of(network)
  var run = Run.new(network)
  loop {
    (flow_pane, spare_pane) = (drawn_on(layout, run, :flow), drawn_on(layout, run, :spare))
    for index, pipe in network.pipes {
      amount = run.flow.amounts[index]
      in_flow = read_pipe(flow_pane, network, layout, index)
      expect in_flow.has("{amount}/{pipe.capacity}") and in_flow.last() == "on"

      var expected = List<Text>()
      if amount > 0 { expected.append(["back", "{amount}"]) }
      if amount < pipe.capacity { expected.append(["{pipe.capacity - amount}", "on"]) }
      if pipe.capacity == 0 { expected.push("0") }
      expect read_pipe(spare_pane, network, layout, index) == expected
    }

    if run.final_cut() is not none { break }
    if not run.find_greediest() { run.find_shortest() }
    run.push(run.room())
  }
}

fn whole_picture(run: Run, layout: Layout, scale: Scale, pane: Pane) -> Grid {
  var frame = Frame.new((scale.width(layout), scale.height(layout)))
  Picture { run, layout, scale, origin: (0, 0) }.draw(edit frame, pane)
  sight.cells_of(frame)
}

// The tightest scale, and wider ones with odd and even gaps, with the lanes together and apart.
fn scales(network: Network) -> List<Scale> {
  tight = Scale.tightest(network)
  [(0, 1), (0, 2), (5, 1), (12, 2)].map(((extra, pitch)) => Scale {
    ..tight,
    gap: tight.gap + extra,
    pitch,
  })
}

fn expect_true_shape(network: Network) {
  layout = Layout.of(network)
  names = network.names
  written = network.pipes.map(pipe => (names[pipe.from], names[pipe.to], "0/{pipe.capacity}"))
  for scale in scales(network) {
    seen = sight.look_at(whole_picture(Run.new(network), layout, scale, :flow))
    expect seen.junctions.map(junction => junction.name).sorted() == names.sorted()

    arrows = seen.lines.flat_map(line => line.arrows)
    expect arrows.all(arrow => arrow.has_head)
    expect arrows.map(arrow => (arrow.from, arrow.to, arrow.label)).sorted() == written.sorted()
  }
}

test "at every scale, each junction has its name and each pipe joins its two" (sketch: Sketch) {
  expect_true_shape(sketch.network())
}

test "so they do with more junctions, and names of all sorts" (seed: u32) {
  expect_true_shape(random_network(seed, most_junctions: 12))
}

test "so they do in a large and tangled network, with junctions that have no pipes" {
  pipes =
    List.filled_by(70, i => Pipe { from: i % 37, to: (i % 37 + 1 + i * i % 11) % 37, capacity: i })
  expect_true_shape(Network { names: List.filled_by(40, i => "J{i}"), pipes, source: 20, sink: 5 })
}

test "so they do in the built-in lessons" {
  for lesson in built_in_lessons() { expect_true_shape(lesson.network) }
}

// Whether a junction looks as if it's on the source's side of the cut.
fn looks_near(seen: Sight, name: Str) -> Bool {
  junction = seen.junctions.first_where(each_one => each_one.name == name) else panic("no {name}")
  is_green = junction.style.color is :green
  expect junction.fills.all(fill => fill == if is_green { "█" } else { "▒" })
  is_green
}

// Plays a network to its end, and reads the cut off both panes.
fn expect_true_cut(network: Network) {
  layout = Layout.of(network)
  var run = Run.new(network)
  while run.final_cut() is none {
    if not run.find_greediest() { run.find_shortest() }
    run.push(run.room())
  }

  for scale in scales(network) {
    flow = sight.look_at(whole_picture(run, layout, scale, :flow))
    spare = sight.look_at(whole_picture(run, layout, scale, :spare))
    expect flow.junctions == spare.junctions
    expect flow.lines.map(line => line.place) == spare.lines.map(line => line.place)
    expect looks_near(flow, network.names[network.source])
    expect not looks_near(flow, network.names[network.sink])

    var capacity = 0
    for index, line in flow.lines {
      arrow = line.arrows[0]
      is_leaving = looks_near(flow, arrow.from) and not looks_near(flow, arrow.to)
      expect (arrow.style.color is :red) == is_leaving and (arrow.strokes == "═") == is_leaving
      expect spare.lines[index].arrows.all(other => (other.style.color is :red) == is_leaving)
      if is_leaving { capacity += sight.numbers_in(arrow.label)[1] }
    }

    expect capacity == least_cut(network)
  }
}

test "in both panes, the red pipes are just those that leave the source's side" (seed: u32) {
  expect_true_cut(random_network(seed, most_junctions: 9))
}

test "so they are when a pipe enters that side, or has no capacity" {
  pipes =
    trap().pipes + [Pipe { from: 3, to: 0, capacity: 4 }, Pipe { from: 0, to: 1, capacity: 0 }]
  expect_true_cut(Network { ..trap(), pipes })
}

test "the longest label leaves room to see the cut's double line without color" {
  pipes: List<Pipe> = [Pipe { from: 0, to: 1, capacity: each(9, 10, 100, Int.max_value()) }]
  expect_true_cut(Network { names: ["S", "T"], pipes, source: 0, sink: 1 })
}

// Whether a cell is part of a number or a name.
fn is_writing(cell: Cell) -> Bool {
  cell.text.is_empty() or not " ─━═╌╍·◀▶│█▒▄▀".contains(cell.text)
}

fn is_inside_word(cells: [Cell], edge: Int) -> Bool {
  0 < edge < cells.size and is_writing(cells[edge - 1]) and is_writing(cells[edge])
}

// A bar's name moves to stay in sight, so in a bar only the names are compared.
test "a scrolled pane shows its part of the whole picture" (seed: u32, left: u8, top: u8) {
  network = random_network(seed, most_junctions: 8)
  (layout, scale, pane) = (Layout.of(network), scales(network)[Int(seed) % 4], each(Pane.all))
  var run = Run.new(network)
  if run.find_greediest() { run.push(run.room()) }
  whole = whole_picture(run, layout, scale, pane)
  named = sight.named_in_every_row(whole)

  (x, y) = (Int(left) % whole[0].size, Int(top) % whole.size)
  var frame = Frame.new((min(30, whole[0].size - x), min(4, whole.size - y)))
  Picture { run, layout, scale, origin: (-x, -y) }.draw(edit frame, pane)
  for row, cells in sight.cells_of(frame) {
    for column, cell in cells {
      (plain, in_name) = (whole[y + row][x + column], named[y + row][x + column])
      if cell.text == "…" {
        // It stands where the edge parts a word.
        expect (column == 0 and is_inside_word(named[y + row], x))
          or (column == cells.size - 1 and is_inside_word(named[y + row], x + cells.size))
        expect cell.style == in_name.style
        continue
      }

      // A wide character may have lost its other half to a ….
      is_halved = (in_name.text == "" and cells.get(column - 1)?.text == "…")
        or (tui.display_width(in_name.text) == 2 and cells.get(column + 1)?.text == "…")
      if is_halved { continue }
      if not plain.is_bar() {
        expect cell == plain
      } else if cell.is_name() {
        expect cell == in_name
      } else {
        expect cell.is_bar()
      }
    }
  }
}

fn words_in(cells: [Cell]) -> List<Text> {
  parts = cells.split_where(cell => not is_writing(cell))
  parts.map(part => sight.text_of(part)).filter(word => not word.is_empty())
}

test "wherever a pane's edges fall, each number and name is whole or has a …" (seed: u32) {
  network = random_network(seed, most_junctions: 5)
  (layout, scale, pane) = (Layout.of(network), scales(network)[Int(seed) % 4], each(Pane.all))
  var run = Run.new(network)
  if run.find_greediest() { run.push(run.room()) }
  whole = whole_picture(run, layout, scale, pane)
  true_words = whole.map(cells => words_in(cells))

  for left in -20..whole[0].size {
    var frame = Frame.new((20, whole.size))
    Picture { run, layout, scale, origin: (-left, 0) }.draw(edit frame, pane)
    for row, cells in sight.cells_of(frame) {
      for word in words_in(cells) { expect word.contains("…") or true_words[row].has(word) }
    }
  }
}
