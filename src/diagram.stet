// Draws a run as a picture, in either of its two panes. For terminals and readers that don't have
// colors, the flow pane also tells the cut's pipes by their characters, and the spare pane the
// route. Both put the numbers of the pipe that e asks about in brackets.
import extra/tui { Frame, Style }
import ./layout { Bar, Layout }
import ./network { Amount, Network, Step }
import ./run { Run }

pub type Pane = flow | spare

// The sizes of a picture's parts, in cells. `gap` is the room between two columns of bars, and
// `pitch` is the number of rows from one lane to the next.
pub data Scale { bar_width: Int, gap: Int, pitch: Int }

// The smallest scale that has room for every name and number. A pipe that has just been narrowed
// shows that it lost its `excess`, which can be longer than any capacity that's left.
pub fn Scale.tightest(network: Network, excess: Amount = 0) -> Scale {
  name_width = network.names.map(name => tui.display_width(name)).max() else 0
  digits = network.pipes.map(pipe => "{max(pipe.capacity, excess)}".size).max() else 0

  // A gap has to hold "◀ 12 ╌─ 16 ▶" or "═ 12/16 +12 ▶".
  Scale { bar_width: name_width + 2, gap: max(2 * digits + 8, 3 * digits + 7), pitch: 1 }
}

// The largest scale that fits in a pane, within reason, or the tightest if none does.
pub fn Scale.fitting(tightest: Scale, layout: Layout, columns: Int, rows: Int) -> Scale {
  extra_gap = (columns - 2 - tightest.width(layout)) / max(layout.column_count - 1, 1)
  spaced = Scale { ..tightest, gap: tightest.gap + extra_gap.clamp(0, 12), pitch: 2 }
  if spaced.height(layout) <= rows { spaced } else { Scale { ..spaced, pitch: 1 } }
}

pub fn Scale.width(self, layout: Layout) -> Int { @left_of(layout.column_count) - @gap }
pub fn Scale.height(self, layout: Layout) -> Int { (layout.lane_count - 1) * @pitch + 1 }
fn Scale.left_of(self, column: Int) -> Int { column * (@bar_width + @gap) }

// The middle of the gap that holds a step's arrowhead and label.
pub fn Scale.cell_of(self, network: Network, layout: Layout, step: Step) -> (Int, Int) {
  head = layout.bars[network.end_of(step)].column
  is_rightward = layout.bars[network.start_of(step)].column < head
  gap_end = @left_of(if is_rightward { head } else { head + 1 })
  (gap_end - @gap / 2, layout.lanes[step.pipe] * @pitch)
}

pub data Picture {
  run: read Run,
  layout: read Layout,
  scale: Scale,
  origin: (Int, Int),         // where the picture's top left cell is in the pane
  chosen: Step? = none,       // the step that the student is about to take
  asked_about: Size? = none,  // the pipe that the question is about
}

// One direction of a pipe. Its label is usually written just behind its head.
type Arrow { step: Step, line: Str, label: Text, style: Style, has_head: Bool = true }

pub fn Picture.draw(self, edit frame: Frame, pane: Pane) {
  shown_pipes = List
    .filled_by(@layout.lanes.size, pipe => Size(pipe))
    .filter(pipe => 0 <= @row_of(@layout.lanes[pipe]) < frame.rows)
  for pipe in shown_pipes {
    arrows: List<Arrow> = match pane {
      :flow => [@flow_arrow(pipe)]
      :spare => @spare_arrows(pipe)
    }

    for arrow in arrows { @draw_arrow(edit frame, arrow, is_half: arrows.size > 1) }
  }

  for junction, bar in @layout.bars { @draw_bar(edit frame, junction, bar, shown_pipes) }
}

fn Picture.row_of(self, lane: Int) -> Int { @origin.1 + lane * @scale.pitch }
fn Picture.left_of(self, column: Int) -> Int { @origin.0 + @scale.left_of(column) }

const cut_style = Style { color: :red, bold: true }
const route_style = Style { color: :yellow, bold: true }
const back_style = Style { color: :magenta, bold: true }

fn Picture.is_in_cut(self, pipe: Size) -> Bool {
  @run.final_cut() is some(cut) and cut.pipes.has(pipe)
}

fn Picture.flow_arrow(self, pipe: Size) -> Arrow {
  amount = @run.flow.amounts[pipe]
  capacity = @run.flow.network.pipes[pipe].capacity
  change = if @run.history.last() is some(last) { amount - last.before.amounts[pipe] } else { 0 }
  label = "{amount}/{capacity}"
    + if change > 0 { " +{change}" } else if change < 0 { " {change}" } else { "" }

  line = if @is_in_cut(pipe) { "═" } else if amount > 0 { "━" } else { "─" }
  style = if @is_in_cut(pipe) {
    cut_style
  } else if @run.route.any(step => step.pipe == pipe) {
    route_style
  } else if change < 0 {
    back_style
  } else if amount > 0 {
    Style { color: :cyan, bold: change > 0 }
  } else {
    Style { dim: true }
  }

  Arrow { step: Step { pipe, is_back: false }, line, label, style }
}

// There's an arrow for each direction that has room.
fn Picture.spare_arrows(self, pipe: Size) -> List<Arrow> {
  steps = [Step { pipe, is_back: false }, Step { pipe, is_back: true }]
  arrows = steps.filter(step => @run.flow.spare(step) > 0).map(step => @spare_arrow(step))
  if not arrows.is_empty() { return arrows }

  // The pipe's capacity is 0.
  [Arrow { ..@spare_arrow(steps[0]), line: "·", has_head: false }]
}

fn Picture.spare_arrow(self, step: Step) -> Arrow {
  is_on_route = @run.route.has(step)
  style = if @is_in_cut(step.pipe) {
    cut_style
  } else if is_on_route {
    route_style
  } else if step.is_back {
    back_style
  } else {
    Style {}
  }

  Arrow {
    step,
    line: spare_line(step.is_back, is_on_route),
    label: "{@run.flow.spare(step)}",
    style: if @chosen == step { Style { color: :yellow, reverse: true } } else { style },
  }
}

table spare_line(is_back: Bool, is_on_route: Bool) -> Str {
  false | false => "─"
  false | true  => "━"
  true  | false => "╌"
  true  | true  => "╍"
}

// An arrow that `is_half` takes only the half of the pipe that's nearer its head.
fn Picture.draw_arrow(self, edit frame: Frame, arrow: Arrow, is_half: Bool) {
  network = @run.flow.network
  row = @row_of(@layout.lanes[arrow.step.pipe])
  (left_column, right_column) = @layout.ends(network, arrow.step.pipe)
  points_right = @layout.bars[network.end_of(arrow.step)].column == right_column
  var start = @left_of(left_column) + @scale.bar_width, end = @left_of(right_column)
  if is_half {
    if points_right { start = (start + end) / 2 } else { end = (start + end) / 2 }
  }

  is_asked_about = @asked_about == arrow.step.pipe
  style = if is_asked_about {
    Style { color: arrow.style.color, reverse: true }
  } else {
    arrow.style
  }

  for column in max(start, 0)..min(end, frame.columns) { frame.put(column, row, arrow.line, style) }

  // The label stays in the last gap, where no bar can be in its way. A bracketed pipe that only
  // points back has it in the pipe's own last gap, since that's the part that the panes bring into
  // sight.
  label = if is_asked_about { "[{arrow.label}]" } else { " {arrow.label} " }
  is_at_tail = is_asked_about and arrow.step.is_back and not is_half
  room = min(end - start, if is_half { @scale.gap / 2 } else { @scale.gap })
  inset = 1 + (room - 1 - label.size) / 2
  label_start = if points_right != is_at_tail { end - inset - label.size } else { start + inset }
  put_words(edit frame, label_start, row, label, style)
  if arrow.has_head {
    frame.put(
      if points_right { end - 1 } else { start },
      row,
      if points_right { "▶" } else { "◀" },
      style,
    )
  }
}

fn Picture.draw_bar(self, edit frame: Frame, junction: Size, bar: Bar, shown_pipes: [Size]) {
  left = @left_of(bar.column)
  width = @scale.bar_width
  if left + width <= 0 or left >= frame.columns { return }

  (fill, style) = @bar_look(junction)
  var solid_rows = List<Int>()
  for row in max(@row_of(bar.top), 0)..min(@row_of(bar.bottom) + 1, frame.rows) {
    if shown_pipes.any(pipe => @passes(pipe, bar.column, row)) {
      // The bar narrows, so that the pipe is seen to go straight on.
      frame.put(left + width / 2, row, "│", style)
    } else {
      frame.put(left, row, (@short_end(bar, row) else fill).repeat(width), style)
      solid_rows.push(row)
    }
  }

  name_row = solid_rows.get((solid_rows.size - 1) / 2) else return
  name = @run.flow.network.names[junction]
  plate = Style { ..style, reverse: true, bold: true }
  frame.put(left, name_row, " ".repeat(width), plate)
  put_words(edit frame, left + (width - tui.display_width(name)) / 2, name_row, name, plate)
}

// A word that runs past the pane's edge gets a … there, so that 15 isn't taken for 1.
fn put_words(edit frame: Frame, column: Int, row: Int, text: Str, style: Style) {
  frame.put(column, row, text, style)
  var start = column
  for word in text.split(' ') {
    end = start + tui.display_width(word)
    if start < 0 < end { frame.put(0, row, "…", style) }
    if start < frame.columns < end { frame.put(frame.columns - 1, row, "…", style) }
    start = end + 1
  }
}

// A bar ends half a row early where it would otherwise run into the next one in its column.
fn Picture.short_end(self, bar: Bar, row: Int) -> Str? {
  if @scale.pitch > 1 { return none }
  if row == @row_of(bar.top) and @layout.has_bar_at(bar.column, bar.top - 1) { return "▄" }
  if row == @row_of(bar.bottom) and @layout.has_bar_at(bar.column, bar.bottom + 1) { return "▀" }
  none
}

fn Picture.passes(self, pipe: Size, column: Size, row: Int) -> Bool {
  (left, right) = @layout.ends(@run.flow.network, pipe)
  @row_of(@layout.lanes[pipe]) == row and left < column < right
}

// The junctions show how far the route has come, and at the end, which side of the cut they're on.
fn Picture.bar_look(self, junction: Size) -> (Str, Style) {
  network = @run.flow.network
  is_on_route =
    junction == network.source or @run.route.any(step => network.end_of(step) == junction)
  cut = @run.final_cut()
    else return ("█", if is_on_route { Style { color: :yellow } } else { Style {} })
  if cut.is_near[junction] { ("█", Style { color: :green }) } else { ("▒", Style {}) }
}
