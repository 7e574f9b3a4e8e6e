// Shares the screen between the two panes, and chooses which part of a large picture they show.
import ./diagram { Scale }
import ./layout { Layout }
import ./run { Run }

// The rows that are kept for the words below the panes, at the least and when there's plenty.
const least_story_rows = 4
const ample_story_rows = 8

const border = 2

// Both panes have the same `size` inside their borders, so that their pictures line up. Sizes are
// columns and then rows.
pub data Panes { is_side_by_side: Bool, size: (Size, Size), scale: Scale, picture_size: (Int, Int) }

pub fn Panes.within(columns: Size, rows: Size, run: Run, layout: Layout) -> Panes {
  tight = Scale.tightest(run.flow.network, run.last_excess())
  spaced_height = Scale { ..tight, pitch: 2 }.height(layout)
  spare_columns = columns / 2 - border - tight.width(layout)
  can_stack = spaced_height <= room_inside(rows - least_story_rows, 2)
  is_side_by_side = spare_columns >= if can_stack { 4 * layout.column_count } else { 0 }
  (across, down) = if is_side_by_side { (2, 1) } else { (1, 2) }

  room = room_inside(rows - least_story_rows, down)
  height: Size = if spaced_height + 2 <= room_inside(rows - ample_story_rows, down) {
    spaced_height + 2
  } else if spaced_height <= room {
    spaced_height
  } else {
    min(tight.height(layout), room)
  }

  width = room_inside(columns, across)
  scale = Scale.fitting(tight, layout, width, height)
  picture_size = (scale.width(layout), scale.height(layout))
  Panes { is_side_by_side, size: (width, height), scale, picture_size }
}

// The cells that are left inside each of `count` panes that share this many.
fn room_inside(cells: Int, count: Int) -> Size { max(cells / count - border, 0) }

// Where the picture's top left cell goes, to bring its cell `focus` as near as it can to the
// middle of a pane. A picture that fits is centered.
pub fn Panes.origin(self, focus: (Int, Int)) -> (Int, Int) {
  (offset(@size.0, @picture_size.0, focus.0), offset(@size.1, @picture_size.1, focus.1))
}

fn offset(room: Int, length: Int, focus: Int) -> Int {
  // A picture that fits is all in sight, and one that doesn't fills the pane.
  claim if length <= room {
    0 <= result and result + length <= room
  } else {
    result <= 0 and room <= result + length
  }

  // Any cell can be brought into sight.
  claim if 0 < room and 0 <= focus < length { 0 <= result + focus < room }

  if length <= room { (room - length) / 2 } else { (room / 2 - focus).clamp(room - length, 0) }
}

// The focus after scrolling by some thirds of a pane.
pub fn Panes.scrolled(self, focus: (Int, Int), by: (Int, Int)) -> (Int, Int) {
  (left, top) = @origin(focus)
  (columns, rows) = @size
  (columns / 2 - left + by.0 * columns.ceil_div(3), rows / 2 - top + by.1 * rows.ceil_div(3))
}

// An arrow for each side of the pane that the picture goes past.
pub fn Panes.hidden_sides(self, focus: (Int, Int)) -> Text {
  claim result.is_empty() == (@picture_size.0 <= @size.0 and @picture_size.1 <= @size.1)

  (left, top) = @origin(focus)
  var sides = ""
  if left < 0 { sides.add("←") }
  if top + @picture_size.1 > @size.1 { sides.add("↓") }
  if top < 0 { sides.add("↑") }
  if left + @picture_size.0 > @size.0 { sides.add("→") }
  sides
}
