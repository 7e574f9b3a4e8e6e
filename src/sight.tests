// Reads a picture as a student does, from its characters and colors alone. It knows nothing of the
// layout or the scale, so it can't share their mistakes.
import unicode
import extra/tui { Frame, Style }

// The right half of a wide character has no text.
pub data Cell { text: Text = " ", style: Style = Style {} }
pub type Grid = List<List<Cell>>

pub fn cells_of(frame: Frame) -> Grid {
  frame.runs().map(runs => {
    var row = List<Cell>()
    for run in runs {
      for letter in unicode.graphemes(run.text) {
        row.push(Cell { text: letter, style: run.style })
        if tui.display_width(letter) == 2 { row.push(Cell { text: "", style: run.style }) }
      }
    }

    row.grow_to(frame.columns, Cell {})
    row
  })
}

pub fn text_of(cells: [Cell]) -> Text { cells.map(cell => cell.text).join("") }

// The cells inside the border that has this title.
pub fn pane(grid: Grid, title: Str) -> Grid {
  for top, cells in grid {
    for left in 0..cells.size {
      if cells[left].text != "╭" { continue }
      width = cells[left..].find_where(cell => cell.text == "╮") else panic("a pane has no side")
      if not text_of(cells[left..left + width]).contains(" {title}") { continue }

      height = grid[top..].find_where(row => row[left].text == "╰") else panic("a pane has no end")
      return grid[top + 1..top + height].map(row => copy row[left + 1..left + width])
    }
  }

  panic("there's no pane called {title}")
}

pub fn Cell.is_name(self) -> Bool { @style.reverse and @style.bold }
pub fn Cell.is_bar(self) -> Bool { @is_name() or @text is "█" | "▒" | "▄" | "▀" }

// `fills` has the kinds of full block that its bar is made of. A short bar is only its name.
pub data Junction { name: Text, style: Style, fills: List<Text> }

// `strokes` has the kinds of line that it's drawn with. One with no head is read left to right.
pub data Arrow { from: Text, to: Text, has_head: Bool, label: Text, strokes: Text, style: Style }

// What's drawn between two bars, which is one arrow or two that point apart.
pub data Line { place: (Int, Int), arrows: List<Arrow> }

pub data Sight { junctions: List<Junction>, lines: List<Line> }

// Fails the test if a line is broken, doesn't touch a bar at each end, or a bar hasn't one name.
pub fn look_at(grid: Grid) -> Sight {
  var junctions = List<Junction>(), lines = List<Line>()
  for row, cells in grid {
    parts = stretches(cells)
    for index, (start, end) in parts {
      if cells[start].is_name() { junctions.push(junction_at(grid, row, (start, end))) }
      if cells[start].is_bar() or text_of(cells[start..end]).is_blank() { continue }

      expect 0 < index < parts.size - 1
      left = junction_at(grid, row, parts[index - 1]).name
      right = junction_at(grid, row, parts[index + 1]).name
      lines.push(Line { place: (start, row), arrows: arrows_in(cells[start..end], left, right) })
    }
  }

  Sight { junctions, lines }
}

// Where each bar in a row starts and ends, and each space between them.
fn stretches(cells: [Cell]) -> List<(Int, Int)> {
  var parts = List<(Int, Int)>(), start = 0
  for end in 1..=cells.size {
    if end == cells.size or cells[end].is_bar() != cells[start].is_bar() {
      parts.push((start, end))
      start = end
    }
  }

  parts
}

// Follows a bar up and down from one of its rows, and returns its cells in each.
fn bar_at(grid: Grid, row: Int, columns: (Int, Int)) -> Grid {
  (start, end) = columns
  middle = (start + end) / 2
  var top = row, bottom = row
  while top > 0 and is_one_bar(grid[top - 1][middle], grid[top][middle]) { top -= 1 }
  while bottom + 1 < grid.size and is_one_bar(grid[bottom][middle], grid[bottom + 1][middle]) {
    bottom += 1
  }

  grid[top..bottom + 1].map(cells => copy cells[start..end])
}

fn name_plate(bar: Grid) -> List<Cell> {
  [plate] = bar.filter(cells => cells[0].is_name()) else panic("a bar hasn't one name")
  plate
}

fn junction_at(grid: Grid, row: Int, columns: (Int, Int)) -> Junction {
  bar = bar_at(grid, row, columns)
  plate = name_plate(bar)
  Junction {
    name: text_of(plate).trim(),
    style: plate[0].style,
    fills: Set.of(bar.map(cells => cells[0].text)).keys().filter(fill => fill is "█" | "▒"),
  }
}

// The same picture, with each bar's name written in all of its rows.
pub fn named_in_every_row(grid: Grid) -> Grid {
  List.filled_by(grid.size, row => stretches(grid[row]).flat_map(((start, end)) => {
    if grid[row][start].is_bar() {
      name_plate(bar_at(grid, row, (start, end)))
    } else {
      copy grid[row][start..end]
    }
  }))
}

// A bar narrows to │ where a pipe passes it, and a half block is its end.
fn is_one_bar(above: Cell, below: Cell) -> Bool {
  [above, below].all(cell => cell.is_bar() or cell.text == "│")
    and above.text != "▀"
    and below.text != "▄"
    and not (above.is_name() and below.is_name())
}

fn arrows_in(cells: [Cell], left: Str, right: Str) -> List<Arrow> {
  half = cells.size / 2
  match (cells[0].text == "◀", cells[cells.size - 1].text == "▶") {
    (true, true) => arrows_in(cells[..half], left, right) + arrows_in(cells[half..], left, right)
    (true, false) => [arrow_of(cells, right, left, has_head: true)]
    (false, has_head) => [arrow_of(cells, left, right, has_head)]
  }
}

fn arrow_of(cells: [Cell], from: Str, to: Str, has_head: Bool) -> Arrow {
  own = cells.filter(cell => cell.text != "│")
  expect own.all(cell => cell.style == own[0].style)

  text = text_of(own).trim_prefix("◀").trim_suffix("▶")
  (before, some(rest)) = text.cut(' ') else panic("an arrow has no label: {text}")
  (label, some(after)) = rest.cut_last(' ') else panic("a label has no end: {text}")
  strokes = Set.of((before + after).char_list()).map(stroke => "{stroke}").join("")
  Arrow { from, to, has_head, label, strokes, style: own[0].style }
}

// The numbers in a label, such as 1, 3 and -2 in "1/3 -2".
pub fn numbers_in(label: Str) -> List<Int> {
  label.replace("/", " ").words().map(word => word.to_int() else panic("{word} isn't a number"))
}
