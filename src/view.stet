// What the screen shows, and what each key does.
import extra/term_ui as ui
import extra/tui { Color, Key, Style }
import ./app { App }
import ./board { Board, Command }
import ./diagram { Pane, Picture, Scale }
import ./story { Mood }

const bindings: List<(Key, Command)> = [
  (:up, :previous_choice),
  (:down, :next_choice),
  (:right, :follow),
  (:left, :step_back),
  (:backspace, :step_back),
  (:escape, :clear_route),
  (:enter, :confirm),
  (:char(' '), :confirm),
  (:char('g'), :greediest),
  (:char('f'), :shortest),
  (:char('u'), :undo),
  (:char('r'), :restart),
]

const key_summary = "↑↓→← path  Enter push  g greedy  f find  u undo  n next  q quit"

// This runs again after every key or timer, so change the state only inside a handler, such as
// `if ui.is_pressed(…)`.
pub fn show(edit app: App) {
  if ui.is_pressed(:char('n')) { app.turn_page(1) }
  if ui.is_pressed(:char('p')) { app.turn_page(-1) }
  header(app)
  ui.component("lesson {app.current}", () => lesson_view(edit app.board()))
  if ui.is_pressed(:char('q')) { ui.quit() }
}

fn lesson_view(edit board: Board) {
  for pane in Pane.all { pane_panel(board, pane) }
  narration(board)
  ui.label(key_summary, style: Style { dim: true })

  for (key, command) in bindings {
    if ui.is_pressed(key) { board.apply(command) }
  }
}

fn header(app: App) {
  board = app.board()
  page = if app.boards.size > 1 { "{app.current + 1}/{app.boards.size}  " } else { "" }
  flow = board.run.flow
  (source, sink) = (flow.network.names[flow.network.source], flow.network.names[flow.network.sink])
  ui.row(gap: 2, padding: (1, 0), style: Style { bold: true }, () => {
    ui.label(page + board.title, width: :fill)
    ui.label("Flow from {source} to {sink}: {flow.total}", style: Style { color: :cyan })
  })
}

table pane_title(pane: Pane) -> Str {
  :flow  => "Flow / capacity"
  :spare => "Spare capacity (dashed: can be sent back)"
}

fn pane_panel(board: Board, pane: Pane) {
  ui.panel(pane_title(pane), height: :fill, () => ui.canvas((edit frame) => {
    scale = Scale.fitting(board.run.flow.network, board.layout.value, frame.columns, frame.rows)
    picture = Picture {
      run: board.run,
      layout: board.layout.value,
      scale,
      origin: (0, 0),
      chosen: board.chosen(),
    }

    picture.draw(edit frame, pane)
  }))
}

table mood_color(mood: Mood) -> Color {
  :choosing => :yellow
  :stuck    => :magenta
  :finished => :green
}

// Where the run stands, and below that the teacher's note and the pushes so far.
fn narration(board: Board) {
  status = story.status(board)
  pushes = board.run.pushes
  ui.column(height: :fill, padding: (1, 0), () => {
    ui.text(status.headline, style: Style { color: mood_color(status.mood), bold: true })
    ui.text(status.advice)
    ui.scroll_list(
      "log",
      pushes.size + 1,
      follows_end: not pushes.is_empty(),
      takes_focus: false,
      item => {
        if item == 0 { return ui.text(board.note, style: Style { italic: true }) }
        push = pushes[item - 1].value
        color: Color = if push.takes_back() { :magenta } else { :cyan }
        ui.text("{item}. {story.push_text(push)}", style: Style { color })
      },
    )
  })
}
