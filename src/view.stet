// What the screen shows, and what each key does.
import extra/term_ui as ui
import extra/tui { Key, Style }
import ./board { Board, Command }
import ./diagram { Pane, Picture, Scale }

const bindings: List<(Key, Command)> = [
  (:up, :previous_choice),
  (:down, :next_choice),
  (:right, :follow),
  (:left, :step_back),
  (:backspace, :step_back),
  (:escape, :clear_route),
  (:enter, :confirm),
  (:char(' '), :confirm),
  (:char('g'), :greediest),
  (:char('f'), :shortest),
  (:char('u'), :undo),
  (:char('r'), :restart),
]

const key_summary = "↑↓→← path  Enter push  g greedy  f find  u undo  r restart  q quit"

// This runs again after every key or timer, so change the state only inside a handler, such as
// `if ui.is_pressed(…)`.
pub fn show(edit board: Board) {
  header(board)
  for pane in Pane.all { pane_panel(board, pane) }
  ui.label(key_summary, style: Style { dim: true })

  for (key, command) in bindings {
    if ui.is_pressed(key) { board.apply(command) }
  }

  if ui.is_pressed(:char('q')) { ui.quit() }
}

fn header(board: Board) {
  flow = board.run.flow
  (source, sink) = (flow.network.names[flow.network.source], flow.network.names[flow.network.sink])
  ui.row(gap: 2, padding: (1, 0), style: Style { bold: true }, () => {
    ui.label(board.title, width: :fill)
    ui.label("Flow from {source} to {sink}: {flow.total}", style: Style { color: :cyan })
  })
}

table pane_title(pane: Pane) -> Str {
  :flow  => "Flow / capacity"
  :spare => "Spare capacity (dashed: can be sent back)"
}

fn pane_panel(board: Board, pane: Pane) {
  ui.panel(pane_title(pane), height: :fill, () => ui.canvas((edit frame) => {
    scale = Scale.fitting(board.run.flow.network, board.layout.value, frame.columns, frame.rows)
    picture = Picture {
      run: board.run,
      layout: board.layout.value,
      scale,
      origin: (0, 0),
      chosen: board.chosen(),
    }

    picture.draw(edit frame, pane)
  }))
}
