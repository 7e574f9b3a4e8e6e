// What the screen shows, and what each key does.
import extra/term_ui as ui
import extra/tui { Color, Key, Style }
import ./app { App }
import ./board { Board, Command }
import ./diagram { Pane, Picture }
import ./help
import ./numeral { Numeral }
import ./panes { Panes }
import ./question { Reply }
import ./quit
import ./story { Mood, Status }

const bindings: List<(Key, Command)> = [
  (:up, :previous_choice),
  (:down, :next_choice),
  (:right, :follow),
  (:left, :step_back),
  (:escape, :clear_route),
  (:enter, :confirm),
  (:char(' '), :confirm),
  (:char('g'), :greediest),
  (:char('f'), :shortest),
  (:char('a'), :play_or_pause),
  (:char('u'), :undo),
  (:char('r'), :restart),
  (:char('o'), :restore),
]

// While the question is open, these take the place of those.
const question_bindings: List<(Key, Reply)> = [
  (:up, :previous_pipe),
  (:down, :next_pipe),
  (:escape, :cancel),
  (:enter, :confirm),
]

const scroll_keys: List<(Char, (Int, Int))> = [
  ('h', (-1, 0)),
  ('j', (0, 1)),
  ('k', (0, -1)),
  ('l', (1, 0)),
]

const changed_tag = " (changed)"

const beat = 1500ms

// Each key and what it does. These have to fit in 80 columns.
const key_summary: List<(Text, Text)> = [
  ("↑↓→←", "path"),
  ("Enter", "push"),
  ("g", "greedy"),
  ("f", "find"),
  ("a", "auto"),
  ("e", "edit"),
  ("u", "undo"),
  ("n", "next"),
  ("?", "help"),
  ("q", "quit"),
]

const question_key_summary: List<(Text, Text)> = [
  ("↑↓", "pipe"),
  ("0-9", "capacity"),
  ("Enter", "change"),
  ("Esc", "cancel"),
  ("?", "help"),
  ("q", "quit"),
]

// This runs again after every key or timer, so change the state only inside a handler, such as
// `if ui.is_pressed(…)`.
pub fn show(edit app: App) {
  if app.board().question is none {
    if ui.is_pressed(:char('n')) { app.turn_page(1) }
    if ui.is_pressed(:char('p')) { app.turn_page(-1) }
  }

  header(app)
  ui.component("lesson {app.current}", () => lesson_view(edit app.board()))
  if ui.is_pressed(:char('q')) { quit.ask_or_quit(edit app) }
  if ui.is_pressed(:char('?')) {
    app.board().pause()
    app.is_help_open = true
  }

  if app.is_help_open { help.show(edit app) }
  if app.is_asking_to_quit { quit.show_warning(edit app.is_asking_to_quit) }
}

fn lesson_view(edit board: Board) {
  ui.with_size((columns, rows) => {
    both_panes(edit board, Panes.within(columns, rows, board.run, board.layout.value))
    narration(board)
  })

  line_of_keys(if board.question is none { key_summary } else { question_key_summary })

  if board.question is none { take_commands(edit board) } else { take_replies(edit board) }
  if board.is_playing and ui.every("beat", beat) { board.play_on() }
}

// There's only room for one space between two keys, so it's their style that sets them apart.
fn line_of_keys(summary: [(Text, Text)]) {
  runs = summary.flat_map(((key, meaning)) => [
    tui.Run { text: key, style: Style { bold: true } },
    tui.Run { text: " {meaning} ", style: Style { dim: true } },
  ])

  ui.styled_text(runs, wraps: false)
}

fn take_commands(edit board: Board) {
  for (key, command) in bindings {
    if ui.is_pressed(key) { board.apply(command) }
  }

  on_typing(more => board.type_amount(more))
  if is_backspace_pressed() { board.erase() }
  if ui.is_pressed(:char('e')) { board.ask() }
}

fn take_replies(edit board: Board) {
  for (key, reply) in question_bindings {
    if ui.is_pressed(key) { board.answer(reply) }
  }

  on_typing(more => board.answer(:text(more)))
  if is_backspace_pressed() { board.answer(:erase) }
}

// Some terminals send it as Ctrl-H.
fn is_backspace_pressed() -> Bool {
  ui.is_pressed(:backspace) or ui.is_pressed(:char('h'), mods: :ctrl)
}

fn on_typing(handle: fn(Numeral)) {
  for symbol in numeral.symbols.chars {
    if ui.is_pressed(:char(symbol)) { handle("{symbol}") }
  }

  ui.on_event(event => {
    :paste(text) = event else return false
    if numeral.from_paste(text) is some(more) { handle(more) }
    true
  })
}

fn header(app: App) {
  board = app.board()
  page = if app.boards.size > 1 { "{app.current + 1}/{app.boards.size}  " } else { "" }
  flow = board.run.flow
  (source, sink) = (flow.network.names[flow.network.source], flow.network.names[flow.network.sink])
  total = ": {flow.total}"
  ui.row(padding: (1, 0), style: Style { bold: true }, () => {
    ui.label(page + board.title, width: :fill)
    if board.is_changed() { ui.label(changed_tag, width: :fixed(changed_tag.size)) }
    if board.is_playing {
      ui.label("  Playing (a pauses)", style: Style { color: :yellow })
    }

    // If the row is too long, it's the names that are cut short, and not the tag or the total.
    ui.label("  Flow from {source} to {sink}", style: Style { color: :cyan })
    ui.label(total, style: Style { color: :cyan }, width: :fixed(total.size))
  })
}

table pane_title(pane: Pane) -> Str {
  :flow  => "Flow / capacity"
  :spare => "Spare capacity (dashed: can be sent back)"
}

fn both_panes(edit board: Board, panes: Panes) {
  for (key, by) in scroll_keys {
    if ui.is_pressed(:char(key)) { board.scroll_to(panes.scrolled(focus(board, panes), by)) }
  }

  if panes.size.1 == 0 {
    ui.text("Make the terminal taller to see the network.")
  } else if panes.is_side_by_side {
    ui.row(height: :fit, () => for pane in Pane.all { pane_panel(board, panes, pane) })
  } else {
    for pane in Pane.all { pane_panel(board, panes, pane) }
  }
}

// The cell of the picture that the panes keep in sight.
fn focus(board: Board, panes: Panes) -> (Int, Int) {
  if board.scrolled_to is some(cell) { return cell }
  step = board.step_of_interest() else return (0, 0)
  panes.scale.cell_of(board.run.flow.network, board.layout.value, step)
}

fn pane_panel(board: Board, panes: Panes, pane: Pane) {
  cell = focus(board, panes)
  picture = Picture {
    run: board.run,
    layout: board.layout.value,
    scale: panes.scale,
    origin: panes.origin(cell),
    chosen: if board.question is none { board.chosen() } else { none },
    asked_about: board.question?.pipe,
  }

  title = with_hint(pane_title(pane), panes.hidden_sides(cell), panes.size.0)
  ui.panel(title, width: :fit, height: :fit, () => {
    ui.canvas(
      width: :fixed(panes.size.0),
      height: :fixed(panes.size.1),
      (edit frame) => picture.draw(edit frame, pane),
    )
  })
}

// A title that's too long for its pane loses its end, so then the hint comes first.
fn with_hint(title: Str, hidden_sides: Str, columns: Size) -> Text {
  if hidden_sides.is_empty() { return title }
  full = "{title} · more {hidden_sides}, scroll with h j k l"
  has_room = tui.display_width(" {full} ") <= columns
  if has_room { full } else { "more {hidden_sides}, h j k l · {title}" }
}

table mood_color(mood: Mood) -> Color {
  :choosing => :yellow
  :stuck    => :magenta
  :finished => :green
  :asking   => :yellow
}

fn narration(board: Board) {
  status = story.status(board)
  ui.column(height: :fill, padding: (1, 0), () => ui.with_size((columns, rows) => {
    if rows_for(status.headline, columns) + rows_for(status.advice, columns) < rows {
      status_text(status)
      history(board)
    } else {
      status_and_history(board, status)
    }
  }))
}

fn rows_for(text: Str, columns: Size) -> Size { tui.wrap([tui.Run { text }], columns).size }

fn status_text(status: Status) {
  ui.text(status.headline, style: Style { color: mood_color(status.mood), bold: true })
  if not status.advice.is_empty() { ui.text(status.advice) }
}

// The pushes and changes so far, or before the first one, the teacher's note.
fn history(board: Board) {
  has_begun = not board.run.history.is_empty()
  name = if has_begun { "history" } else { "note" }
  ui.scroll_list(name, history_size(board), follows_end: has_begun, takes_focus: false, index => {
    history_item(board, index)
  })
}

fn history_size(board: Board) -> Size { max(board.run.history.size, 1) }

fn history_item(board: Board, index: Int) {
  if board.run.history.is_empty() { return ui.text(board.note, style: Style { italic: true }) }

  entry = board.run.history[index].value
  style = match entry.action {
    :push(_) => Style { color: if entry.takes_back() { :magenta } else { :cyan } }
    :change(_) => Style {}
  }

  ui.text("{index + 1}. {story.entry_text(entry)}", style)
}

// A status that leaves no room for the history scrolls with it. Each new status is scrolled to the
// part that matters most, which is the start of the verdict or the end of a path.
fn status_and_history(board: Board, status: Status) {
  is_finished = status.mood is :finished
  count = history_size(board)
  (status_at, history_at) = if is_finished { (0, 1) } else { (count, 0) }
  ui.component(status.headline + status.advice, () => {
    ui.scroll_list("words", count + 1, follows_end: not is_finished, takes_focus: false, index => {
      if index == status_at { status_text(status) } else { history_item(board, index - history_at) }
    })
  })
}
