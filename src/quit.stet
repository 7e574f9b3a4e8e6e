// The only way to quit with q, and the question that it asks if there's work to lose.
import extra/term_ui as ui
import ./app { App }

const warning = "Quit, and lose all your work? y quits, and any other key goes back."

// Call this last, so that the question covers the help.
pub fn show(edit app: App) {
  ui.intercept_keys(event => {
    match event {
      :key(:char('c'), :ctrl) => return false
      :key(:char('y'), :plain) if app.is_asking_to_quit => ui.quit()
      :key(_, _) if app.is_asking_to_quit => app.is_asking_to_quit = false
      :key(:char('q'), :plain) => ask_or_quit(edit app)
      else => return false
    }

    true
  })

  if app.is_asking_to_quit {
    ui.dialog("quit", "Quit", width: :fixed(warning.size + 4), () => ui.text(warning))
  }
}

fn ask_or_quit(edit app: App) {
  if not app.boards.any(board => board.can_undo()) { return ui.quit() }
  app.board().pause()
  app.is_asking_to_quit = true
}
