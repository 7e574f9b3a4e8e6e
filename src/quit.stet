// What q does, and the warning that it gives if there's work to lose.
import extra/term_ui as ui
import ./app { App }

const warning = "Quit, and lose all your work? y quits, and any other key goes back."

pub fn ask_or_quit(edit app: App) {
  if not app.boards.any(board => board.can_undo()) { return ui.quit() }
  app.board().pause()
  app.is_asking_to_quit = true
}

pub fn show_warning(edit is_open: Bool) {
  ui.dialog("quit", "Quit", width: :fixed(warning.size + 4), () => ui.text(warning))

  // The dialog would keep some keys for itself, such as Tab and Page Down.
  ui.intercept_keys(event => {
    match event {
      :key(:char('c'), :ctrl) => return false
      :key(:char('y'), :plain) => ui.quit()
      :key(_, _) => is_open = false
      else => return false
    }

    true
  })
}
