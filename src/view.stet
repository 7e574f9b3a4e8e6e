// What the screen shows, and what each key does.
import extra/term_ui as ui
import ./lesson { Lesson }

pub fn show(shown: Lesson) {
  ui.panel(shown.title, height: :fill, () => {
    for index, pipe in shown.network.pipes {
      ui.label("{shown.network.pipe_name(index)} {pipe.capacity}")
    }
  })

  if ui.is_pressed(:char('q'), help: "quit") { ui.quit() }
  ui.key_help()
}
