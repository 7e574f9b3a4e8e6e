// What the screen shows, and what each key does.
import extra/term_ui as ui
import ./diagram { Pane, Picture, Scale }
import ./layout { Layout }
import ./lesson { Lesson }
import ./run { Run }

pub fn show(shown: Lesson) {
  run = Run.new(shown.network)
  layout = Layout.of(shown.network)
  ui.label(shown.title)
  for pane in Pane.all {
    ui.panel(pane.name, height: :fill, () => ui.canvas((edit frame) => {
      scale = Scale.fitting(shown.network, layout, frame.columns, frame.rows)
      Picture { run, layout, scale, origin: (0, 0) }.draw(edit frame, pane)
    }))
  }

  if ui.is_pressed(:char('q'), help: "quit") { ui.quit() }
  ui.key_help()
}
