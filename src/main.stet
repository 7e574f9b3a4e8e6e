// flow [FILE...]
//
// Loads the teacher's networks, or else the built-in ones, and shows them on the terminal until the
// user quits.
import cli
import io
import screen_io { ScreenIo }
import system
import terminal
import extra/term_ui as ui
import ./app { App }
import ./lesson { Lesson }
import ./view

// Pushes flow through a network, one path at a time. With no FILE, it shows built-in lessons.
data Options { files: List<cli.File> }

Options is cli.Cli { files as "FILE" }

// How long the program has to finish after a signal such as SIGTERM.
const time_to_stop = 5s

type Unusable { message: LogLine }

fn load(path: Path) -> Lesson {
  text = io.read_text(path) catch e {
    fail Unusable { message: system.unquoted_line(e.unquoted()) }
  }

  name = path.display()
  lesson.parse(text, name) catch mistake {
    place = if mistake.line is some(line) { "{name}:{line}" } else { name }
    fail Unusable { message: system.unquoted_line("{place}: {mistake.problem.message}") }
  }
}

fn load_all(files: [cli.File]) -> List<Lesson> {
  if files.is_empty() { app.built_in_lessons() } else { files.map(file => load(file.path())) }
}

// Takes over the terminal, runs the view until it ends, and then puts the terminal back.
fn run_on_screen(edit state: App) -> ui.Ending {
  options = ui.Options { uses_mouse: false }
  (ending, received) = terminal.full_screen(time_to_stop, screen => with ScreenIo = screen.io() {
    ui.run(edit state, options, (edit draft, edit provider) => with ui.View = edit provider {
      view.show(edit draft)
    })
  })

  // If a signal stopped the program, it exits by that signal once main has returned.
  if received is some(signal) { Signals.exit_with_signal(signal) }
  ending
}

fn main() -> u8 {
  options = cli.read<Options>("flow") catch e { return cli.report(e) }
  lessons = load_all(options.files) catch e { return io.report(1, "flow: {e.message}") }
  var state = App.new(lessons)
  ending = run_on_screen(edit state) catch e {
    return io.report(1, "flow: can't use the terminal: {e}")
  }

  match ending {
    :quit => 0
    :interrupted => 130  // as a shell reports Ctrl-C
  }
}
