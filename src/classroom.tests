// A teacher who presses keys and reads the screen. Every test of the view goes through one, since a
// Session runs the view with no terminal.
import random
import extra/term_ui as ui
import ./app { App }
import ./board { Board }
import ./lesson { Lesson }
import ./network { Network }
import ./samples { trap }
import ./sight
import ./view

pub const up = "\x1b[A"
pub const down = "\x1b[B"
pub const right = "\x1b[C"
pub const left = "\x1b[D"
pub const page_up = "\x1b[5~"
pub const page_down = "\x1b[6~"
pub const escape = "\x1b"
pub const backspace = "\x7f"
pub const ctrl_h = "\x08"

pub const quit_warning = "Quit, and lose all your work? y quits, and any other key goes back."

// What a terminal sends when this text is pasted.
pub fn pasted(text: Str) -> Text { "\x1b[200~{text}\x1b[201~" }

pub data Teacher { app: App, session: ui.Session, screen: sight.Grid = [] }

// The screen is empty until the first `press`, whose keys arrive before anything is drawn.
fn Teacher.new(lessons: [Lesson], size: (Int, Int)) -> Teacher {
  Teacher { app: App.new(lessons), session: ui.Session.new(size) }
}

pub fn Teacher.built_in(size: (Int, Int) = (80, 24)) -> Teacher {
  Teacher.new(app.built_in_lessons(), size)
}

// A slash separates the file's lines.
pub fn Teacher.with_file(file: Str, size: (Int, Int) = (80, 24)) -> Teacher {
  Teacher.new([lesson.parse(file.replace(" / ", "\n"), "Test")], size)
}

pub fn Teacher.with_network(take network: Network, size: (Int, Int) = (80, 24)) -> Teacher {
  Teacher.new([Lesson { title: "Test", note: "Read this.", network }], size)
}

const moves: List<Text> = [
  "g\r",
  "f\r",
  "g1\r",
  "e1\r",
  "e7\r",
  "r",
  "o",
  "u",
  "n",
  "p",
  "a",
  "g",
  "g2",
  "e",
  "e7",
  "?",
  right,
  escape,
]

// A class that's anywhere in its work, apart from having pressed q.
pub fn Teacher.at_work(seed: u32) -> Teacher {
  var rng = random.new(seed), teacher = Teacher.built_in()
  teacher.press("")
  for _ in 0..rng.below(8) { teacher.press(moves[rng.below(moves.size)]) }
  teacher
}

pub fn Teacher.press(edit self, keys: Str) {
  @session.send_keys(keys)
  frame = @session.render((edit provider) => with ui.View = edit provider { view.show(edit @app) })
  @screen = sight.cells_of(frame)
}

// Lets time pass in one jump, so a timer fires once at the most.
pub fn Teacher.wait(edit self, time: Duration) {
  @session.advance(time)
  @press("")
}

pub fn Teacher.wait_beats(edit self, count: Int) {
  for _ in 0..count { @wait(1500ms) }
}

// Chooses a path by hand, through these junctions.
pub fn Teacher.choose(edit self, junctions: [Str]) {
  @press("")
  for junction in junctions {
    while not @says("): to {junction},") { @press(down) }
    @press(right)
  }
}

pub fn Teacher.lines(self) -> List<Text> { @screen.map(row => Text(sight.text_of(row).trim())) }

pub fn Teacher.header(self) -> Text { @lines()[0] }

// The whole screen, with each line still indented.
pub fn Teacher.text(self) -> Text {
  @screen.map(row => Text(sight.text_of(row).trim_end())).join("\n")
}

pub fn Teacher.shows(self, text: Str) -> Bool { @text().contains(text) }

// The lines of words, without blank ones or a scroll bar. They're above the line of keys, and below
// the panes or else the sentence that asks for a taller terminal.
pub fn Teacher.below(self) -> List<Text> {
  lines = @lines()
  border = lines.find_last_where(line => line.starts_with("╰"))
    else lines.find_where(line => line.ends_with("network."))
    else panic("there are no panes")
  lines[border + 1..lines.size - 1]
    .map(line => Text(line.trim_suffix("┃").trim_suffix("│").trim()))
    .filter(line => not line.is_empty())
}

// The same, as one line.
pub fn Teacher.words(self) -> Text { @below().join(" ") }

pub fn Teacher.has_total(self, total: Int) -> Bool { @header().ends_with(": {total}") }

pub fn Teacher.is_changed(self) -> Bool { @header().contains("(changed)") }

pub fn Teacher.is_asked_to_quit(self) -> Bool { not @session.has_quit() and @shows(quit_warning) }

pub fn Teacher.says(self, words: Str) -> Bool { @words().contains(words) }

pub fn Teacher.is_over_at(self, total: Int, cut: Str) -> Bool {
  @says("The flow is {total} and the cut's capacity is {total},") and @says("full: {cut}.")
}

pub fn Teacher.arrows(self) -> List<sight.Arrow> {
  sight.look_at(sight.pane(@screen, "Flow / capacity")).lines.flat_map(line => line.arrows)
}

// The flow pane's pipes, such as "A→B 2/3 -1", in alphabetical order.
pub fn Teacher.flows(self) -> List<Text> {
  @arrows().map(arrow => "{arrow.from}→{arrow.to} {arrow.label}").sorted()
}

pub fn Teacher.changed_flows(self) -> List<Text> { @flows().filter(flow => flow.count(" ") > 1) }

// The greedy trap's board, once these keys have been pressed.
pub fn trap_after(keys: Str) -> Board {
  var teacher = Teacher.with_network(trap())
  teacher.press(keys)
  teacher.app.board()
}
