// The lessons that are loaded. Each keeps its own run while another is shown.
import ./board { Board }
import ./lesson { Lesson }

const lesson_files = embed "../lessons/"

pub fn built_in_lessons() -> List<Lesson> {
  lesson_files.map(((name, bytes)) => {
    text = bytes.utf8() else panic("a built-in lesson isn't UTF-8")
    lesson.parse(text, name) catch _ { panic("a built-in lesson has a mistake") }
  })
}

pub type App {
  pub readonly boards: List<Board>,
  pub readonly current: Size = 0,
  pub is_help_open: Bool = false,
  pub is_asking_to_quit: Bool = false,
}
  claim @current < @boards.size

pub fn App.new(lessons: [Lesson]) -> App {
  require not lessons.is_empty()
  claim result.boards.size == lessons.size and result.current == 0
  claim every index, board in result.boards { board.run.flow.network == lessons[index].network }

  // A proof can't suppose that a call inside a `map` returns, so this is a loop.
  var boards = List<Board>()
  for each_lesson in lessons { boards.push(Board.new(each_lesson)) }
  App { boards }
}

pub fn App.board(self) -> edit Board { @boards[@current] }

pub fn App.turn_page(edit self, by: Int) { @current = (@current + by).floor_mod(@boards.size) }
