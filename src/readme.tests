// The first run in README.md, whose fenced blocks are the file and the two screens.
import ./classroom { Teacher }

const readme: [u8] = embed "../README.md"

test "README.md's example runs as it's shown" {
  text = readme.utf8() else panic("README.md isn't UTF-8")
  [_, file, stuck, full] = text.split_text("```text\n").map(rest => Text(rest.cut_text("\n```").0))
    else panic("README.md hasn't a file and two screens")

  var teacher = Teacher.with_file(file, (80, 24))
  teacher.press("g\r")
  expect teacher.text() == stuck
  teacher.press("f\r")
  expect teacher.text() == full
}
