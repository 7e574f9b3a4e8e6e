import ./samples { Sketch }

const ends = "source S\nsink T\n"

fn mistake_in(text: Str) -> (Size?, Problem)? {
  _ = parse(text, "") catch mistake { return (mistake.line, mistake.problem) }
  none
}

test "a file gives a title, a note, junctions and pipes, in any order" {
  text = "# Week 9\nS -> Mill 3\n\ntitle Lesson #1\nnote One.\n  note Two.\nsink T\n"
    + "junctions Mill Étang\nsource S\nMill\t->  T 0\n"
  expect parse(text, "file") == Lesson {
    title: "Lesson #1",
    note: "One. Two.",
    network: Network {
      names: ["T", "Mill", "Étang", "S"],
      pipes: [Pipe { from: 3, to: 1, capacity: 3 }, Pipe { from: 1, to: 0, capacity: 0 }],
      source: 3,
      sink: 0,
    },
  }
}

test "a file from Windows is read, and one with no title gets the default" {
  expect parse("\u{feff}source S\r\nsink T\r\nS -> T 1\r\n", "file").title == "file"
}

test "a junction can have the name of a keyword" {
  expect parse("source source\nsink sink\nsource -> sink 2", "").network.pipes.size == 1
}

test "each mistake is refused, with its line" {
  expect mistake_in("") == (none, :no_source)
  expect mistake_in("source S") == (none, :no_sink)
  expect mistake_in("source S A") == (1, :not_one_name)
  expect mistake_in("source S\nsink S") == (2, :repeated_name)
  expect mistake_in(ends + "source A") == (3, :repeated_line)
  expect mistake_in(ends + "sink A") == (3, :repeated_line)
  expect mistake_in(ends + "title a\ntitle b") == (4, :repeated_line)
  expect mistake_in(ends + "junctions A B A") == (3, :repeated_name)
  expect mistake_in(ends + "junctions A\x1b") == (3, :bad_name)
  expect mistake_in(ends + "junctions A -> B") == (3, :bad_name)
  expect mistake_in(ends + "S T 3") == (3, :unknown_line)
  expect mistake_in(ends + each("S -> T", "S -> T 3 4")) == (3, :bad_pipe)
  expect mistake_in(ends + "S -> t 3") == (3, :unknown_junction)
  expect mistake_in(ends + "S -> S 3") == (3, :loop_pipe)
  expect mistake_in(ends + "S -> T " + each("-1", "+1", "1.5", "many")) == (3, :bad_capacity)
}

test "the capacities can add up to the largest Int, and no more" {
  expect mistake_in(ends + "S -> T 9223372036854775806\nS -> T 1") is none
  expect mistake_in(ends + "S -> T 9223372036854775807\nS -> T 1") == (4, :too_large)
  expect mistake_in(ends + "S -> T 9223372036854775808") == (3, :too_large)
}

test "a network that's written out reads back the same" (sketch: Sketch) {
  written = sketch.network()
  var text = ends + "junctions {written.names[2..].join(" ")}\n"
  for pipe in written.pipes {
    text.add("{written.names[pipe.from]} -> {written.names[pipe.to]} {pipe.capacity}\n")
  }

  expect parse(text, "").network == written
}

test "no text makes the reader panic" (text: Text) { _ = mistake_in(each("", ends) + text) }
