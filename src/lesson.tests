import random
import ./lesson_model { is_wrong, missing_line }
import ./samples { Sketch, least_cut }

const ends = "source S\nsink T\n"

// What means something to the reader or to a terminal, and so could be mistaken in a name.
const name_parts: List<Text> = [
  "",
  "#",
  "-",
  ">",
  "->",
  "→",
  "7",
  "x",
  "title",
  "note",
  "source",
  "sink",
  "junctions",
  "泉",
  "\u{301}",
  "\u{a0}",
  "\u{200b}",
  "\u{feff}",
  "\u{2028}",
  "\x1b",
]

const wrong_lines: List<(Text, Problem)> = [
  ("S->T 3", :unknown_line),
  ("S <- T 3", :unknown_line),
  ("Source Z", :unknown_line),
  ("S -> T 3 # wide", :bad_pipe),
  ("S -> A -> T 3", :bad_pipe),
  ("Z -> T 3", :unknown_junction),
  ("S -> Z 3", :unknown_junction),
  ("T -> T 0", :loop_pipe),
  ("S -> T 1,000", :bad_capacity),
  ("S -> T 1_000", :bad_capacity),
  ("S -> T 1e3", :bad_capacity),
  ("S -> T ３", :bad_capacity),
  ("S -> T 18446744073709551617", :too_large),
  ("junctions Y Y", :repeated_name),
  ("note Look. S -> T 3", :joined_pipe),
  ("# The last pipe:\rS -> T 3", :stray_line_break),
  ("note Look.\u{b}S -> T 3", :stray_line_break),
  ("note Look.\u{c}S -> T 3", :stray_line_break),
  ("note Look.\u{2029}S -> T 3", :stray_line_break),
  ("note Look.\u{2028}S -> T 3", :stray_line_break),
  ("title Mill\u{85}S -> T 3", :stray_line_break),
]

// Any of these can be right or wrong, or make another line so, depending on the rest of the file.
const mixed_lines: List<Text> = [
  "",
  "# junctions A",
  "# A\u{2028}B",
  "title A",
  "note B",
  "note See S -> A 1",
  "note See S -> A 1.",
  "title See -> B 2",
  "# See S -> A 1",
  "foo A",
  "source S",
  "source A",
  "source",
  "sink T",
  "sink A B",
  "junctions A",
  "junctions B",
  "junctions B B A",
  "junctions #1 A->B A",
  "junctions \u{2028}C A",
  "junctions source",
  "junctions note A",
  "sink title",
  "note -> T 1",
  "S -> T 3",
  "S -> A 1",
  "A -> B 2",
  "B -> T 0",
  "source -> T 1",
  "junctions -> A 1",
  "A -> A 1",
  "S -> T x",
  "A -> T",
  "S -> T 9223372036854775806",
]

fn mistake_in(text: Str) -> (Size?, Problem)? {
  _ = parse(text, "") catch mistake { return (mistake.line, mistake.problem) }
  none
}

fn mill_with(line: Str) -> Text { ends + "junctions A\n{line}\nA -> T 3" }

// The network in a file's own terms: its source, its sink, its sorted names and its pipes.
fn by_name(network: Network) -> (Text, Text, List<Text>, List<(Text, Text, Int)>) {
  names = network.names
  pipes = network.pipes.map(pipe => (names[pipe.from], names[pipe.to], Int(pipe.capacity)))
  (names[network.source], names[network.sink], names.sorted(), pipes)
}

// The lines of a file for this network, in any order, among lines that say nothing about it.
fn shuffled_lines(network: Network, seed: u32) -> List<Text> {
  names = network.names
  var lines: List<Text> = ["", " ", "# S -> T 1", "#S -> T 1", " # sink A", "note S -> T 1."]
  lines.append(["source {names[network.source]}", "\tsink {names[network.sink]} "])
  for name in names[2..] { lines.push("junctions {name}") }
  for pipe in network.pipes {
    lines.push("{names[pipe.from]}  ->\t{names[pipe.to]} {pipe.capacity}")
  }

  var rng = random.new(seed)
  rng.shuffle(edit lines)
  lines
}

type Role = source | sink | inner

// Gives one junction this name, and uses it at both ends of a pipe and as the file's first word.
// Returns false if the file is refused. If it isn't, it has to be read as it was written.
fn is_name_accepted(name: Str, role: Role) -> Bool {
  (source, sink, inner) = match role {
    :source => (name, "Y9", "Z9")
    :sink => ("X9", name, "Z9")
    :inner => ("X9", "Y9", name)
  }

  other = if role is :source { sink } else { source }
  text = "{name} -> {other} 3\nsource {source}\nsink {sink}\njunctions {inner}\n"
    + "{other} -> {name} 4\n{name} -> {other} 5"
  lesson = parse(text, "") catch _ { return false }
  (read_source, read_sink, names, pipes) = by_name(lesson.network)
  expect read_source == source and read_sink == sink
  expect names == [Text(source), Text(sink), Text(inner)].sorted()
  expect pipes == [(name, other, 3), (other, name, 4), (name, other, 5)]
  true
}

// A good file

test "a file gives a title, a note, junctions and pipes, in any order" {
  text = "# Week 9\nS -> Mill 3\n\ntitle Lesson #1\nnote One.\n  note Two.\nsink T\n"
    + "junctions Mill Étang\nsource S\nMill\t->  T 0\n"
  expect parse(text, "file") == Lesson {
    title: "Lesson #1",
    note: "One. Two.",
    network: Network {
      names: ["T", "Mill", "Étang", "S"],
      pipes: [Pipe { from: 3, to: 1, capacity: 3 }, Pipe { from: 1, to: 0, capacity: 0 }],
      source: 3,
      sink: 0,
    },
  }
}

test "a file from Windows is read, and one with no title gets the default" {
  expect parse("\u{feff}source S\r\nsink T\r\nS -> T 1\r\n", "file").title == "file"
}

test "a carriage return too many at the end of a line hides nothing, and is allowed" {
  expect parse("source S\r\r\nsink T\r\r\nS -> T 1\r", "").network.pipes.size == 1
}

test "a network that's written out reads back the same" (sketch: Sketch) {
  written = sketch.network()
  var text = ends + "junctions {written.names[2..].join(" ")}\n"
  for pipe in written.pipes {
    text.add("{written.names[pipe.from]} -> {written.names[pipe.to]} {pipe.capacity}\n")
  }

  expect parse(text, "").network == written
}

test "order, spacing and comments don't change the network" (sketch: Sketch, seed: u32) {
  text = shuffled_lines(sketch.network(), seed).join(each("\n", "\r\n"))
  (source, sink, names, pipes) = by_name(parse(text, "").network)
  written = by_name(sketch.network())
  expect (source, sink, names, pipes.sorted())
    == (written.0, written.1, written.2, written.3.sorted())
}

// Names

test "ordinary names are accepted, in any script" {
  name = each("A", "a", "7", "C#", "a-b", "-", ">", "notes", "Étang", "E\u{301}", "泉", "❤\u{fe0f}")
  expect is_name_accepted(name, each(Role.all))
}

test "a junction can have the name of a keyword" {
  expect parse("source source\nsink sink\nsource -> sink 2", "").network.pipes.size == 1
}

test "names that are only like those, and the other keywords, are allowed" {
  text = "source source\nsink sink\njunctions Note notes\n"
    + "source -> Note 2\nNote -> notes 2\nnotes -> sink 2"
  expect least_cut(parse(text, "").network) == 2
  expect is_name_accepted(each("junctions", "Title", "titles", "footnote"), each(Role.all))
}

test "a junction can't be called note or title, and the line that declares it is named" {
  expect mistake_in(ends + "junctions note\nS -> note 3\nnote ->T 3") == (3, :keyword_name)
  expect mistake_in("source title\nsink T") == (1, :keyword_name)
  expect mistake_in("S -> note 3\nsource S\nsink note") == (3, :keyword_name)
}

test "a name that would turn its pipes into comments is refused" {
  expect mistake_in(ends + "junctions #1\nS -> #1 3\n#1 -> T 3") == (3, :comment_name)
  expect mistake_in(ends + "junctions A B  # the inner ones") == (3, :comment_name)
}

test "a name that begins with something invisible is refused" {
  expect mistake_in("\u{feff}A -> T 3\n" + ends + "junctions A \u{feff}A") == (4, :invisible_name)
  expect mistake_in(ends + "junctions " + each("\u{a0}", "\u{200b}", "\u{301}A", "\u{3164}"))
    == (3, :invisible_name)
}

test "a name that's made of awkward parts is refused, or else read as it was written" {
  for first in name_parts[1..] {
    for second in name_parts {
      for role in Role.all { _ = is_name_accepted(first + second, role) }
    }
  }
}

test "any word is refused as a name, or else read as it was written" (text: Text, role: Role) {
  for word in text.words() { _ = is_name_accepted(word, role) }
}

// Capacities

test "a capacity is read exactly, and in tens even after a 0" (capacity: Amount) {
  text = ends + "S -> T {each("", "0")}{capacity}"
  expect parse(text, "").network.pipes == [Pipe { from: 0, to: 1, capacity }]
}

test "the capacities can add up to the largest Int, and no more" {
  expect mistake_in(ends + "S -> T 9223372036854775806\nS -> T 1") is none
  expect mistake_in(ends + "S -> T 9223372036854775807\nS -> T 1") == (4, :too_large)
  expect mistake_in(ends + "S -> T 9223372036854775808") == (3, :too_large)
}

// A pipe that is joined to a note or a title

test "a note or a title that ends like a pipe is refused, however large its number" {
  line = each("note S -> A 3", "title x\t->  S 007 ", "note x -> T 99999999999999999999\r")
  expect mistake_in(mill_with(line)) == (4, :joined_pipe)
}

test "any other note, title or comment opens" {
  line = each(
    "note Try adding S -> A 3.",
    "title Week 3 -> Part 2",
    "# S -> A 3",
    "# note S -> A 3",
    "note S -> A 3 is missing",
    "note S -> a 3",
    "note S -> A -3",
    "note S -> A 1.5",
    "note S -> A",
    "note S-> A 3",
    "note A 3",
    "note",
  )

  network = parse(mill_with(line), "").network
  expect network.pipes.size == 1 and least_cut(network) == 0
}

test "a note or a title that begins with an arrow is judged as a pipe" {
  (line, message) = each(
    ("note -> marks a pipe", "a pipe is written like A -> B 5"),
    ("title -> A", "a pipe is written like A -> B 5"),
    ("note -> T 3", "this pipe names a junction that no source, sink or junctions line declares"),
  )

  mistake = mistake_in(ends + line)
  expect mistake?.0 == 3 and mistake?.1.message == message
}

test "an arrow can come later in a note" {
  expect parse(ends + "note An arrow -> marks a pipe", "").note == "An arrow -> marks a pipe"
}

test "such a note is the earliest mistake even if the name is declared later, or a line is missing" {
  note = "note Try this. S -> A 3\n"
  expect mistake_in(note + each(ends, "") + each("junctions A", "junctions B B A"))
    == (1, :joined_pipe)
  expect mistake_in(note + "sink T") == (none, :no_source)
  expect mistake_in("foo\n" + note + ends + "junctions A") == (1, :unknown_line)
}

// Commenting a pipe out is allowed, so a comment is the one line that can swallow the next.
test "a file with two lines joined is refused, or else has all of its pipes" (
  sketch: Sketch,
  seed: u32,
) {
  lines = ["title The mill"] + shuffled_lines(sketch.network(), seed)
  pipes = by_name(parse(lines.join("\n"), "").network).3
  for at in 1..lines.size {
    if lines[at - 1].trim().starts_with("#") { continue }
    for gap in ["", " "] {
      text = lines[..at].join("\n") + gap + lines[at..].join("\n")
      opened = parse(text, "") catch _ { continue }
      expect by_name(opened.network).3 == pipes
    }
  }
}

// Which mistake is named

test "each mistake is refused, with its line" {
  expect mistake_in("") == (none, :no_source)
  expect mistake_in("source S") == (none, :no_sink)
  expect mistake_in("source S A") == (1, :not_one_name)
  expect mistake_in("source S\nsink S") == (2, :repeated_name)
  expect mistake_in(ends + "source A") == (3, :repeated_line)
  expect mistake_in(ends + "sink A") == (3, :repeated_line)
  expect mistake_in(ends + "title a\ntitle b") == (4, :repeated_line)
  expect mistake_in(ends + "junctions A B A") == (3, :repeated_name)
  expect mistake_in(ends + "junctions A\x1b") == (3, :bad_name)
  expect mistake_in(ends + "junctions A -> B") == (3, :bad_name)
  expect mistake_in(ends + "S T 3") == (3, :unknown_line)
  expect mistake_in(ends + each("S -> T", "S -> T 3 4")) == (3, :bad_pipe)
  expect mistake_in(ends + "S -> t 3") == (3, :unknown_junction)
  expect mistake_in(ends + "S -> S 3") == (3, :loop_pipe)
  expect mistake_in(ends + "S -> T " + each("-1", "+1", "1.5", "many")) == (3, :bad_capacity)
}

test "the earliest wrong line is named, whether or not it's a pipe's" {
  expect mistake_in(ends + "S -> X 3\nfoo") == (3, :unknown_junction)
  expect mistake_in(ends + "S -> T three\nsink U") == (3, :bad_capacity)
  expect mistake_in(ends + "foo\nS -> X 3") == (3, :unknown_line)
  expect mistake_in(ends + "S -> T 9223372036854775807\nS -> T 1\nfoo") == (4, :too_large)
}

test "a name counts as declared on a later line, even one with a mistake of its own" {
  start = "S -> A 3\nA -> T 3\n" + ends
  expect mistake_in(start + "junctions B B A") == (5, :repeated_name)
  expect mistake_in(start + "source A") == (5, :repeated_line)
  expect mistake_in(start + "junctions B\rA") == (5, :stray_line_break)
  expect mistake_in(start + "foo\njunctions A") == (5, :unknown_line)
  expect mistake_in("S -> A 3\nsource S\nsink T A") == (3, :not_one_name)
  expect least_cut(parse(start + "junctions B A", "").network) == 3
}

test "while the source or the sink line is missing, a pipe is blamed for all but its names" {
  expect mistake_in("sink T\nS -> T 3") == (none, :no_source)
  expect mistake_in("source S\nS -> T 3") == (none, :no_sink)
  expect mistake_in("sink T\nsource -> T 3") == (none, :no_source)
  expect mistake_in("sink T\nS -> T 3\nsorce S") == (3, :unknown_line)
  expect mistake_in("sink T\nS -> T x") == (2, :bad_capacity)
  expect mistake_in("sink T\nS -> S 3") == (2, :loop_pipe)
  expect mistake_in("S -> T 9223372036854775807\nS -> T 1") == (2, :too_large)
}

test "one wrong line anywhere has the file refused, with that line" (sketch: Sketch, seed: u32) {
  lines = shuffled_lines(sketch.network(), seed)
  at = Int(seed) % (lines.size + 1)
  for (wrong, problem) in wrong_lines {
    expect mistake_in((lines[..at] + [wrong] + lines[at..]).join("\n")) == (at + 1, problem)
  }
}

test "a file is refused at its earliest wrong line, or for a missing line, or else opens" (
  seed: u32,
) {
  var rng = random.new(seed)
  for _ in 0..30 {
    var lines: List<Text> = ["source S", "sink T", "junctions A"]
    lines.retain(_ => rng.below(5) > 0)
    for _ in 0..rng.below(6) { lines.push(mixed_lines[rng.below(mixed_lines.size)]) }
    rng.shuffle(edit lines)

    file = lines.map(line => line.words().list())
    mistake = mistake_in(lines.join("\n"))
    match List.filled_by(file.size, at => at).first_where(at => is_wrong(file, at)) {
      some(at) => expect mistake?.0 == at + 1
      none => expect mistake?.0 is none and mistake?.1 == missing_line(file)
    }
  }
}

test "a teacher who removes each line that's named goes down the file, and loses no good line" (
  sketch: Sketch,
  seed: u32,
) {
  var rng = random.new(seed), lines = List<Text>(), planted = List<(Int, Problem)>()
  for line in shuffled_lines(sketch.network(), seed) {
    if rng.below(4) == 0 {
      (wrong, problem) = wrong_lines[rng.below(wrong_lines.size)]
      planted.push((lines.size, problem))
      lines.push(wrong)
    }

    lines.push(line)
  }

  for (at, problem) in planted {
    expect mistake_in(lines.join("\n")) == (at + 1, problem)
    lines[at] = ""
  }

  expect mistake_in(lines.join("\n")) is none
}

test "no text makes the reader panic" (text: Text) { _ = mistake_in(each("", ends) + text) }
