// Reads the teacher's file. README.md describes its format.
import unicode
import ./network { Amount, Network, Pipe }

// `note` is what the teacher wants the class to read before the first push.
pub data Lesson { title: Text, note: Text, network: Network }

pub table Problem  | message: Str {
  unknown_line     | "expected title, note, source, sink, junctions, or a pipe such as A -> B 5"
  stray_line_break | "this line has a line break in it that isn't LF or CR LF"
  bad_pipe         | "a pipe is written like A -> B 5"
  joined_pipe      | "this line ends like a pipe, so give the pipe its own line, or end this one with a full stop"
  bad_capacity     | "a capacity has to be a whole number, 0 or more"
  too_large        | "the capacities add up to more than 9,223,372,036,854,775,807"
  loop_pipe        | "a pipe has to join two different junctions"
  unknown_junction | "this pipe names a junction that no source, sink or junctions line declares"
  bad_name         | "a junction's name can't contain -> or a control character"
  comment_name     | "a junction's name can't begin with #, and a comment needs a line of its own"
  keyword_name     | "a junction can't be called note or title, since a mistyped pipe from it would be read as a note or a title"
  invisible_name   | "a junction's name has to begin with a character that can be seen"
  repeated_name    | "this line declares a junction that's already declared"
  repeated_line    | "there can only be one title, one source and one sink"
  not_one_name     | "the source and the sink are one junction each"
  no_source        | "there's no source line"
  no_sink          | "there's no sink line"
}

// `line` counts from 1. It's none if the mistake is that a line is missing.
pub data Mistake { line: Size?, problem: Problem }

// What the lines other than pipes have said so far.
type Declarations {
  title: Text? = none,
  notes: List<Text> = [],
  junctions: Map<Text, Size> = Map(),
  source: Size? = none,
  sink: Size? = none,
}
  // A junction's number is the position of its name.
  claim every at, entry in @junctions.entry_list() { entry.value == at }

  // A line that begins with a junction's name is never a comment, a note or a title.
  claim every name in @junctions.keys() { not name.starts_with("#") }
  claim every name in @junctions.keys() { name != "note" and name != "title" }

// A pipe as its line gives it. Its junctions may be declared further down.
data NamedPipe { from: Text, to: Text, capacity: Amount }

// Fails at the earliest line that has a mistake, or else for a line that's missing.
pub fn parse(text: Str, default_title: Str) -> Lesson {
  // There's one pipe for each pipe's line, in order, and it's what that line says.
  spec lines = text.trim_prefix("\u{feff}").lines()
  spec written = lines.filter(line => is_pipe_line(line))
  claim if succeeds { result.network.pipes.size == written.size }
  claim if succeeds {
    every at, pipe in result.network.pipes { describes(written[at], result.network.names, pipe) }
  }

  // No line is skipped for not being understood.
  claim if succeeds {
    every line in lines { is_known_line(line) }
  }

  // Nor is a line that begins with a junction's name ever taken for prose, however it goes on.
  claim if succeeds {
    every line in lines {
      every name in result.network.names {
        if is_first_word(name, line) { shapes_network(line) }
      }
    }
  }

  // Nor does a note or a title end like a pipe to one of the junctions.
  claim if succeeds {
    every line in lines {
      if pipe_end_in_prose(line) is some(name) { not result.network.names.has(name) }
    }
  }

  // The junctions are just those that are declared. No two are alike, and none begins with #.
  claim if succeeds {
    result.network.names == lines.flat_map(line => names_on(line))
  }

  claim if succeeds {
    every at, name in result.network.names {
      not name.starts_with("#") and not result.network.names[..at].has(name)
    }
  }

  claim if succeeds {
    has_line(lines, "source", result.network.names, result.network.source)
  }

  claim if succeeds {
    has_line(lines, "sink", result.network.names, result.network.sink)
  }

  file = text.trim_prefix("\u{feff}").lines()
  known = names_anywhere(file)
  var declared = Declarations {}, named_pipes = List<NamedPipe>(), total = 0
  for index, line in file {
    // Each pipe so far is what its line says.
    invariant are_written_as(named_pipes, lines[..index].filter(earlier => is_pipe_line(earlier)))

    invariant every earlier in lines[..index] { is_known_line(earlier) }
    invariant every earlier in lines[..index] {
      if pipe_end_in_prose(earlier) is some(name) { not known.names.has(name) }
    }

    // The junctions so far are those that the lines so far declare.
    invariant declared.junctions.keys() == lines[..index].flat_map(earlier => names_on(earlier))
    invariant if declared.source is some(source) {
      has_line(lines, "source", declared.junctions.keys(), source)
    }

    invariant if declared.sink is some(sink) {
      has_line(lines, "sink", declared.junctions.keys(), sink)
    }

    if has_line_break(line.trim()) { fail Mistake { line: index + 1, problem: :stray_line_break } }
    words = line.words().list()
    if words.is_empty() or words[0].starts_with("#") { continue }
    if words.get(1) == "->" {
      pipe = parse_pipe(line, known) catch problem { fail Mistake { line: index + 1, problem } }

      // Checking the total here means that no sum of flows or capacities can overflow later.
      total = total.checked_add(pipe.capacity)
        else fail Mistake { line: index + 1, problem: :too_large }
      named_pipes.push(pipe)
    } else if words[0] is "note" | "title" and ends_like_pipe(words, known.names) {
      fail Mistake { line: index + 1, problem: :joined_pipe }
    } else {
      declared.add(words[0], words[1..]) catch problem { fail Mistake { line: index + 1, problem } }
    }
  }

  source = declared.source else fail Mistake { line: none, problem: :no_source }
  sink = declared.sink else fail Mistake { line: none, problem: :no_sink }

  var pipes = List<Pipe>()
  for named in named_pipes {
    invariant every at, pipe in pipes { describes(written[at], declared.junctions.keys(), pipe) }

    pipes.push(declared.numbered(named))
  }

  Lesson {
    title: declared.title else default_title,
    note: declared.notes.join(" "),
    network: Network { names: declared.junctions.keys(), pipes, source, sink },
  }
}

// The names on every source, sink and junctions line, even one that has a mistake of its own. They
// aren't complete while the source or the sink line is missing, since that might declare any name.
data KnownNames { names: Set<Text>, is_complete: Bool }

fn names_anywhere(lines: [Str]) -> KnownNames {
  claim every name in lines.flat_map(line => names_on(line)) { result.names.has(name) }

  var names = Set<Text>(), has_source = false, has_sink = false
  for index, line in lines {
    invariant every name in lines[..index].flat_map(earlier => names_on(earlier)) {
      names.has(name)
    }

    words = line.words().list()
    if words.is_empty() or words.get(1) == "->" { continue }
    match words[0] {
      "source" => has_source = true
      "sink" => has_sink = true
      "junctions" => {}
      else => continue
    }

    for name in words[1..] { names.add(name) }
  }

  KnownNames { names, is_complete: has_source and has_sink }
}

// The word before the arrow isn't looked at, since it may have run into the one before it.
fn ends_like_pipe(words: [Str], names: Set<Text>) -> Bool {
  ["->", to, digits] = words.last_items(3) else return false
  names.has(to) and digits.bytes.all(digit => digit.is_digit())
}

// Some editors start a new line at these. The teacher would see a pipe on a line of its own, where
// the reader would see the end of a comment or a note.
fn has_line_break(line: Str) -> Bool {
  line.chars.any(c => c is '\r' | '\u{b}' | '\u{c}' | '\u{85}' | '\u{2028}' | '\u{2029}')
}

fn Declarations.add(edit self, keyword: Str, words: [Str]) {
  claim if succeeds { is_keyword(keyword) }
  claim if succeeds {
    @junctions.keys()
      == if declares_names(keyword) { old @junctions.keys() + words } else { old @junctions.keys() }
  }

  claim if succeeds {
    if keyword == "source" {
      words.size == 1 and @source == old @junctions.size
    } else {
      @source == old @source
    }
  }

  claim if succeeds {
    if keyword == "sink" {
      words.size == 1 and @sink == old @junctions.size
    } else {
      @sink == old @sink
    }
  }

  match keyword {
    "title" if @title is none => @title = words.join(" ")
    "source" if @source is none => @source = @add_one_junction(words)
    "sink" if @sink is none => @sink = @add_one_junction(words)
    "title" | "source" | "sink" => fail Problem.repeated_line
    "note" => @notes.push(words.join(" "))
    "junctions" => for name in words { _ = @add_junction(name) }
    else => fail Problem.unknown_line
  }
}

fn Declarations.add_one_junction(edit self, words: [Str]) -> Size {
  [name] = words else fail Problem.not_one_name
  @add_junction(name)
}

fn Declarations.add_junction(edit self, name: Str) -> Size {
  claim if succeeds {
    @junctions.keys() == old @junctions.keys() + [name] and result == old @junctions.size
  }

  claim @source == old @source and @sink == old @sink

  if problem_with_name(name) is some(problem) { fail problem }
  if @junctions.has(name) { fail Problem.repeated_name }
  junction = @junctions.size
  @junctions[name] = junction
  junction
}

// A pipe's line begins with a name, so a name mustn't begin with anything that's skipped there: the
// # of a comment, or a byte-order mark. Other invisible characters would hide a name on the screen.
// Anything may follow note or title, so a mistyped pipe from either wouldn't be noticed.
fn problem_with_name(name: Str) -> Problem? {
  if name.contains("->") or name.chars.any(c => c.is_unsafe_to_print()) { return :bad_name }
  if name.starts_with("#") { return :comment_name }
  if name is "note" | "title" { return :keyword_name }
  if name.char_list().first() is some(first) and is_invisible(first) { return :invisible_name }
  none
}

fn is_invisible(char: Char) -> Bool {
  char.is_space() or unicode.is_default_ignorable(char) or unicode.char_width(char) == 0
}

fn parse_pipe(line: Str, known: KnownNames) -> NamedPipe {
  claim if succeeds { is_written_as(result, line) }

  [from, "->", to, digits] = line.words().list() else fail Problem.bad_pipe
  if known.is_complete and not (known.names.has(from) and known.names.has(to)) {
    fail Problem.unknown_junction
  }

  if from == to { fail Problem.loop_pipe }
  if not digits.bytes.all(digit => digit.is_digit()) { fail Problem.bad_capacity }
  capacity: Amount = digits.to_int() else fail Problem.too_large
  NamedPipe { from, to, capacity }
}

// For a file that has no mistakes, once all of it has been read.
fn Declarations.numbered(self, pipe: NamedPipe) -> Pipe {
  from = @junctions.get(pipe.from) else panic("a pipe starts at a name that wasn't declared")
  to = @junctions.get(pipe.to) else panic("a pipe ends at a name that wasn't declared")
  Pipe { from, to, capacity: pipe.capacity }
}

// The rest says what a file means, for the claims above.

// A line whose second word is an arrow, and that isn't a comment.
spec fn is_pipe_line(line: [u8]) -> Bool {
  words = line.word_list()
  words.size >= 2 and words[1] == "->" and not words[0].starts_with("#")
}

spec fn is_written_as(pipe: NamedPipe, line: [u8]) -> Bool {
  words = line.word_list()
  words.size == 4
    and words[0] == pipe.from
    and words[2] == pipe.to
    and parsed_int(words[3]) == pipe.capacity
}

spec fn are_written_as(pipes: [NamedPipe], lines: [Str]) -> Bool {
  pipes.size == lines.size and every at, pipe in pipes { is_written_as(pipe, lines[at]) }
}

// Whether a line has this pipe's two names and its capacity, and nothing else.
spec fn describes(line: [u8], names: [Text], pipe: Pipe) -> Bool {
  opaque
  words = line.word_list()
  words.size == 4
    and pipe.from < names.size
    and words[0] == names[pipe.from]
    and pipe.to < names.size
    and words[2] == names[pipe.to]
    and parsed_int(words[3]) == pipe.capacity
}

spec fn declares_names(keyword: [u8]) -> Bool {
  keyword == "source" or keyword == "sink" or keyword == "junctions"
}

spec fn is_keyword(word: [u8]) -> Bool { word == "title" or word == "note" or declares_names(word) }

// A line that's blank, a comment or a pipe's, or that begins with a keyword.
spec fn is_known_line(line: [u8]) -> Bool {
  words = line.word_list()
  words.is_empty() or words[0].starts_with("#") or is_pipe_line(line) or is_keyword(words[0])
}

spec fn is_first_word(word: [u8], line: [u8]) -> Bool {
  line.word_list().size > 0 and line.word_list()[0] == word
}

// The word between the arrow and the number, if a note or a title ends with those three.
spec fn pipe_end_in_prose(line: [u8]) -> List<u8>? {
  words = line.word_list()
  if words.size < 4 or shapes_network(line) or words[0].starts_with("#") { return none }
  is_number = every digit in words[words.size - 1] { '0' <= digit <= '9' }
  if words[words.size - 3] == "->" and is_number { words[words.size - 2] } else { none }
}

// A line that gives a pipe or declares junctions.
spec fn shapes_network(line: [u8]) -> Bool {
  words = line.word_list()
  is_pipe_line(line) or (words.size > 0 and declares_names(words[0]))
}

spec fn names_on(line: [u8]) -> List<List<u8>> {
  words = line.word_list()
  if words.size > 0 and declares_names(words[0]) and not is_pipe_line(line) {
    words[1..]
  } else {
    []
  }
}

// Whether one of the lines is this keyword and this junction's name.
spec fn has_line(lines: [Str], keyword: [u8], names: [Text], junction: Int) -> Bool {
  0 <= junction < names.size and any line in lines {
    line.word_list().size == 2
      and line.word_list()[0] == keyword
      and line.word_list()[1] == names[junction]
  }
}
