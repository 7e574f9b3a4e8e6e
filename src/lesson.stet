// Reads the teacher's file. README.md describes its format.
part lesson_spec

import unicode
import ./network { Amount, Network, Pipe }

// `note` is what the teacher wants the class to read before the first push.
pub data Lesson { title: Text, note: Text, network: Network }

pub table Problem  | message: Str {
  unknown_line     | "expected title, note, source, sink, junctions, or a pipe such as A -> B 5"
  stray_line_break | "this line has a line break in it that isn't LF or CR LF"
  bad_pipe         | "a pipe is written like A -> B 5"
  joined_pipe      | "this line ends like a pipe, so give the pipe its own line, or end this one with a full stop"
  bad_capacity     | "a capacity has to be a whole number, 0 or more"
  too_large        | "the capacities add up to more than 9,223,372,036,854,775,807"
  loop_pipe        | "a pipe has to join two different junctions"
  unknown_junction | "this pipe names a junction that no source, sink or junctions line declares"
  bad_name         | "a junction's name can't contain -> or a control character"
  comment_name     | "a junction's name can't begin with #, and a comment needs a line of its own"
  keyword_name     | "a junction can't be called note or title, since a mistyped pipe from it would be read as a note or a title"
  invisible_name   | "a junction's name has to begin with a character that can be seen"
  repeated_name    | "this line declares a junction that's already declared"
  repeated_line    | "there can only be one title, one source and one sink"
  not_one_name     | "the source and the sink are one junction each"
  no_source        | "there's no source line"
  no_sink          | "there's no sink line"
}

// `line` counts from 1. It's none if the mistake is that a line is missing.
pub data Mistake { line: Size?, problem: Problem }

// Fails at the earliest line that has a mistake, or else for a line that's missing.
pub fn parse(text: Str, default_title: Str) -> Lesson {
  spec lines = text.trim_prefix("\u{feff}").lines()
  claim if succeeds { has_written_pipes(lines, result.network) }
  claim if succeeds { has_declared_junctions(lines, result.network) }
  claim if succeeds { skips_nothing(lines, result.network.names) }

  file = text.trim_prefix("\u{feff}").lines()
  known = names_anywhere(file)
  var draft = Draft {}
  for index, line in file {
    invariant has_read(draft, lines, index, known)

    draft.add_line(line, known) catch problem { fail Mistake { line: index + 1, problem } }
  }

  network = draft.network() catch problem { fail Mistake { line: none, problem } }
  Lesson { title: draft.title else default_title, note: draft.notes.join(" "), network }
}

// A line is skipped if it's blank or a comment.
type LineKind = skipped | pipe | title | note | source | sink | junctions | unknown

fn kind_of(words: [Str]) -> LineKind {
  if words.is_empty() or words[0].starts_with("#") { return :skipped }
  if words.get(1) == "->" { return :pipe }
  match words[0] {
    "title" => :title
    "note" => :note
    "source" => :source
    "sink" => :sink
    "junctions" => :junctions
    else => :unknown
  }
}

// The names on every source, sink and junctions line, even one that has a mistake of its own. They
// aren't complete while the source or the sink line is missing, since that might declare any name.
data KnownNames { names: Set<Text>, is_complete: Bool }

fn names_anywhere(lines: [Str]) -> KnownNames {
  claim every name in lines.flat_map(line => names_on(line)) { result.names.has(name) }

  var names = Set<Text>(), has_source = false, has_sink = false
  for line in lines {
    words = line.words().list()
    match kind_of(words) {
      :source => has_source = true
      :sink => has_sink = true
      :junctions => {}
      :skipped | :pipe | :title | :note | :unknown => continue
    }

    for name in words[1..] { names.add(name) }
  }

  KnownNames { names, is_complete: has_source and has_sink }
}

// What the lines have said so far.
type Draft {
  title: Text? = none,
  notes: List<Text> = [],
  junctions: Map<Text, Size> = Map(),
  source: Size? = none,
  sink: Size? = none,
  pipes: List<NamedPipe> = [],
  total_capacity: Int = 0,
}
  // A junction's number is the position of its name.
  claim every at, entry in @junctions.entry_list() { entry.value == at }

  // A line that begins with a junction's name is never a comment, a note or a title.
  claim every name in @junctions.keys() { not name.starts_with("#") }
  claim every name in @junctions.keys() { name != "note" and name != "title" }

// A pipe as its line gives it. Its junctions may be declared further down.
data NamedPipe { from: Text, to: Text, capacity: Amount }

fn Draft.add_line(edit self, line: Str, known: KnownNames) {
  claim if succeeds { is_line_added(old self, line, known, self) }

  if has_line_break(line.trim()) { fail Problem.stray_line_break }
  words = line.words().list()
  match kind_of(words) {
    :skipped => {}
    :pipe => @add_pipe(parse_pipe(words, known))
    :title => @add_title(parse_prose(words[1..], known))
    :note => @notes.push(parse_prose(words[1..], known))
    :source if @source is none => @source = @add_one_junction(words[1..])
    :sink if @sink is none => @sink = @add_one_junction(words[1..])
    :source | :sink => fail Problem.repeated_line
    :junctions => for name in words[1..] { _ = @add_junction(name) }
    :unknown => fail Problem.unknown_line
  }
}

// Some editors start a new line at these. The teacher would see a pipe on a line of its own, where
// the reader would see the end of a comment or a note.
fn has_line_break(line: Str) -> Bool {
  line.chars.any(c => c is '\r' | '\u{b}' | '\u{c}' | '\u{85}' | '\u{2028}' | '\u{2029}')
}

// For a draft that has read all of a file, and found no wrong line.
fn Draft.network(self) -> Network {
  claim if succeeds {
    result.names == @junctions.keys()
      and result.source == @source
      and result.sink == @sink
      and result.pipes.size == @pipes.size
      and every at, pipe in result.pipes { is_same_pipe(@pipes[at], result.names, pipe) }
  }

  source = @source else fail Problem.no_source
  sink = @sink else fail Problem.no_sink
  var pipes = List<Pipe>()
  for named in @pipes { pipes.push(@numbered(named)) }
  Network { names: @junctions.keys(), pipes, source, sink }
}

fn Draft.numbered(self, pipe: NamedPipe) -> Pipe {
  from = @junctions.get(pipe.from) else panic("a pipe starts at a name that wasn't declared")
  to = @junctions.get(pipe.to) else panic("a pipe ends at a name that wasn't declared")
  Pipe { from, to, capacity: pipe.capacity }
}

// Pipes

fn parse_pipe(words: [Str], known: KnownNames) -> NamedPipe {
  [from, "->", to, digits] = words else fail Problem.bad_pipe
  if known.is_complete and not (known.names.has(from) and known.names.has(to)) {
    fail Problem.unknown_junction
  }

  if from == to { fail Problem.loop_pipe }
  if not is_whole_number(digits) { fail Problem.bad_capacity }
  capacity: Amount = digits.to_int() else fail Problem.too_large
  NamedPipe { from, to, capacity }
}

fn is_whole_number(word: Str) -> Bool { word.bytes.all(digit => digit.is_digit()) }

fn Draft.add_pipe(edit self, take pipe: NamedPipe) {
  // Checking the total here means that no sum of flows or capacities can overflow later.
  @total_capacity = @total_capacity.checked_add(pipe.capacity) else fail Problem.too_large
  @pipes.push(pipe)
}

// Notes and titles

// One that ends like a pipe has probably had the next line joined to it. The word before the arrow
// isn't looked at, since it may have run into the one before it.
fn parse_prose(words: [Str], known: KnownNames) -> Text {
  if words.last_items(3) is ["->", to, last] and known.names.has(to) and is_whole_number(last) {
    fail Problem.joined_pipe
  }

  words.join(" ")
}

fn Draft.add_title(edit self, take title: Text) {
  if @title is not none { fail Problem.repeated_line }
  @title = title
}

// Junctions

fn Draft.add_one_junction(edit self, words: [Str]) -> Size {
  [name] = words else fail Problem.not_one_name
  @add_junction(name)
}

fn Draft.add_junction(edit self, name: Str) -> Size {
  claim if succeeds {
    @junctions.keys() == old @junctions.keys() + [name] and result == old @junctions.size
  }

  claim @source == old @source and @sink == old @sink

  if problem_with_name(name) is some(problem) { fail problem }
  if @junctions.has(name) { fail Problem.repeated_name }
  junction = @junctions.size
  @junctions[name] = junction
  junction
}

// A pipe's line begins with a name, so a name mustn't begin with anything that's skipped there: the
// # of a comment, or a byte-order mark. Other invisible characters would hide a name on the screen.
// Anything may follow note or title, so a mistyped pipe from either wouldn't be noticed.
fn problem_with_name(name: Str) -> Problem? {
  if name.contains("->") or name.chars.any(c => c.is_unsafe_to_print()) { return :bad_name }
  if name.starts_with("#") { return :comment_name }
  if name is "note" | "title" { return :keyword_name }
  if name.char_list().first() is some(first) and is_invisible(first) { return :invisible_name }
  none
}

fn is_invisible(char: Char) -> Bool {
  char.is_space() or unicode.is_default_ignorable(char) or unicode.char_width(char) == 0
}
