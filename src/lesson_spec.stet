// What a file means, for the claims in lesson.stet. None of this is run, or shares the reader's
// code.
part of lesson

// What `parse` claims of a whole file

// There's one pipe for each pipe's line, in order, and it's what that line says.
spec fn has_written_pipes(lines: [Str], network: Network) -> Bool {
  written = lines.filter(line => is_pipe_line(line))
  network.pipes.size == written.size
    and every at, pipe in network.pipes { describes(written[at], network.names, pipe) }
}

// The junctions are just those that are declared. No two are alike, and none begins with #.
spec fn has_declared_junctions(lines: [Str], network: Network) -> Bool {
  names = network.names
  names == lines.flat_map(line => names_on(line))
    and (every at, name in names { not name.starts_with("#") and not names[..at].has(name) })
    and has_line(lines, "source", names, network.source)
    and has_line(lines, "sink", names, network.sink)
}

// No line is skipped for not being understood. Nor is one that begins with a junction's name ever
// taken for prose, however it goes on. Nor does a note or a title end like a pipe to a junction.
spec fn skips_nothing(lines: [Str], names: [Text]) -> Bool {
  (every line in lines { is_known_line(line) })
    and (every line in lines {
      every name in names {
        if is_first_word(name, line) { shapes_network(line) }
      }
    })
    and every line in lines {
      if pipe_end_in_prose(line) is some(name) { not names.has(name) }
    }
}

// What a draft has, partway through the file

// Whether a draft has just the pipes and the junctions that the first `count` lines give.
spec fn has_read(draft: Draft, lines: [Str], count: Int, known: KnownNames) -> Bool {
  names = draft.junctions.keys()
  are_written_as(draft.pipes, lines[..count].filter(line => is_pipe_line(line)))
    and (every line in lines[..count] { is_understood(line, known) })
    and names == lines[..count].flat_map(line => names_on(line))
    and (if draft.source is some(source) { has_line(lines, "source", names, source) })
    and if draft.sink is some(sink) { has_line(lines, "sink", names, sink) }
}

// Whether `after` has what `before` had, and what this line gives.
spec fn is_line_added(before: Draft, line: [u8], known: KnownNames, after: Draft) -> Bool {
  names = after.junctions.keys()
  is_understood(line, known)
    and names == before.junctions.keys() + names_on(line)
    and (after.source == before.source
      or (after.source is some(source) and is_line_for(line, "source", names, source)))
    and (after.sink == before.sink
      or (after.sink is some(sink) and is_line_for(line, "sink", names, sink)))
    and if is_pipe_line(line) {
      after.pipes.last() is some(pipe)
        and is_written_as(pipe, line)
        and after.pipes == before.pipes + [pipe]
    } else {
      after.pipes == before.pipes
    }
}

spec fn is_understood(line: [u8], known: KnownNames) -> Bool {
  is_known_line(line) and every name: Text {
    if known.names.has(name) { pipe_end_in_prose(line) != name.bytes }
  }
}

spec fn is_written_as(pipe: NamedPipe, line: [u8]) -> Bool {
  words = line.word_list()
  words.size == 4
    and words[0] == pipe.from
    and words[2] == pipe.to
    and parsed_int(words[3]) == pipe.capacity
}

spec fn are_written_as(pipes: [NamedPipe], lines: [Str]) -> Bool {
  pipes.size == lines.size and every at, pipe in pipes { is_written_as(pipe, lines[at]) }
}

spec fn is_same_pipe(named: NamedPipe, names: [Text], pipe: Pipe) -> Bool {
  names.get(pipe.from) == named.from
    and names.get(pipe.to) == named.to
    and pipe.capacity == named.capacity
}

// What one line says

// A line whose second word is an arrow, and that isn't a comment.
spec fn is_pipe_line(line: [u8]) -> Bool {
  words = line.word_list()
  words.size >= 2 and words[1] == "->" and not words[0].starts_with("#")
}

// Whether a line has this pipe's two names and its capacity, and nothing else.
spec fn describes(line: [u8], names: [Text], pipe: Pipe) -> Bool {
  words = line.word_list()
  words.size == 4
    and pipe.from < names.size
    and words[0] == names[pipe.from]
    and pipe.to < names.size
    and words[2] == names[pipe.to]
    and parsed_int(words[3]) == pipe.capacity
}

spec fn declares_names(keyword: [u8]) -> Bool {
  keyword == "source" or keyword == "sink" or keyword == "junctions"
}

spec fn is_keyword(word: [u8]) -> Bool { word == "title" or word == "note" or declares_names(word) }

// A line that's blank, a comment or a pipe's, or that begins with a keyword.
spec fn is_known_line(line: [u8]) -> Bool {
  words = line.word_list()
  words.is_empty() or words[0].starts_with("#") or is_pipe_line(line) or is_keyword(words[0])
}

spec fn is_first_word(word: [u8], line: [u8]) -> Bool {
  line.word_list().size > 0 and line.word_list()[0] == word
}

// The word between the arrow and the number, if a note or a title ends with those three.
spec fn pipe_end_in_prose(line: [u8]) -> List<u8>? {
  words = line.word_list()
  if words.size < 4 or shapes_network(line) or words[0].starts_with("#") { return none }
  is_number = every digit in words[words.size - 1] { '0' <= digit <= '9' }
  if words[words.size - 3] == "->" and is_number { words[words.size - 2] } else { none }
}

// A line that gives a pipe or declares junctions.
spec fn shapes_network(line: [u8]) -> Bool {
  words = line.word_list()
  is_pipe_line(line) or (words.size > 0 and declares_names(words[0]))
}

spec fn names_on(line: [u8]) -> List<List<u8>> {
  words = line.word_list()
  if words.size > 0 and declares_names(words[0]) and not is_pipe_line(line) {
    words[1..]
  } else {
    []
  }
}

spec fn has_line(lines: [Str], keyword: [u8], names: [Text], junction: Int) -> Bool {
  any line in lines { is_line_for(line, keyword, names, junction) }
}

// Whether a line is this keyword and this junction's name.
spec fn is_line_for(line: [u8], keyword: [u8], names: [Text], junction: Int) -> Bool {
  0 <= junction < names.size
    and line.word_list().size == 2
    and line.word_list()[0] == keyword
    and line.word_list()[1] == names[junction]
}
