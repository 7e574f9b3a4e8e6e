// A slow model of which of a file's lines are wrong, for lesson.tests. It judges each one by
// itself, from the rules in README.md and NOTES.md. A line is given as its words.
import ./lesson { Problem }

fn is_pipe(line: [Str]) -> Bool { line.get(1) == "->" and not line[0].starts_with("#") }

fn begins_with(line: [Str], keyword: Str) -> Bool { line.first() == keyword and not is_pipe(line) }

fn names_in(line: [Str]) -> List<Text> {
  is_declaration = ["source", "sink", "junctions"].any(keyword => begins_with(line, keyword))
  if is_declaration { line[1..].map(name => Text(name)) } else { [] }
}

pub fn missing_line(file: [List<Str>]) -> Problem? {
  if not file.any(line => begins_with(line, "source")) { return :no_source }
  if not file.any(line => begins_with(line, "sink")) { return :no_sink }
  none
}

fn is_wrong_pipe(file: [List<Str>], at: Int) -> Bool {
  [from, _, to, digits] = file[at] else return true
  if from == to or digits.parse_digits(10) is none { return true }

  pipes_so_far = file[..at + 1].filter(line => is_pipe(line) and line.size == 4)
  total = pipes_so_far.sum(line => i128(line[3].parse_digits(10) else 0))
  names = file.flat_map(line => names_in(line))
  total > Int.max_value()
    or (missing_line(file) is none and not (names.has(from) and names.has(to)))
}

pub fn is_wrong(file: [List<Str>], at: Int) -> Bool {
  line = file[at]
  if line.any(word => word.contains("\u{2028}")) { return true }
  if line.is_empty() or line[0].starts_with("#") { return false }
  if is_pipe(line) { return is_wrong_pipe(file, at) }

  names_so_far = file[..at + 1].flat_map(earlier => names_in(earlier))
  for name in names_in(line) {
    if name.contains("->") or name.starts_with("#") or name is "note" | "title" { return true }
    if names_so_far.count(other => other == name) > 1 { return true }
  }

  if line[0] is "note" | "title" and line.reversed() is [number, name, "->", ..] {
    is_declared = file.any(other => names_in(other).has(name))
    if is_declared and number.trim_chars(ascii_set("0123456789")).is_empty() { return true }
  }

  is_repeated = file[..at].any(earlier => begins_with(earlier, line[0]))
  match line[0] {
    "source" | "sink" => is_repeated or line.size != 2
    "title" => is_repeated
    "note" | "junctions" => false
    else => true
  }
}
