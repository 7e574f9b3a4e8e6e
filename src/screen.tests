// Checks the rules in NOTES.md from end to end. A file is loaded and keys are pressed, and all
// that's known of the run is then read off the screen.
import random
import ./app
import ./classroom { Teacher, backspace, down, escape, left, right, up }
import ./network { Network }
import ./samples { least_cut, random_network }
import ./sight { Arrow, Junction }

// One pipe, as the two panes show it. `change` is what the last push is said to have added.
data Shown { flow: Arrow, spare: List<Arrow>, amount: Int, capacity: Int, change: Int }

data Screen { header: Text, junctions: List<Junction>, pipes: List<Shown>, words: Text }

fn Screen.of(teacher: Teacher) -> Screen {
  flow = sight.look_at(sight.pane(teacher.screen, "Flow / capacity"))
  spare = sight.look_at(sight.pane(teacher.screen, "Spare capacity"))
  expect flow.junctions == spare.junctions
  expect flow.lines.map(line => line.place) == spare.lines.map(line => line.place)

  var pipes = List<Shown>()
  for index, line in flow.lines {
    [arrow] = line.arrows else panic("a pipe points both ways")
    numbers = sight.numbers_in(arrow.label)
    (amount, capacity, change) = (numbers[0], numbers[1], numbers.get(2) else 0)
    pipes.push(Shown { flow: arrow, spare: spare.lines[index].arrows, amount, capacity, change })
  }

  Screen { header: teacher.header(), junctions: flow.junctions, pipes, words: teacher.words() }
}

fn Screen.lists(self, entry: Str) -> Bool { "{@words} ".contains(" {entry} ") }

fn Screen.net_sent(self, name: Str) -> Int {
  @pipes.sum(pipe => if pipe.flow.from == name { pipe.amount } else { 0 })
    - @pipes.sum(pipe => if pipe.flow.to == name { pipe.amount } else { 0 })
}

fn is_dashed(arrow: Arrow) -> Bool { arrow.strokes is "╌" | "╍" }
fn is_heavy(arrow: Arrow) -> Bool { arrow.strokes is "━" | "╍" }

// A student who checks the teacher's screen against the file that's loaded. `network` has the
// capacities that ought to be shown now, and `best` is the most that they can carry.
type Student { teacher: Teacher, file: Network, network: Network, best: Int }

fn Student.new(take network: Network, size: (Int, Int)) -> Student {
  names = network.names
  var file = ""
  for index, name in names {
    keyword = if index == network.source {
      "source"
    } else if index == network.sink {
      "sink"
    } else {
      "junctions"
    }

    file.add("{keyword} {name}\n")
  }

  for pipe in network.pipes {
    file.add("{names[pipe.from]} -> {names[pipe.to]} {pipe.capacity}\n")
  }

  Student {
    teacher: Teacher.with_file(file, size),
    best: least_cut(network),
    file: network,
    network,
  }
}

fn Student.expect_network(edit self, take network: Network) {
  @best = least_cut(network)
  @network = network
}

fn Student.source(self) -> Text { @network.names[@network.source] }
fn Student.sink(self) -> Text { @network.names[@network.sink] }

// Returns the screen after a key, which has to keep every rule.
fn Student.press(edit self, key: Str) -> Screen {
  @teacher.press(key)
  screen = Screen.of(@teacher)
  @expect_the_file(screen)
  @expect_a_flow(screen)
  @expect_the_end_only_at_a_cut(screen)
  for pipe in screen.pipes { expect_true_spare(pipe) }
  screen
}

// Rule 6.
fn Student.expect_the_file(self, screen: Screen) {
  names = @network.names
  expect screen.junctions.map(junction => junction.name).sorted() == names.sorted()
  expect screen.pipes.map(pipe => (pipe.flow.from, pipe.flow.to, pipe.capacity)).sorted()
    == @network.pipes.map(pipe => (names[pipe.from], names[pipe.to], Int(pipe.capacity))).sorted()
  expect screen.header.contains("(changed)") == (@network != @file)
}

// Rules 1 and 2.
fn Student.expect_a_flow(self, screen: Screen) {
  for pipe in screen.pipes {
    expect 0 <= pipe.amount <= pipe.capacity
    if pipe.flow.to == @source() or pipe.flow.from == @sink() { expect pipe.amount == 0 }
  }

  for name in @network.names {
    if name != @source() and name != @sink() { expect screen.net_sent(name) == 0 }
  }

  expect screen.header.ends_with("Flow from {@source()} to {@sink()}: {screen.net_sent(@source())}")
}

// Rule 3.
fn Student.expect_the_end_only_at_a_cut(self, screen: Screen) {
  red = screen.pipes.filter(pipe => pipe.flow.style.color is :red)
  for pipe in screen.pipes {
    expect pipe.spare.all(arrow => (arrow.style.color is :red) == (pipe.flow.style.color is :red))
  }

  if screen.net_sent(@source()) < @best {
    expect red.is_empty() and not screen.words.contains("Full!")
    return
  }

  expect screen.words.starts_with("Full! The flow is {@best} and the cut's capacity is {@best},")
  expect red.sum(pipe => pipe.capacity) == @best and red.all(pipe => pipe.amount == pipe.capacity)

  expect screen.words.contains(" from {@source()} to {@sink()}")
  listed: List<Text> = match screen.words.cut_text("those are full: ").1 {
    some(rest) => rest.cut('.').0.split_text(" + ").map(term => Text(term))
    none => []
  }

  expect listed.sorted()
    == red.map(pipe => "{pipe.flow.from}→{pipe.flow.to} {pipe.capacity}").sorted()
}

// Rule 5.
fn expect_true_spare(pipe: Shown) {
  (from, to) = (pipe.flow.from, pipe.flow.to)
  var offers = List<(Text, Text, Text, Bool)>()
  if pipe.amount < pipe.capacity {
    offers.push((from, to, "{pipe.capacity - pipe.amount}", false))
  }

  if pipe.amount > 0 { offers.push((to, from, "{pipe.amount}", true)) }

  seen = pipe.spare.filter(arrow => arrow.has_head)
  expect seen.map(arrow => (arrow.from, arrow.to, arrow.label, is_dashed(arrow))).sorted()
    == offers.sorted()
  expect pipe.spare.all(arrow => arrow.has_head or arrow.label == "0")
}

// The keys that get somewhere come more than once.
const keys: List<Text> = [
  up,
  down,
  down,
  right,
  left,
  escape,
  "\r",
  "\r",
  "\r",
  "\r",
  " ",
  "g",
  "f",
  "u",
  "r",
]

const keys_with_changes: List<Text> = keys + ["u", "u", "u", "o"]

// The heavy arrows of the spare pane, in the order that they're followed from the source.
fn Screen.route(self, source: Str) -> List<Arrow> {
  var unused = @pipes.flat_map(pipe => pipe.spare).filter(arrow => is_heavy(arrow))
  var route = List<Arrow>(), tip = Text(source)
  while unused.find_where(arrow => arrow.from == tip) is some(at) {
    arrow = unused.remove(at)
    tip = arrow.to
    route.push(arrow)
  }

  expect unused.is_empty()
  route
}

fn in_words(source: Str, route: [Arrow]) -> Text {
  source + route.map(arrow => " {if is_dashed(arrow) { "⇢" } else { "→" }} {arrow.to}").join("")
}

// Until the run ends, both panes show the route, and the student is offered every way to go on.
fn Student.expect_true_route(self, screen: Screen) {
  route = screen.route(@source())
  visited = [@source()] + route.map(arrow => arrow.to)
  for junction in screen.junctions {
    expect (junction.style.color is :yellow) == visited.has(junction.name)
  }

  for pipe in screen.pipes {
    expect (pipe.flow.style.color is :yellow) == pipe.spare.any(arrow => is_heavy(arrow))
  }

  arrows = screen.pipes.flat_map(pipe => pipe.spare).filter(arrow => arrow.has_head)
  ways = arrows.filter(arrow => arrow.from == visited.last() and not visited.has(arrow.to))
  highlighted = arrows.filter(arrow => arrow.style.reverse)
  if visited.has(@sink()) or ways.is_empty() {
    expect highlighted.is_empty() and screen.words.contains("dead end") == not visited.has(@sink())
    return
  }

  expect highlighted.size == 1 and ways.has(highlighted[0])
  Arrow { from, to, label, .. } = highlighted[0]
  expect screen.words.contains(
    if is_dashed(highlighted[0]) {
      " of {ways.size}): to {to}, taking back up to {label} from {to}→{from}."
    } else {
      " of {ways.size}): to {to}, with {label} spare in {from}→{to}."
    }
  )

  if screen.words.starts_with("Greed") {
    expect screen.words.starts_with("Greed is stuck at {screen.net_sent(@source())},")
  }
}

fn room_in(route: [Arrow]) -> Int {
  route.map(arrow => sight.numbers_in(arrow.label)[0]).min() else panic("it has no steps")
}

// What ought to be pushed after these digits, if anything.
fn amount_for(route: [Arrow], typed: Str) -> Int? {
  room = room_in(route)
  if typed.is_empty() { return room }
  for amount in 1..=room {
    if amount.zero_pad(typed.size) == typed { return amount }
  }

  none
}

// A push sends what was typed, or else what the narrowest heavy arrow offered, along all of them,
// as the words promised. Rule 11.
fn Student.expect_a_push(self, before: Screen, after: Screen, number: Int, typed: Str) {
  route = before.route(@source())
  amount = amount_for(route, typed) else panic("it should have been refused")
  tag = if typed.is_empty() { "" } else { " (typed)" }
  path = in_words(@source(), route)
  losers = route.filter(arrow => is_dashed(arrow)).map(arrow => "{arrow.to}→{arrow.from}")
  taking = match losers.size {
    0 => ""
    1 => ", taking {amount} back from {losers[0]}"
    else => ", taking {amount} back from each of {losers.join(", ")}"
  }

  expect before.words.starts_with("Path: {path} Enter pushes {amount}{tag}{taking}.")
  expect after.lists("{number}. +{amount} along {path}{taking}")

  // Rule 4.
  expect amount > 0 and after.net_sent(@source()) == before.net_sent(@source()) + amount
  for index, pipe in before.pipes {
    change = pipe.spare
      .filter(arrow => is_heavy(arrow))
      .sum(arrow => if is_dashed(arrow) { -amount } else { amount })
    expect after.pipes[index].amount == pipe.amount + change and after.pipes[index].change == change
  }
}

fn Screen.labels(self) -> List<Text> { @pipes.map(pipe => pipe.flow.label) }

// Gives some pipe another capacity, below `limit`, and returns the screen after that.
fn Student.change_a_pipe(
  edit self,
  before: Screen,
  edit rng: random.Rng,
  limit: Int,
  number: Int,
) -> Screen {
  @teacher.press("e" + down.repeat(rng.below(@network.pipes.size)))
  asked = @teacher.words()
  question = asked.cut_text("What if? Pipe ").1 else panic("there's no question")
  [place, "of", _, name, "carries", carried, "of", was, ..] =
    question.words().list() else panic("it reads {question}")
  index = sight.numbers_in(place)[0] - 1
  pipe = @network.pipes[index]
  pipe_name = "{@network.names[pipe.from]}→{@network.names[pipe.to]}"
  expect name == "{pipe_name}," and was == "{pipe.capacity}."

  amount = sight.numbers_in(carried)[0]
  var capacity = rng.below(if amount > 0 and rng.below(3) > 0 { amount } else { limit - 1 })
  if capacity == pipe.capacity { capacity += 1 }
  var changed = @network
  changed.pipes[index].capacity = capacity
  @expect_network(changed)
  after = @press("{capacity}\r")

  // Rules 9 and 10.
  (total_before, total) = (before.net_sent(@source()), after.net_sent(@source()))
  expect total == min(total_before, @best)
  (excess, lost) = (max(amount - capacity, 0), total_before - total)
  verb = if capacity < pipe.capacity { "Narrowed" } else { "Widened" }
  counts = if excess > 0 { ": {excess - lost} rerouted, {lost} lost" } else { "" }
  expect after.lists("{number}. {verb} {pipe_name} from {pipe.capacity} to {capacity}{counts}")

  expect after.route(@source()).is_empty()
  for at, shown in after.pipes {
    expect shown.change == shown.amount - before.pipes[at].amount
    if excess == 0 { expect shown.change == 0 }
  }

  after
}

// Types a number that may or may not fit, and may delete some digits. `typed` is kept as what ought
// to be typed. Returns the screen after that, whose panes have to be as they were.
fn Student.type_a_number(
  edit self,
  before: Screen,
  edit rng: random.Rng,
  edit typed: Text,
) -> Screen {
  route = before.route(@source())
  if route.last()?.to != @sink() {
    expect @press("{rng.below(10)}") == before
    return before
  }

  digits = "{rng.below(room_in(route) + 2)}"
  typed.add(digits)
  deleted = if rng.below(3) == 0 { 1 + rng.below(typed.size) } else { 0 }
  typed.truncate(typed.size - deleted)
  after = @press(digits + backspace.repeat(deleted))
  expect after.pipes == before.pipes
  after
}

// What an undo has to bring back. `listed` counts the lines of the list.
data Stage { network: Network, labels: List<Text>, listed: Int }

// Presses keys at random, and then finishes the run with f and Enter. If there's a `limit`, it also
// changes capacities to less than that, and presses o. With `types_amounts`, it also types digits.
fn Student.play(edit self, seed: u32, limit: Int? = none, types_amounts: Bool = false) {
  var rng = random.new(seed), screen = @press(""), turn = 0, typed = ""

  // What was shown at the start, and after each key that altered it.
  var stages: List<Stage> = [Stage { network: @network, labels: screen.labels(), listed: 0 }]
  while turn < 25 or screen.net_sent(@source()) < @best {
    turn += 1
    number = stages[stages.size - 1].listed + 1
    if turn <= 25 and types_amounts and rng.below(3) > 0 {
      screen = @type_a_number(screen, edit rng, edit typed)
    }

    if turn <= 25 and limit is some(most) and rng.below(4) == 0 {
      screen = @change_a_pipe(screen, edit rng, most, number)
      stages.push(Stage { network: @network, labels: screen.labels(), listed: number })
      typed = ""
      continue
    }

    is_at_sink = screen.route(@source()).last()?.to == @sink()
    is_refused = is_at_sink and amount_for(screen.route(@source()), typed) is none
    key: Str = if turn > 25 and is_refused {
      "f"
    } else if turn > 25 or (limit is not none and rng.below(2) == 0) {
      if is_at_sink { "\r" } else { "f" }
    } else if limit is not none {
      keys_with_changes[rng.below(keys_with_changes.size)]
    } else {
      keys[rng.below(keys.size)]
    }

    if key == "u" and stages.size > 1 { _ = stages.pop() }
    if key is "u" | "o" {
      @expect_network(if key == "o" { @file } else { stages[stages.size - 1].network })
    }

    next = @press(key)
    if next.net_sent(@source()) < @best { @expect_true_route(next) }
    match key {
      "\r" | " " if is_refused =>
        expect next == screen and next.words.contains("can't push {typed} ")
      "\r" | " " if is_at_sink => {
        @expect_a_push(screen, next, number, typed)
        typed = ""
        stages.push(Stage { network: @network, labels: next.labels(), listed: number })
      }
      "f" => expect next.net_sent(@source()) == @best or next.route(@source()).last()?.to == @sink()
      "r" | "o" => {
        labels = next.pipes.map(pipe => "0/{pipe.capacity}")
        emptied = Stage { network: @network, labels, listed: 0 }
        if stages.last() != emptied { stages.push(emptied) }
      }
      else => {}
    }

    if [left, escape, "g", "f", "u", "r", "o"].has(key) { typed = "" }
    expect next.words.contains("(typed)") == not typed.is_empty()
    expect next.labels() == stages.last()?.labels
    screen = next
  }
}

test "every screen of a run keeps every rule, with the panes stacked or side by side" (seed: u32) {
  size = if seed % 2 == 0 { (150, 56) } else { (300, 30) }
  var student = Student.new(random_network(seed, most_junctions: 6), size)
  student.play(seed)
}

test "so does every screen of a built-in lesson, on a standard terminal" (seed: u32) {
  var student = Student.new(app.built_in_lessons()[Int(seed) % 4].network, (80, 24))
  student.play(seed)
}

test "so does every screen of a run with changes and undos" (seed: u32) {
  size = if seed % 2 == 0 { (150, 56) } else { (300, 30) }
  network = random_network(seed, most_junctions: 6)
  var student = Student.new(network, size)
  student.play(seed, limit: 2 + (network.pipes.map(pipe => pipe.capacity).max() else 0))
}

test "so does every screen of a built-in lesson that's changed" (seed: u32) {
  var student = Student.new(app.built_in_lessons()[Int(seed) % 4].network, (80, 24))
  student.play(seed, limit: 10)
}

test "so does every screen of a run with typed amounts" (seed: u32) {
  network = if seed % 2 == 0 {
    random_network(seed, most_junctions: 6)
  } else {
    app.built_in_lessons()[Int(seed) / 2 % 4].network
  }

  var student = Student.new(network, (150, 56))
  student.play(seed, limit: 30, types_amounts: true)
}
