// Checks the rules in NOTES.md from end to end. A file is loaded and keys are pressed, and all
// that's known of the run is then read off the screen.
import random
import ./app
import ./classroom { Teacher, backspace, down, escape, left, right, up }
import ./network { Network, Pipe }
import ./samples { least_cut, random_network }
import ./sight { Arrow, Junction }

const random_turns = 25

// The keys that get somewhere come more than once.
const keys: List<Text> = [
  up,
  down,
  down,
  right,
  left,
  escape,
  "\r",
  "\r",
  "\r",
  "\r",
  " ",
  "g",
  "f",
  "u",
  "r",
]

const keys_with_changes: List<Text> = keys + ["u", "u", "u", "o"]

const keys_that_forget: List<Text> = [left, escape, "g", "f", "u", "r", "o"]

// Reading the screen

// One pipe, as the two panes show it. `change` is what the last push is said to have added.
data Shown { flow: Arrow, spare: List<Arrow>, amount: Int, capacity: Int, change: Int }

data Screen { header: Text, junctions: List<Junction>, pipes: List<Shown>, words: Text }

fn Screen.of(teacher: Teacher) -> Screen {
  flow = sight.look_at(sight.pane(teacher.screen, "Flow / capacity"))
  spare = sight.look_at(sight.pane(teacher.screen, "Spare capacity"))
  expect flow.junctions == spare.junctions
  expect flow.lines.map(line => line.place) == spare.lines.map(line => line.place)

  var pipes = List<Shown>()
  for index, line in flow.lines {
    [arrow] = line.arrows else panic("a pipe points both ways")
    numbers = sight.numbers_in(arrow.label)
    (amount, capacity, change) = (numbers[0], numbers[1], numbers.get(2) else 0)
    pipes.push(Shown { flow: arrow, spare: spare.lines[index].arrows, amount, capacity, change })
  }

  Screen { header: teacher.header(), junctions: flow.junctions, pipes, words: teacher.words() }
}

fn Screen.lists(self, entry: Str) -> Bool { "{@words} ".contains(" {entry} ") }

fn Screen.labels(self) -> List<Text> { @pipes.map(pipe => pipe.flow.label) }

fn Screen.net_sent(self, name: Str) -> Int {
  @pipes.sum(pipe => if pipe.flow.from == name { pipe.amount } else { 0 })
    - @pipes.sum(pipe => if pipe.flow.to == name { pipe.amount } else { 0 })
}

fn is_dashed(arrow: Arrow) -> Bool { arrow.strokes is "╌" | "╍" }
fn is_heavy(arrow: Arrow) -> Bool { arrow.strokes is "━" | "╍" }

// The heavy arrows of the spare pane, in the order that they're followed from the source.
fn Screen.route(self, source: Str) -> List<Arrow> {
  var unused = @pipes.flat_map(pipe => pipe.spare).filter(arrow => is_heavy(arrow))
  var route = List<Arrow>(), tip = Text(source)
  while unused.find_where(arrow => arrow.from == tip) is some(at) {
    arrow = unused.remove(at)
    tip = arrow.to
    route.push(arrow)
  }

  expect unused.is_empty()
  route
}

fn in_words(source: Str, route: [Arrow]) -> Text {
  source + route.map(arrow => " {if is_dashed(arrow) { "⇢" } else { "→" }} {arrow.to}").join("")
}

fn room_in(route: [Arrow]) -> Int {
  route.map(arrow => sight.numbers_in(arrow.label)[0]).min() else panic("it has no steps")
}

// What ought to be pushed after these digits, if anything.
fn amount_for(route: [Arrow], typed: Str) -> Int? {
  room = room_in(route)
  if typed.is_empty() { return room }
  for amount in 1..=room {
    if amount.zero_pad(typed.size) == typed { return amount }
  }

  none
}

// The student

// What an undo has to bring back. `listed` counts the lines of the list.
data Stage { network: Network, labels: List<Text>, listed: Int }

// A student who presses the teacher's keys, and keeps track of what the screen ought to show.
type Student {
  teacher: Teacher,
  screen: Screen,  // after the last key
  file: Network,
  network: Network,          // with the capacities that ought to be shown
  best: Int,                 // the most that those can carry
  stages: List<Stage> = [],  // at the start, and after each key that can still be undone
  typed: Text = "",
}

// Besides giving commands, a student may type amounts, and change capacities to less than a limit.
data Habits { types_amounts: Bool = false, changes_pipes: Bool = false, capacity_limit: Int = 0 }

fn file_for(network: Network) -> Text {
  names = network.names
  var file = ""
  for index, name in names {
    keyword = if index == network.source {
      "source"
    } else if index == network.sink {
      "sink"
    } else {
      "junctions"
    }

    file.add("{keyword} {name}\n")
  }

  for pipe in network.pipes {
    file.add("{names[pipe.from]} -> {names[pipe.to]} {pipe.capacity}\n")
  }

  file
}

fn Student.new(take network: Network, size: (Int, Int)) -> Student {
  var teacher = Teacher.with_file(file_for(network), size)
  teacher.press("")
  (screen, best) = (Screen.of(teacher), least_cut(network))
  var student = Student { teacher, screen, file: network, network, best }
  student.expect_every_rule()
  student.add_stage(listed: 0)
  student
}

fn Student.source(self) -> Text { @network.names[@network.source] }
fn Student.sink(self) -> Text { @network.names[@network.sink] }
fn Student.total(self) -> Int { @screen.net_sent(@source()) }
fn Student.route(self) -> List<Arrow> { @screen.route(@source()) }
fn Student.is_at_sink(self) -> Bool { @route().last()?.to == @sink() }
fn Student.is_refused(self) -> Bool { @is_at_sink() and amount_for(@route(), @typed) is none }
fn Student.stage(self) -> Stage { @stages[@stages.size - 1] }

fn Student.add_stage(edit self, listed: Int) {
  @stages.push(Stage { network: @network, labels: @screen.labels(), listed })
}

fn Student.expect_network(edit self, take network: Network) {
  @best = least_cut(network)
  @network = network
}

// Choosing the keys

// Takes some turns at random, and then finishes the run.
fn Student.play(edit self, seed: u32, habits: Habits = Habits {}) {
  var rng = random.new(seed)
  for _ in 0..random_turns {
    if habits.types_amounts and rng.below(3) > 0 { @type_a_number(edit rng) }
    if habits.changes_pipes and rng.below(4) == 0 {
      @change_a_pipe(edit rng, habits.capacity_limit)
    } else {
      @give_command(@random_key(edit rng, habits))
    }
  }

  while @total() < @best {
    @give_command(if @is_refused() { "f" } else { @key_to_push() })
  }
}

// Changes need flow to work on, so a student who makes them pushes more often.
fn Student.random_key(self, edit rng: random.Rng, habits: Habits) -> Text {
  if not habits.changes_pipes { return keys[rng.below(keys.size)] }
  if rng.below(2) == 0 { return @key_to_push() }
  keys_with_changes[rng.below(keys_with_changes.size)]
}

fn Student.key_to_push(self) -> Text {
  if @is_at_sink() { "\r" } else { "f" }
}

// What each key has to do

fn Student.press(edit self, key: Str) {
  @teacher.press(key)
  @screen = Screen.of(@teacher)
  @expect_every_rule()
}

fn Student.give_command(edit self, key: Str) {
  match key {
    "\r" | " " if @is_refused() => @fail_to_push(key)
    "\r" | " " if @is_at_sink() => @push(key)
    "f" => @find_a_path()
    "u" => @undo()
    "r" => @start_over(key, @network)
    "o" => @start_over(key, @file)
    else => @press(key)
  }

  if keys_that_forget.has(key) { @typed = "" }
  expect @screen.words.contains("(typed)") == not @typed.is_empty()
  expect @screen.labels() == @stage().labels  // Rule 12.
  if @total() < @best { @expect_true_route() }
}

fn Student.find_a_path(edit self) {
  @press("f")
  expect @total() == @best or @is_at_sink()
}

fn Student.undo(edit self) {
  if @stages.size > 1 { _ = @stages.pop() }
  @expect_network(@stage().network)
  @press("u")
}

fn Student.start_over(edit self, key: Str, take network: Network) {
  @expect_network(network)
  @press(key)
  labels = @screen.pipes.map(pipe => "0/{pipe.capacity}")
  emptied = Stage { network: @network, labels, listed: 0 }
  if @stage() != emptied { @stages.push(emptied) }
}

fn Student.fail_to_push(edit self, key: Str) {
  before = copy @screen
  @press(key)
  expect @screen == before and @screen.words.contains("can't push {@typed} ")
}

// A push sends what was typed, or else what the narrowest heavy arrow offered, along all of them,
// as the words promised. Rule 11.
fn Student.push(edit self, key: Str) {
  (before, route, number) = (copy @screen, @route(), @stage().listed + 1)
  amount = amount_for(route, @typed) else panic("it should have been refused")
  tag = if @typed.is_empty() { "" } else { " (typed)" }
  path = in_words(@source(), route)
  losers = route.filter(arrow => is_dashed(arrow)).map(arrow => "{arrow.to}→{arrow.from}")
  taking = match losers.size {
    0 => ""
    1 => ", taking {amount} back from {losers[0]}"
    else => ", taking {amount} back from each of {losers.join(", ")}"
  }

  expect before.words.starts_with("Path: {path} Enter pushes {amount}{tag}{taking}.")
  @press(key)
  expect @screen.lists("{number}. +{amount} along {path}{taking}")

  // Rule 4.
  expect amount > 0 and @total() == before.net_sent(@source()) + amount
  for index, pipe in before.pipes {
    change = pipe.spare
      .filter(arrow => is_heavy(arrow))
      .sum(arrow => if is_dashed(arrow) { -amount } else { amount })
    shown = @screen.pipes[index]
    expect shown.amount == pipe.amount + change and shown.change == change
  }

  @typed = ""
  @add_stage(listed: number)
}

// Types a number that may or may not fit, and may delete some digits. The panes stay as they were.
fn Student.type_a_number(edit self, edit rng: random.Rng) {
  before = copy @screen
  if not @is_at_sink() {
    @press("{rng.below(10)}")
    expect @screen == before
    return
  }

  digits = "{rng.below(room_in(@route()) + 2)}"
  @typed.add(digits)
  deleted = if rng.below(3) == 0 { 1 + rng.below(@typed.size) } else { 0 }
  @typed.truncate(@typed.size - deleted)
  @press(digits + backspace.repeat(deleted))
  expect @screen.pipes == before.pipes
}

fn Student.pipe_name(self, pipe: Pipe) -> Text {
  "{@network.names[pipe.from]}→{@network.names[pipe.to]}"
}

// Opens e's question at some pipe. Returns that pipe's position, and what it's said to carry.
fn Student.ask_about_a_pipe(edit self, edit rng: random.Rng) -> (Int, Int) {
  @teacher.press("e" + down.repeat(rng.below(@network.pipes.size)))
  question = @teacher.words().cut_text("What if? Pipe ").1 else panic("there's no question")
  [place, "of", _, name, "carries", carried, "of", was, ..] =
    question.words().list() else panic("it reads {question}")
  index = sight.numbers_in(place)[0] - 1
  pipe = @network.pipes[index]
  expect name == "{@pipe_name(pipe)}," and was == "{pipe.capacity}."
  (index, sight.numbers_in(carried)[0])
}

// Gives some pipe another capacity, below `limit`.
fn Student.change_a_pipe(edit self, edit rng: random.Rng, limit: Int) {
  (before, total_before, number) = (copy @screen, @total(), @stage().listed + 1)
  (index, amount) = @ask_about_a_pipe(edit rng)
  pipe = @network.pipes[index]
  var capacity = rng.below(if amount > 0 and rng.below(3) > 0 { amount } else { limit - 1 })
  if capacity == pipe.capacity { capacity += 1 }
  var changed = @network
  changed.pipes[index].capacity = capacity
  @expect_network(changed)
  @press("{capacity}\r")

  // Rules 9 and 10.
  expect @total() == min(total_before, @best)
  (excess, lost) = (max(amount - capacity, 0), total_before - @total())
  verb = if capacity < pipe.capacity { "Narrowed" } else { "Widened" }
  counts = if excess > 0 { ": {excess - lost} rerouted, {lost} lost" } else { "" }
  expect @screen.lists(
    "{number}. {verb} {@pipe_name(pipe)} from {pipe.capacity} to {capacity}{counts}"
  )

  expect @route().is_empty()
  for at, shown in @screen.pipes {
    expect shown.change == shown.amount - before.pipes[at].amount
    if excess == 0 { expect shown.change == 0 }
  }

  @typed = ""
  @add_stage(listed: number)
}

// What every screen has to show

fn Student.expect_every_rule(self) {
  @expect_the_file()
  @expect_a_flow()
  @expect_the_end_only_at_a_cut()
  for pipe in @screen.pipes { expect_true_spare(pipe) }
}

// Rule 6.
fn Student.expect_the_file(self) {
  names = @network.names
  expect @screen.junctions.map(junction => junction.name).sorted() == names.sorted()
  expect @screen.pipes.map(pipe => (pipe.flow.from, pipe.flow.to, pipe.capacity)).sorted()
    == @network.pipes.map(pipe => (names[pipe.from], names[pipe.to], Int(pipe.capacity))).sorted()
  expect @screen.header.contains("(changed)") == (@network != @file)
}

// Rules 1 and 2.
fn Student.expect_a_flow(self) {
  for pipe in @screen.pipes {
    expect 0 <= pipe.amount <= pipe.capacity
    if pipe.flow.to == @source() or pipe.flow.from == @sink() { expect pipe.amount == 0 }
  }

  for name in @network.names {
    if name != @source() and name != @sink() { expect @screen.net_sent(name) == 0 }
  }

  expect @screen.header.ends_with("Flow from {@source()} to {@sink()}: {@total()}")
}

// Rule 3.
fn Student.expect_the_end_only_at_a_cut(self) {
  red = @screen.pipes.filter(pipe => pipe.flow.style.color is :red)
  for pipe in @screen.pipes {
    expect pipe.spare.all(arrow => (arrow.style.color is :red) == (pipe.flow.style.color is :red))
  }

  if @total() < @best {
    expect red.is_empty() and not @screen.words.contains("Full!")
    return
  }

  expect @screen.words.starts_with("Full! The flow is {@best} and the cut's capacity is {@best},")
  expect red.sum(pipe => pipe.capacity) == @best and red.all(pipe => pipe.amount == pipe.capacity)

  expect @screen.words.contains(" from {@source()} to {@sink()}")
  listed: List<Text> = match @screen.words.cut_text("those are full: ").1 {
    some(rest) => rest.cut('.').0.split_text(" + ").map(term => Text(term))
    none => []
  }

  expect listed.sorted()
    == red.map(pipe => "{pipe.flow.from}→{pipe.flow.to} {pipe.capacity}").sorted()
}

// Rule 5.
fn expect_true_spare(pipe: Shown) {
  (from, to) = (pipe.flow.from, pipe.flow.to)
  var offers = List<(Text, Text, Text, Bool)>()
  if pipe.amount < pipe.capacity {
    offers.push((from, to, "{pipe.capacity - pipe.amount}", false))
  }

  if pipe.amount > 0 { offers.push((to, from, "{pipe.amount}", true)) }

  seen = pipe.spare.filter(arrow => arrow.has_head)
  expect seen.map(arrow => (arrow.from, arrow.to, arrow.label, is_dashed(arrow))).sorted()
    == offers.sorted()
  expect pipe.spare.all(arrow => arrow.has_head or arrow.label == "0")
}

// Until the run ends, both panes show the route, and the student is offered every way to go on.
fn Student.expect_true_route(self) {
  route = @route()
  visited = [@source()] + route.map(arrow => arrow.to)
  for junction in @screen.junctions {
    expect (junction.style.color is :yellow) == visited.has(junction.name)
  }

  for pipe in @screen.pipes {
    expect (pipe.flow.style.color is :yellow) == pipe.spare.any(arrow => is_heavy(arrow))
  }

  arrows = @screen.pipes.flat_map(pipe => pipe.spare).filter(arrow => arrow.has_head)
  ways = arrows.filter(arrow => arrow.from == visited.last() and not visited.has(arrow.to))
  highlighted = arrows.filter(arrow => arrow.style.reverse)
  if visited.has(@sink()) or ways.is_empty() {
    expect highlighted.is_empty() and @screen.words.contains("dead end") == not visited.has(@sink())
    return
  }

  expect highlighted.size == 1 and ways.has(highlighted[0])
  Arrow { from, to, label, .. } = highlighted[0]
  expect @screen.words.contains(
    if is_dashed(highlighted[0]) {
      " of {ways.size}): to {to}, taking back up to {label} from {to}→{from}."
    } else {
      " of {ways.size}): to {to}, with {label} spare in {from}→{to}."
    }
  )

  if @screen.words.starts_with("Greed") {
    expect @screen.words.starts_with("Greed is stuck at {@total()},")
  }
}

// The tests

test "every screen of a run keeps every rule, with the panes stacked or side by side" (seed: u32) {
  size = if seed % 2 == 0 { (150, 56) } else { (300, 30) }
  var student = Student.new(random_network(seed, most_junctions: 6), size)
  student.play(seed)
}

test "so does every screen of a built-in lesson, on a standard terminal" (seed: u32) {
  var student = Student.new(app.built_in_lessons()[Int(seed) % 4].network, (80, 24))
  student.play(seed)
}

test "so does every screen of a run with changes and undos" (seed: u32) {
  size = if seed % 2 == 0 { (150, 56) } else { (300, 30) }
  network = random_network(seed, most_junctions: 6)
  var student = Student.new(network, size)
  widest = network.pipes.map(pipe => pipe.capacity).max() else 0
  student.play(seed, Habits { changes_pipes: true, capacity_limit: widest + 2 })
}

test "so does every screen of a built-in lesson that's changed" (seed: u32) {
  var student = Student.new(app.built_in_lessons()[Int(seed) % 4].network, (80, 24))
  student.play(seed, Habits { changes_pipes: true, capacity_limit: 10 })
}

test "so does every screen of a run with typed amounts" (seed: u32) {
  network = if seed % 2 == 0 {
    random_network(seed, most_junctions: 6)
  } else {
    app.built_in_lessons()[Int(seed) / 2 % 4].network
  }

  var student = Student.new(network, (150, 56))
  student.play(seed, Habits { changes_pipes: true, capacity_limit: 30, types_amounts: true })
}
