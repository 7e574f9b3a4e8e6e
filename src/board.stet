// One lesson as the class is working on it, and what each command does to it.
import ./flow { Flow }
import ./layout { Layout }
import ./lesson { Lesson }
import ./network { Amount, Network, Step, has_same_shape }
import ./numeral { Numeral, TypedNumber, has_punctuation }
import ./question { Question, Reply, new_capacity }
import ./reroute { is_adapted }
import ./run { Run, is_same_but_for_route, shows_greediest }
import ./search { is_forward_path, is_shortest_path }

pub type Command =
  | previous_choice
  | next_choice
  | follow  // add the chosen step to the route
  | step_back
  | clear_route
  | confirm  // follow, or push if the route has reached the sink
  | greediest
  | shortest
  | undo
  | restart
  | restore  // restart with the file's capacities
  | play_or_pause
  | change(pipe: Size, capacity: Amount)  // what an answer to e's question asks for

pub type Board {
  pub readonly title: Text,
  pub readonly note: Text,
  pub readonly layout: Frozen<Layout>,
  pub readonly original: Frozen<Network>,  // as the file has it
  pub readonly run: Run,
  // The runs that a restart or a restore has put aside, for undo, with the latest last.
  pub readonly earlier_runs: List<Frozen<Run>> = [],
  pub readonly choice: Size = 0,  // a position in `choices()`
  // Whether every path that's left takes something back. No path does before the first push.
  pub readonly is_greed_stuck: Bool = false,
  pub readonly is_playing: Bool = false,
  pub readonly typed_amount: TypedNumber = TypedNumber {},  // what's typed for the next push
  pub readonly question: Question? = none,
  // The cell of the picture that the user has scrolled to. It's none while the panes follow the
  // run.
  pub readonly scrolled_to: (Int, Int)? = none,
}
  claim @is_greed_stuck
    == (@run.final_cut() is none and not any path: List<Step> { is_forward_path(@run.flow, path) })

  claim @choice == 0 or @choice < @run.choices().size
  claim if @question is some(asked) { asked.pipe < @run.flow.network.pipes.size }

  // An amount is only ever typed for a whole path, and automatic play never meets one.
  claim @typed_amount.is_empty() or (@run.is_at_sink() and not @is_playing)

  // The network is the file's, apart from its capacities, and is always laid out in the same way.
  claim has_same_shape(@run.flow.network, @original.value)
  claim every earlier in @earlier_runs { has_same_shape(earlier.flow.network, @original.value) }
  claim every method { @original == old @original and @layout == old @layout }

  // Only an undo loses work. `apply` claims this of its other commands.
  claim every method except [apply] { keeps_work(old self, self) }

// Whether two boards have the same capacities, flow and list, and the same left to undo.
spec fn has_same_work(one: Board, other: Board) -> Bool {
  one.run.flow == other.run.flow
    and one.run.history == other.run.history
    and one.earlier_runs == other.earlier_runs
}

// Whether `after` has all of `before`'s work, and just one more thing to undo.
spec fn is_one_ahead(before: Board, after: Board) -> Bool {
  if after.run.history.last() is some(last) {
    last.before == before.run.flow
      and after.run.history[..after.run.history.size - 1] == before.run.history
      and after.earlier_runs == before.earlier_runs
  } else {
    after.earlier_runs.last() is some(earlier)
      and earlier.flow == before.run.flow
      and earlier.history == before.run.history
      and after.earlier_runs[..after.earlier_runs.size - 1] == before.earlier_runs
  }
}

// Anything that alters the capacities, the flow or the list can be undone, and nothing else counts.
spec fn keeps_work(before: Board, after: Board) -> Bool {
  if after.run.flow == before.run.flow and after.run.history == before.run.history {
    has_same_work(before, after)
  } else {
    is_one_ahead(before, after)
  }
}

spec fn undoes_work(before: Board, after: Board) -> Bool {
  if before.can_undo() { is_one_ahead(after, before) } else { has_same_work(before, after) }
}

pub fn Board.new(take lesson: Lesson) -> Board {
  claim result.run.flow.network == lesson.network and result.run.flow.total == 0
  claim result.original.value == lesson.network

  layout = Frozen.of(Layout.of(lesson.network))
  original = Frozen.of(lesson.network)
  Board { title: lesson.title, note: lesson.note, layout, original, run: Run.new(lesson.network) }
}

pub fn Board.is_changed(self) -> Bool {
  claim result == any index, pipe in @run.flow.network.pipes {
    pipe.capacity != @original.pipes[index].capacity
  }

  @run.flow.network.pipes != @original.pipes
}

pub fn Board.can_undo(self) -> Bool { not @run.history.is_empty() or not @earlier_runs.is_empty() }

// The steps that could come next, in the order that they're drawn from top to bottom.
pub fn Board.choices(self) -> List<Step> {
  claim is_permutation(result, @run.choices())

  @run.choices().sorted_by(step => @layout.lanes[step.pipe])
}

// This is none at the sink, at a dead end, and once the run is over.
pub fn Board.chosen(self) -> Step? {
  claim (result is none) == (@run.final_cut() is not none or @run.choices().is_empty())
  claim if result is some(step) { @run.choices().has(step) }

  if @run.final_cut() is none { @choices().get(@choice) } else { none }
}

// The step that matters most at the moment, which the panes keep in sight.
pub fn Board.step_of_interest(self) -> Step? {
  if @question is some(asked) { return Step { pipe: asked.pipe, is_back: false } }
  cut = @run.final_cut() else return @chosen() else @run.route.last()
  Step { pipe: try cut.pipes.first(), is_back: false }
}

pub type AmountRefusal = punctuation | zero | no_room

// What Enter would push: the amount that's typed, or else all that the route has room for.
pub fn Board.amount_to_push(self) -> Amount {
  require @run.is_at_sink()
  claim if succeeds { @run.can_push(result) }

  typed = @typed_amount.value() catch refusal {
    fail match refusal {
      :punctuation => AmountRefusal.punctuation
      :too_large => AmountRefusal.no_room
    }
  }

  amount = typed else return @run.room()
  if amount == 0 { fail AmountRefusal.zero }
  if amount > @run.room() { fail AmountRefusal.no_room }
  amount
}

// Each step of the path has lost as much room as the total has gained. No other pipe has changed,
// and nor has any capacity.
spec fn is_pushed_along(before: Flow, path: [Step], after: Flow) -> Bool {
  after.network == before.network
    and (every step in path {
      after.spare(step) == before.spare(step) - (after.total - before.total)
    })
    and every pipe, amount in after.amounts {
      amount == before.amounts[pipe] or any step in path { step.pipe == pipe }
    }
}

// With nothing typed, a push fills its narrowest step. Otherwise it sends just what's typed, and
// nothing happens if that has punctuation or doesn't fit.
spec fn is_pushed_as_asked(typed: Str, before: Run, after: Run) -> Bool {
  if typed.is_empty() {
    after.flow.total > before.flow.total
      and is_pushed_along(before.flow, before.route, after.flow)
      and any step in before.route { after.flow.spare(step) == 0 }
  } else if not has_punctuation(typed)
      and parsed_int(typed) is some(amount)
      and before.can_push(amount) {
    after.flow.total == before.flow.total + amount
      and is_pushed_along(before.flow, before.route, after.flow)
  } else {
    after == before
  }
}

spec fn is_start_of(network: Network, run: Run) -> Bool {
  run.flow.network == network
    and run.history.is_empty()
    and every amount in run.flow.amounts { amount == 0 }
}

// What each command has to do to the run. In particular, f and then Enter always raise the flow.
spec fn has_effect(command: Command, board_before: Board, board_after: Board) -> Bool {
  (before, after) = (board_before.run, board_after.run)
  match command {
    :confirm if before.is_at_sink() =>
      is_pushed_as_asked(board_before.typed_amount.text, before, after)
    :previous_choice | :next_choice | :play_or_pause => after == before
    :step_back => is_same_but_for_route(after, before)
      and after.route == before.route[..max(before.route.size - 1, 0)]
    :clear_route => is_same_but_for_route(after, before) and after.route.is_empty()
    :greediest => is_same_but_for_route(after, before) and shows_greediest(after)
    :shortest => is_same_but_for_route(after, before)
      and (is_shortest_path(after.flow, after.route) or after.final_cut() is not none)
    :undo => undoes_work(board_before, board_after)
    :restart => is_start_of(before.flow.network, after)
    :restore => is_start_of(board_before.original.value, after)
    :change(pipe, capacity) => is_adapted(before.flow, pipe, capacity, after.flow)
      and after.route.is_empty()
      and after.history.last()?.before == before.flow
    :follow | :confirm => is_same_but_for_route(after, before)
  }
}

// Up and Down move by one choice and wrap around, so either of them comes to every choice.
spec fn moves_choice(command: Command, before: Int, after: Int, count: Int) -> Bool {
  match command {
    :next_choice if count > 0 => after == if before == count - 1 { 0 } else { before + 1 }
    :previous_choice if count > 0 => after == if before == 0 { count - 1 } else { before - 1 }
    else => true
  }
}

fn keeps_amount(command: Command) -> Bool {
  command is :previous_choice | :next_choice | :follow | :confirm
}

// Does what the user asked. Any command takes over from a run that's playing by itself.
pub fn Board.apply(edit self, command: Command) {
  require if command is :change(pipe, _) { pipe < @run.flow.network.pipes.size }
  claim has_effect(command, old self, self)
  claim if command is not :undo { keeps_work(old self, self) }
  claim moves_choice(command, old @choice, @choice, @run.choices().size)

  // An amount is never left over for another path or another flow.
  claim @typed_amount.is_empty() or @run == old @run
  claim match command {
    :previous_choice | :next_choice | :follow => @typed_amount == old @typed_amount
    :confirm => @typed_amount == old @typed_amount or @run.flow.total > old @run.flow.total
    else => @typed_amount.is_empty()
  }

  // The step that's taken is the one that was chosen.
  claim if command is :follow | :confirm and (old self).chosen() is some(step) {
    @run.route == old @run.route + [step]
  }

  // Automatic play relies on these two.
  claim if command is :greediest and not old @is_greed_stuck {
    @run.is_at_sink() or @run.final_cut() is not none
  }

  claim if command is :shortest and @run.outlook is :path(path) { @run.route == path }

  if not keeps_amount(command) { @typed_amount.clear() }
  @is_playing = command is :play_or_pause and not @is_playing and @run.final_cut() is none
  @scrolled_to = none
  match command {
    :play_or_pause => return
    :previous_choice => return @move_choice(-1)
    :next_choice => return @move_choice(1)
    :step_back => return @step_back()
    :confirm if @run.is_at_sink() => {
      @run.push(@amount_to_push() catch _ { return })
      @typed_amount.clear()
    }
    // allow(slow-guard): checking the route once for each key costs nothing that a user would notice.
    :follow | :confirm => @run.extend_route(@chosen() else return)
    :clear_route => @run.clear_route()
    :greediest => _ = @run.find_greediest()
    :shortest => @run.find_shortest()
    :undo => undo(edit @run, edit @earlier_runs)
    :restart => start_over(edit @run, edit @earlier_runs, @run.flow.network)
    :restore => start_over(edit @run, edit @earlier_runs, @original.value)
    :change(pipe, capacity) => @run.change_capacity(pipe, capacity)
  }

  @choice = 0
  @is_greed_stuck = leaves_greed_stuck(@run)
}

// Whatever any other command does to the class's work, one undo takes it back.
pub fn undo_takes_back(before: Board, command: Command) -> ProofOnly<Bool> {
  require command is not :undo
  claim result

  var after = copy before
  after.apply(command)
  var undone = copy after
  undone.apply(:undo)
  proof_only(has_same_work(after, before) or has_same_work(undone, before))
}

// Adds to the end of the amount. Short of the sink, it does nothing.
pub fn Board.type_amount(edit self, more: Numeral) {
  claim @run == old @run
  claim if @run.is_at_sink() {
    @typed_amount.text == old @typed_amount.text + more and not @is_playing
  } else {
    self == old self
  }

  if not @run.is_at_sink() { return }
  @pause()
  @typed_amount.add(more)
}

// Deletes the amount's last character, or steps back if nothing is typed.
pub fn Board.erase(edit self) {
  claim if (old @typed_amount).is_empty() {
    has_effect(:step_back, old self, self) and @typed_amount.is_empty()
  } else {
    @run == old @run and @typed_amount.text.size < (old @typed_amount).text.size
  }

  if @typed_amount.is_empty() { @apply(:step_back) } else { @typed_amount.erase() }
}

pub fn Board.scroll_to(edit self, cell: (Int, Int)) { @scrolled_to = cell }

pub fn Board.pause(edit self) {
  claim @run == old @run

  @is_playing = false
}

// One beat of a run that's playing by itself, which either shows a path or pushes along it.
//
// It doesn't go back to greed once a push has taken something back. Shortest paths alone finish in
// a number of pushes that doesn't depend on the capacities, and a mix of the two may not.
pub fn Board.play_on(edit self) {
  proved require @is_playing

  // It never stalls.
  claim if (old @run).is_at_sink() {
    @run.flow.total > old @run.flow.total and @run.flow.network == old @run.flow.network
  } else {
    @run.flow == old @run.flow and (@run.is_at_sink() or @run.final_cut() is not none)
  }

  // It shows the greediest path until greed is stuck or a push has taken something back, and then a
  // shortest one.
  claim if not (old @run).is_at_sink() and @run.final_cut() is none {
    if @is_greed_stuck or @run.history.any(entry => entry.takes_back()) {
      is_shortest_path(@run.flow, @run.route)
    } else {
      shows_greediest(@run)
    }
  }

  // Once a push has taken something back, it shows the path that f would.
  claim if not (old @run).is_at_sink() and (old @run).history.any(entry => entry.takes_back()) {
    if @run.outlook is :path(path) { @run.route == path }
  }

  is_greedy = not @is_greed_stuck and not @run.history.any(entry => entry.takes_back())
  @apply(if @run.is_at_sink() { :confirm } else if is_greedy { :greediest } else { :shortest })

  // Like any command, that paused the play. This resumes it, unless the run is over.
  @apply(:play_or_pause)
}

// Begins a new run, and puts the old one aside unless it was no different.
fn start_over(edit run: Run, edit earlier_runs: List<Frozen<Run>>, take network: Network) {
  var earlier = replace(edit run, Run.new(network))
  earlier.clear_route()
  if earlier.flow != run.flow or not earlier.history.is_empty() {
    earlier_runs.push(Frozen.of(earlier))
  }
}

// Once the list is empty, the next thing to undo is the restart or the restore that emptied it.
fn undo(edit run: Run, edit earlier_runs: List<Frozen<Run>>) {
  if not run.history.is_empty() {
    run.undo()
  } else if earlier_runs.pop() is some(earlier) {
    run = earlier.value
  }
}

fn leaves_greed_stuck(run: Run) -> Bool {
  run.final_cut() is none and not search.has_forward_path(run.flow)
}

fn Board.move_choice(edit self, by: Int) {
  count = @choices().size
  if count > 0 { @choice = (@choice + by).floor_mod(count) }
}

// The step that's removed becomes the chosen one, so that going forward again retraces it.
fn Board.step_back(edit self) {
  proved require @typed_amount.is_empty()

  last = @run.route.last() else return
  @run.shorten_route()
  @choice = 0  // The old one may be past the end of the new choices.
  @choice = @choices().find(last) else panic("a route's step wasn't one of the choices")
}

// Opens e's question, if there's a pipe to ask about.
pub fn Board.ask(edit self) {
  claim @run == old @run and @choice == old @choice and @typed_amount == old @typed_amount

  asked = Question.opening(@run) else return
  @pause()
  @set_question(asked)
}

// Takes one key's worth of an answer to the question, if that's open.
pub fn Board.answer(edit self, reply: Reply) {
  // A number with punctuation never becomes a capacity.
  claim if old @question is some(asked) and has_punctuation(asked.typed.text) { @run == old @run }

  // Only Enter changes the run, and only with a new capacity that isn't too large.
  claim if reply is :confirm
      and old @question is some(asked)
      and new_capacity(asked, old @run.flow.network) is some(capacity) {
    is_adapted(old @run.flow, asked.pipe, capacity, @run.flow)
      and @run.route.is_empty()
      and @typed_amount.is_empty()
      and @run.history.last()?.before == old @run.flow
  } else {
    @run == old @run and @choice == old @choice and @typed_amount == old @typed_amount
  }

  asked = @question else return
  match asked.outcome_of(reply, @run.flow.network) {
    :stay(edited) => @question = edited
    :move_to(next) => @set_question(next)
    :close => @set_question(none)
    :change(pipe, capacity) => {
      @set_question(none)
      @apply(:change(pipe, capacity))
    }
  }
}

// The panes go back to what matters most, wherever they had been scrolled to.
fn Board.set_question(edit self, take question: Question?) {
  proved require if question is some(asked) { asked.pipe < @run.flow.network.pipes.size }

  @question = question
  @scrolled_to = none
}
