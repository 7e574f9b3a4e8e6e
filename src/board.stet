// One lesson as the class is working on it, and the rules that hold whatever is done to it.
part autoplay, commands, typed_push, undo

import ./flow { Flow }
import ./layout { Layout }
import ./lesson { Lesson }
import ./network { Amount, Network, Step, has_same_shape }
import ./numeral { Numeral, TypedNumber, has_punctuation }
import ./question { Question, Reply, new_capacity }
import ./reroute { is_adapted }
import ./run { Run, is_same_but_for_route, shows_greediest }
import ./search { is_forward_path, is_shortest_path }

pub type Board {
  pub readonly title: Text,
  pub readonly note: Text,
  pub readonly layout: Frozen<Layout>,
  pub readonly original: Frozen<Network>,  // as the file has it
  pub readonly run: Run,
  // The runs that a restart or a restore has put aside, for undo, with the latest last.
  pub readonly earlier_runs: List<Frozen<Run>> = [],
  pub readonly choice: Size = 0,  // a position in `choices()`
  // Whether every path that's left takes something back. No path does before the first push.
  pub readonly is_greed_stuck: Bool = false,
  pub readonly is_playing: Bool = false,
  pub readonly typed_amount: TypedNumber = TypedNumber {},  // what's typed for the next push
  pub readonly question: Question? = none,
  // The cell of the picture that the user has scrolled to. It's none while the panes follow the
  // run.
  pub readonly scrolled_to: (Int, Int)? = none,
}
  claim @is_greed_stuck
    == (@run.final_cut() is none and not any path: List<Step> { is_forward_path(@run.flow, path) })

  claim @choice == 0 or @choice < @run.choices().size
  claim if @question is some(asked) { asked.pipe < @run.flow.network.pipes.size }

  // An amount is only ever typed for a whole path, and automatic play never meets one.
  claim @typed_amount.is_empty() or (@run.is_at_sink() and not @is_playing)

  // The network is the file's, apart from its capacities, and is always laid out in the same way.
  claim has_same_shape(@run.flow.network, @original.value)
  claim every earlier in @earlier_runs { has_same_shape(earlier.flow.network, @original.value) }
  claim every method { @original == old @original and @layout == old @layout }

  // Only an undo loses work. `apply` claims this of its other commands.
  claim every method except [apply] { keeps_work(old self, self) }

pub fn Board.new(take lesson: Lesson) -> Board {
  claim result.run.flow.network == lesson.network and result.run.flow.total == 0
  claim result.original.value == lesson.network

  layout = Frozen.of(Layout.of(lesson.network))
  original = Frozen.of(lesson.network)
  Board { title: lesson.title, note: lesson.note, layout, original, run: Run.new(lesson.network) }
}

pub fn Board.is_changed(self) -> Bool {
  claim result == any index, pipe in @run.flow.network.pipes {
    pipe.capacity != @original.pipes[index].capacity
  }

  @run.flow.network.pipes != @original.pipes
}

// The steps that could come next, in the order that they're drawn from top to bottom.
pub fn Board.choices(self) -> List<Step> {
  claim is_permutation(result, @run.choices())

  @run.choices().sorted_by(step => @layout.lanes[step.pipe])
}

// This is none at the sink, at a dead end, and once the run is over.
pub fn Board.chosen(self) -> Step? {
  claim (result is none) == (@run.final_cut() is not none or @run.choices().is_empty())
  claim if result is some(step) { @run.choices().has(step) }

  if @run.final_cut() is none { @choices().get(@choice) } else { none }
}

// The step that matters most at the moment, which the panes keep in sight.
pub fn Board.step_of_interest(self) -> Step? {
  if @question is some(asked) { return Step { pipe: asked.pipe, is_back: false } }
  cut = @run.final_cut() else return @chosen() else @run.route.last()
  Step { pipe: try cut.pipes.first(), is_back: false }
}

pub fn Board.scroll_to(edit self, cell: (Int, Int)) { @scrolled_to = cell }

// Opens e's question, if there's a pipe to ask about.
pub fn Board.ask(edit self) {
  claim @run == old @run and @choice == old @choice and @typed_amount == old @typed_amount

  asked = Question.opening(@run) else return
  @pause()
  @set_question(asked)
}

// Takes one key's worth of an answer to the question, if that's open.
pub fn Board.answer(edit self, reply: Reply) {
  // A number with punctuation never becomes a capacity.
  claim if old @question is some(asked) and has_punctuation(asked.typed.text) { @run == old @run }

  // Only Enter changes the run, and only with a new capacity that isn't too large.
  claim if reply is :confirm
      and old @question is some(asked)
      and new_capacity(asked, old @run.flow.network) is some(capacity) {
    is_adapted(old @run.flow, asked.pipe, capacity, @run.flow)
      and @run.route.is_empty()
      and @typed_amount.is_empty()
      and @run.history.last()?.before == old @run.flow
  } else {
    @run == old @run and @choice == old @choice and @typed_amount == old @typed_amount
  }

  asked = @question else return
  match asked.outcome_of(reply, @run.flow.network) {
    :stay(edited) => @question = edited
    :move_to(next) => @set_question(next)
    :close => @set_question(none)
    :change(pipe, capacity) => {
      @set_question(none)
      @apply(:change(pipe, capacity))
    }
  }
}

// The panes go back to what matters most, wherever they had been scrolled to.
fn Board.set_question(edit self, take question: Question?) {
  proved require if question is some(asked) { asked.pipe < @run.flow.network.pipes.size }

  @question = question
  @scrolled_to = none
}
