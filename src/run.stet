// One run through a network: the pushes and changes so far, the route that's being chosen, and
// whether it's over.
import ./cut { Cut, is_cut_of, limits_every_flow }
import ./flow { Flow }
import ./network { Amount, Network, Step, has_same_shape }
import ./reroute { Excess, is_adapted }
import ./search { Outlook, is_forward_path, is_no_wider, is_outlook_of }

pub data Push { path: List<Step>, amount: Amount }
pub data Change { pipe: Size, capacity: Amount, excess: Excess }
pub type Action = push(Push) | change(Change)

// One line of the history. `before` has the capacities as well as the flow.
pub data Entry { action: Action, before: Flow }

// Only a push counts, though a change may take flow back too.
pub fn Entry.takes_back(self) -> Bool {
  @action is :push(push) and push.path.any(step => step.is_back)
}

// What it added to the total.
pub fn Entry.gain(self) -> Int {
  match @action {
    :push(push) => push.amount
    :change(change) => -change.excess.lost
  }
}

pub type Run {
  pub readonly flow: Flow,
  pub readonly outlook: Outlook,
  pub readonly route: List<Step> = [],
  // These are Frozen because the whole state is copied at every key.
  pub readonly history: List<Frozen<Entry>> = [],
}
  // There's either a path to push along, or a cut whose capacity equals the flow.
  claim is_outlook_of(@flow, @outlook)
  claim @flow.is_route(@route)
  claim every entry in @history { has_same_shape(entry.before.network, @flow.network) }

  // The total is the pushes less what was lost, since each entry began where the last one ended.
  claim every index, entry in @history { entry.before.total == gained(@history[..index]) }
  claim @flow.total == gained(@history)
  claim every method { has_same_shape(@flow.network, old @flow.network) }

spec fn gained(history: [Frozen<Entry>]) -> Int { history.sum(entry => entry.gain()) }

// Whether two runs differ at most in the route that's being chosen.
pub spec fn is_same_but_for_route(one: Run, other: Run) -> Bool {
  one.flow == other.flow and one.outlook == other.outlook and one.history == other.history
}

pub fn Run.new(take network: Network) -> Run {
  claim result.flow.network == network and result.flow.total == 0
  claim every amount in result.flow.amounts { amount == 0 }
  claim result.route.is_empty() and result.history.is_empty()

  flow = Flow.new(network)
  Run { outlook: search.outlook(flow), flow }
}

// The cut that ended the run, or none while it goes on.
pub fn Run.final_cut(self) -> read Cut? {
  claim match result {
    some(cut) => is_cut_of(@flow.network, cut) and cut.capacity == @flow.total
    none => @outlook is :path(path) and @flow.is_path(path)
  }

  if @outlook is :cut(cut) { cut } else { none }
}

// Nobody is told that the run is over while some other flow would carry more.
pub proof fn nothing_beats_a_finished_run(run: Run, other: Flow) {
  require other.network == run.flow.network
  claim if run.final_cut() is not none { other.total <= run.flow.total }

  if run.outlook is :cut(cut) { limits_every_flow(other, cut.is_near) }
}

// The flow that no longer fitted in its pipe, if the last entry is a change.
pub fn Run.last_excess(self) -> Amount {
  if @history.last() is some(last) and last.action is :change(change) {
    change.excess.amount()
  } else {
    0
  }
}

pub fn Run.is_at_sink(self) -> Bool {
  claim result == @flow.is_path(@route)

  @flow.network.tip_of(@route) == @flow.network.sink
}

// The steps that could come next in the route.
pub fn Run.choices(self) -> List<Step> {
  // A student is offered every step that keeps it a route, and no other.
  claim every step: Step {
    result.has(step) == (not @flow.is_path(@route) and @flow.is_route(@route + [step]))
  }

  @flow.open_steps().filter(step => @can_take(step))
}

fn Run.can_take(self, step: Step) -> Bool {
  network = @flow.network
  @flow.spare(step) > 0
    and not @is_at_sink()
    and network.start_of(step) == network.tip_of(@route)
    and @route.all(earlier => network.start_of(earlier) != network.end_of(step))
}

pub fn Run.extend_route(edit self, step: Step) {
  require @can_take(step)
  claim @route == old @route + [step] and is_same_but_for_route(self, old self)

  @route.push(step)
}

pub fn Run.shorten_route(edit self) {
  claim @route == (old @route)[..max((old @route).size - 1, 0)]
  claim is_same_but_for_route(self, old self)

  _ = @route.pop()
}

pub fn Run.clear_route(edit self) {
  claim @route.is_empty() and is_same_but_for_route(self, old self)

  @route.clear()
}

// Makes the route a shortest path. It does nothing once the run is over.
pub fn Run.find_shortest(edit self) {
  claim if @final_cut() is none { @is_at_sink() }
  claim if @outlook is :path(path) { @route == path }
  claim is_same_but_for_route(self, old self)

  if @outlook is :path(path) { @route = path }
}

// The route is a widest forward path, or it's empty and there's no such path.
pub spec fn shows_greediest(run: Run) -> Bool {
  (run.route.is_empty() or is_forward_path(run.flow, run.route)) and every other: List<Step> {
    if is_forward_path(run.flow, other) {
      not run.route.is_empty()
        and every step in run.route { is_no_wider(run.flow, other, run.flow.spare(step)) }
    }
  }
}

// Makes the route the greediest path. If there's none, it clears the route and returns false.
pub fn Run.find_greediest(edit self) -> Bool {
  claim result == any path: List<Step> { is_forward_path(@flow, path) }
  claim if result { @is_at_sink() }
  claim shows_greediest(self)
  claim is_same_but_for_route(self, old self)

  @route = search.greedy_path(@flow) else []
  not @route.is_empty()
}

// The most that could be pushed along the route.
pub fn Run.room(self) -> Amount {
  require @is_at_sink()

  @flow.bottleneck(@route)
}

pub spec fn Run.can_push(self, amount: Int) -> Bool {
  amount > 0 and every step in @route { amount <= @flow.spare(step) }
}

// Pushes an amount along the route.
pub fn Run.push(edit self, amount: Amount) {
  require @is_at_sink()
  proved require @can_push(amount)
  claim @flow.total == old @flow.total + amount and @flow.network == old @flow.network

  // Each step loses that much room, and no other pipe changes.
  claim every step in old @route {
    @flow.spare(step) == (old @flow).spare(step) - (@flow.total - old @flow.total)
  }

  claim every pipe, carried in @flow.amounts {
    carried == (old @flow).amounts[pipe] or any step in old @route { step.pipe == pipe }
  }

  // It's added to the history.
  claim @history.size == (old @history).size + 1 and (old @history).is_prefix_of(@history)
  claim @history.last() is some(last)
    and last.before == old @flow
    and last.action is :push(push)
    and push.path == old @route
    and push.amount == @flow.total - old @flow.total

  before = @flow
  path = replace(edit @route, [])
  @flow.push(path, amount)
  @history.push(Frozen.of(Entry { action: :push(Push { path, amount }), before }))
  @outlook = search.outlook(@flow)
}

// Gives a pipe another capacity, and adapts the flow to it.
pub fn Run.change_capacity(edit self, pipe: Size, capacity: Amount) {
  proved require pipe < @flow.network.pipes.size
  claim is_adapted(old @flow, pipe, capacity, @flow) and @route.is_empty()

  // It's added to the history, with counts that add up to the excess.
  claim @history.size == (old @history).size + 1 and (old @history).is_prefix_of(@history)
  claim @history.last() is some(last)
    and last.before == old @flow
    and last.action is :change(change)
    and change.pipe == pipe
    and change.capacity == capacity
    and change.excess.lost == old @flow.total - @flow.total
    and change.excess.rerouted + change.excess.lost == max((old @flow).amounts[pipe] - capacity, 0)

  before = @flow
  @route.clear()
  excess = reroute.change_capacity(edit @flow, pipe, capacity)
  @history.push(Frozen.of(Entry { action: :change(Change { pipe, capacity, excess }), before }))
  @outlook = search.outlook(@flow)
}

// Goes back to how things were before the last push or change, if there was one.
pub fn Run.undo(edit self) {
  claim @flow == if (old @history).last() is some(last) { last.before } else { old @flow }
  claim @history == (old @history)[..max((old @history).size - 1, 0)]

  last = @history.pop() else return
  @flow = last.before
  @route.clear()
  @outlook = search.outlook(@flow)
}
