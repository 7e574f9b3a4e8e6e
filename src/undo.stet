// Undo goes back through the run's list, and then to the run that a restart or a restore put aside.
part of board

pub fn Board.can_undo(self) -> Bool { not @run.history.is_empty() or not @earlier_runs.is_empty() }

// Once the list is empty, the next thing to undo is the restart or the restore that emptied it.
fn undo(edit run: Run, edit earlier_runs: List<Frozen<Run>>) {
  if not run.history.is_empty() {
    run.undo()
  } else if earlier_runs.pop() is some(earlier) {
    run = earlier.value
  }
}

// Begins a new run, and puts the old one aside unless it was no different.
fn start_over(edit run: Run, edit earlier_runs: List<Frozen<Run>>, take network: Network) {
  var earlier = replace(edit run, Run.new(network))
  earlier.clear_route()
  if earlier.flow != run.flow or not earlier.history.is_empty() {
    earlier_runs.push(Frozen.of(earlier))
  }
}

// Whatever any other command does to the class's work, one undo takes it back.
pub fn undo_takes_back(before: Board, command: Command) -> ProofOnly<Bool> {
  require command is not :undo
  require if command is :change(pipe, _) { pipe < before.run.flow.network.pipes.size }
  claim result

  var after = copy before
  after.apply(command)
  var undone = copy after
  undone.apply(:undo)
  proof_only(has_same_work(after, before) or has_same_work(undone, before))
}

// The rest says what can be undone, for the claims.

// Whether two boards have the same capacities, flow and list, and the same left to undo.
spec fn has_same_work(one: Board, other: Board) -> Bool {
  one.run.flow == other.run.flow
    and one.run.history == other.run.history
    and one.earlier_runs == other.earlier_runs
}

// Whether `after` has all of `before`'s work, and just one more thing to undo.
spec fn is_one_ahead(before: Board, after: Board) -> Bool {
  if after.run.history.last() is some(last) {
    last.before == before.run.flow
      and after.run.history[..after.run.history.size - 1] == before.run.history
      and after.earlier_runs == before.earlier_runs
  } else {
    after.earlier_runs.last() is some(earlier)
      and earlier.flow == before.run.flow
      and earlier.history == before.run.history
      and after.earlier_runs[..after.earlier_runs.size - 1] == before.earlier_runs
  }
}

// Anything that alters the capacities, the flow or the list can be undone, and nothing else counts.
spec fn keeps_work(before: Board, after: Board) -> Bool {
  if after.run.flow == before.run.flow and after.run.history == before.run.history {
    has_same_work(before, after)
  } else {
    is_one_ahead(before, after)
  }
}

spec fn undoes_work(before: Board, after: Board) -> Bool {
  if before.can_undo() { is_one_ahead(after, before) } else { has_same_work(before, after) }
}
