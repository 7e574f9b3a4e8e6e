// What each command does to a board.
part of board

pub type Command =
  | previous_choice
  | next_choice
  | follow  // add the chosen step to the route
  | step_back
  | clear_route
  | confirm  // follow, or push if the route has reached the sink
  | greediest
  | shortest
  | undo
  | restart
  | restore  // restart with the file's capacities
  | play_or_pause
  | change(pipe: Size, capacity: Amount)  // what an answer to e's question asks for

// Does what the user asked. Any command takes over from a run that's playing by itself.
pub fn Board.apply(edit self, command: Command) {
  proved require if command is :change(pipe, _) { pipe < @run.flow.network.pipes.size }
  claim has_effect(command, old self, self)
  claim if command is not :undo { keeps_work(old self, self) }
  claim moves_choice(command, old @choice, @choice, @run.choices().size)

  // An amount is never left over for another path or another flow.
  claim @typed_amount.is_empty() or @run == old @run
  claim match command {
    :previous_choice | :next_choice | :follow => @typed_amount == old @typed_amount
    :confirm => @typed_amount == old @typed_amount or @run.flow.total > old @run.flow.total
    else => @typed_amount.is_empty()
  }

  // The step that's taken is the one that was chosen.
  claim if command is :follow | :confirm and (old self).chosen() is some(step) {
    @run.route == old @run.route + [step]
  }

  // Automatic play relies on these two.
  claim if command is :greediest and not old @is_greed_stuck {
    @run.is_at_sink() or @run.final_cut() is not none
  }

  claim if command is :shortest and @run.outlook is :path(path) { @run.route == path }

  if not keeps_amount(command) { @typed_amount.clear() }
  @is_playing = command is :play_or_pause and not @is_playing and @run.final_cut() is none
  @scrolled_to = none
  match command {
    :play_or_pause => return
    :previous_choice => return @move_choice(-1)
    :next_choice => return @move_choice(1)
    :step_back => return @step_back()
    :confirm if @run.is_at_sink() => {
      @run.push(@amount_to_push() catch _ { return })
      @typed_amount.clear()
    }
    // allow(slow-guard): checking the route once for each key costs nothing that a user would notice.
    :follow | :confirm => @run.extend_route(@chosen() else return)
    :clear_route => @run.clear_route()
    :greediest => _ = @run.find_greediest()
    :shortest => @run.find_shortest()
    :undo => undo(edit @run, edit @earlier_runs)
    :restart => start_over(edit @run, edit @earlier_runs, @run.flow.network)
    :restore => start_over(edit @run, edit @earlier_runs, @original.value)
    :change(pipe, capacity) => @run.change_capacity(pipe, capacity)
  }

  @choice = 0
  @is_greed_stuck = leaves_greed_stuck(@run)
}

fn keeps_amount(command: Command) -> Bool {
  command is :previous_choice | :next_choice | :follow | :confirm
}

fn leaves_greed_stuck(run: Run) -> Bool {
  run.final_cut() is none and not search.has_forward_path(run.flow)
}

fn Board.move_choice(edit self, by: Int) {
  count = @choices().size
  if count > 0 { @choice = (@choice + by).floor_mod(count) }
}

// The step that's removed becomes the chosen one, so that going forward again retraces it.
fn Board.step_back(edit self) {
  proved require @typed_amount.is_empty()

  last = @run.route.last() else return
  @run.shorten_route()
  @choice = 0  // The old one may be past the end of the new choices.
  @choice = @choices().find(last) else panic("a route's step wasn't one of the choices")
}

// The rest says what each command has to do, for the claims above.

// What each command has to do to the run. In particular, f and then Enter always raise the flow.
spec fn has_effect(command: Command, board_before: Board, board_after: Board) -> Bool {
  (before, after) = (board_before.run, board_after.run)
  match command {
    :confirm if before.is_at_sink() =>
      is_pushed_as_asked(board_before.typed_amount.text, before, after)
    :previous_choice | :next_choice | :play_or_pause => after == before
    :step_back => is_same_but_for_route(after, before)
      and after.route == before.route[..max(before.route.size - 1, 0)]
    :clear_route => is_same_but_for_route(after, before) and after.route.is_empty()
    :greediest => is_same_but_for_route(after, before) and shows_greediest(after)
    :shortest => is_same_but_for_route(after, before)
      and (is_shortest_path(after.flow, after.route) or after.final_cut() is not none)
    :undo => undoes_work(board_before, board_after)
    :restart => is_start_of(before.flow.network, after)
    :restore => is_start_of(board_before.original.value, after)
    :change(pipe, capacity) => is_adapted(before.flow, pipe, capacity, after.flow)
      and after.route.is_empty()
      and after.history.last()?.before == before.flow
    :follow | :confirm => is_same_but_for_route(after, before)
  }
}

spec fn is_start_of(network: Network, run: Run) -> Bool {
  run.flow.network == network
    and run.history.is_empty()
    and every amount in run.flow.amounts { amount == 0 }
}

// Up and Down move by one choice and wrap around, so either of them comes to every choice.
spec fn moves_choice(command: Command, before: Int, after: Int, count: Int) -> Bool {
  match command {
    :next_choice if count > 0 => after == if before == count - 1 { 0 } else { before + 1 }
    :previous_choice if count > 0 => after == if before == 0 { count - 1 } else { before - 1 }
    else => true
  }
}
