// A run that plays by itself. The view keeps the beat.
part of board

// One beat of a run that's playing by itself, which either shows a path or pushes along it.
//
// It doesn't go back to greed once a push has taken something back. Shortest paths alone finish in
// a number of pushes that doesn't depend on the capacities, and a mix of the two may not.
pub fn Board.play_on(edit self) {
  proved require @is_playing

  // It never stalls.
  claim if (old @run).is_at_sink() {
    @run.flow.total > old @run.flow.total and @run.flow.network == old @run.flow.network
  } else {
    @run.flow == old @run.flow and (@run.is_at_sink() or @run.final_cut() is not none)
  }

  // It shows the greediest path until greed is stuck or a push has taken something back, and then a
  // shortest one.
  claim if not (old @run).is_at_sink() and @run.final_cut() is none {
    if @is_greed_stuck or @run.history.any(entry => entry.takes_back()) {
      is_shortest_path(@run.flow, @run.route)
    } else {
      shows_greediest(@run)
    }
  }

  // Once a push has taken something back, it shows the path that f would.
  claim if not (old @run).is_at_sink() and (old @run).history.any(entry => entry.takes_back()) {
    if @run.outlook is :path(path) { @run.route == path }
  }

  is_greedy = not @is_greed_stuck and not @run.history.any(entry => entry.takes_back())
  @apply(if @run.is_at_sink() { :confirm } else if is_greedy { :greediest } else { :shortest })

  // Like any command, that paused the play. This resumes it, unless the run is over.
  @apply(:play_or_pause)
}

pub fn Board.pause(edit self) {
  claim @run == old @run

  @is_playing = false
}
