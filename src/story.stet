// Says in words what each push or change did, and where the run stands.
import ./board { AmountRefusal, Board }
import ./cut { Cut }
import ./flow { Flow }
import ./network { Network, Step }
import ./question { Question }
import ./run { Change, Entry, Push }

// The view gives each mood a color.
pub type Mood = choosing | stuck | finished | asking

pub data Status { mood: Mood, headline: Text, advice: Text }

pub fn status(board: Board) -> Status {
  run = board.run
  network = run.flow.network
  if board.question is some(asked) { return what_if(run.flow, asked) }
  if run.final_cut() is some(cut) { return ending(network, run.flow.total, cut) }

  headline = "Path: {route_text(network, run.route)}"
  if run.is_at_sink() {
    amount = board.amount_to_push() catch refusal {
      return Status { mood: :stuck, headline, advice: refusal_text(board, refusal) }
    }

    tag = if board.typed_amount.is_empty() { "" } else { " (typed)" }
    advice = "Enter pushes {amount}{tag}{taking_back(network, run.route, amount)}."
    return Status { mood: :choosing, headline, advice }
  }

  step = board.chosen() else return Status {
    mood: :stuck,
    headline,
    advice: "That's a dead end. Press ← to step back.",
  }

  offer = offer_text(board, step)
  if board.is_greed_stuck and run.route.is_empty() {
    return Status {
      mood: :stuck,
      headline: "Greed is stuck at {run.flow.total}, but a path that takes flow back can add more.",
      advice: offer,
    }
  }

  Status { mood: :choosing, headline, advice: offer }
}

fn refusal_text(board: Board, refusal: AmountRefusal) -> Text {
  reason = match refusal {
    :punctuation => "type a whole number, in digits alone"
    :zero => "a push has to send at least 1"
    :no_room => "this path only has room for {board.run.room()}"
  }

  "Enter can't push {board.typed_amount.text} (typed): {reason}."
}

fn what_if(flow: Flow, asked: Question) -> Status {
  Question { pipe, typed, refusal } = asked
  network = flow.network
  place = "Pipe {pipe + 1} of {network.pipes.size}, {network.pipe_name(pipe)}"
  load = "{flow.amounts[pipe]} of {network.pipes[pipe].capacity}"
  advice = match refusal {
    none => ""
    some(:punctuation) => "Type a whole number, in digits alone."
    some(:too_large) => "That capacity is too large."
  }

  Status {
    mood: :asking,
    headline: "What if? {place}, carries {load}. New capacity: {typed.text}".trim_end(),
    advice,
  }
}

fn offer_text(board: Board, step: Step) -> Text {
  flow = board.run.flow
  pipe = flow.network.pipe_name(step.pipe)
  target = flow.network.names[flow.network.end_of(step)]
  way = if step.is_back {
    "to {target}, taking back up to {flow.spare(step)} from {pipe}"
  } else {
    "to {target}, with {flow.spare(step)} spare in {pipe}"
  }

  "Next (choice {board.choice + 1} of {board.choices().size}): {way}."
}

fn ending(network: Network, total: Int, cut: Cut) -> Status {
  (source, sink) = (network.names[network.source], network.names[network.sink])
  terms = cut.pipes.map(pipe => "{network.pipe_name(pipe)} {network.pipes[pipe].capacity}")
  advice = if terms.is_empty() {
    "No pipes lead from {source} to {sink}, so the cut is empty."
  } else {
    "Every way from {source} to {sink} uses a red ═ pipe, and those are full: {terms.join(" + ")}."
  }

  Status {
    mood: :finished,
    headline: "Full! The flow is {total} and the cut's capacity is {cut.capacity}, so no flow is larger.",
    advice,
  }
}

pub fn entry_text(entry: Entry) -> Text {
  match entry.action {
    :push(push) => push_text(entry.before.network, push)
    :change(change) => change_text(entry.before.network, change)
  }
}

fn change_text(before: Network, change: Change) -> Text {
  Change { pipe, capacity, excess } = change
  was = before.pipes[pipe].capacity
  verb = if capacity > was { "Widened" } else { "Narrowed" }
  counts = if excess.amount() > 0 { ": {excess.rerouted} rerouted, {excess.lost} lost" } else { "" }
  "{verb} {before.pipe_name(pipe)} from {was} to {capacity}{counts}"
}

fn push_text(network: Network, push: Push) -> Text {
  "+{push.amount} along {route_text(network, push.path)}{taking_back(network, push.path, push.amount)}"
}

fn route_text(network: Network, route: [Step]) -> Text {
  var text = network.names[network.source]
  for step in route {
    text.add(" {if step.is_back { "⇢" } else { "→" }} {network.names[network.end_of(step)]}")
  }

  text
}

fn taking_back(network: Network, path: [Step], amount: Int) -> Text {
  pipes = path.filter(step => step.is_back).map(step => network.pipe_name(step.pipe))
  match pipes {
    [] => ""
    [pipe] => ", taking {amount} back from {pipe}"
    else => ", taking {amount} back from each of {pipes.join(", ")}"
  }
}
