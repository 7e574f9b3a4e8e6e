// The question that asks what if a pipe had another capacity, as far as it has been answered.
import ./network { Amount, Network }
import ./numeral { Numeral, Refusal, TypedNumber }
import ./run { Run }

pub type Reply = previous_pipe | next_pipe | text(Numeral) | erase | confirm | cancel

// `refusal` is why Enter didn't take what's typed.
pub data Question { pipe: Size, typed: TypedNumber = TypedNumber {}, refusal: Refusal? = none }

// What a reply leads to.
pub type Outcome = stay(Question) | move_to(Question) | close | change(pipe: Size, capacity: Amount)

// It opens at the cut's first pipe, or else at the network's first, if it has any.
pub fn Question.opening(run: Run) -> Question? {
  if run.flow.network.pipes.is_empty() { return none }
  Question { pipe: run.final_cut()?.pipes.first() else 0 }
}

pub fn Question.outcome_of(self, reply: Reply, network: Network) -> Outcome {
  var typed = @typed
  match reply {
    :previous_pipe => return :move_to(Question { pipe: (@pipe - 1).floor_mod(network.pipes.size) })
    :next_pipe => return :move_to(Question { pipe: (@pipe + 1) % network.pipes.size })
    :cancel => return :close
    :confirm => return @outcome_of_enter(network)
    :text(more) => typed.add(more)
    :erase => typed.erase()
  }

  :stay(Question { pipe: @pipe, typed })
}

fn Question.outcome_of_enter(self, network: Network) -> Outcome {
  capacity = @capacity(network) catch refusal { return :stay(Question { ..self, refusal }) }
  if capacity == network.pipes[@pipe].capacity { :close } else { :change(@pipe, capacity) }
}

// The capacity that's asked for, which is the pipe's own if nothing is typed. It's too large if the
// capacities would add up to more than a file's may.
fn Question.capacity(self, network: Network) -> Amount {
  capacity = @typed.value() else return network.pipes[@pipe].capacity
  if not can_add_up(network, @pipe, capacity) { fail Refusal.too_large }
  capacity
}

// The capacity that Enter has to give the pipe, or none if it has to leave the network alone.
pub spec fn new_capacity(asked: Question, network: Network) -> Int? {
  capacity = try parsed_int(asked.typed.text)
  fits = capacity + others_capacity(network, asked.pipe, network.pipes.size) <= Int.max_value()
  is_new = capacity != network.pipes.get(asked.pipe)?.capacity
  if not numeral.has_punctuation(asked.typed.text) and fits and is_new { capacity } else { none }
}

fn can_add_up(network: Network, changed: Size, capacity: Amount) -> Bool {
  claim result
    == (capacity + others_capacity(network, changed, network.pipes.size) <= Int.max_value())

  var total = capacity
  for index, pipe in network.pipes {
    if index != changed { total = total.checked_add(pipe.capacity) else return false }
  }

  true
}

spec fn others_capacity(network: Network, changed: Int, count: Int) -> Int {
  range_list(0, count)
    .sum(i => if i == changed { 0 } else { network.pipes.get(i)?.capacity else 0 })
}
