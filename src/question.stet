// The question that asks what if a pipe had another capacity, as far as it has been answered.
import ./network { Amount, Network }
import ./numeral { Numeral }

pub type Reply = previous_pipe | next_pipe | text(Numeral) | erase | confirm | cancel

// `is_refused` says that what's typed was entered, and had punctuation or was too large.
pub data Question { pipe: Size, typed: Text = "", is_refused: Bool = false }

// The capacity that's asked for, which is the pipe's own if nothing is typed. It's none if that has
// punctuation, or if the capacities would add up to more than a file's may.
pub fn Question.capacity(self, network: Network) -> Amount? {
  if @typed.is_empty() { return network.pipes[@pipe].capacity }
  capacity = try numeral.value_of(@typed)
  if can_add_up(network, @pipe, capacity) { capacity } else { none }
}

fn can_add_up(network: Network, changed: Size, capacity: Amount) -> Bool {
  claim result
    == (capacity + others_capacity(network, changed, network.pipes.size) <= Int.max_value())

  var total = capacity
  for index, pipe in network.pipes {
    if index != changed { total = total.checked_add(pipe.capacity) else return false }
  }

  true
}

spec fn others_capacity(network: Network, changed: Int, count: Int) -> Int {
  range_list(0, count)
    .sum(i => if i == changed { 0 } else { network.pipes.get(i)?.capacity else 0 })
}
