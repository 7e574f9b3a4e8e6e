import ./samples { back, forward, trap }

test "a push can send what the narrowest step has room for" {
  var flow = Flow.new(trap())
  expect flow.bottleneck([forward(0), forward(3)]) == 2
  flow.push([forward(0), forward(3)], 2)
  expect flow.amounts == [2, 0, 0, 2, 0] and flow.total == 2
  expect flow.spare(forward(0)) == 1 and flow.spare(back(0)) == 2
}

test "a step against a pipe takes back some of an earlier push" {
  var flow = Flow.new(trap())
  expect flow.bottleneck([forward(0), forward(2), forward(4)]) == 3
  flow.push([forward(0), forward(2), forward(4)], 3)
  expect flow.bottleneck([forward(1), back(2), forward(3)]) == 2
  flow.push([forward(1), back(2), forward(3)], 2)
  expect flow.amounts == [3, 2, 1, 2, 3] and flow.total == 5
}

test "diverting moves flow from a pipe to a detour, and keeps the total" {
  var flow = Flow.new(trap())
  flow.push([forward(0), forward(2), forward(4)], 3)
  flow.divert(4, [back(2), forward(3)], 1)
  expect flow.amounts == [3, 0, 2, 1, 2] and flow.total == 3
}

test "withdrawing lowers the total, and then a pipe can be narrowed to what it still carries" {
  var flow = Flow.new(trap())
  flow.push([forward(0), forward(2), forward(4)], 3)
  flow.withdraw([back(4), back(2), back(0)], 2)
  flow.set_capacity(2, 1)
  expect flow.amounts == [1, 0, 1, 0, 1] and flow.total == 1
  expect flow.network.pipes.map(pipe => pipe.capacity) == [3, 2, 1, 2, 3]
}
