import ./samples { back, forward, trap }

test "a push sends what the narrowest step has room for" {
  var flow = Flow.new(trap())
  expect flow.push([forward(0), forward(3)]) == 2
  expect flow.amounts == [2, 0, 0, 2, 0] and flow.total == 2
  expect flow.spare(forward(0)) == 1 and flow.spare(back(0)) == 2
}

test "a step against a pipe takes back some of an earlier push" {
  var flow = Flow.new(trap())
  expect flow.push([forward(0), forward(2), forward(4)]) == 3
  expect flow.push([forward(1), back(2), forward(3)]) == 2
  expect flow.amounts == [3, 2, 1, 2, 3] and flow.total == 5
}
