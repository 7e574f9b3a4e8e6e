import ./samples { trap }

test "a cut has the pipes that leave the source's side" {
  cut = Cut.around(trap(), [true, false, true, false])  // S and A
  expect cut.pipes == [1, 2, 3] and cut.capacity == 7
}

test "a pipe that enters the source's side doesn't count" {
  cut = Cut.around(trap(), [true, false, false, true])  // S and B, which A→B enters
  expect cut.pipes == [0, 4] and cut.capacity == 6
}
