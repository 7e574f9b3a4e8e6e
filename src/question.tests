import ./samples { trap }

// The other pipes of the trap add up to 10.
test "a capacity is refused just when all of them would add up to more than a file's may" {
  for (typed, capacity) in [
    ("", some(3)),
    ("0", some(0)),
    ("000000000000000000000007", some(7)),
    ("9223372036854775797", some(Int.max_value() - 10)),
    ("9223372036854775798", none),
    ("9223372036854775808", none),
    ("18446744073709551617", none),
  ] {
    expect Question { pipe: 0, typed }.capacity(trap()) == capacity
  }
}
