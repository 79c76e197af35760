const first = Grade {
  id: 1,
  name: "First",
  min_length: 10,
  price: 99.99,
  max_points_per_meter: 0.25,
}

test "a piece has to be at least the minimum length" {
  expect first.accepts(10_00, 0) and not first.accepts(9_99, 0)
}

test "a piece that's exactly at the limit passes, and nothing is rounded in its favor" {
  expect first.accepts(20_00, 5) and not first.accepts(20_00, 6)
  expect not first.accepts(19_99, 5)
}

test "a limit of zero takes only clean cloth" {
  flawless = Grade { ..first, max_points_per_meter: 0 }
  expect flawless.accepts(1_000_00, 0) and not flawless.accepts(1_000_00, 1)
}

test "part of a meter is paid for, rounded down to the kuruş" {
  expect first.worth(10_00) == 999_90
  expect first.worth(10_50) == 1_049_89
}
