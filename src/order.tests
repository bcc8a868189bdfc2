import ./sketches { coverage_without }

test "the wanted order is kept when it can be printed" {
  expect schedule([], coverage_without([])) == :order([])
  expect schedule([4], Coverage.new()) == :order([4])
  expect schedule([2, 0, 1], coverage_without([(2, 1)])) == :order([2, 0, 1])
}

test "an ink goes before any that it can't cover, even with another between them" {
  expect schedule([0, 1, 2], coverage_without([(2, 0)])) == :order([1, 2, 0])
}

test "an ink that isn't in the picture is in nobody's way" {
  expect schedule([0, 2], coverage_without([(0, 1), (1, 0)])) == :order([0, 2])
}

test "inks that all have to go before one another are a deadlock" {
  expect schedule([0, 1], Coverage.new()) == :deadlocked([0, 1])
  expect schedule([3, 0, 1, 2], coverage_without([(0, 1), (1, 2), (2, 0)]))
    == :deadlocked([0, 1, 2])
}
