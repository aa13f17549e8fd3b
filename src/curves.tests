const usual = Tolerances { premium: 0.5, standard: 1 }

test "a difference of exactly the tolerance meets it" {
  expect usual.grade([88, 90], [88.5, 89.5]) == :premium
  expect usual.grade([88, 90], [88, 90.500001]) == :standard
  expect usual.grade([88, 90], [87, 91]) == :standard
  expect usual.grade([88, 90], [86.999999, 90]) is none
}

test "one bad frequency spoils a pair, wherever it is" {
  var other: Curve = [90, 90, 90]
  other[each(0..3)] = each(88.9, 91.1)
  expect usual.grade([90, 90, 90], other) is none
}

test "the gap is the largest difference, and not their average" {
  expect gap_within([88, 90, 92], [88.1, 89.3, 92.2], 1) == 0.7
  expect gap_within([-1000], [1000], 2000) == 2000
}
