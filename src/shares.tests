test "grams that are left over go one each to the first shares" {
  expect share_evenly(21, [10, 10, 10]) == [7, 7, 7]
  expect share_evenly(22, [10, 10, 10]) == [8, 7, 7]
  expect share_evenly(23, [8, 9, 10]) == [8, 8, 7]
}

test "a share with a low limit gets that, and the others divide the rest" {
  expect share_evenly(21, [10, 2, 20]) == [10, 2, 9]
  expect share_evenly(22, [7, 10, 10]) == [7, 8, 7]

  // The first has room for a third of the total, but not for half of what the second leaves.
  expect share_evenly(21, [8, 2, 20]) == [8, 2, 11]
}

test "the total may be a gram for each share, or all that they can take" {
  expect share_evenly(3, [5, 1, 5]) == [1, 1, 1]
  expect share_evenly(11, [5, 1, 5]) == [5, 1, 5]
  expect share_evenly(1, [1]) == [1]
  expect share_evenly(100_000_000, [100_000_000]) == [100_000_000]
  expect share_evenly(0, []).is_empty()
}

type Limit = Int where 1 <= it <= 40

test "every total is shared as if it were dealt out a gram at a time" (limits: [Limit; 5]) {
  var dealt = List.filled(limits.size, 1)
  for _ in 0..40 {
    for index, limit in limits {
      if dealt[index] == limit { continue }
      dealt[index] += 1
      expect share_evenly(dealt.sum(), limits.map(each => Int(each))) == dealt
    }
  }
}
