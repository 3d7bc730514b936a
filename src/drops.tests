import ./scores { Parts }

fn dropped(work: [(Parts, Parts)], allowed: Size) -> List<Bool> {
  choose_drops(work.map(pair => Score { earned: pair.0, possible: pair.1 }), allowed).is_dropped
}

test "the score that helps most to drop isn't always the lowest percentage" {
  expect dropped([(0, 1), (50, 100), (100, 100)], 1) == [false, true, false]
}

test "nor is it always the one that lost the most points" {
  expect dropped([(80, 100), (20, 100), (1, 20)], 1) == [false, true, false]
  expect dropped([(80, 100), (0, 15), (10, 10)], 1) == [false, true, false]
}

test "the best pair needn't include the best single drop" {
  work: List<(Parts, Parts)> = [(100, 100), (42, 91), (14, 55), (3, 38)]
  expect dropped(work, 1) == [false, false, false, true]
  expect dropped(work, 2) == [false, true, true, false]
}

test "the last score is never dropped" {
  expect dropped([], 1).is_empty() and dropped([(0, 10)], 1) == [false]
  expect dropped([(3, 10), (9, 10), (5, 10)], 99) == [true, false, true]
}

test "of equal scores, the earliest is dropped" {
  expect dropped([(9, 10), (4, 10), (4, 10)], 1) == [false, true, false]
  expect dropped([(5, 10), (5, 10)], 1) == [true, false]
}

test "the search ends, for any scores" (scores: List<Score>, allowed: u8) {
  expect choose_drops(scores, allowed).is_dropped.size == scores.size
}
