// Why the search for the best drops ends.
part of drops

// How many steps the average is below a ceiling that none passes. A step is 1 / most², and two
// different averages are at least that far apart, since neither is out of more than `most`.
spec fn room_to_rise(scores: [Score], is_dropped: [Bool]) -> Int {
  most = scores.sum(score => score.possible)
  points = earned(scores, is_dropped, scores.size)
  out_of = possible(scores, is_dropped, scores.size)
  if out_of <= 0 { return 0 }
  max(scores.sum(score => score.earned) * most * most - points * most * most / out_of, 0)
}

proof fn exchange_leaves_less_room(
  scores: [Score],
  before: [Bool],
  kept: Total,
  worst: Int,
  best: Int,
) {
  require before.size == scores.size, 0 <= worst < scores.size, 0 <= best < scores.size
  require not before[worst], before[best]
  require kept.earned == earned(scores, before, scores.size),
    kept.possible == possible(scores, before, scores.size)
  require exact_surplus(scores[best], kept) > exact_surplus(scores[worst], kept)

  spec after = before.with_item_at(worst, true).with_item_at(best, false)
  claim 0 <= room_to_rise(scores, after) < room_to_rise(scores, before)

  n = scores.size
  exchange_changes_totals(scores, before, worst, best, n)
  totals_are_bounded(scores, before, worst, n)
  totals_are_bounded(scores, after, best, n)
  higher_average_is_a_step_higher(
    kept.earned,
    kept.possible,
    earned(scores, after, n),
    possible(scores, after, n),
    scores.sum(score => score.possible),
    scores.sum(score => score.earned),
  )
}

proof fn exchange_changes_totals(scores: [Score], before: [Bool], worst: Int, best: Int, n: Int) {
  require before.size == scores.size, 0 <= worst < scores.size, 0 <= best < scores.size
  require not before[worst], before[best], 0 <= n <= scores.size

  spec after = before.with_item_at(worst, true).with_item_at(best, false)
  claim earned(scores, after, n)
    == earned(scores, before, n)
      - (if worst < n { scores[worst].earned } else { 0 })
      + (if best < n { scores[best].earned } else { 0 })
  claim possible(scores, after, n)
    == possible(scores, before, n)
      - (if worst < n { scores[worst].possible } else { 0 })
      + (if best < n { scores[best].possible } else { 0 })

  if n > 0 { exchange_changes_totals(scores, before, worst, best, n - 1) }
}

proof fn totals_are_bounded(scores: [Score], is_dropped: [Bool], kept_at: Int, n: Int) {
  require is_dropped.size == scores.size,
    0 <= kept_at < scores.size,
    not is_dropped[kept_at],
    0 <= n <= scores.size

  claim 0 <= earned(scores, is_dropped, n) <= scores[..n].sum(score => score.earned)
  claim 0 <= possible(scores, is_dropped, n) <= scores[..n].sum(score => score.possible)
  claim n <= kept_at or possible(scores, is_dropped, n) > 0

  if n > 0 { totals_are_bounded(scores, is_dropped, kept_at, n - 1) }
}

// If a / b is below c / d, it's by 1 / (b * d) or more, which is at least a step.
proof fn higher_average_is_a_step_higher(
  a: Int,
  b: Int,
  c: Int,
  d: Int,
  most: Int,
  all_earned: Int,
) {
  require a >= 0, 0 <= c <= all_earned, 0 < b <= most, 0 < d <= most, a * d < c * b

  claim a * most * most / b < c * most * most / d <= all_earned * most * most

  steps = a * most * most / b
  prove steps * b * d <= a * d * most * most
  prove (steps + 1) * d * b <= c * most * most * b
}
