// Chooses which of a category's scores to drop.
//
// The best one to drop isn't always the lowest percentage. Beside 50/100 and 100/100, dropping the
// 50/100 helps more than dropping a 0/1. Nor is the best pair found by choosing one at a time.
part proofs/drops

import ./scores { Score, Total }

// `kept` adds up the scores that aren't dropped.
pub data Drops { is_dropped: List<Bool>, kept: Total }

// These add up the first `n` scores, for a choice of which to drop.
pub spec fn earned(scores: [Score], is_dropped: [Bool], n: Int) -> Int {
  if not 0 < n <= min(scores.size, is_dropped.size) { return 0 }
  earned(scores, is_dropped, n - 1) + if is_dropped[n - 1] { 0 } else { scores[n - 1].earned }
}

pub spec fn possible(scores: [Score], is_dropped: [Bool], n: Int) -> Int {
  if not 0 < n <= min(scores.size, is_dropped.size) { return 0 }
  possible(scores, is_dropped, n - 1) + if is_dropped[n - 1] { 0 } else { scores[n - 1].possible }
}

// Whether this choice gives a higher average than `total` does.
pub spec fn beats(scores: [Score], is_dropped: [Bool], total: Total) -> Bool {
  earned(scores, is_dropped, scores.size) * total.possible
    > total.earned * possible(scores, is_dropped, scores.size)
}

pub fn choose_drops(scores: [Score], allowed: Size) -> Drops {
  // It drops as many as are allowed, but never the last one.
  claim result.is_dropped.size == scores.size
  claim result.is_dropped.count_of(true) == min(allowed, max(scores.size - 1, 0))
  claim result.kept.earned == earned(scores, result.is_dropped, scores.size)
  claim result.kept.possible == possible(scores, result.is_dropped, scores.size)

  // No other choice does better. That includes dropping fewer, or none, so a drop never hurts.
  claim every other: List<Bool> {
    if other.size == scores.size and other.count_of(true) <= result.is_dropped.count_of(true) {
      not beats(scores, other, result.kept)
    }
  }

  claim terminates

  count = min(allowed, max(scores.size - 1, 0))
  var is_dropped = List.filled(count, true) + List.filled(scores.size - count, false)

  // Each exchange raises the average, so the loop ends.
  loop {
    decreases room_to_rise(scores, is_dropped)

    kept = add_up(scores, is_dropped)
    (worst_kept, best_dropped) = best_exchange(scores, is_dropped, kept)
      else return Drops { is_dropped, kept }
    proof exchange_leaves_less_room(scores, is_dropped, kept, worst_kept, best_dropped)
    is_dropped[worst_kept] = true
    is_dropped[best_dropped] = false
  }
}

fn add_up(scores: [Score], is_dropped: [Bool]) -> Total {
  require is_dropped.size == scores.size

  claim result.earned == earned(scores, is_dropped, scores.size)
  claim result.possible == possible(scores, is_dropped, scores.size)

  var points = 0, out_of = 0
  for at, score in scores {
    if not is_dropped[at] {
      (points, out_of) = (points + score.earned, out_of + score.possible)
    }
  }

  Total { earned: points, possible: out_of }
}

// How far a score is above what the average would earn on the same work. It's multiplied by the
// total's possible points, to keep it whole.
fn surplus(score: Score, total: Total) -> i128 {
  i128(score.earned) * total.possible - i128(total.earned) * score.possible
}

// Returns the positions of a kept score and a dropped one that would do better in each other's
// places. If there's no such pair, no other choice of any kind does better.
fn best_exchange(scores: [Score], is_dropped: [Bool], kept: Total) -> (Size, Size)? {
  require is_dropped.size == scores.size
  proved require kept.earned == earned(scores, is_dropped, scores.size)
  proved require kept.possible == possible(scores, is_dropped, scores.size)
  proved require scores.size == 0 or is_dropped.count_of(true) < scores.size

  claim if result is some((worst, best)) {
    worst < scores.size
      and best < scores.size
      and not is_dropped[worst]
      and is_dropped[best]
      and exact_surplus(scores[best], kept) > exact_surplus(scores[worst], kept)
  }

  claim if result is none {
    every other: List<Bool> {
      if other.size == scores.size and other.count_of(true) <= is_dropped.count_of(true) {
        not beats(scores, other, kept)
      }
    }
  }

  worst = try find_worst_kept(scores, is_dropped, kept)
  cutoff = surplus(scores[worst], kept)
  best = find_best_dropped(scores, is_dropped, kept, cutoff) else {
    prove every other: List<Bool> {
      if other.size == scores.size and other.count_of(true) <= is_dropped.count_of(true) {
        not beats(scores, other, kept)
      }
    } by {
      cutoff_is_best(scores, is_dropped, other, kept, cutoff)
    }

    return none
  }

  (worst, best)
}

spec fn exact_surplus(score: Score, total: Total) -> Int {
  score.earned * total.possible - total.earned * score.possible
}

fn find_worst_kept(scores: [Score], is_dropped: [Bool], kept: Total) -> Size? {
  require is_dropped.size == scores.size

  claim if result is some(worst) {
    worst < scores.size and not is_dropped[worst] and every at in 0..scores.size {
      is_dropped[at] or exact_surplus(scores[at], kept) >= exact_surplus(scores[worst], kept)
    }
  } else {
    is_dropped.count_of(true) == scores.size
  }

  var found: Size? = none, least = i128(0)
  for at, score in scores {
    invariant if found is some(worst) {
      worst < at
        and not is_dropped[worst]
        and least == exact_surplus(scores[worst], kept)
        and every done in 0..at {
          is_dropped[done] or exact_surplus(scores[done], kept) >= least
        }
    } else {
      is_dropped[..at].count_of(true) == at
    }

    amount = surplus(score, kept)
    if not is_dropped[at] and (found is none or amount < least) { (found, least) = (at, amount) }
  }

  found
}

// Returns none unless its surplus is above `cutoff`.
fn find_best_dropped(scores: [Score], is_dropped: [Bool], kept: Total, cutoff: i128) -> Size? {
  require is_dropped.size == scores.size

  claim if result is some(best) {
    best < scores.size and is_dropped[best] and exact_surplus(scores[best], kept) > cutoff
  } else {
    every at in 0..scores.size {
      not is_dropped[at] or exact_surplus(scores[at], kept) <= cutoff
    }
  }

  var found: Size? = none, most = cutoff
  for at, score in scores {
    invariant if found is some(best) {
      best < at and is_dropped[best] and exact_surplus(scores[best], kept) == most > cutoff
    } else {
      most == cutoff and every done in 0..at {
        not is_dropped[done] or exact_surplus(scores[done], kept) <= cutoff
      }
    }

    if is_dropped[at] and surplus(score, kept) > most { (found, most) = (at, surplus(score, kept)) }
  }

  found
}

// Whether every dropped score's surplus is at most `cutoff`, and every kept one's at least that.
spec fn is_split(scores: [Score], is_dropped: [Bool], kept: Total, cutoff: Int) -> Bool {
  is_dropped.size == scores.size and every at in 0..scores.size {
    if is_dropped[at] {
      exact_surplus(scores[at], kept) <= cutoff
    } else {
      exact_surplus(scores[at], kept) >= cutoff
    }
  }
}

// The surplus of the scores that a choice keeps, among the first `n`.
spec fn kept_surplus(scores: [Score], is_dropped: [Bool], total: Total, n: Int) -> Int {
  earned(scores, is_dropped, n) * total.possible - total.earned * possible(scores, is_dropped, n)
}

// Any other choice keeps smaller surpluses in place of the chosen ones, or keeps some that aren't
// above 0 as well. So its own add up to 0 or less, and its average is no higher.
proof fn cutoff_is_best(scores: [Score], chosen: [Bool], other: [Bool], kept: Total, cutoff: Int) {
  require is_split(scores, chosen, kept, cutoff), chosen.count_of(true) < scores.size
  require kept.earned == earned(scores, chosen, scores.size)
  require kept.possible == possible(scores, chosen, scores.size)

  claim if other.size == scores.size and other.count_of(true) <= chosen.count_of(true) {
    not beats(scores, other, kept)
  }

  if other.size == scores.size {
    compare_choices(scores, chosen, other, kept, cutoff, scores.size)

    // The kept surpluses add up to 0, so the least of them can't be above 0.
    prove kept_surplus(scores, chosen, kept, scores.size) == 0 and cutoff <= 0
  }
}

proof fn compare_choices(
  scores: [Score],
  chosen: [Bool],
  other: [Bool],
  kept: Total,
  cutoff: Int,
  n: Int,
) {
  require is_split(scores, chosen, kept, cutoff), other.size == scores.size, 0 <= n <= scores.size

  claim kept_surplus(scores, chosen, kept, n) >= cutoff * (n - chosen[..n].count_of(true))
  claim kept_surplus(scores, other, kept, n) + cutoff * other[..n].count_of(true)
    <= kept_surplus(scores, chosen, kept, n) + cutoff * chosen[..n].count_of(true)

  if n > 0 { compare_choices(scores, chosen, other, kept, cutoff, n - 1) }
}
