// Exact fractions and their weighted mean, for claims to use. Nothing here runs.

// A bottom of 0 means that there's no value, as for the average of no scores.
pub spec data Fraction { top: Int, bottom: Int }

spec fn Fraction.plus(self, other: Fraction) -> Fraction {
  Fraction { top: @top * other.bottom + other.top * @bottom, bottom: @bottom * other.bottom }
}

spec fn Fraction.times(self, factor: Int) -> Fraction {
  Fraction { top: @top * factor, bottom: @bottom }
}

pub spec fn Fraction.is_at_most(self, other: Fraction) -> Bool {
  @top * other.bottom <= other.top * @bottom
}

// One category's part in a grade.
pub spec data Share { weight: Int, average: Fraction }

// Each average times its weight, added up and divided by the weights. A share that has no average
// is left out of both.
pub spec fn weighted_mean(shares: [Share]) -> Fraction {
  sum = weighted_sum(shares, shares.size)
  Fraction { top: sum.top, bottom: sum.bottom * total_weight(shares, shares.size) }
}

// These two add up the first `n` shares.
pub spec fn weighted_sum(shares: [Share], n: Int) -> Fraction {
  if not 0 < n <= shares.size { return Fraction { top: 0, bottom: 1 } }
  Share { weight, average } = shares[n - 1]
  before = weighted_sum(shares, n - 1)
  if average.bottom == 0 { before } else { before.plus(average.times(weight)) }
}

pub spec fn total_weight(shares: [Share], n: Int) -> Int {
  if not 0 < n <= shares.size { return 0 }
  total_weight(shares, n - 1)
    + if shares[n - 1].average.bottom == 0 { 0 } else { shares[n - 1].weight }
}

pub spec fn are_proper(shares: [Share]) -> Bool {
  every share in shares { share.weight >= 0 and share.average.bottom >= 0 }
}

// The mean is never below all of the averages that have a weight, nor above them all.
pub proof fn mean_is_between(shares: [Share], low: Fraction, high: Fraction) {
  require are_proper(shares), is_between(shares, low, high)

  claim low.is_at_most(weighted_mean(shares)) and weighted_mean(shares).is_at_most(high)

  sum_is_between(shares, low, high, shares.size)
}

pub spec fn is_between(shares: [Share], low: Fraction, high: Fraction) -> Bool {
  every share in shares {
    share.weight == 0
      or share.average.bottom == 0
      or (low.is_at_most(share.average) and share.average.is_at_most(high))
  }
}

proof fn sum_is_between(shares: [Share], low: Fraction, high: Fraction, n: Int) {
  require are_proper(shares), is_between(shares, low, high), 0 <= n <= shares.size

  spec sum = weighted_sum(shares, n)
  claim sum.bottom > 0
  claim low.times(total_weight(shares, n)).is_at_most(sum)
  claim sum.is_at_most(high.times(total_weight(shares, n)))

  if n > 0 {
    sum_is_between(shares, low, high, n - 1)
    (before, weights) = (weighted_sum(shares, n - 1), total_weight(shares, n - 1))
    if shares[n - 1].average.bottom > 0 {
      adding_keeps_bound(low, before, weights, shares[n - 1])
      adding_keeps_bound(high, before, weights, shares[n - 1])
    }
  }
}

proof fn adding_keeps_bound(bound: Fraction, sum: Fraction, weights: Int, share: Share) {
  require sum.bottom > 0, share.average.bottom > 0, share.weight >= 0

  spec after = sum.plus(share.average.times(share.weight))
  claim if bound.times(weights).is_at_most(sum)
      and (share.weight == 0 or bound.is_at_most(share.average)) {
    bound.times(weights + share.weight).is_at_most(after)
  }

  claim if sum.is_at_most(bound.times(weights))
      and (share.weight == 0 or share.average.is_at_most(bound)) {
    after.is_at_most(bound.times(weights + share.weight))
  }

  Fraction { top, bottom } = bound
  sum_gap = sum.top * bottom - top * weights * sum.bottom
  share_gap = share.average.top * bottom - top * share.average.bottom
  prove after.top * bottom - top * (weights + share.weight) * after.bottom
    == sum_gap * share.average.bottom + share_gap * share.weight * sum.bottom
}
