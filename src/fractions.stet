// Exact fractions and their weighted mean, for claims to use. Nothing here runs.

// A bottom of 0 means that there's no value, as for the average of no scores.
pub spec data Fraction { top: Int, bottom: Int }

spec fn Fraction.plus(self, other: Fraction) -> Fraction {
  Fraction { top: @top * other.bottom + other.top * @bottom, bottom: @bottom * other.bottom }
}

spec fn Fraction.times(self, factor: Int) -> Fraction {
  Fraction { top: @top * factor, bottom: @bottom }
}

pub spec fn Fraction.is_at_most(self, other: Fraction) -> Bool {
  @top * other.bottom <= other.top * @bottom
}

pub spec fn Fraction.equals(self, other: Fraction) -> Bool {
  @top * other.bottom == other.top * @bottom
}

pub proof fn order_is_transitive(a: Fraction, b: Fraction, c: Fraction) {
  require a.bottom > 0, b.bottom > 0, c.bottom > 0

  claim if a.is_at_most(b) and b.is_at_most(c) { a.is_at_most(c) }
}

// One category's part in a grade.
pub spec data Share { weight: Int, average: Fraction }

// Each average times its weight, added up and divided by the weights. A share that has no average
// is left out of both.
pub spec fn weighted_mean(shares: [Share]) -> Fraction {
  sum = weighted_sum(shares, shares.size)
  Fraction { top: sum.top, bottom: sum.bottom * total_weight(shares, shares.size) }
}

// These two add up the first `n` shares.
pub spec fn weighted_sum(shares: [Share], n: Int) -> Fraction {
  if not 0 < n <= shares.size { return Fraction { top: 0, bottom: 1 } }
  Share { weight, average } = shares[n - 1]
  before = weighted_sum(shares, n - 1)
  if average.bottom == 0 { before } else { before.plus(average.times(weight)) }
}

pub spec fn total_weight(shares: [Share], n: Int) -> Int {
  if not 0 < n <= shares.size { return 0 }
  total_weight(shares, n - 1)
    + if shares[n - 1].average.bottom == 0 { 0 } else { shares[n - 1].weight }
}

pub spec fn are_proper(shares: [Share]) -> Bool {
  every share in shares { share.weight >= 0 and share.average.bottom >= 0 }
}

// The mean is never below all of the averages that have a weight, nor above them all.
pub proof fn mean_is_between(shares: [Share], low: Fraction, high: Fraction) {
  require are_proper(shares), is_between(shares, low, high)

  claim low.is_at_most(weighted_mean(shares)) and weighted_mean(shares).is_at_most(high)

  sum_is_between(shares, low, high, shares.size)
}

pub spec fn is_between(shares: [Share], low: Fraction, high: Fraction) -> Bool {
  every share in shares {
    share.weight == 0
      or share.average.bottom == 0
      or (low.is_at_most(share.average) and share.average.is_at_most(high))
  }
}

proof fn sum_is_between(shares: [Share], low: Fraction, high: Fraction, n: Int) {
  require are_proper(shares), is_between(shares, low, high), 0 <= n <= shares.size

  spec sum = weighted_sum(shares, n)
  claim sum.bottom > 0
  claim low.times(total_weight(shares, n)).is_at_most(sum)
  claim sum.is_at_most(high.times(total_weight(shares, n)))

  if n > 0 {
    sum_is_between(shares, low, high, n - 1)
    (before, weights) = (weighted_sum(shares, n - 1), total_weight(shares, n - 1))
    if shares[n - 1].average.bottom > 0 {
      adding_keeps_bound(low, before, weights, shares[n - 1])
      adding_keeps_bound(high, before, weights, shares[n - 1])
    }
  }
}

proof fn adding_keeps_bound(bound: Fraction, sum: Fraction, weights: Int, share: Share) {
  require sum.bottom > 0, share.average.bottom > 0, share.weight >= 0

  spec after = sum.plus(share.average.times(share.weight))
  claim if bound.times(weights).is_at_most(sum)
      and (share.weight == 0 or bound.is_at_most(share.average)) {
    bound.times(weights + share.weight).is_at_most(after)
  }

  claim if sum.is_at_most(bound.times(weights))
      and (share.weight == 0 or share.average.is_at_most(bound)) {
    after.is_at_most(bound.times(weights + share.weight))
  }

  Fraction { top, bottom } = bound
  sum_gap = sum.top * bottom - top * weights * sum.bottom
  share_gap = share.average.top * bottom - top * share.average.bottom
  prove after.top * bottom - top * (weights + share.weight) * after.bottom
    == sum_gap * share.average.bottom + share_gap * share.weight * sum.bottom
}

// Whether the same shares have an average, with the same weights, and none is higher in `lower`.
pub spec fn is_each_at_most(lower: [Share], higher: [Share]) -> Bool {
  lower.size == higher.size and every at, share in lower {
    share.weight == higher[at].weight
      and (share.average.bottom == 0) == (higher[at].average.bottom == 0)
      and share.average.is_at_most(higher[at].average)
  }
}

// A higher average in a category never lowers the mean.
pub proof fn mean_keeps_order(lower: [Share], higher: [Share]) {
  require are_proper(lower), are_proper(higher), is_each_at_most(lower, higher)

  claim weighted_mean(lower).is_at_most(weighted_mean(higher))
  claim (weighted_mean(lower).bottom > 0) == (weighted_mean(higher).bottom > 0)

  sum_keeps_order(lower, higher, lower.size)
}

proof fn sum_keeps_order(lower: [Share], higher: [Share], n: Int) {
  require are_proper(lower),
    are_proper(higher),
    is_each_at_most(lower, higher),
    0 <= n <= lower.size

  claim weighted_sum(lower, n).bottom > 0 and weighted_sum(higher, n).bottom > 0
  claim total_weight(lower, n) == total_weight(higher, n) >= 0
  claim weighted_sum(lower, n).is_at_most(weighted_sum(higher, n))

  if n > 0 {
    sum_keeps_order(lower, higher, n - 1)
    if lower[n - 1].average.bottom > 0 {
      adding_keeps_order(
        weighted_sum(lower, n - 1),
        weighted_sum(higher, n - 1),
        lower[n - 1].average,
        higher[n - 1].average,
        lower[n - 1].weight,
      )
    }
  }
}

proof fn adding_keeps_order(a: Fraction, b: Fraction, c: Fraction, d: Fraction, weight: Int) {
  require a.bottom > 0, b.bottom > 0, c.bottom > 0, d.bottom > 0, weight >= 0
  require a.is_at_most(b), c.is_at_most(d)

  claim a.plus(c.times(weight)).is_at_most(b.plus(d.times(weight)))
}

pub proof fn mean_has_value(shares: [Share]) {
  require are_proper(shares), any share in shares { share.weight > 0 and share.average.bottom > 0 }

  claim weighted_mean(shares).bottom > 0

  sum_keeps_order(shares, shares, shares.size)
}
