// Grades as exact fractions, and how categories are weighted into one.
import big { Integer }
import ./fractions { Fraction, Share, total_weight, weighted_mean, weighted_sum }
import ./marks { Number, Points }
import ./scores { Total }

// A grade of 1 is 100%. The denominator is a product over the categories, so it outgrows an Int.
pub type Grade { pub readonly numerator: Integer, pub readonly denominator: Integer }
  claim @numerator.value() >= 0 and @denominator.value() > 0

pub spec fn Grade.fraction(self) -> Fraction {
  Fraction { top: @numerator.value(), bottom: @denominator.value() }
}

// Whether the grade is this many hundredths of a percent, or more.
pub spec fn Grade.reaches(self, hundredths: Int) -> Bool {
  @numerator.value() * 10_000 >= hundredths * @denominator.value()
}

pub fn Grade.is_at_least(self, percent: Number) -> Bool {
  claim result == @reaches(percent.units)

  @numerator.mul_int(10_000).compare(@denominator.mul_int(percent.units)) >= 0
}

pub data Weighted { weight: Points, total: Total }

pub spec fn shares_of(categories: [Weighted]) -> [Share] {
  categories.map(each => Share { weight: each.weight.units, average: each.total.fraction() })
}

// Returns none if nothing counts yet. A category with nothing in it is left out, and the others
// share its weight.
pub fn weighted_average(categories: [Weighted]) -> Grade? {
  claim (result is none) == categories.all(each => each.weight == 0 or each.total.possible == 0)

  // The grade is exactly the weighted mean of the categories' averages.
  claim (result is none) == (weighted_mean(shares_of(categories)).bottom == 0)
  claim if result is some(grade) { grade.fraction() == weighted_mean(shares_of(categories)) }

  var numerator = Integer.from_int(0), denominator = Integer.from_int(1), weights = 0
  for at, Weighted { weight, total } in categories {
    invariant numerator.value() >= 0 and denominator.value() > 0 and weights >= 0
    invariant weighted_sum(shares_of(categories), at)
      == Fraction { top: numerator.value(), bottom: denominator.value() }
    invariant weights == total_weight(shares_of(categories), at)

    if total.possible == 0 { continue }
    share = denominator.mul_int(total.earned).mul_int(weight.units)
    numerator = numerator.mul_int(total.possible).add(share)
    denominator = denominator.mul_int(total.possible)
    weights += weight.units
  }

  if weights == 0 { return none }
  Grade { numerator, denominator: denominator.mul_int(weights) }
}

// Returns none if nothing counts yet.
pub fn Grade.of_total(total: Total) -> Grade? { weighted_average([Weighted { weight: 1, total }]) }

// The percentage is rounded down, so that it never shows a boundary that the grade hasn't reached.
pub fn Grade.shown_hundredths(self) -> Integer {
  claim every boundary: Int { (result.value() >= boundary) == @reaches(boundary) }

  division =
    @numerator.mul_int(10_000).div_rem_floor(@denominator) else panic("a denominator is above 0")
  division.quotient
}

pub fn Grade.percent_text(self) -> Text {
  digits = @shown_hundredths().decimal().pad_start(3, '0')
  "{digits[..digits.size - 2]}.{digits[digits.size - 2..]}%"
}
