// What a mark counts for.
import ./fractions { Fraction }
import ./marks { LatePenalty, Mark, Points, Possible }

// Scores are counted in ten-millionths of a point. Taking a whole percentage of a number with two
// decimals then never needs rounding, and nor does taking tenths of a percent of that.
pub const parts_per_point = 10_000_000
const parts_per_hundredth = parts_per_point / 100

pub type Parts = Int where 0 <= it <= 1_000_000 * parts_per_point

pub data Score { earned: Parts, possible: Parts } where possible > 0

// The sum of some scores. If there are none, nothing is possible.
pub data Total { earned: Int, possible: Int } where earned >= 0 and possible >= 0

pub spec fn Total.fraction(self) -> Fraction { Fraction { top: @earned, bottom: @possible } }

// What a student may need to score on each remaining assignment, in tenths of a percent.
pub const full_marks = 1000
pub type NeededAverage = Int where 0 <= it <= full_marks

// Returns none for work that doesn't count.
pub fn score_for(mark: Mark, possible: Possible, penalty: LatePenalty) -> Score? {
  // Excused and ungraded work is left out, and nothing else is.
  claim (result is none) == (mark is :excused | :ungraded | :late(none))

  // Whatever counts is out of its full points, and missing work earns none of them.
  claim if result is some(score) {
    score.possible * 100 == possible.units * parts_per_point and match mark {
      :on_time(points) => score.earned * 100 == points.units * parts_per_point
      :late(some(points)) =>
        score.earned * 10_000 == points.units * parts_per_point * (100 - penalty)
      else => score.earned == 0
    }
  }

  earned = match mark {
    :excused | :ungraded | :late(none) => return none
    :missing => 0
    :on_time(points) => in_parts(points)
    :late(some(points)) => in_parts(points) / 100 * (100 - penalty)
  }

  Score { earned, possible: in_parts(possible) }
}

// Returns what the mark would count for, if the student scored `average` on all remaining work.
pub fn forecast_for(
  mark: Mark,
  possible: Possible,
  penalty: LatePenalty,
  average: NeededAverage,
) -> Score? {
  claim if not mark.is_remaining() { result == score_for(mark, possible, penalty) }

  // Work that's already late pays its penalty.
  claim if mark.is_remaining() {
    result is some(score)
      and score.possible * 100 == possible.units * parts_per_point
      and score.earned * 100_000
        == score.possible * average * if mark is :late(_) { 100 - penalty } else { 100 }
  }

  if not mark.is_remaining() { return score_for(mark, possible, penalty) }
  percent_kept = if mark is :late(_) { 100 - penalty } else { 100 }
  Score { earned: possible.units * average * percent_kept, possible: in_parts(possible) }
}

fn in_parts(points: Points) -> Parts { points.units * parts_per_hundredth }
