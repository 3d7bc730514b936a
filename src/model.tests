// Compares standings with a slow, plain model of the spec, which tries every way to drop scores. It
// calls nothing that the program uses to work out a grade, apart from big integers.
import big { Integer }
import random
import ./book { Assignment, Book, Category }
import ./grade { Grade }
import ./marks { LatePenalty, Mark, Number }
import ./scale { read_scale }
import ./scores { NeededAverage }
import ./standing { Standing, standing_for }

data Fraction { top: Integer, bottom: Integer }

fn fraction(top: Int, bottom: Int) -> Fraction {
  Fraction { top: Integer.from_int(top), bottom: Integer.from_int(bottom) }
}

fn Fraction.plus(self, other: Fraction) -> Fraction {
  Fraction {
    top: @top.mul(other.bottom).add(other.top.mul(@bottom)),
    bottom: @bottom.mul(other.bottom),
  }
}

fn Fraction.times(self, top: Int, bottom: Int) -> Fraction {
  Fraction { top: @top.mul_int(top), bottom: @bottom.mul_int(bottom) }
}

fn Fraction.is_below(self, other: Fraction) -> Bool {
  @top.mul(other.bottom).compare(other.top.mul(@bottom)) < 0
}

fn Fraction.equals(self, grade: Grade) -> Bool {
  @top.mul(grade.denominator) == grade.numerator.mul(@bottom)
}

// Returns the hundredths of a percent, rounded down.
fn Fraction.hundredths(self) -> Int {
  division = @top.mul_int(10_000).div_rem_floor(@bottom) else panic("a bottom isn't 0")
  division.quotient.to_int() else panic("the grade is too large")
}

type Status = graded | late | ungraded | late_and_ungraded | missing | excused

// Weights, points and boundaries are all in hundredths. The boundaries are in no order.
data Policy { weight: Int, drops: Size, penalty: LatePenalty }
data Task { category: Size, status: Status, points: Int, out_of: Int }
data Term { policies: List<Policy>, tasks: List<Task>, boundaries: List<Int> }

fn Task.earned(self, policy: Policy, average: Int?) -> Fraction? {
  match @status {
    :graded => fraction(@points, 1)
    :late => fraction(@points * (100 - policy.penalty), 100)
    :ungraded => fraction(@out_of * try average, 1000)
    :late_and_ungraded => fraction(@out_of * try average, 1000).times(100 - policy.penalty, 100)
    :missing => fraction(0, 1)
    :excused => none
  }
}

// Tries every way to drop up to `drops` of the scores from `first` on.
fn best_average(work: [(Fraction, Int)], drops: Int, first: Size = 0) -> Fraction? {
  if work.is_empty() { return none }
  var best = fraction(0, 1), out_of = 0
  for (earned, possible) in work { (best, out_of) = (best.plus(earned), out_of + possible) }
  best = best.times(1, out_of)
  if drops == 0 { return best }

  for at in first..work.size {
    without = best_average(work[..at] + work[at + 1..], drops - 1, at) else continue
    if best.is_below(without) { best = without }
  }

  best
}

fn Term.grade(self, average: Int?) -> Fraction? {
  var sum = fraction(0, 1), weights = 0
  for category, policy in @policies {
    var work = List<(Fraction, Int)>()
    for task in @tasks {
      if task.category != category { continue }
      work.push((task.earned(policy, average) else continue, task.out_of))
    }

    sum = sum.plus((best_average(work, policy.drops) else continue).times(policy.weight, 1))
    weights += policy.weight
  }

  if weights == 0 { none } else { sum.times(1, weights) }
}

fn Term.reaches(self, average: Int?, boundary: Int) -> Bool {
  @grade(average) is some(grade) and not grade.is_below(fraction(boundary, 10_000))
}

fn with_decimals(hundredths: Int) -> Text { "{hundredths / 100}.{(hundredths % 100).zero_pad(2)}" }

fn letter_at(boundary: Int) -> Text { "L{boundary}" }

// Enters the term in a book, as Ada's.
fn Term.book(self) -> Book {
  var book = Book.new()
  _ = book.add_student("Ada")
  book.scale =
    read_scale(@boundaries.map(from => "{letter_at(from)} {with_decimals(from)}").join(", "))
  for at, policy in @policies {
    book.add_category(Category {
      name: "Category {at}",
      weight: Number.units(policy.weight),
      drops: policy.drops,
      late_penalty: policy.penalty,
    })
  }

  for at, task in @tasks {
    assignment = Assignment {
      name: "Task {at}",
      category: task.category,
      possible: Number.units(task.out_of),
    }

    mark: Mark = match task.status {
      :graded => :on_time(Number.units(task.points))
      :late => :late(Number.units(task.points))
      :ungraded => :ungraded
      :late_and_ungraded => :late(none)
      :missing => :missing
      :excused => :excused
    }

    column = book.add_assignment(assignment)
    book.set_mark(0, column, mark)
  }

  book
}

fn standing_in(book: Book) -> Standing { standing_for(book, book.students[0].marks) }

// A small term has few numbers to choose from, so that ties and exact boundaries come up often.
type Small = Int where 0 <= it <= 3
type OutOf = Int where 1 <= it <= 20

data SmallPolicy { weight: Small, drops: Small, penalty: LatePenalty }
data SmallTask { is_first_category: Bool, status: Status, lost: Small, out_of: OutOf }
data SmallTerm { policies: [SmallPolicy; 2], tasks: [SmallTask; 8] }

fn SmallTerm.term(self) -> Term {
  Term {
    policies: @policies.map(small => Policy {
      weight: small.weight * 100,
      drops: small.drops,
      penalty: small.penalty,
    }),
    tasks: @tasks.map(small => Task {
      category: if small.is_first_category { 0 } else { 1 },
      status: small.status,
      // A task may have a point of extra credit.
      points: max(small.out_of + 1 - small.lost * small.lost, 0) * 100,
      out_of: small.out_of * 100,
    }),
    boundaries: [9000, 8000, 7000, 6000, 0],
  }
}

const most_hundredths = 100_000_000

// A wide term has up to five categories, decimals of any size that can be typed, and its own
// letters. It's drawn from a seed, since generated numbers lean toward the ends of their ranges.
fn wide_term(seed: u64) -> Term {
  var rng = random.new(seed), term = Term { policies: [], tasks: [], boundaries: [0] }
  for _ in 0..=rng.below(5) {
    weight = if rng.chance(0.1) { 0 } else { some_amount(edit rng) }
    term.policies.push(Policy { weight, drops: rng.below(4), penalty: rng.below(101) })
  }

  for _ in 0..rng.below(4 * term.policies.size + 4) {
    out_of = some_amount(edit rng)
    term.tasks.push(Task {
      category: rng.below(term.policies.size),
      status: if rng.chance(0.3) { :graded } else { Status.all[rng.below(Status.all.size)] },
      points: rng.below(min(out_of + out_of / 8, most_hundredths) + 1),
      out_of,
    })
  }

  for _ in 0..rng.below(8) { term.boundaries.push_unique(rng.below(10_001)) }

  // Half of the terms have a boundary that the grade only just reaches, or only just misses.
  if rng.chance(0.5) and term.grade(none) is some(grade) {
    term.boundaries.push_unique(min(grade.hundredths() + rng.below(2), 10_000))
  }

  term
}

fn some_amount(edit rng: random.Rng) -> Int {
  1 + rng.below([5, 2_000, 2_000, 20_000, most_hundredths][rng.below(5)])
}

fn expect_agreement(term: Term, other_average: NeededAverage) {
  standing = standing_in(term.book())
  expect (standing.overall is none) == (term.grade(none) is none)
  overall = standing.overall else return
  grade = term.grade(none) else return

  expect grade.equals(overall.grade)
  expect overall.grade.percent_text() == "{with_decimals(grade.hundredths())}%"
  reached = term.boundaries.filter(from => not grade.is_below(fraction(from, 10_000))).max()
    else panic("every grade reaches 0")
  expect overall.letter.name == letter_at(reached)

  goal = term.boundaries.filter(from => from > reached).min() else {
    expect overall.outlook is :at_top
    return
  }

  has_work = term.tasks.any(task => task.status is :ungraded | :late_and_ungraded)
  expect overall.outlook is not :at_top and (overall.outlook is :no_work_left) == not has_work
  match overall.outlook {
    :at_top | :no_work_left => {}
    :out_of_reach(next, at_best) => {
      expect next.name == letter_at(goal) and not term.reaches(1000, goal)
      expect term.grade(1000) is some(best) and best.equals(at_best)
    }
    :needs(next, average) => {
      expect next.name == letter_at(goal)
        and next.from.units == goal
        and term.reaches(average, goal)
      expect average > 0 and not term.reaches(average - 1, goal)
      expect term.reaches(other_average, goal) == (other_average >= average)
    }
  }
}

test "a standing agrees with the model" (
  small: SmallTerm,
  seed: u64,
  other_average: NeededAverage,
) {
  for term in [small.term(), wide_term(seed)] { expect_agreement(term, other_average) }
}

test "taking the dropped scores out of the book gives the same grade" (
  small: SmallTerm,
  seed: u64,
) {
  for term in [small.term(), wide_term(seed)] {
    standing = standing_in(term.book())
    var without_drops = copy term
    for edit policy in without_drops.policies { policy.drops = 0 }
    var trimmed = without_drops.book()
    for column in standing.dropped { trimmed.set_mark(0, column, :excused) }
    expect standing_in(trimmed).categories == standing.categories
  }
}

// Enters points for all of Ada's remaining work, and returns the boundary of her letter then.
// `points_for` gives hundredths, from the hundredths that are possible.
fn boundary_after(take book: Book, points_for: fn(Int) -> Int) -> Number {
  for column in 0..book.assignments.size {
    mark = book.students[0].marks[column]
    if mark is not :ungraded | :late(none) { continue }
    points = Number.units(points_for(book.assignments[column].possible.units))
    book.set_mark(0, column, mark.with_points(points))
  }

  overall = standing_in(book).overall else panic("the grade is gone")
  overall.letter.from
}

test "entering the needed average gives the next letter, and entering less doesn't" (
  small: SmallTerm,
  seed: u64,
) {
  for term in [small.term(), wide_term(seed)] {
    book = term.book()
    match standing_in(book).overall?.outlook else continue {
      :needs(next, average) => {
        expect boundary_after(book, possible => (possible * average).ceil_div(1000)) >= next.from
        expect boundary_after(book, possible => possible * (average - 1) / 1000) < next.from
      }
      :out_of_reach(next, _) => expect boundary_after(book, possible => possible) < next.from
      :at_top | :no_work_left => {}
    }
  }
}

test "wide terms often have a third category, and reach every outlook" {
  var outlooks = Map<Text, Int>()
  for seed in 0..200 {
    standing = standing_in(wide_term(u64(seed)).book())
    if standing.categories.count(each => each.weight > 0 and each.total.possible > 0) < 3 {
      continue
    }

    outlooks.increment(match standing.overall?.outlook else continue {
      :at_top => "top"
      :no_work_left => "no work"
      :needs(_, _) => "needs"
      :out_of_reach(_, _) => "out of reach"
    })
  }

  expect outlooks.size == 4 and outlooks["needs"] >= 20
}
