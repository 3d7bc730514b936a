// Compares standings with a slow, plain model of the spec, which tries every way to drop scores. It
// shares no arithmetic with the program.
import ./book { Assignment, Book, Category }
import ./marks { LatePenalty, Mark, Number }
import ./scores { Average }
import ./standing { standing_for }

data Fraction { top: Int, bottom: Int }

fn fraction(top: i128, bottom: i128) -> Fraction {
  var divisor = bottom, rest = top
  while rest != 0 { (divisor, rest) = (rest, divisor % rest) }
  Fraction { top: Int(top / divisor), bottom: Int(bottom / divisor) }
}

fn Fraction.plus(self, other: Fraction) -> Fraction {
  fraction(i128(@top) * other.bottom + i128(other.top) * @bottom, i128(@bottom) * other.bottom)
}

fn Fraction.times(self, top: Int, bottom: Int) -> Fraction {
  fraction(i128(@top) * top, i128(@bottom) * bottom)
}

fn Fraction.is_below(self, other: Fraction) -> Bool {
  i128(@top) * other.bottom < i128(other.top) * @bottom
}

// These are small, so that ties and exact boundaries come up often.
type Small = Int where 0 <= it <= 3
type OutOf = Int where 1 <= it <= 20
type Status = graded | late | ungraded | late_and_ungraded | missing | excused

data Policy { weight: Small, drops: Small, penalty: LatePenalty }
data Task { is_first_category: Bool, status: Status, lost: Small, out_of: OutOf }
data Term { policies: [Policy; 2], tasks: [Task; 8] }

// A task may have a point of extra credit.
fn Task.points(self) -> Int { max(@out_of + 1 - @lost * @lost, 0) }

fn Task.category(self) -> Size {
  if @is_first_category { 0 } else { 1 }
}

fn Task.earned(self, policy: Policy, average: Int?) -> Fraction? {
  match @status {
    :graded => fraction(@points(), 1)
    :late => fraction(@points() * (100 - policy.penalty), 100)
    :ungraded => fraction(@out_of * try average, 1000)
    :late_and_ungraded => fraction(@out_of * try average, 1000).times(100 - policy.penalty, 100)
    :missing => fraction(0, 1)
    :excused => none
  }
}

fn best_average(work: [(Fraction, Int)], drops: Int) -> Fraction? {
  if work.is_empty() { return none }
  var best = fraction(0, 1), out_of = 0
  for (earned, possible) in work { (best, out_of) = (best.plus(earned), out_of + possible) }
  best = best.times(1, out_of)
  if drops == 0 { return best }

  for at in 0..work.size {
    without = best_average(work[..at] + work[at + 1..], drops - 1) else continue
    if best.is_below(without) { best = without }
  }

  best
}

fn Term.grade(self, average: Int?) -> Fraction? {
  var sum = fraction(0, 1), weights = 0
  for category, policy in @policies {
    var work = List<(Fraction, Int)>()
    for task in @tasks {
      if task.category() != category { continue }
      work.push((task.earned(policy, average) else continue, task.out_of))
    }

    sum = sum.plus((best_average(work, policy.drops) else continue).times(policy.weight, 1))
    weights += policy.weight
  }

  if weights == 0 { none } else { sum.times(1, weights) }
}

fn Term.reaches(self, average: Int?, percent: Int) -> Bool {
  @grade(average) is some(grade) and not grade.is_below(fraction(percent, 100))
}

fn whole(number: Int) -> Number { Number.units(number * 100) }

fn Term.book(self) -> Book {
  var book = Book.new()
  _ = book.add_student("Ada")
  for at, policy in @policies {
    book.add_category(Category {
      name: "Category {at}",
      weight: whole(policy.weight),
      drops: policy.drops,
      late_penalty: policy.penalty,
    })
  }

  for at, task in @tasks {
    assignment = Assignment {
      name: "Task {at}",
      category: task.category(),
      possible: whole(task.out_of),
    }

    mark: Mark = match task.status {
      :graded => :on_time(whole(task.points()))
      :late => :late(whole(task.points()))
      :ungraded => :ungraded
      :late_and_ungraded => :late(none)
      :missing => :missing
      :excused => :excused
    }

    column = book.add_assignment(assignment)
    book.set_mark(0, column, mark)
  }

  book
}

test "a standing agrees with the model" (term: Term, other_average: Average) {
  book = term.book()
  standing = standing_for(book, book.students[0].marks)
  expect (standing.overall is none) == (term.grade(none) is none)
  overall = standing.overall else return
  grade = term.grade(none) else return

  hundredths = Int(i128(grade.top) * 10_000 / grade.bottom)
  expect overall.grade.percent_text() == "{hundredths / 100}.{(hundredths % 100).zero_pad(2)}%"
  steps = [60, 70, 80, 90].count(percent => term.reaches(none, percent))
  expect overall.letter.name == ["F", "D", "C", "B", "A"][steps]

  goal = 60 + 10 * steps
  has_work = term.tasks.any(task => task.status is :ungraded | :late_and_ungraded)
  match overall.outlook {
    :at_top => expect steps == 4
    :no_work_left => expect steps < 4 and not has_work
    :out_of_reach(_, _) => expect steps < 4 and has_work and not term.reaches(1000, goal)
    :needs(next, average) => {
      expect next.from == whole(goal) and term.reaches(average, goal)
      expect average > 0 and not term.reaches(average - 1, goal)
      expect term.reaches(other_average, goal) == (other_average >= average)
    }
  }
}

test "taking the dropped scores out of the book gives the same grade" (term: Term) {
  book = term.book()
  standing = standing_for(book, book.students[0].marks)
  var without_drops = copy term
  for edit policy in without_drops.policies { policy.drops = 0 }
  var trimmed = without_drops.book()
  for column in standing.dropped { trimmed.set_mark(0, column, :excused) }
  expect standing_for(trimmed, trimmed.students[0].marks).categories == standing.categories
}
