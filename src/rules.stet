// What a grade and a class average are. Claims use these definitions, and none of them runs.
//
// They don't call the code that they judge. Keep it that way, or one slip would change both.
import ./book { Book, Student }
import ./fractions { Fraction, Share, weighted_mean }
import ./marks { Mark }
import ./scale { Boundary }

// One assignment, as it stands for one student. Points are counted in ten-millionths.
pub spec data Work { column: Int, category: Int, counts: Bool, earned: Int, possible: Int }

// A student's work, in the book's order. With a `forecast`, it's as if they had scored that many
// tenths of a percent on each remaining assignment.
pub spec fn work_of(book: Book, marks: [Mark], forecast: Int?) -> [Work] {
  range_list(0, book.assignments.size).map(column => work_at(book, marks, forecast, column))
}

pub spec fn work_at(book: Book, marks: [Mark], forecast: Int?, column: Int) -> Work {
  require 0 <= column < book.assignments.size

  assignment = book.assignments[column]
  mark = marks.get(column) else :ungraded
  penalty = if mark is :late(_) { book.categories[assignment.category].late_penalty } else { 0 }

  // These are thousandths of a hundredth, and taking a percentage makes them ten-millionths.
  before_penalty: Int? = match mark {
    :on_time(points) | :late(some(points)) => points.units * 1000
    :missing => 0
    :excused => none
    :ungraded | :late(none) => if forecast is some(average) {
      assignment.possible.units * average
    } else {
      none
    }
  }

  Work {
    column,
    category: assignment.category,
    counts: before_penalty is not none,
    earned: (before_penalty else 0) * (100 - penalty),
    possible: assignment.possible.units * 100_000,
  }
}

// The work that has a score in this category, whether or not it's dropped.
pub spec fn scored_in(work: [Work], category: Int) -> [Work] {
  work.filter(each => each.counts and each.category == category)
}

// The points earned over the points possible, without the columns that are `dropped`.
pub spec fn average_of(scored: [Work], dropped: [Size]) -> Fraction {
  Fraction {
    top: scored.sum(each => if is_dropped(each, dropped) { 0 } else { each.earned }),
    bottom: scored.sum(each => if is_dropped(each, dropped) { 0 } else { each.possible }),
  }
}

pub spec fn is_dropped(work: Work, dropped: [Size]) -> Bool {
  any column in dropped { column == work.column }
}

pub spec fn drop_count(scored: [Work], dropped: [Size]) -> Int {
  scored.count(each => is_dropped(each, dropped))
}

// A policy never takes a category's last score.
pub spec fn drop_limit(scored: [Work], policy: Int) -> Int { min(policy, max(scored.size - 1, 0)) }

// Whether no drops that the policy allows give a higher average.
pub spec fn is_unbeaten(average: Fraction, scored: [Work], policy: Int) -> Bool {
  every other: List<Size> {
    if drop_count(scored, other) <= drop_limit(scored, policy) {
      average_of(scored, other).is_at_most(average)
    }
  }
}

// The weighted mean of the categories' averages. Its bottom is 0 if there's no grade.
pub spec fn grade_with(book: Book, work: [Work], dropped: [Size]) -> Fraction {
  weighted_mean(shares_with(book, work, dropped))
}

pub spec fn shares_with(book: Book, work: [Work], dropped: [Size]) -> [Share] {
  range_list(0, book.categories.size).map(position => Share {
    weight: book.categories[position].weight.units,
    average: average_of(scored_in(work, position), dropped),
  })
}

pub spec fn is_allowed(book: Book, work: [Work], dropped: [Size]) -> Bool {
  every position, category in book.categories {
    drop_count(scored_in(work, position), dropped)
      <= drop_limit(scored_in(work, position), category.drops)
  }
}

// Whether this is the student's grade, which is the best that any allowed drops give.
pub spec fn is_grade(book: Book, work: [Work], grade: Fraction) -> Bool {
  (any dropped: List<Size> {
    is_allowed(book, work, dropped) and grade_with(book, work, dropped) == grade
  })
    and every other: List<Size> {
      if is_allowed(book, work, other) { grade_with(book, work, other).is_at_most(grade) }
    }
}

// Whether the student's grade is this percentage or more, as it is if any allowed drops get there.
pub spec fn reaches(book: Book, work: [Work], percent: Boundary) -> Bool {
  has_grade(book, work) and any dropped: List<Size> {
    is_allowed(book, work, dropped)
      and Fraction { top: percent.units, bottom: 10_000 }.is_at_most(
        grade_with(book, work, dropped)
      )
  }
}

pub spec fn has_grade(book: Book, work: [Work]) -> Bool {
  any position, category in book.categories {
    category.weight > 0 and scored_in(work, position).size > 0
  }
}

pub spec fn has_work_left(marks: [Mark]) -> Bool {
  any mark in marks { mark is :ungraded | :late(none) }
}

// Whether `finished` is `marks` with points entered for all remaining work, each of them from `low`
// to `high` tenths of a percent of what's possible. Work that was late is still late.
pub spec fn is_finished(book: Book, marks: [Mark], finished: [Mark], low: Int, high: Int?) -> Bool {
  marks.size == finished.size == book.assignments.size
    and every column, assignment in book.assignments {
      match (marks[column], finished[column]) {
        (:ungraded, :on_time(points)) | (:late(none), :late(some(points))) => points.units * 1000
            >= assignment.possible.units * low
          and if high is some(most) { points.units * 1000 <= assignment.possible.units * most }
        (:ungraded | :late(none), _) => false
        (before, after) => after == before
      }
    }
}

// How many of these students have a score on the assignment.
pub spec fn scores_among(book: Book, students: [Frozen<Student>], column: Int) -> Int {
  require 0 <= column < book.assignments.size

  students.count(student => work_at(book, student.marks, none, column).counts)
}

// How many of them have a score that's above zero, after any penalty.
pub spec fn above_zero_among(book: Book, students: [Frozen<Student>], column: Int) -> Int {
  require 0 <= column < book.assignments.size

  students.count(student => work_at(book, student.marks, none, column).earned > 0)
}

// The mean of their scores, over its points possible. Drops play no part.
pub spec fn mean_among(book: Book, students: [Frozen<Student>], column: Int) -> Fraction {
  require 0 <= column < book.assignments.size

  Fraction {
    top: students.sum(student => work_at(book, student.marks, none, column).earned),
    bottom: scores_among(book, students, column) * book.assignments[column].possible.units
      * 100_000,
  }
}
