// Works out where a student stands. Nothing here is stored, so it can't fall behind the marks.
part proofs/standing

import ./book { Book }
import ./fractions {
  Fraction, are_proper, is_each_at_most, mean_has_value, mean_keeps_order, order_is_transitive,
  weighted_mean,
}
import ./grade { Grade, Weighted, shares_of, weighted_average }
import ./marks { Mark }
import ./rules {
  Work, average_of, drop_count, drop_limit, grade_with, has_grade, has_work_left, is_allowed,
  is_finished, is_grade, reaches, scored_in, shares_with, work_of,
}
import ./scale { Boundary, Letter, letters_descend }
import ./scores { NeededAverage, full_marks }
import ./tally { Tally, are_best_totals, has_no_repeats, tally }

pub data Standing {
  // One for each of the book's categories.
  categories: List<Weighted>,
  // The columns of the scores that were dropped.
  dropped: List<Size>,
  // This is none until some work counts.
  overall: Overall?,
}

pub data Overall { grade: Grade, letter: Letter, outlook: Outlook }

// What it takes to reach the next letter.
pub type Outlook =
  | at_top
  | no_work_left
  | needs(next: Letter, average: NeededAverage)
  | out_of_reach(next: Letter, at_best: Grade)

// `marks` is one student's.
pub fn standing_for(book: Book, marks: [Mark]) -> Standing {
  require marks.size == book.assignments.size

  // Each category's total is of its scores that count, less the best drops that its policy allows.
  spec work = work_of(book, marks, none)
  claim are_best_totals(book, work, result.categories, result.dropped)
  claim every column in result.dropped { column < work.size and work[column].counts }
  claim has_no_repeats(result.dropped)

  // The grade is the one that those drops give, and no others give a better one.
  claim (result.overall is not none) == has_grade(book, work)
  claim if result.overall is some(overall) {
    overall.grade.fraction() == grade_with(book, work, result.dropped)
      and is_grade(book, work, overall.grade.fraction())
  }

  // A drop never lowers a grade.
  claim if result.overall is some(overall) {
    grade_with(book, work, []).is_at_most(overall.grade.fraction())
  }

  // The letter is that grade's, and the one that's aimed for is just above it.
  claim if result.overall is some(Overall { grade, letter, outlook }) {
    book.scale.is_letter_for(letter, grade) and match outlook {
      :at_top => book.scale.is_top(letter)
      :no_work_left => not book.scale.is_top(letter) and not has_work_left(marks)
      :needs(next, _) | :out_of_reach(next, _) =>
        book.scale.is_just_above(next, letter) and has_work_left(marks)
    }
  }

  // The lemmas at the end of this file say what the forecast means for scores that are entered.
  claim if result.overall is some(overall) { is_forecast_right(book, marks, overall.outlook) }

  proof letters_descend(book.scale)
  Tally { categories, dropped } = tally(book, marks, none)
  proof best_totals_give_grade(book, work, categories, dropped)
  proof no_drops_are_allowed(book, work)
  grade = weighted_average(categories) else return Standing { categories, dropped, overall: none }
  position = book.scale.position_for(grade)
  outlook = if position == 0 {
    Outlook.at_top
  } else {
    outlook_for(book, marks, book.scale.letters[position - 1])
  }

  Standing {
    categories,
    dropped,
    overall: Overall { grade, letter: book.scale.letters[position], outlook },
  }
}

// Whether the needed average is the least that reaches the next letter, or else none does and
// `at_best` is the grade that full marks give.
pub spec fn is_forecast_right(book: Book, marks: [Mark], outlook: Outlook) -> Bool {
  match outlook {
    :at_top | :no_work_left => true
    :needs(next, average) => reaches(book, work_of(book, marks, average), next.from)
      and (average == 0 or not reaches(book, work_of(book, marks, average - 1), next.from))
    :out_of_reach(next, at_best) => not reaches(book, work_of(book, marks, 1000), next.from)
      and is_grade(book, work_of(book, marks, 1000), at_best.fraction())
  }
}

fn outlook_for(book: Book, marks: [Mark], next: Letter) -> Outlook {
  claim is_forecast_right(book, marks, result)
  claim match result {
    :at_top => false
    :no_work_left => not has_work_left(marks)
    :needs(aim, _) | :out_of_reach(aim, _) => aim == next and has_work_left(marks)
  }

  if not marks.any(mark => mark.is_remaining()) { return :no_work_left }
  if needed_average(book, marks, next.from) is some(average) { return :needs(next, average) }
  :out_of_reach(next, final_grade(book, marks, full_marks) else panic("there's a grade already"))
}

// Returns none if even full marks fall short. There's no formula for this, since the drops change
// with the average. But a higher average never lowers the grade, so it can search by halves.
fn needed_average(book: Book, marks: [Mark], boundary: Boundary) -> NeededAverage? {
  claim if result is some(average) {
    reaches(book, work_of(book, marks, average), boundary)
      and (average == 0 or not reaches(book, work_of(book, marks, average - 1), boundary))
  } else {
    not reaches(book, work_of(book, marks, full_marks), boundary)
  }

  if not is_enough(book, marks, full_marks, boundary) { return none }
  var too_low = -1, enough = full_marks
  while enough - too_low > 1 {
    // No average is below 0, so -1 stands for one that hasn't been tried.
    invariant too_low == -1 or not reaches(book, work_of(book, marks, too_low), boundary)

    middle = (too_low + enough) / 2
    if is_enough(book, marks, middle, boundary) { enough = middle } else { too_low = middle }
  }

  enough
}

fn is_enough(book: Book, marks: [Mark], average: NeededAverage, boundary: Boundary) -> Bool {
  claim result == reaches(book, work_of(book, marks, average), boundary)

  grade = final_grade(book, marks, average) else return false
  proof grade_reaches(book, work_of(book, marks, average), grade.fraction(), boundary)
  grade.is_at_least(boundary)
}

// The grade at the end of term, if the student scores `average` on each remaining assignment.
fn final_grade(book: Book, marks: [Mark], average: NeededAverage) -> Grade? {
  spec work = work_of(book, marks, average)
  claim (result is not none) == has_grade(book, work)
  claim if result is some(grade) { is_grade(book, work, grade.fraction()) }

  Tally { categories, dropped } = tally(book, marks, average)
  proof best_totals_give_grade(book, work, categories, dropped)
  weighted_average(categories)
}

// A student who goes on to score the needed average or more on each remaining assignment then has
// the next letter, or a better one.
pub proof fn needed_average_is_enough(book: Book, marks: [Mark], finished: [Mark]) {
  require marks.size == finished.size == book.assignments.size

  claim if standing_for(book, marks) returns now and standing_for(book, finished) returns then {
    if now.overall?.outlook is some(:needs(next, average))
        and is_finished(book, marks, finished, average, none) {
      then.overall is some(overall) and overall.letter.from >= next.from
    }
  }

  if standing_for(book, marks) returns now and now.overall?.outlook is some(:needs(next, average)) {
    finishing_higher(book, marks, finished, average, next.from)
    every_grade_reaches(book, work_of(book, finished, none), next.from)
  }
}

// One who scores a tenth of a percent less on each, or lower still, doesn't get it. Nor, without
// extra credit, does one for whom it's out of reach.
pub proof fn less_is_not_enough(book: Book, marks: [Mark], finished: [Mark]) {
  require marks.size == finished.size == book.assignments.size

  claim if standing_for(book, marks) returns now and standing_for(book, finished) returns then {
    if then.overall is some(overall) {
      match now.overall?.outlook {
        some(:needs(next, average)) => if average > 0
            and is_finished(book, marks, finished, 0, average - 1) {
          overall.letter.from < next.from
        }
        some(:out_of_reach(next, _)) => if is_finished(book, marks, finished, 0, 1000) {
          overall.letter.from < next.from
        }
        else => true
      }
    }
  }

  if standing_for(book, marks) returns now
      and now.overall is some(Overall { outlook, .. })
      and outlook is :needs(next, _) | :out_of_reach(next, _) {
    most = if outlook is :needs(_, average) { average - 1 } else { 1000 }
    finishing_lower(book, marks, finished, most, next.from)
    every_grade_reaches(book, work_of(book, finished, none), next.from)
  }
}
