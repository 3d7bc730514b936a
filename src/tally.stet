// Gathers one student's scores by category, and applies each category's drops.
part proofs/tally

import ./book { Book }
import ./drops { beats, choose_drops, earned, possible }
import ./grade { Weighted }
import ./marks { Mark }
import ./rules {
  Work, average_of, drop_count, drop_limit, is_dropped, is_unbeaten, scored_in, work_at, work_of,
}
import ./scores { NeededAverage, Score, Total, forecast_for, score_for }

pub data Tally { categories: List<Weighted> = [], dropped: List<Size> = [] }

pub spec fn are_best_totals(book: Book, work: [Work], totals: [Weighted], dropped: [Size]) -> Bool {
  totals.size == book.categories.size and every position, category in book.categories {
    totals[position].weight == category.weight
      and is_best_total(totals[position].total, scored_in(work, position), category.drops, dropped)
  }
}

// Whether `total` adds up the scores that aren't dropped, the policy's drops are all used, and no
// other choice of them does better.
pub spec fn is_best_total(total: Total, scored: [Work], policy: Int, dropped: [Size]) -> Bool {
  total.fraction() == average_of(scored, dropped)
    and drop_count(scored, dropped) == drop_limit(scored, policy)
    and is_unbeaten(total.fraction(), scored, policy)
}

pub spec fn has_no_repeats(columns: [Size]) -> Bool {
  every j in 0..columns.size {
    every i in 0..j { columns[i] != columns[j] }
  }
}

// Within a category, points are added up, so a longer assignment counts for more. Its drops don't
// affect another's average, so the best drops for each are the best for the whole grade.
// Remaining work is left out, unless there's a `forecast` for it.
pub fn tally(book: Book, marks: [Mark], forecast: NeededAverage?) -> Tally {
  require marks.size == book.assignments.size

  spec work = work_of(book, marks, forecast)
  claim are_best_totals(book, work, result.categories, result.dropped)

  // Only work that counts is dropped, and it's listed once.
  claim every column in result.dropped { column < work.size and work[column].counts }
  claim has_no_repeats(result.dropped)

  var so_far = Tally {}
  for position, category in book.categories {
    invariant so_far.categories.size == position and has_no_repeats(so_far.dropped)
    invariant every column in so_far.dropped {
      column < work.size and work[column].counts and work[column].category < position
    }

    // A category that's done stays right, since later drops are all in other categories.
    invariant every done in 0..position {
      so_far.categories[done].weight == book.categories[done].weight
        and is_best_total(
          so_far.categories[done].total,
          scored_in(work, done),
          book.categories[done].drops,
          so_far.dropped,
        )
    }

    (total, dropped) = tally_category(book, marks, forecast, position)
    prove every other in 0..=position {
      drop_alike(
        scored_in(work, other),
        so_far.dropped + dropped,
        if other == position { dropped } else { so_far.dropped },
      )
    } by {
      other_drops_are_ignored(work, other, so_far.dropped, dropped)
    }

    so_far.categories.push(Weighted { weight: category.weight, total })
    so_far.dropped.append(dropped)
  }

  so_far
}

// Returns the total of the scores that are kept, and the columns of the others.
fn tally_category(
  book: Book,
  marks: [Mark],
  forecast: NeededAverage?,
  position: Size,
) -> (Total, List<Size>) {
  require marks.size == book.assignments.size, position < book.categories.size

  spec work = work_of(book, marks, forecast)
  claim is_best_total(
    result.0,
    scored_in(work, position),
    book.categories[position].drops,
    result.1,
  )
  claim has_no_repeats(result.1)
  claim every column in result.1 {
    column < work.size and work[column].counts and work[column].category == position
  }

  (columns, scores) = gather(book, marks, forecast, position)
  drops = choose_drops(scores, book.categories[position].drops)
  var dropped = List<Size>()
  for at, column in columns {
    invariant every each in dropped {
      any done in 0..at { columns[done] == each }
    }

    invariant every done in 0..at { dropped.has(columns[done]) == drops.is_dropped[done] }

    if drops.is_dropped[at] { dropped.push(column) }
  }

  spec scored = scored_in(work, position)
  proof same_choice(scored, scores, dropped, drops.is_dropped, scored.size)
  proof no_columns_do_better(scored, scores, drops.kept, book.categories[position].drops)
  (drops.kept, dropped)
}

// Returns the columns of the work that counts in a category, and its scores.
fn gather(
  book: Book,
  marks: [Mark],
  forecast: NeededAverage?,
  position: Size,
) -> (List<Size>, List<Score>) {
  require marks.size == book.assignments.size, position < book.categories.size

  spec work = work_of(book, marks, forecast)
  claim are_scores_of(scored_in(work, position), result.1)
  claim are_columns_of(scored_in(work, position), result.0) and has_no_repeats(result.0)
  claim every column in result.0 {
    column < work.size and work[column].counts and work[column].category == position
  }

  penalty = book.categories[position].late_penalty
  var columns = List<Size>(), scores = List<Score>()
  for column, assignment in book.assignments {
    invariant are_scores_of(scored_in(work[..column], position), scores)
    invariant are_columns_of(scored_in(work[..column], position), columns)
      and has_no_repeats(columns)

    prove work[column] == work_at(book, marks, forecast, column)
    if assignment.category != position { continue }
    score = match forecast {
      some(average) => forecast_for(marks[column], assignment.possible, penalty, average)
      none => score_for(marks[column], assignment.possible, penalty)
    }

    prove work[column].counts == (score is not none)

    scores.push(score else continue)
    columns.push(column)
  }

  (columns, scores)
}
