// Lemmas that lead from each category's best total to a student's whole grade.
part of standing

spec fn has_points(work: [Work]) -> Bool {
  every each in work { each.possible > 0 }
}

// The best drops for each category are the best for the whole grade.
proof fn best_totals_give_grade(book: Book, work: [Work], totals: [Weighted], dropped: [Size]) {
  require has_points(work),
    are_best_totals(book, work, totals, dropped),
    dropped.size <= Size.max_items()

  claim weighted_mean(shares_of(totals)) == grade_with(book, work, dropped)
  claim is_grade(book, work, grade_with(book, work, dropped))
  claim has_grade(book, work)
    == not totals.all(each => each.weight == 0 or each.total.possible == 0)

  prove shares_of(totals) == shares_with(book, work, dropped)

  a_score_is_kept(book, work, dropped)
  prove every other: List<Size> {
    if is_allowed(book, work, other) {
      grade_with(book, work, other).is_at_most(grade_with(book, work, dropped))
    }
  } by {
    a_score_is_kept(book, work, other)
    mean_keeps_order(shares_with(book, work, other), shares_with(book, work, dropped))
  }
}

// Allowed drops never empty a category, so they don't change which categories have an average.
proof fn a_score_is_kept(book: Book, work: [Work], dropped: [Size]) {
  require has_points(work), is_allowed(book, work, dropped)

  claim are_proper(shares_with(book, work, dropped))
  claim every position, share in shares_with(book, work, dropped) {
    (share.average.bottom == 0) == (scored_in(work, position).size == 0)
  }

  prove every position in 0..book.categories.size {
    average_of(scored_in(work, position), dropped).bottom
      >= scored_in(work, position).size - drop_count(scored_in(work, position), dropped)
  }
}

proof fn no_drops_are_allowed(book: Book, work: [Work]) { claim is_allowed(book, work, []) }

// Some allowed drops reach a boundary just when the best ones do.
proof fn grade_reaches(book: Book, work: [Work], grade: Fraction, percent: Boundary) {
  require has_points(work), has_grade(book, work), is_grade(book, work, grade)

  spec boundary = Fraction { top: percent.units, bottom: 10_000 }
  claim reaches(book, work, percent) == boundary.is_at_most(grade)

  prove every dropped: List<Size> {
    if is_allowed(book, work, dropped) { grade_with(book, work, dropped).bottom > 0 }
  } by {
    a_score_is_kept(book, work, dropped)
    mean_has_value(shares_with(book, work, dropped))
  }

  prove every dropped: List<Size> {
    if is_allowed(book, work, dropped) and boundary.is_at_most(grade_with(book, work, dropped)) {
      boundary.is_at_most(grade)
    }
  } by {
    order_is_transitive(boundary, grade_with(book, work, dropped), grade)
  }
}

// Whether the same work counts in both, and none of it earns more in `lower`.
spec fn earns_at_most(lower: [Work], higher: [Work]) -> Bool {
  lower.size == higher.size and every at, each in lower {
    each.earned <= higher[at].earned and higher[at] == Work { ..each, earned: higher[at].earned }
  }
}

proof fn finishing_is_like_forecast(
  book: Book,
  marks: [Mark],
  finished: [Mark],
  low: Int,
  high: Int?,
) {
  require is_finished(book, marks, finished, low, high)

  claim earns_at_most(work_of(book, marks, low), work_of(book, finished, none))
  claim if high is some(most) {
    earns_at_most(work_of(book, finished, none), work_of(book, marks, most))
  }
}

// The drops that reached a boundary with fewer points are still allowed, and still reach it.
proof fn more_points_never_hurt(book: Book, lower: [Work], higher: [Work], percent: Boundary) {
  require has_points(lower), earns_at_most(lower, higher)

  claim has_grade(book, lower) == has_grade(book, higher)
  claim if reaches(book, lower, percent) { reaches(book, higher, percent) }

  spec boundary = Fraction { top: percent.units, bottom: 10_000 }

  prove every dropped: List<Size> {
    if has_grade(book, lower)
        and is_allowed(book, lower, dropped)
        and boundary.is_at_most(grade_with(book, lower, dropped)) {
      is_allowed(book, higher, dropped) and boundary.is_at_most(grade_with(book, higher, dropped))
    }
  } by {
    same_drops_do_better(book, lower, higher, dropped)
    a_score_is_kept(book, lower, dropped)
    a_score_is_kept(book, higher, dropped)
    mean_has_value(shares_with(book, lower, dropped))
    mean_keeps_order(shares_with(book, lower, dropped), shares_with(book, higher, dropped))
    order_is_transitive(
      boundary,
      grade_with(book, lower, dropped),
      grade_with(book, higher, dropped),
    )
  }
}

proof fn same_work_is_scored(lower: [Work], higher: [Work], category: Int) {
  require earns_at_most(lower, higher)

  claim earns_at_most(scored_in(lower, category), scored_in(higher, category))

  if lower.size > 0 {
    same_work_is_scored(lower[..lower.size - 1], higher[..lower.size - 1], category)
  }
}

proof fn same_drops_do_better(book: Book, lower: [Work], higher: [Work], dropped: [Size]) {
  require has_points(lower), earns_at_most(lower, higher), is_allowed(book, lower, dropped)

  claim is_allowed(book, higher, dropped)
  claim is_each_at_most(shares_with(book, lower, dropped), shares_with(book, higher, dropped))

  prove every position in 0..book.categories.size {
    is_no_better(scored_in(lower, position), scored_in(higher, position), dropped)
  } by {
    same_work_is_scored(lower, higher, position)
    more_points_add_up(scored_in(lower, position), scored_in(higher, position), dropped)
  }

  a_score_is_kept(book, lower, dropped)
}

spec fn is_no_better(lower: [Work], higher: [Work], dropped: [Size]) -> Bool {
  lower.size == higher.size
    and drop_count(lower, dropped) == drop_count(higher, dropped)
    and average_of(lower, dropped).bottom == average_of(higher, dropped).bottom
    and average_of(lower, dropped).top <= average_of(higher, dropped).top
}

proof fn more_points_add_up(lower: [Work], higher: [Work], dropped: [Size]) {
  require earns_at_most(lower, higher)

  claim is_no_better(lower, higher, dropped)

  if lower.size > 0 {
    more_points_add_up(lower[..lower.size - 1], higher[..lower.size - 1], dropped)
  }
}

// Real points that are at least a forecast's reach whatever it does.
proof fn finishing_higher(
  book: Book,
  marks: [Mark],
  finished: [Mark],
  least: Int,
  percent: Boundary,
) {
  spec work = work_of(book, finished, none)
  spec applies = is_finished(book, marks, finished, least, none)
    and reaches(book, work_of(book, marks, least), percent)
  claim if applies { reaches(book, work, percent) }

  if applies {
    finishing_is_like_forecast(book, marks, finished, least, none)
    more_points_never_hurt(book, work_of(book, marks, least), work, percent)
  }
}

// Real points that are at most a forecast's only reach what it does.
proof fn finishing_lower(
  book: Book,
  marks: [Mark],
  finished: [Mark],
  most: Int,
  percent: Boundary,
) {
  spec work = work_of(book, finished, none)
  spec applies = is_finished(book, marks, finished, 0, most) and reaches(book, work, percent)
  claim if applies { reaches(book, work_of(book, marks, most), percent) }

  if applies {
    finishing_is_like_forecast(book, marks, finished, 0, most)
    more_points_never_hurt(book, work, work_of(book, marks, most), percent)
  }
}

proof fn every_grade_reaches(book: Book, work: [Work], percent: Boundary) {
  require has_points(work)

  claim every grade: Grade {
    if has_grade(book, work) and is_grade(book, work, grade.fraction()) {
      reaches(book, work, percent) == grade.reaches(percent.units)
    }
  } by {
    grade_reaches(book, work, grade.fraction(), percent)
  }
}
