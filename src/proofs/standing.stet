// Lemmas that lead from each category's best total to a student's whole grade.
part of standing

spec fn has_points(work: [Work]) -> Bool {
  every each in work { each.possible > 0 }
}

// The best drops for each category are the best for the whole grade.
proof fn best_totals_give_grade(book: Book, work: [Work], totals: [Weighted], dropped: [Size]) {
  require has_points(work),
    are_best_totals(book, work, totals, dropped),
    dropped.size <= Size.max_items()

  claim weighted_mean(shares_of(totals)) == grade_with(book, work, dropped)
  claim is_grade(book, work, grade_with(book, work, dropped))
  claim has_grade(book, work)
    == not totals.all(each => each.weight == 0 or each.total.possible == 0)

  prove shares_of(totals) == shares_with(book, work, dropped)
  prove is_allowed(book, work, dropped)

  a_score_is_kept(book, work, dropped)
  prove every other: List<Size> {
    if is_allowed(book, work, other) {
      grade_with(book, work, other).is_at_most(grade_with(book, work, dropped))
    }
  } by {
    a_score_is_kept(book, work, other)
    mean_keeps_order(shares_with(book, work, other), shares_with(book, work, dropped))
  }
}

// Allowed drops never empty a category, so they don't change which categories have an average.
proof fn a_score_is_kept(book: Book, work: [Work], dropped: [Size]) {
  require has_points(work), is_allowed(book, work, dropped)

  claim are_proper(shares_with(book, work, dropped))
  claim every position, share in shares_with(book, work, dropped) {
    (share.average.bottom == 0) == (scored_in(work, position).size == 0)
  }

  prove every position in 0..book.categories.size {
    average_of(scored_in(work, position), dropped).bottom
      >= scored_in(work, position).size - drop_count(scored_in(work, position), dropped)
  } by {
    kept_scores_have_points(scored_in(work, position), dropped)
  }
}

proof fn kept_scores_have_points(scored: [Work], dropped: [Size]) {
  require has_points(scored)

  claim average_of(scored, dropped).bottom >= scored.size - drop_count(scored, dropped)
}

proof fn no_drops_are_allowed(book: Book, work: [Work]) { claim is_allowed(book, work, []) }
