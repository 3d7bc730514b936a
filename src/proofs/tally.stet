// The rules name a drop by its column, and `choose_drops` by its place among one category's scores.
// These lemmas carry facts from one to the other.
part of tally

spec fn are_scores_of(scored: [Work], scores: [Score]) -> Bool {
  scores.size == scored.size and every at, score in scores {
    score.earned == scored[at].earned and score.possible == scored[at].possible
  }
}

spec fn are_columns_of(scored: [Work], columns: [Size]) -> Bool {
  columns.size == scored.size and every at, column in columns { column == scored[at].column }
}

// A list of columns and a list of flags that drop the same scores give the same total.
proof fn same_choice(scored: [Work], scores: [Score], dropped: [Size], flags: [Bool], n: Int) {
  require are_scores_of(scored, scores), flags.size == scored.size, 0 <= n <= scored.size
  require every at, flag in flags { flag == is_dropped(scored[at], dropped) }

  claim average_of(scored[..n], dropped).top == earned(scores, flags, n)
  claim average_of(scored[..n], dropped).bottom == possible(scores, flags, n)
  claim drop_count(scored[..n], dropped) == flags[..n].count_of(true)

  if n > 0 { same_choice(scored, scores, dropped, flags, n - 1) }
}

proof fn no_columns_do_better(scored: [Work], scores: [Score], total: Total, policy: Int) {
  require are_scores_of(scored, scores), scores.size <= Size.max_items()
  require every flags: List<Bool> {
    if flags.size == scores.size and flags.count_of(true) <= drop_limit(scored, policy) {
      not beats(scores, flags, total)
    }
  }

  claim is_unbeaten(total.fraction(), scored, policy)

  prove every other: List<Size> {
    if drop_count(scored, other) <= drop_limit(scored, policy) {
      average_of(scored, other).is_at_most(total.fraction())
    }
  } by {
    flags = scored.map(each => is_dropped(each, other))
    same_choice(scored, scores, other, flags, scored.size)
  }
}

spec fn drop_alike(scored: [Work], some_drops: [Size], others: [Size]) -> Bool {
  average_of(scored, some_drops) == average_of(scored, others)
    and drop_count(scored, some_drops) == drop_count(scored, others)
}

// A category isn't affected by drops that are all in other categories.
proof fn other_drops_are_ignored(work: [Work], category: Int, first: [Size], second: [Size]) {
  require every column, each in work { each.column == column }

  spec scored = scored_in(work, category)
  claim if every column in first { column < work.size and work[column].category != category } {
    drop_alike(scored, first + second, second)
  }

  claim if every column in second { column < work.size and work[column].category != category } {
    drop_alike(scored, first + second, first)
  }
}
