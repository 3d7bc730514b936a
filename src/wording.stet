// The phrases that the screen, the slips and the sheets share.
import ./book { Assignment, Category }
import ./grade { Grade }
import ./marks { Mark, number_text }
import ./scores { NeededAverage, Total }
import ./standing { Outlook }

// Spells a mark as a sheet has it.
pub fn mark_text(mark: Mark) -> Text {
  match mark {
    :ungraded => ""
    :on_time(points) => number_text(points)
    :late(some(points)) => "{number_text(points)}L"
    :late(none) => "L"
    :missing => "M"
    :excused => "EX"
  }
}

pub fn points_phrase(mark: Mark, assignment: Assignment) -> Text {
  earned = mark.points().map(points => number_text(points))
    else if mark is :missing { "0" } else { "-" }
  "{earned} / {number_text(assignment.possible)}"
}

// Says what's special about a mark. It's empty for an ordinary one.
pub fn mark_notes(mark: Mark, category: Category, is_dropped: Bool) -> Text {
  late = if category.late_penalty > 0 { "late (less {category.late_penalty}%)" } else { "late" }
  var notes: List<Text> = match mark {
    :on_time(_) => []
    :late(some(_)) => [late]
    :late(none) => [late, "not graded yet"]
    :ungraded => ["not graded yet"]
    :missing => ["missing"]
    :excused => ["excused"]
  }

  if is_dropped { notes.push("dropped") }
  notes.join(", ")
}

pub fn policy_phrase(category: Category) -> Text {
  var phrase = "weight {number_text(category.weight)}"
  if category.drops > 0 { phrase.add(", drops up to {category.drops}") }
  if category.late_penalty > 0 { phrase.add(", late work loses {category.late_penalty}%") }
  phrase
}

pub fn category_average_phrase(total: Total) -> Text {
  Grade.of_total(total).map(grade => grade.percent_text()) else "no marks"
}

pub fn needed_average_text(average: NeededAverage) -> Text { "{average / 10}.{average % 10}%" }

pub fn outlook_sentence(outlook: Outlook) -> Text {
  match outlook {
    :at_top => "This is the top letter."
    :no_work_left => "No work remains to be graded."
    :needs(next, average) =>
      "Scoring {needed_average_text(average)} on each remaining assignment would reach {next.name}."
    :out_of_reach(next, at_best) =>
      "Full marks on all remaining work would give {at_best.percent_text()}, short of {next.name}."
  }
}
