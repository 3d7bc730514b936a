import ./grade { Weighted, weighted_average }
import ./scores { Total }

fn letter_for(categories: [Weighted]) -> Text {
  grade = weighted_average(categories) else panic("something counts")
  usual_scale.letters[usual_scale.position_for(grade)].name
}

fn out_of(earned: Int, possible: Int) -> Weighted {
  Weighted { weight: 1, total: Total { earned, possible } }
}

test "a grade on a boundary has the letter, and one a hair below doesn't" {
  expect letter_for([out_of(9, 10)]) == "A"
  expect letter_for([out_of(899_999_999_999_999_999, 1_000_000_000_000_000_000)]) == "B"
  expect letter_for([out_of(0, 10)]) == "F" and letter_for([out_of(12, 10)]) == "A"
}

test "fractions that no decimal can hold still add up to a boundary" {
  expect letter_for([out_of(2, 3), out_of(14, 15)]) == "B"
  expect letter_for([out_of(7, 10), out_of(7, 10), out_of(7, 10)]) == "C"
}

test "a scale is read in any order" {
  expect read_scale("F 0,A- 89.5% , High pass  95,").text() == "High pass 95, A- 89.5, F 0"
  expect read_scale(usual_scale.text()) == usual_scale
}

test "a scale that leaves a grade with no letter, or with two, is refused" {
  expect read_scale(each("", "A 90")) fails :no_lowest_letter
  expect read_scale("A 90, B 90, F 0") fails :repeated_boundary
  expect read_scale("A 90, A 80, F 0") fails :repeated_name
  expect read_scale("A 101, F 0") fails :over_100
  expect read_scale(each("A, F 0", "90, F 0", "A 90 B, F 0", "A 90 F 0")) fails :unreadable
}

test "no text makes the reader panic" (typed: Text) {
  _ = read_scale("{typed}, F 0") catch _ { return }
}

test "percent signs or semicolons don't make several letters into one" {
  expect read_scale(
    each("A 90% B 80% F 0", "A 90; B 80; F 0", "A 90% B 80%, F 0")
  ) fails :unreadable
}

test "however its letters are separated, a scale is read as it was meant or is refused" {
  gaps = [", ", ",", " ", "; ", ";", " / ", "/", ". ", " - ", " and ", "\u{ff0c}"]
  (first_gap, second_gap) = (each(gaps), each(gaps))
  (top, boundary, sign) = (each("A+", "High pass", "1st"), each("89.5", ".5"), each("", "%", " %"))
  typed = "{top} {boundary}{sign}{first_gap}B .25{sign}{second_gap}F 0{sign}"
  scale = read_scale(typed) catch _ {
    expect not (first_gap.starts_with(",") and second_gap.starts_with(",") and sign != " %")
    return
  }

  expect scale.letters.map(letter => letter.name) == [top, "B", "F"]
  expect scale.letters[0].from == read_number(boundary) and scale.letters[1].from == 0.25
}
