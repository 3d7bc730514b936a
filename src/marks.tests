test "numbers are read as a teacher types them" {
  expect read_number("9") == 9 and read_number(" 9.5 ") == 9.5
  expect read_number(".25") == 0.25 and read_number("7.") == 7
  expect read_number(each("", ".", "-1", "1e3", "1.234", "1.2.3", "1,5", "99999999999999999999"))
    is none
}

test "a number reads back as it's shown" (points: Points) {
  expect read_number(number_text(points)) == points
}

test "the late flag and the points don't disturb each other" (mark: Mark, points: Points) {
  expect mark.with_late_toggled().points() == mark.points()
  expect (mark.with_late_toggled() is :late(_)) != (mark is :late(_))
  expect mark.with_points(points).points() == points
  expect (mark.with_points(points) is :late(_)) == (mark is :late(_))
}
