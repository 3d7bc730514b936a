test "a student's name can't choose a folder, or take a classmate's file" {
  expect file_names(["../Ada", "A/B", "a:b", "a_b (2)", "O'Neil, Zoë"])
    == ["_._Ada.txt", "A_B.txt", "a_b (2).txt", "a_b (2) (2).txt", "O'Neil, Zoë.txt"]
}

test "long names that begin alike still get a file each" {
  names = file_names(["é".repeat(300) + "a", "é".repeat(300) + "b"])
  expect names[0] != names[1] and names.all(name => name.size <= 255)
}

test "every student gets a file of their own" (students: List<Text>) {
  names = file_names(students)
  expect Set.of(names.map(name => unicode.lower(name))).size == students.size
  expect names.all(name => not name.contains("/"))
}
