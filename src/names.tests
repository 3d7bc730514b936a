test "case, surrounding spaces and how an accent was typed don't make another name" {
  expect NameKey.of("Núñez, Ana")
    .matches(each("NÚÑEZ, ANA", " núñez, ana\u{a0}", "Nu\u{301}ñez, Ana"))
}

test "a near match is another name, and so is one in Turkish capitals" {
  expect not NameKey.of("Núñez, Ana").matches(each("Nunez, Ana", "Núñez,Ana", "Ana Núñez"))
  expect not NameKey.of("Işık").matches("IŞIK")
}
