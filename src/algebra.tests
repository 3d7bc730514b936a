// The class that the tests of sheets start from.
import json
import ./book { Book }

pub const algebra_file = """
  \{"categories":[
    \{"name":"Homework","weight":40,"drops":1,"late_penalty":10},\{"name":"Tests","weight":60}],
  "assignments":[
    \{"name":"HW 1","category":0,"possible":10},\{"name":"HW 2","category":0,"possible":10},
    \{"name":"HW 3","category":0,"possible":10},\{"name":"Test 1","category":1,"possible":50}],
  "students":[
    \{"name":"Ben","marks":["ungraded","ungraded","ungraded","ungraded"]},
    \{"name":"Ito, Haruki","marks":[\{"on_time":8},"missing",\{"late":9},\{"on_time":41}]},
    \{"name":"Núñez, Ana","marks":["excused",\{"on_time":9.5},\{"late":null},"ungraded"]}]}
  """

pub fn algebra() -> Book {
  json.decode_saved<Book>(algebra_file) catch e { panic("{e}") }
}

pub const algebra_sheet =
  "\u{feff}Student,Homework: HW 1 /10,Homework: HW 2 /10,Homework: HW 3 /10,Tests: Test 1 /50,"
    + "Grade,Letter\r\n"
    + "Ben,,,,,,\r\n"
    + "\"Ito, Haruki\",8,M,9L,41,81.40%,B\r\n"
    + "\"Núñez, Ana\",EX,9.5,L,,95.00%,A\r\n"
