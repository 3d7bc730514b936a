import io
import system { FakeDisk }
import ./samples { every_mark }

with Fs, Disk, FileInfo, FileControl = FakeDisk.new()

test "a save that failed at any step can be made again, and then survives a power cut" {
  var file = open("Maths.json").0, book = Book.new()
  file.save(book)
  _ = book.add_student("Ada")
  simulate(() => {
    file.save(book) catch _ {}
  })

  file.save(book)
  Disk.restart(each(0..4))
  expect open("Maths.json").1 == book
}

test "a change that failed here, and that another window then saved, isn't overwritten" {
  var here = open("Maths.json").0, book = Book.new()
  here.save(book)
  var elsewhere = open("Maths.json").0, with_ada = copy book
  _ = with_ada.add_student("Ada")

  room = replace(edit Disk.free_bytes, 0)
  expect here.save(with_ada) fails io.Error { reason: :full, .. }
  Disk.free_bytes = room
  elsewhere.save(with_ada)

  _ = book.add_student("Bo")
  expect here.save(book) fails io.Error { reason: :changed, .. }
  expect open("Maths.json").1 == with_ada
}

test "a save that failed after it reached the file can be repeated, but not replaced unseen" {
  var file = open("Maths.json").0, book = Book.new()
  file.save(book)
  var with_ada = copy book
  _ = with_ada.add_student("Ada")

  // The second sync is the folder's, by when the file has been replaced.
  Disk.syncs_before_failure = 1
  expect file.save(with_ada) fails io.Error { .. }
  Disk.syncs_before_failure = none
  expect open("Maths.json").1 == with_ada

  if each(true, false) {
    expect file.save(with_ada) succeeds
  } else {
    _ = book.add_student("Bo")
    expect file.save(book) fails io.Error { reason: :changed, .. }
  }

  expect file.reload() == with_ada
}

test "a roster that was saved in another order is alphabetical when it's opened" {
  io.save(
    "Maths.json",
    """
      \{"categories":[\{"name":"Work","weight":1}],
      "assignments":[\{"name":"Essay","category":0,"possible":10}],
      "students":[\{"name":"Lowe","marks":["missing"]},\{"name":"López","marks":["excused"]}]}
      """,
  )

  book = open("Maths.json").1 else panic("it was saved")
  expect book.students.map(student => (student.name, student.marks[0]))
    == [("López", :excused), ("Lowe", :missing)]
}

test "a file can spell every kind of mark, and leave out what has a default" {
  io.save(
    "Maths.json",
    """
      \{"categories":[
        \{"name":"Homework","weight":40,"drops":1,"late_penalty":10},\{"name":"Tests","weight":60}],
      "assignments":[
        \{"name":"HW 1","category":0,"possible":10},\{"name":"HW 2","category":0,"possible":10},
        \{"name":"HW 3","category":0,"possible":10},\{"name":"Test 1","category":1,"possible":50}],
      "students":[
        \{"name":"Ben","marks":["ungraded","ungraded","ungraded","ungraded"]},
        \{"name":"Ito, Haruki","marks":[\{"on_time":8},"missing",\{"late":9},\{"on_time":41}]},
        \{"name":"Núñez, Ana","marks":["excused",\{"on_time":9.5},\{"late":null},"ungraded"]}]}
      """,
  )

  expect open("Maths.json").1 == every_mark()
}
