import system { FakeDisk }

with Fs, Disk, FileInfo, FileControl = FakeDisk.new()

test "a save that failed at any step can be made again, and then survives a power cut" {
  var file = open("Maths.json").0, book = Book.new()
  file.save(book)
  _ = book.add_student("Ada")
  simulate(() => {
    file.save(book) catch _ {}
  })

  file.save(book)
  Disk.restart(each(0..4))
  expect open("Maths.json").1 == book
}
