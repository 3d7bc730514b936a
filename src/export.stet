// Writes each student's slip to a file of its own, and the whole class to a sheet.
import io
import time
import unicode
import ./book { Book }
import ./class_average { class_averages }
import ./names { sort_key }
import ./sheet_writer { sheet_text }
import ./slip { slip_text }

// File systems allow 255 bytes, and this leaves room for a number or a date after the name.
const max_name_bytes = 200

// Returns the folder that has the slips. Each class and day has its own, so that one class's Ada
// doesn't replace another's, and the slips that were sent last month are kept.
pub fn write_slips(parent: Path, class_name: Str, today: time.Date, book: Book) -> Path {
  // The limits allow any path, so these hold it to the folder that it's given. It deletes nothing.
  claim before io.make_folders(path, _) { begins_with(path, parent) }
  claim before io.save(path, _, _) { begins_with(path, parent) }
  claim never uses files except [files.read, io.make_folders, io.save]

  folder_name = "{safe_name(class_name)} {today}"
  folder: Path = "{parent}/{folder_name}"
  io.make_folders(folder)
  averages = class_averages(book)
  for row, name in file_names(book.students.map(student => student.name)) {
    // A slip can be made again, so it isn't worth two syncs for each student.
    slip = slip_text("{class_name}, {today}", book, averages, row)
    io.save("{parent}/{folder_name}/{name}", slip, durable: false)
  }

  folder
}

// Returns the name of the new file, which is the first that was free.
pub fn write_sheet(folder: Path, class_name: Str, today: time.Date, book: Book) -> Text {
  // It only makes a file whose name nothing has, in the folder that it's given.
  claim before io.save_new(path, _, _) { begins_with(path, folder) }
  claim never uses files except [io.save_new]

  sheet = sheet_text(book)
  stem = "{safe_name(class_name)} {today}"
  var number = 1
  loop {
    name = if number == 1 { "{stem}.csv" } else { "{stem} ({number}).csv" }
    io.save_new("{folder}/{name}", sheet) catch io.Error { reason: :exists, .. } {
      number += 1
      continue
    }

    return name
  }
}

// "\0" is the invalid path, on which every call fails.
spec fn begins_with(path: Path, folder: Path) -> Bool {
  path.bytes == "\0" or path.bytes.starts_with(folder.bytes)
}

// Returns the .txt files in the folder that an export of this book doesn't write, alphabetically.
pub fn old_slips(folder: Path, book: Book) -> List<Text> {
  names = file_names(book.students.map(student => student.name))
  written = Map.of(names, name => (unicode.name_key(name), name))
  var remaining = List<Text>()
  for entry in io.list(folder) {
    is_slip = entry.stat.kind is :file | :link and entry.name.lower_ascii().ends_with(".txt")

    // On a disk that ignores case, what was saved as Ada.txt may still be listed as ada.txt.
    is_written = written.get(unicode.name_key(entry.name)) is some(name)
      and (name == entry.name
        or io.stat("{folder}/{name}") is some(saved) and saved.is_same_file(entry.stat))
    if is_slip and not is_written { remaining.push(entry.name) }
  }

  remaining.sorted_by(name => sort_key(name.cut_last('.').0))
}

// Returns a different file name for each student, even on a disk that ignores case.
fn file_names(students: [Text]) -> List<Text> {
  var names = List<Text>(), taken = Set<Text>()
  for student in students {
    var name = "{safe_name(student)}.txt", number = 1
    while taken.has(unicode.name_key(name)) {
      number += 1
      name = "{safe_name(student)} ({number}).txt"
    }

    taken.add(unicode.name_key(name))
    names.push(name)
  }

  names
}

// Replaces what a file's name can't have on common systems, and a dot that would hide the file.
fn safe_name(name: Str) -> Text {
  var safe = ""
  for char in name.first_bytes(max_name_bytes).chars {
    is_unsafe = char is '/' | '\\' | ':' | '*' | '?' | '"' | '<' | '>' | '|'
      or char.is_unsafe_to_print()
      or (char == '.' and safe.is_empty())
    safe.push_char(if is_unsafe { '_' } else { char })
  }

  safe
}
