// The file that holds a book.
import file_changes { Snapshot }
import json
import ./book { Book }

// `snapshot` is what the file held when this program last read or wrote it.
pub type BookFile { path: Path, snapshot: Frozen<Snapshot> }

// Returns the file and its book, which is none if the file doesn't exist yet.
pub fn open(path: Path) -> (BookFile, Book?) {
  snapshot = file_changes.snapshot(path)
  book: Book? = if snapshot.bytes is some(bytes) { json.decode_saved<Book>(bytes) } else { none }
  (BookFile { path, snapshot: Frozen.of(snapshot) }, book)
}

// Fails with `changed`, and writes nothing, if something else has changed the file.
pub fn BookFile.save(edit self, book: Book) {
  bytes = json.encode(book).into_bytes()
  @snapshot.value.replace_if_unchanged(@path, bytes)
  @snapshot = Frozen.of(Snapshot { bytes })
}

// Reads the file again, and returns its book if that isn't the one that was last read or written.
pub fn BookFile.reload(edit self) -> Book? {
  (file, book) = open(@path)
  is_same = file.snapshot.bytes == @snapshot.bytes
  self = file
  if is_same { none } else { book }
}
