// The file that holds a book.
import file_changes { Snapshot }
import json
import ./book { Book }

pub type BookFile {
  path: Path,
  // What the file held when this program last read or wrote it.
  snapshot: Frozen<Snapshot>,
  // What a save that failed was writing. If only its sync failed, the file has these bytes, and the
  // next save mustn't take them for someone else's.
  unconfirmed: Frozen<Snapshot>? = none,
}

// Returns the file and its book, which is none if the file doesn't exist yet.
pub fn open(path: Path) -> (BookFile, Book?) {
  snapshot = file_changes.snapshot(path)
  book: Book? = if snapshot.bytes is some(bytes) { json.decode_saved<Book>(bytes) } else { none }
  (BookFile { path, snapshot: Frozen.of(snapshot) }, book)
}

// Fails with `changed`, and writes nothing, if something else has changed the file.
pub fn BookFile.save(edit self, book: Book) {
  if @unconfirmed is some(failed) and file_changes.snapshot(@path).bytes == failed.bytes {
    @snapshot = failed
  }

  bytes = json.encode(book).into_bytes()
  attempt = Frozen.of(Snapshot { bytes })
  @unconfirmed = attempt
  @snapshot.value.replace_if_unchanged(@path, bytes)
  (@snapshot, @unconfirmed) = (attempt, none)
}

// Reads the file again, and returns its book, or none if it no longer exists.
pub fn BookFile.reload(edit self) -> Book? {
  (file, book) = open(@path)
  self = file
  book
}
