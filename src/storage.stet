// The file that holds a book.
import file_changes { Snapshot }
import io
import json
import ./book { Book }

pub type BookFile {
  path: Path,
  // What the file held when this program last read or wrote it.
  snapshot: Frozen<Snapshot>,
  // What a save that failed was writing. If only its sync failed, the file has these bytes.
  unconfirmed: Frozen<Snapshot>? = none,
}

// Returns the file and its book, which is none if the file doesn't exist yet.
pub fn open(path: Path) -> (BookFile, Book?) {
  snapshot = file_changes.snapshot(path)
  book: Book? = if snapshot.bytes is some(bytes) { read_book(bytes) } else { none }
  (BookFile { path, snapshot: Frozen.of(snapshot) }, book)
}

fn read_book(bytes: [u8]) -> Book {
  var book = json.decode_saved<Book>(bytes)
  book.sort_students()
  book
}

// Fails with `changed`, and writes nothing, if something else has changed the file.
pub fn BookFile.save(edit self, book: Book) {
  // It only replaces what was last read or saved, or the very bytes that it's writing.
  claim before Snapshot.replace_if_unchanged(seen, _, bytes, _) {
    seen.bytes == (old @snapshot).bytes or seen.bytes == bytes
  }

  claim never uses files except [file_changes.snapshot, Snapshot.replace_if_unchanged]
  claim if fails { @snapshot == old @snapshot }

  // If it succeeds, the book has been written.
  claim if succeeds {
    any Snapshot.replace_if_unchanged(_, path, bytes, _) returned _ {
      path == @path and json.spells(bytes, book) and @snapshot.bytes == bytes
    }
  }

  bytes = json.encode(book).into_bytes()
  attempt = Frozen.of(Snapshot { bytes })

  // A failed save may have reached the file, and that mustn't stop it from being made again. But
  // another window may have saved the same change, so no different one may replace those bytes.
  is_retry = @unconfirmed is some(failed) and failed.bytes == attempt.bytes
  is_written = is_retry and file_changes.snapshot(@path).bytes == attempt.bytes
  expected = if is_written { attempt } else { @snapshot }

  @unconfirmed = attempt
  expected.value.replace_if_unchanged(@path, bytes)
  (@snapshot, @unconfirmed) = (attempt, none)
}

// Fails with `changed` if the file no longer holds what was last read or saved.
pub fn BookFile.check_unchanged(self) {
  if file_changes.snapshot(@path).bytes != @snapshot.bytes { fail io.error(@path, :changed) }
}

// Reads the file again, and returns its book, or none if it no longer exists.
pub fn BookFile.reload(edit self) -> Book? {
  (file, book) = open(@path)
  self = file
  book
}
