import io
import json
import ./book { Book }

pub data Damaged { reason: Text }

// The change probably wasn't saved, though a disk can fail after the new book is in place.
pub data Unsaved { cause: io.Error }

fn decode(saved: [u8]) -> Book {
  json.decode_saved<Book>(saved) catch e { fail Damaged { reason: "{e}" } }
}

pub fn load(path: Path) -> Book { decode(io.read(path)) }

// Starts a book if there's none, and returns what `change` does. Runs take turns, and nothing is
// saved if `change` fails.
pub fn update<E>(path: Path, change: readonly fn(edit Book) -> Text fails E) -> Text {
  var receipt = ""
  io.update(path, contents => {
    var book = if contents is some(saved) { decode(saved) } else { Book() }
    receipt = change(edit book)
    json.encode(book).into_bytes()
  }) catch io.Error(cause) {
    fail Unsaved { cause }
  }

  receipt
}
