// All that's remembered between runs. It's one file, so that a change is saved whole or not at all.
import error
import io
import json { Json }
import settings
import ./book { Word }
import ./bookmark { Bookmark }
import ./entry { Entry }
import ./preferences { Preferences }

// The current book is the last one.
pub data Shelf { preferences: Preferences = Preferences {}, books: List<Entry> = [] }
pub Shelf is Json { is_saved = true }

pub fn Shelf.current(self) -> read Entry {
  @books.last() else fail error.other("No book is open yet. Type: reading open FILE")
}

// Moves the place in the current book, whose words are now these.
pub fn Shelf.keep_place(edit self, words: [Word], bookmark: Bookmark) {
  edit current = @books.last() else panic("a book is open")
  current = current.with_place(words, bookmark)
}

fn folder() -> Path {
  settings.path("XDG_STATE_HOME/reading")
    else settings.path("HOME/.local/state/reading")
    else fail settings.invalid("HOME", "it isn't set")
}

// Keeps other runs waiting until the result is dropped.
pub fn lock() -> io.Lock {
  io.make_private_folders(folder())
  io.lock("{folder()}/")
}

pub fn load() -> Shelf {
  saved = io.read("{folder()}/shelf.json") catch io.Error { reason: :missing, .. } {
    return Shelf {}
  }

  json.decode_saved<Shelf>(saved) catch e {
    fail error.other("Your saved place can't be read, so {folder()}/shelf.json was left alone: {e}")
  }
}

pub fn save(shelf: Shelf) { io.save("{folder()}/shelf.json", json.encode(shelf)) }
