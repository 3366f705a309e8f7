// All that's remembered between runs. It's one file, so that a change is saved whole or not at all.
import error
import io
import json { Json }
import settings
import ./book { Word }
import ./bookmark { Bookmark }
import ./entry { Entry }
import ./preferences { Preferences }

// The current book is the last one.
pub data Shelf { preferences: Preferences = Preferences {}, books: List<Entry> = [] }
pub Shelf is Json { is_saved = true }

pub fn Shelf.current(self) -> read Entry {
  @books.last() else fail error.other("No book is open yet. Type: reading open FILE")
}

// Says whether this differs from `was` only in the current book's bookmark, and the words that it
// counts.
pub spec fn Shelf.only_moves_place(self, was: Shelf, words: [Word]) -> Bool {
  @preferences == was.preferences
    and @books.last() is some(now)
    and was.books.last() is some(before)
    and identical(@books[..@books.size - 1], was.books[..was.books.size - 1])
    and now.path == before.path
    and now.keeps_headers == before.keeps_headers
    and now.words == words.map(word => word.text)
    and now.has_references
}

// Moves the place in the current book, whose words are now these.
pub fn Shelf.keep_place(edit self, words: [Word], bookmark: Bookmark) {
  claim @only_moves_place(old self, words)
  claim @books.last() is some(current) and identical(current.bookmark, bookmark)

  edit current = @books.last() else panic("a book is open")
  current = current.with_place(words, bookmark)
}

fn folder() -> Path {
  settings.path("XDG_STATE_HOME/reading")
    else settings.path("HOME/.local/state/reading")
    else fail settings.invalid("HOME", "it isn't set")
}

// Keeps other runs waiting until the result is dropped.
pub fn lock() -> io.Lock {
  io.make_private_folders(folder())
  io.lock("{folder()}/")
}

pub fn load() -> Shelf {
  saved = io.read("{folder()}/shelf.json") catch io.Error { reason: :missing, .. } {
    return Shelf {}
  }

  json.decode_saved<Shelf>(saved) catch e {
    fail error.other("Your saved place can't be read, so {folder()}/shelf.json was left alone: {e}")
  }
}

pub fn save(shelf: Shelf) {
  claim if succeeds { io.save returned _ }
  claim before io.save(_, contents, _) { contents == json.encode(shelf).bytes }

  io.save("{folder()}/shelf.json", json.encode(shelf))
}
