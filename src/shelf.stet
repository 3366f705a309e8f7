// All that's remembered between runs. It's one file, so that a change is saved whole or not at all.
import error
import io
import json { Json }
import settings
import ./bookmark { Bookmark }
import ./preferences { Preferences }

pub data Entry { path: Text, keeps_headers: Bool, bookmark: Bookmark }

// The current book is the last one.
pub data Shelf { preferences: Preferences = Preferences {}, books: List<Entry> = [] }
pub Shelf is Json { is_saved = true }

fn folder() -> Path {
  settings.path("XDG_STATE_HOME/reading")
    else settings.path("HOME/.local/state/reading")
    else fail settings.invalid("HOME", "it isn't set")
}

// Keeps other runs waiting until the result is dropped.
pub fn lock() -> io.Lock {
  io.make_private_folders(folder())
  io.lock("{folder()}/")
}

pub fn load() -> Shelf {
  saved = io.read("{folder()}/shelf.json") catch io.Error { reason: :missing, .. } {
    return Shelf {}
  }

  json.decode_saved<Shelf>(saved) catch e {
    fail error.other("Your saved place can't be read, so {folder()}/shelf.json was left alone: {e}")
  }
}

pub fn save(shelf: Shelf) { io.save("{folder()}/shelf.json", json.encode(shelf)) }
