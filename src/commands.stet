// What each command does. The caller holds the shelf's lock.
import error
import io
import ./bookmark { Bookmark }
import ./pages
import ./shelf { Entry }
import ./sitting
import ./source

const no_book = "No book is open yet. Type: reading open FILE"

pub fn open(file: Path) {
  path = io.real_path(file)
  words = source.read_book(path)
  var saved = shelf.load()
  entry = if saved.books.find_where(known => known.path == path) is some(at) {
    saved.books.remove(at)
  } else {
    Entry { path, bookmark: Bookmark() }
  }

  place = entry.bookmark.place
  saved.books.push(entry)
  shelf.save(saved)
  Console.print("The book is open. {progress(place, words.size)}")
}

pub fn next() {
  var saved = shelf.load()
  edit entry = saved.books.last() else fail error.other(no_book)
  words = source.read_book(entry.path)
  span = entry.bookmark.take_portion(words, saved.preferences)
    else return io.print_error("You have finished this book.")

  io.write_stdout(pages.as_text(sitting.compose(words, span.start, span.end, saved.preferences)))
  shelf.save(saved)
}

fn progress(place: Size, size: Size) -> Text {
  if place == 0 { return "You are at the beginning." }
  if place == size { return "You are at the end." }
  "You are {place * 100 / size}% of the way through."
}
