// What each command does. The caller holds the shelf's lock.
import error
import io
import ./book { Word }
import ./bookmark { Bookmark, Span }
import ./font
import ./headers
import ./lines
import ./output { Medium }
import ./preferences { Change }
import ./shelf { Entry }
import ./sitting
import ./source

const no_book = "No book is open yet. Type: reading open FILE"

pub fn open(file: Path, keeps_headers: Bool) {
  path = io.real_path(file)
  words = source.read_book(path, keeps_headers)
  var saved = shelf.load()
  entry = if saved.books.find_where(known => known.path == path) is some(at) {
    saved.books.remove(at)
  } else {
    Entry { path, keeps_headers, bookmark: Bookmark() }
  }

  place = entry.bookmark.place
  saved.books.push(Entry { ..entry, keeps_headers })
  shelf.save(saved)
  Console.print("The book is open. {progress(place, words.size)}")
}

pub fn next(medium: Medium) {
  // The place is only saved once the pages have been made.
  claim before shelf.save(_) { output.deliver returned _ }

  var saved = shelf.load()
  edit entry = saved.books.last() else fail error.other(no_book)
  words = source.read_book(entry.path, entry.keeps_headers)
  spelled = medium.spell(words)
  span = entry.bookmark.take_portion(spelled, saved.preferences)
    else return io.print_error("You have finished this book.")

  sheets = sitting.compose(spelled, span.start, span.end, saved.preferences)
  output.deliver(sheets, saved.preferences.style, medium)
  shelf.save(saved)
  if medium == :pdf { announce(sheets.size, words, span) }
}

fn announce(page_count: Int, words: [Word], span: Span) {
  Console.print("Ready to print: {page_count.with_noun("page", "pages")} in {output.pdf_path()}")
  Console.print(progress(span.end, words.size))
  if words[span.start..span.end].any(word => font.needs_stand_in(word.text)) {
    Console.print("Some letters had to be respelled for printing. --text shows them as they are.")
  }
}

pub fn adjust(change: Change) {
  // No change of type size, width, paper or length moves the place in any book.
  claim before shelf.save(now) {
    last shelf.load returned was and identical(now.books, was.books)
  }

  claim never uses files except [shelf.load, shelf.save]

  var saved = shelf.load()
  saved.preferences.apply(change)
  shelf.save(saved)
  Console.print(saved.preferences.describe())
}

pub fn list_headers() {
  saved = shelf.load()
  entry = saved.books.last() else fail error.other(no_book)
  removed = if entry.keeps_headers { [] } else { headers.remove(source.read_lines(entry.path)).1 }
  for line in removed {
    Console.print("Line {line.number}: {lines.words_in(line.text).join(" ")}")
  }

  Console.print("{removed.size.with_noun("line is", "lines are")} left out as page headers.")
}

fn progress(place: Size, size: Size) -> Text {
  if place == 0 { return "You are at the beginning." }
  if place == size { return "You are at the end." }
  "You are {place * 100 / size}% of the way through."
}
