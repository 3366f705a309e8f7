// What each command does. The caller holds the shelf's lock.
import error
import io
import ./book { Word }
import ./bookmark { Bookmark, Span }
import ./entry { Entry }
import ./font
import ./lines { Line }
import ./output { Medium }
import ./phrase
import ./preferences { Change }
import ./shelf
import ./sitting
import ./source

fn lost_place() -> error.Error {
  error.other(
    "The file has changed, and your place can't be found in it. Type reading back and a few words that you last read, or reading open FILE --restart"
  )
}

pub fn open(file: Path, keeps_headers: Bool, restarts: Bool) {
  // Opening a book forgets no place unless it restarts, and then only the place in that file.
  claim before shelf.save(now) {
    last shelf.load returned was
      and last io.real_path returned path
      and now.preferences == was.preferences
      and every known in was.books {
        restarts and known.path == path or any kept in now.books { kept.has_place_of(known) }
      }
  }

  // Another file only gives up its place if the place is found in this one.
  claim before shelf.save(now) {
    last shelf.load returned was
      and last io.real_path returned path
      and last source.read_book returned words
      and every known in was.books {
        known.path == path
          or known.bookmark_in(words) is not none
          or any kept in now.books { kept.path == known.path and kept.has_place_of(known) }
      }
  }

  // A file that was open before carries on from its own place.
  claim before shelf.save(now) {
    last shelf.load returned was
      and last io.real_path returned path
      and now.current().path == path
      and if not restarts and was.books.find_where(known => known.path == path) is some(at) {
        now.current().has_place_of(was.books[at])
      }
  }

  path = io.real_path(file)
  words = source.read_book(path, keeps_headers)
  var saved = shelf.load()
  same_file = saved.books.find_where(known => known.path == path)
  known_at = if restarts {
    same_file
  } else {
    same_file else saved.books.find_last_where(known => known.is_edition(words))
  }

  earlier = known_at.map(at => copy saved.books[at])
  if known_at is some(at) and (same_file is not none or saved.books[at].is_superseded_by(words)) {
    _ = saved.books.remove(at)
  }

  opened = if earlier is some(known) and not restarts {
    Entry { ..known, path, keeps_headers }
  } else {
    Entry { path, keeps_headers, words: [], bookmark: Bookmark() }.with_place(words, Bookmark())
  }

  saved.books.push(opened)
  shelf.save(saved)
  if same_file is none and known_at is not none {
    Console.print("You were reading this book in another file. To begin it again, add --restart")
  }

  found = opened.bookmark_in(words) else fail lost_place()
  Console.print("The book is open. {progress(found.place, words.size)}")
}

// Reads the book afresh, and finds the place in it.
fn resume(current: Entry) -> (List<Word>, Bookmark) {
  claim if succeeds { current.bookmark_in(result.0) == result.1 }

  words = source.read_book(current.path, current.keeps_headers)
  found = current.bookmark_in(words) else fail lost_place()
  (words, found)
}

pub type Which = next | again

// Says whether `moved` is `mark` after the portion `start..moved.place` has been given.
spec fn is_past_portion(moved: Bookmark, mark: Bookmark, which: Which, start: Size) -> Bool {
  match which {
    :next => start == mark.place and moved.follows(mark)
    :again => mark.portion_start() == start and moved.place >= mark.place
  }
}

pub fn prepare(which: Which, medium: Medium) {
  // The place is only saved once the pages have been made.
  claim before shelf.save(_) { output.deliver returned _ }
  claim output.deliver.calls.size <= 1
  claim if succeeds {
    after output.deliver(_, _, _) returned _ { shelf.save returned _ }
  }

  // The place that's saved is the end of the portion that was delivered, and is at a break.
  claim before shelf.save(now) {
    last shelf.load returned was
      and last source.read_book returned words
      and last output.Medium.spell returned spelled
      and last output.deliver(sheets, style, used) returned _
      and now.only_moves_place(was, words)
      and was.current().bookmark_in(words) is some(mark)
      and now.books.last() is some(current)
      and current.bookmark.portion_start() is some(start)
      and is_past_portion(current.bookmark, mark, which, start)
      and (if which == :again and book.can_stop_at(words, mark.place) { current.bookmark == mark })
      and start < current.bookmark.place <= spelled.size
      and book.can_stop_at(words, current.bookmark.place)
      and spelled == medium.spell(words)
      and sheets == sitting.compose(spelled, start, current.bookmark.place, was.preferences)
      and style == was.preferences.style
      and used == medium
  }

  // Only a finished book has no next portion.
  claim if succeeds and output.deliver never called {
    last resume returned found and found.1.place >= found.0.size
  }

  var saved = shelf.load()
  var (words, mark) = resume(saved.current())
  spelled = medium.spell(words)
  span = match which {
    :next => mark.take_portion(spelled, saved.preferences)
      else return io.print_error("You have finished this book.")
    :again => mark.repeat_portion(spelled)
      else fail error.other("There's no portion to repeat. For the next one, type: reading")
  }

  sheets = sitting.compose(spelled, span.start, span.end, saved.preferences)
  output.deliver(sheets, saved.preferences.style, medium)
  saved.keep_place(words, mark)
  shelf.save(saved)
  if medium == :pdf { announce(sheets.size, words, span) }
}

fn announce(page_count: Int, words: [Word], span: Span) {
  Console.print("Ready to print: {page_count.with_noun("page", "pages")} in {output.pdf_path()}")
  Console.print(progress(span.end, words.size))
  if words[span.start..span.end].any(word => font.needs_stand_in(word.text)) {
    Console.print(
      "Some letters had to be respelled for printing. To see them, type: reading --text again"
    )
  }
}

pub type Direction = back | ahead

pub fn seek(typed: Str, direction: Direction) {
  // The place moves in the direction that was asked for, by one move that can be undone. If it was
  // lost, there's no earlier place for `undo` to return to.
  claim before shelf.save(now) {
    last shelf.load returned was
      and last source.read_book returned words
      and now.only_moves_place(was, words)
      and if was.current().bookmark_in(words) is some(mark) {
        moved = now.current().bookmark
        moved.follows(mark)
          and if direction == :back { moved.place < mark.place } else { moved.place > mark.place }
      } else {
        not now.current().bookmark.can_undo()
      }
  }

  claim if succeeds { shelf.save returned _ }

  // Whatever lies ahead, `back` never refuses a phrase that's found in what has been read.
  claim shelf.save called
    or not (direction == :back
      and last shelf.load returned was
      and last source.read_book returned words
      and was.books.last() is some(current)
      and current.bookmark_in(words) is some(mark)
      and phrase.find(words.first_items(mark.place), typed).size > 0)

  var saved = shelf.load()
  current = saved.current()
  words = source.read_book(current.path, current.keeps_headers)
  moved = if current.bookmark_in(words) is some(known) {
    var mark = copy known
    mark.go_to(words, destination(words, typed, known.place, direction))
    mark
  } else {
    // The place was lost, and the first match is the one that can't skip anything.
    first = phrase.find(words, typed).first() else fail not_found()
    Bookmark(book.sentence_start(words, first))
  }

  saved.keep_place(words, moved)
  shelf.save(saved)
  Console.print(whereabouts(words, moved.place))
}

fn not_found() -> error.Error {
  error.other("Those words weren't found. Try fewer, or others.")
}

fn destination(words: [Word], typed: Str, place: Size, direction: Direction) -> Size {
  // Going back never moves the place forward.
  claim if succeeds and direction == :back { result < place }

  match direction {
    :back => phrase.find_before(words, typed, place) else {
      if phrase.find(words[place..], typed).is_empty() { fail not_found() }
      fail error.other("Those words come later than your place. To go there, use reading skip")
    }
    :ahead => {
      matches = phrase.find(words, typed)
      if matches.is_empty() { fail not_found() }
      matches.first_where(at => book.sentence_start(words, at) > place) else fail error.other(
        "Those words don't come after your place. To go back, use reading back"
      )
    }
  }
}

pub fn undo() {
  // What's saved is the bookmark as it was one move earlier.
  claim before shelf.save(now) {
    last shelf.load returned was
      and last source.read_book returned words
      and now.only_moves_place(was, words)
      and was.current().bookmark_in(words) is some(mark)
      and mark.follows(now.current().bookmark)
  }

  claim if succeeds { shelf.save returned _ }

  var saved = shelf.load()
  var (words, mark) = resume(saved.current())
  if not mark.undo() { fail error.other("There's nothing to undo.") }
  saved.keep_place(words, mark)
  shelf.save(saved)
  Console.print(whereabouts(words, mark.place))
}

pub fn status() {
  saved = shelf.load()
  Console.print(saved.preferences.describe())
  Console.print("Your book is {saved.current().path}")
  (words, mark) = resume(saved.current())
  Console.print(whereabouts(words, mark.place))
}

fn whereabouts(words: [Word], place: Size) -> Text {
  if place == words.size { return progress(place, words.size) }
  "{progress(place, words.size)}\nNext comes: {book.quote(words[place..].first_items(10))} ..."
}

pub fn adjust(change: Change) {
  // No change of type size, width, paper or length moves the place in any book.
  claim before shelf.save(now) {
    last shelf.load returned was and identical(now.books, was.books)
  }

  claim never uses files except [shelf.load, shelf.save]

  var saved = shelf.load()
  saved.preferences.apply(change)
  shelf.save(saved)
  Console.print(saved.preferences.describe())
}

pub fn list_headers() {
  // It lists just the lines that are left out of the current book.
  claim before print_headers(listed) {
    last shelf.load returned saved
      and if saved.current().keeps_headers {
        listed.is_empty()
      } else {
        last source.read_parts returned parts and listed == parts.1
      }
  }

  claim if succeeds { print_headers.calls.size == 1 }
  claim never uses Stdout except [print_headers]

  saved = shelf.load()
  current = saved.current()
  print_headers(
    if current.keeps_headers { [] } else { source.read_parts(current.path, keeps_headers: false).1 }
  )
}

fn print_headers(removed: [Line]) {
  // Each is printed once and in order, and then there's one line more, with their count.
  claim Console.print.calls.size == removed.size + 1
  claim before Console.print(text) {
    if removed.get(Console.print.calls.size) is some(line) { text == listing(line) }
  }

  for line in removed { Console.print(listing(line)) }
  Console.print("{removed.size.with_noun("line is", "lines are")} left out as page headers.")
}

fn listing(line: Line) -> Text { "Line {line.number}: {lines.words_in(line.text).join(" ")}" }

fn progress(place: Size, size: Size) -> Text {
  if place == 0 { return "You are at the beginning." }
  if place == size { return "You are at the end." }
  "You are {place * 100 / size}% of the way through."
}
