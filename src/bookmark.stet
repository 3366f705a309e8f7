// The reader's place in a book. It counts words, so it knows nothing of type sizes or pages.
import json { Json }
import ./book { Word, can_stop_at }
import ./editions { Alignment }
import ./preferences { Preferences }
import ./sitting

// The words `start..end` of a book.
pub data Span { start: Size, end: Size }

// `place` is the number of words that are behind the reader.
pub type Bookmark { pub readonly place: Size = 0 }
pub Bookmark is Json

pub fn Bookmark.new() -> Bookmark { Bookmark {} }

pub fn Bookmark.carried(self, alignment: Alignment) -> Bookmark {
  Bookmark { place: alignment.carry(@place) }
}

// Moves to the start of the sentence that has the word `at`.
pub fn Bookmark.go_to(edit self, words: [Word], at: Size) {
  require at < words.size
  claim @place <= at and (@place == 0 or can_stop_at(words, @place))

  @place = book.sentence_start(words, at)
}

// Moves past the next portion and returns it, or returns none at the end of the book.
pub fn Bookmark.take_portion(edit self, words: [Word], preferences: Preferences) -> Span? {
  // There's a portion for as long as any word is unread.
  claim (result is none) == (old @place >= words.size)
  claim if result is none { @place == old @place }

  // Each portion begins where the one before it ended, and ends at a break.
  claim if result is some(span) {
    span.start == old @place
      and span.start < span.end <= words.size
      and @place == span.end
      and can_stop_at(words, span.end)
  }

  if @place >= words.size { return none }
  span = Span { start: @place, end: sitting.plan_end(words, @place, preferences) }
  @place = span.end
  span
}
