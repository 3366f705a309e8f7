// The reader's place in a book. It counts words, so it knows nothing of type sizes or pages.
import json { Json }
import ./book { Word, can_stop_at }
import ./editions { Alignment }
import ./preferences { Preferences }
import ./sitting

// The words `start..end` of a book.
pub data Span { start: Size, end: Size }

data Move { from: Size, was_portion: Bool }

// `place` is the number of words that are behind the reader.
pub type Bookmark { pub readonly place: Size = 0, history: List<Move> = [] }
pub Bookmark is Json

pub fn Bookmark.new() -> Bookmark { Bookmark {} }

pub fn Bookmark.is_within(self, size: Size) -> Bool {
  @place <= size and @history.all(move => move.from <= size)
}

pub fn Bookmark.carried(self, alignment: Alignment) -> Bookmark {
  history = @history.map(move => Move { ..move, from: alignment.carry(move.from) })
  Bookmark { place: alignment.carry(@place), history }
}

// Moves to the start of the sentence that has the word `at`.
pub fn Bookmark.go_to(edit self, words: [Word], at: Size) {
  require at < words.size
  claim @place <= at and (@place == 0 or can_stop_at(words, @place))

  @history.push(Move { from: @place, was_portion: false })
  @place = book.sentence_start(words, at)
}

// Moves past the next portion and returns it, or returns none at the end of the book.
pub fn Bookmark.take_portion(edit self, words: [Word], preferences: Preferences) -> Span? {
  // There's a portion for as long as any word is unread.
  claim (result is none) == (old @place >= words.size)
  claim if result is none { @place == old @place }

  // Each portion begins where the one before it ended, and ends at a break.
  claim if result is some(span) {
    span.start == old @place
      and span.start < span.end <= words.size
      and @place == span.end
      and can_stop_at(words, span.end)
  }

  if @place >= words.size { return none }
  span = Span { start: @place, end: sitting.plan_end(words, @place, preferences) }
  @history.push(Move { from: @place, was_portion: true })
  @place = span.end
  span
}

// Returns the portion that was just taken, or none if the place got here some other way.
pub fn Bookmark.repeat_portion(edit self, words: [Word]) -> Span? {
  require @place <= words.size
  claim if result is some(span) {
    span.start < span.end <= words.size and @place == span.end and can_stop_at(words, span.end)
  }

  // The place only moves if it's inside a sentence, as it can be after an edit to the book.
  claim if result is none or can_stop_at(words, old @place) { @place == old @place }

  latest = try @history.last()
  if not latest.was_portion or latest.from >= @place { return none }
  @place = book.sentence_end(words, @place - 1)
  Span { start: latest.from, end: @place }
}

// Takes back the latest move. Returns false if there's none.
pub fn Bookmark.undo(edit self) -> Bool {
  latest = @history.pop() else return false
  @place = latest.from
  true
}
