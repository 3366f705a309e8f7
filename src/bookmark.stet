// The reader's place in a book. It counts words, so it knows nothing of type sizes or pages.
import json { Json }
import ./book { Word, can_stop_at }
import ./preferences { Preferences }
import ./sitting

// The words `start..end` of a book.
pub data Span { start: Size, end: Size }

data Move { from: Size, was_portion: Bool }

// `place` is the number of words that are behind the reader.
pub type Bookmark { pub readonly place: Size = 0, history: List<Move> = [] }
pub Bookmark is Json

pub fn Bookmark.new(place: Size = 0) -> Bookmark { Bookmark { place } }

// Says whether this is one move on from `earlier`, so that `undo` would return to it.
pub spec fn Bookmark.follows(self, earlier: Bookmark) -> Bool {
  @history.size > 0
    and @history[@history.size - 1].from == earlier.place
    and @history[..@history.size - 1] == earlier.history
}

pub spec fn Bookmark.can_undo(self) -> Bool { @history.size > 0 }

// Where the portion that was just taken began, or none if the place got here some other way.
pub spec fn Bookmark.portion_start(self) -> Size? {
  if @history.last() is some(move) and move.was_portion { move.from } else { none }
}

pub fn Bookmark.is_within(self, size: Size) -> Bool {
  @place <= size and @history.all(move => move.from <= size)
}

pub fn Bookmark.carried(self, carry: fn(Size) -> Size) -> Bookmark {
  history = @history.map(move => Move { ..move, from: carry(move.from) })
  Bookmark { place: carry(@place), history }
}

// Moves to the start of the sentence that has the word `at`.
pub fn Bookmark.go_to(edit self, words: [Word], at: Size) {
  require at < words.size
  claim @place <= at and (@place == 0 or can_stop_at(words, @place))
  claim every i in @place..at { words[i].pause == :midsentence }
  claim @follows(old self)

  @history.push(Move { from: @place, was_portion: false })
  @place = book.sentence_start(words, at)
}

// Moves past the next portion and returns it, or returns none at the end of the book.
pub fn Bookmark.take_portion(edit self, words: [Word], preferences: Preferences) -> Span? {
  // There's a portion for as long as any word is unread.
  claim (result is none) == (old @place >= words.size)
  claim if result is none { self == old self } else { @follows(old self) }
  claim if result is some(span) { @portion_start() == span.start }

  // Each portion begins where the one before it ended, and ends at a break.
  claim if result is some(span) {
    span.start == old @place
      and span.start < span.end <= words.size
      and @place == span.end
      and can_stop_at(words, span.end)
  }

  if @place >= words.size { return none }
  span = Span { start: @place, end: sitting.plan_end(words, @place, preferences) }
  @history.push(Move { from: @place, was_portion: true })
  @place = span.end
  span
}

// Returns the portion that was just taken, or none if the place got here some other way.
pub fn Bookmark.repeat_portion(edit self, words: [Word]) -> Span? {
  require @place <= words.size
  claim if result is some(span) {
    span.start < span.end <= words.size and @place == span.end and can_stop_at(words, span.end)
  }

  // The place only moves if it's inside a sentence, as it can be after an edit to the book.
  claim if result is none or can_stop_at(words, old @place) { @place == old @place }
  claim if result is not none {
    every i in old @place - 1..@place - 1 { words[i].pause == :midsentence }
  }

  // It's the same portion, and isn't another move to undo.
  claim (result is not none) == ((old self).portion_start() is some(start) and start < old @place)
  claim if result is some(span) { (old self).portion_start() == span.start }
  claim @history == old @history

  latest = try @history.last()
  if not latest.was_portion or latest.from >= @place { return none }
  @place = book.sentence_end(words, @place - 1)
  Span { start: latest.from, end: @place }
}

// Takes back the latest move. Returns false if there's none.
pub fn Bookmark.undo(edit self) -> Bool {
  claim result == (old self).can_undo()
  claim if result { (old self).follows(self) } else { self == old self }

  // Any portion, `back` or `skip` can be undone, which leaves the bookmark just as it was before.
  claim every earlier: Bookmark {
    if (old self).follows(earlier) { result and self == earlier }
  }

  latest = @history.pop() else return false
  @place = latest.from
  true
}
