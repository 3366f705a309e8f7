// One of the reader's books.
import json { Json }
import ./book { Word }
import ./bookmark { Bookmark }
import ./editions
import ./restored

// `words` are the ones that the bookmark counts. They're kept, to compare with the file as it is
// now.
pub data Entry {
  path: Text,
  keeps_headers: Bool,
  words: List<Text>,
  has_references: Bool = false,  // In an older shelf, `words` may lack page references and lists.
  bookmark: Bookmark,
} where bookmark.is_within(words.size)

pub Entry is Json

pub spec fn Entry.has_place_of(self, other: Entry) -> Bool {
  @bookmark == other.bookmark and @words == other.words and @has_references == other.has_references
}

// Returns the bookmark for the book as it is now, or none if the place can't be found in it.
pub fn Entry.bookmark_in(self, now: [Word]) -> Bookmark? {
  // If the words haven't changed, nor has the place, or any move that can be undone.
  claim if now.map(word => word.text) == @words { result == @bookmark }

  // If an older shelf only lacks words that the book now has, its place stays at its word.
  claim if not @has_references
      and restored.has_in_order(now, @words)
      and now.map(word => word.text) != @words {
    result is some(found) and restored.is_same_place(@words, @bookmark.place, now, found.place)
  }

  // After any other change, the place is the one that leaves no matched word unread.
  claim if result is some(found)
      and now.map(word => word.text) != @words
      and (@has_references or not restored.has_in_order(now, @words)) {
    found.place == editions.align(@words, now).carry(@bookmark.place)
  }

  if texts_of(now) == @words { return @bookmark }
  if not @has_references and restored.places(@words, now) is some(places) {
    return @bookmark.carried(place => places[place])
  }

  alignment = editions.align(@words, now)

  // Different books can share a licence or a preface, so most of the shorter one has to match.
  is_same_book = alignment.shared_words * 2 >= min(@words.size, now.size)
  if is_same_book and alignment.has_surroundings(@bookmark.place) {
    return @bookmark.carried(place => alignment.carry(place))
  }

  if @bookmark.place == 0 { Bookmark() } else { none }
}

// Says whether another file is this book, moved or in a new edition, and not just a part of it.
pub fn Entry.is_edition(self, other: [Word]) -> Bool {
  editions.align(@words, other).shared_words * 4 > 3 * max(@words.size, other.size)
}

// Says whether another file has the place and nearly all the words, so that this entry can go.
// A short story may only look like an edition of another, because they have one long licence.
pub fn Entry.is_superseded_by(self, other: [Word]) -> Bool {
  claim if result { @bookmark_in(other) is not none }

  @bookmark_in(other) is not none
    and editions.align(@words, other).shared_words * 20 >= 19 * @words.size
}

pub fn Entry.with_place(self, now: [Word], bookmark: Bookmark) -> Entry {
  Entry {
    path: @path,
    keeps_headers: @keeps_headers,
    words: texts_of(now),
    has_references: true,
    bookmark,
  }
}

fn texts_of(words: [Word]) -> List<Text> { words.map(word => word.text) }
