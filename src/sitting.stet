// What's read at one sitting: a marked recap, and then as much new text as the reader can manage.
import ./book { Word }
import ./ink
import ./pages { Page, Style }
import ./portion
import ./preferences { Preferences }

const longest_recap = 30
const shortest_recap = 8

// Returns where the portion that begins at `start` should end.
pub fn plan_end(words: [Word], start: Size, preferences: Preferences) -> Size {
  require start < words.size

  recap = recap_before(words, start, preferences)
  count = largest_where(words.size - start, size => {
    rows_needed(recap + body(words, start, start + size), preferences.style) <= preferences.rows()
  })

  portion.choose_end(words, start, start + count)
}

// Returns the pages for the words `start..end`.
pub fn compose(words: [Word], start: Size, end: Size, preferences: Preferences) -> List<Page> {
  require start <= end <= words.size

  // After the recap, the pages have each of those words once and in order, and no other.
  claim pages.ink_on(result)
    == ink.of_texts(recap_before(words, start, preferences))
      + book.ink_of(words[start..end])
      + closing_ink(words, end)
  claim pages.keep_to_width(result, preferences.style)

  paragraphs = recap_before(words, start, preferences) + body(words, start, end)
  pages.lay_out(paragraphs, preferences.style)
}

spec fn closing_ink(words: [Word], end: Int) -> [Int] {
  if end == words.size { ink.of_text("[End of the book]") } else { [] }
}

fn body(words: [Word], start: Size, end: Size) -> List<Text> {
  require start <= end <= words.size
  claim ink.of_texts(result) == book.ink_of(words[start..end]) + closing_ink(words, end)

  var paragraphs = List<Text>(), from = start
  for at in start..end {
    invariant start <= from <= at and (from == at or at < end)
    invariant ink.of_texts(paragraphs) == book.ink_of(words[start..from])

    if words[at].ends_paragraph or at + 1 == end {
      paragraphs.push(book.quote(words[from..at + 1]))
      from = at + 1
    }
  }

  if end == words.size { paragraphs.push("[End of the book]") }
  paragraphs
}

// Says whether the paragraphs have just the words `from..start`, between the recap's marks.
spec fn is_recap(paragraphs: [Text], words: [Word], from: Int, start: Int) -> Bool {
  0 <= from <= start <= words.size
    and paragraphs is [recap, "[New reading]"]
    and any mark in ["[Recap] ", "[Recap] ... "] {
      recap.bytes == mark.bytes + words[from..start].map(word => word.text).join(" ")
    }
}

// A recap is kept to a third of the sitting, unless even the shortest takes more.
fn recap_before(words: [Word], start: Size, preferences: Preferences) -> List<Text> {
  // Every portion but the first repeats up to 30 of the words just before it, and marks them.
  claim if start == 0 {
    result.is_empty()
  } else {
    any from in start - 30..start { is_recap(result, words, from, start) }
  }

  if start == 0 { return [] }
  most_words = largest_where(longest_recap, size => {
    rows_needed(recap_of(words, start, size), preferences.style) * 3 <= preferences.rows()
  })

  recap_of(words, start, max(most_words, shortest_recap))
}

fn recap_of(words: [Word], start: Size, most_words: Size) -> List<Text> {
  claim is_recap(result, words, portion.recap_start(words, start, most_words), start)

  from = portion.recap_start(words, start, most_words)
  lead = if book.sentence_start(words, from) == from { "" } else { "... " }
  ["[Recap] {lead}{book.quote(words[from..start])}", "[New reading]"]
}

fn rows_needed(paragraphs: [Text], style: Style) -> Int {
  pages.rows_used(pages.lay_out(paragraphs, style), style)
}

// Returns the largest size up to `most` that fits, or 0. It works up from small sizes, so that it
// never lays out the whole of a long book.
fn largest_where(most: Size, fits: fn(Size) -> Bool) -> Size {
  claim result <= most

  var good = 0, bad = most + 1
  while bad - good > 1 {
    size = min(2 * good + 1, (good + bad) / 2)
    if fits(size) { good = size } else { bad = size }
  }

  good
}
