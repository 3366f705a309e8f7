// Finds a remembered phrase, which may have been mistyped or slightly misremembered.
import ./book { Word }
import ./lines
import ./sentences

// One slip is forgiven for every so many characters.
const characters_per_slip = 6

// Returns the words at which the closest matches begin, in order.
pub fn find(words: [Word], phrase: Str) -> List<Size> {
  claim every at in result { at < words.size }

  pattern = pattern_of(phrase) else return []
  closest(slips_from_each(words, pattern), pattern)
}

// Returns the closest match that begins before `place`, and the last of those that are as close.
pub fn find_before(words: [Word], phrase: Str, place: Size) -> Size? {
  claim if result is some(at) { at < place }
  claim if result is none { find(words.first_items(place), phrase).is_empty() }

  pattern = try pattern_of(phrase)
  slips = slips_from_each(words, pattern)

  // A match may run on past the place. But one that begins at the place also seems to begin a word
  // or two sooner, with those words as slips. Then only the words that were read are searched.
  first_unread = words[place..].find_where(word => not spaced(word.text).is_empty())
  if closest(slips[..place], pattern).last() is some(at)
      and not (first_unread is some(offset) and slips[place + offset] < slips[at]) {
    return at
  }

  find(words.first_items(place), phrase).last()
}

fn closest(slips: [Int], pattern: [Char]) -> List<Size> {
  claim every at in result { at < slips.size }

  fewest = slips.min() else return []
  var found = List<Size>()
  for at in 0..slips.size {
    if slips[at] == fewest and fewest <= (pattern.size - 2) / characters_per_slip { found.push(at) }
  }

  found
}

// Returns none if the phrase is only punctuation.
fn pattern_of(phrase: Str) -> List<Char>? {
  letters = lines.words_in(phrase).flat_map(spaced)
  if letters.is_empty() { none } else { letters + [' '] }
}

// With a space before each word and after the last, a phrase only matches whole words exactly.
fn spaced(word: Str) -> List<Char> {
  plain = sentences.plain(word)
  if plain.is_empty() { [] } else { " {plain}".char_list() }
}

// Returns, for each word, the fewest characters to add, drop or change for the pattern to begin in
// it. This is Sellers' algorithm, run backward so that it finds beginnings and not ends.
fn slips_from_each(words: [Word], pattern: [Char]) -> List<Int> {
  var slips = List.filled(words.size, pattern.size)
  var column = List.filled_by(pattern.size + 1, size => size)
  step_back(edit column, pattern, ' ')
  for at, word in reverse words {
    for c in reverse spaced(word.text) {
      step_back(edit column, pattern, c)
      if c == ' ' { slips[at] = min(slips[at], column[pattern.size]) }
    }
  }

  slips
}

// `column[n]` is the cost of matching the pattern's last n characters from here. This puts `c`
// first.
fn step_back(edit column: List<Int>, pattern: [Char], c: Char) {
  var diagonal = 0
  for n in 1..=pattern.size {
    matched = diagonal + if pattern[pattern.size - n] == c { 0 } else { 1 }
    diagonal = column[n]
    column[n] = min(matched, min(column[n], column[n - 1]) + 1)
  }
}
