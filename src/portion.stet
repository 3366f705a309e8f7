// Chooses where a portion ends.
import ./book { Word, can_stop_at }

// Returns where to end the portion that begins at `start`, if the words before `limit` would fit.
pub fn choose_end(words: [Word], start: Size, limit: Size) -> Size {
  require start < words.size and start <= limit <= words.size

  // A portion is never empty, and never ends midsentence.
  claim start < result <= words.size and can_stop_at(words, result)

  // It only runs over if no sentence ends in the room that it has, and then by no more than it
  // must.
  claim if result > limit {
    every i in start..limit { words[i].pause is :midsentence | :heading }
  }

  claim every i in limit..result - 1 { words[i].pause == :midsentence }

  if limit == words.size { return limit }

  // A stronger break is worth a shorter portion. A heading is the last resort, as it belongs with
  // what follows it, but a table of contents has nothing else.
  half = start + (limit - start) / 2
  three_quarters = start + (limit - start) * 3 / 4
  last_break(words, half, limit, :chapter)
    else last_break(words, three_quarters, limit, :paragraph)
    else last_break(words, half, limit, :sentence)
    else last_break(words, half, limit, :heading)
    else last_break(words, start, limit, :sentence)
    else book.sentence_end(words, limit)
}

// Returns the position after the last of the words `from..to` that has at least this strong a
// break.
fn last_break(words: [Word], from: Size, to: Size, weakest: book.Pause) -> Size? {
  require from <= to <= words.size

  found = try words[from..to].find_last_where(word => word.pause.strength >= weakest.strength)
  from + found + 1
}

// Returns where the recap of what came before `start` begins. It has as many whole sentences as fit
// in `most_words`, or else the end of the last one.
pub fn recap_start(words: [Word], start: Size, most_words: Size) -> Size {
  require start <= words.size
  claim start - most_words <= result <= start
  claim if start > 0 and most_words > 0 { result < start }

  earliest = max(start - most_words, 0)
  for at in earliest..start {
    if at == 0 or can_stop_at(words, at) { return at }
  }

  earliest
}
