// Carries places from an older shelf, whose words lack the page references that are now kept.
import ./book { Word }

// Returns the new place for each old one, or none if the versions differ by more than words that
// were put in. Each old word gets its earliest match, so a place is never carried too far.
pub fn places(old_words: [Text], new_words: [Word]) -> List<Size>? {
  var found: List<Size> = [0]
  for at, word in new_words {
    if old_words.get(found.size - 1) == word.text { found.push(at + 1) }
  }

  if found.size > old_words.size { found } else { none }
}
