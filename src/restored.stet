// Carries places from an older shelf, whose words lack the page references that are now kept.
import ./book { Word }

// Says whether leaving out some of `words` would give just `texts`.
pub spec fn has_in_order(words: [Word], texts: [Text]) -> Bool {
  last_text = texts.last() else return true
  last_word = words.last() else return false
  earlier = words[..words.size - 1]
  has_in_order(earlier, texts)
    or last_word.text == last_text and has_in_order(earlier, texts[..texts.size - 1])
}

// Says whether the words that were read are all behind the new place, and the unread ones are all
// ahead of it. It's no further on than that needs, so it's straight after the last word read.
pub spec fn is_same_place(old_words: [Text], was: Int, new_words: [Word], now: Int) -> Bool {
  is_just_after(old_words, was, new_words, now) and has_in_order(new_words[now..], old_words[was..])
}

spec fn is_just_after(old_words: [Text], was: Int, new_words: [Word], now: Int) -> Bool {
  if was == 0 { return now == 0 }
  0 < was <= old_words.size
    and 0 < now <= new_words.size
    and new_words[now - 1].text == old_words[was - 1]
    and has_in_order(new_words[..now], old_words[..was])
    and not has_in_order(new_words[..now - 1], old_words[..was])
}

// Returns the new place for each old one, or none if the versions differ by more than words that
// were put in. Each old word gets its earliest match, so a place is never carried too far.
pub fn places(old_words: [Text], new_words: [Word]) -> List<Size>? {
  claim (result is not none) == has_in_order(new_words, old_words)
  claim if result is some(found) {
    found.size == old_words.size + 1
      and every was, now in found { is_same_place(old_words, was, new_words, now) }
  }

  var found: List<Size> = [0]
  for at, word in new_words {
    invariant every was in found.size..=old_words.size {
      not has_in_order(new_words[..at], old_words[..was])
    }

    invariant has_in_order(new_words[..at], old_words[..found.size - 1])

    invariant every was, now in found {
      has_in_order(new_words[now..at], old_words[was..found.size - 1])
    }

    if old_words.get(found.size - 1) == word.text { found.push(at + 1) }
  }

  if found.size > old_words.size { found } else { none }
}
