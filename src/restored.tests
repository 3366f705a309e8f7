test "restored words never carry a place past a word that's unread" (words: List<(Bool, Bool)>) {
  // With only two different words, most of them could match in several places.
  new_words = words.map(((is_yes, _)) => Word { text: if is_yes { "yes" } else { "no" } })
  var old_words = List<Text>(), true_places = List<Int>()
  for at, (_, is_restored) in words {
    if is_restored { continue }
    old_words.push(new_words[at].text)
    true_places.push(at)
  }

  found = places(old_words, new_words) else panic("words were only put in")
  for place, true_place in true_places { expect found[place] <= true_place }
}

expect places(["It", "was", "day."], book.parse("It was night.")) is none

fn next_after(behind: Str, ahead: Str, text: Str) -> Text {
  words = book.parse(text)
  old_words = "{behind} {ahead}".words().map(word => copy word)
  found = places(old_words, words) else panic("words were only put in")
  book.quote(words[found[behind.words().count()]..])
}

test "a line that's restored at the place comes next, and an earlier one doesn't" {
  expect next_after("It rained.", "We left.", "See page 4 It rained. See page 5 We left.")
    == "See page 5 We left."
}

test "a restored line that has the last words read makes the place earlier" {
  expect next_after("Lesson 1", "We left.", "Lesson 1 on page 3\n\nLesson 1\n\nWe left.")
    == "on page 3 Lesson 1 We left."
}
